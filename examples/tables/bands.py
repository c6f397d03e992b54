BANDS = [(10, 1.2), (5, 1.1)]  # Years of membership, and the bonus
def f(members):
    total = 0
    for m in members:
        factor = 1
        for min_years, bonus in BANDS:
            if m.years >= min_years:
                factor = bonus
                break
        total += m.paid * factor
    return total
