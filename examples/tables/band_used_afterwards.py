BANDS = [(10, 3), (5, 2), (0, 1)]
def f(years, paid):
    for least, rate in BANDS:
        if years >= least:
            break
    return rate * paid
