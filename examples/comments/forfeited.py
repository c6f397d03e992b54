def share(members):
    total = 0
    for m in members:
        if m.lapsed:
            continue  # Forfeited to the operator
        total += m.paid
    return total
