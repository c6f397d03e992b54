def f(years):
    fees = 0
    if years > 0:
        for fee in [3, 4]:
            fees += fee
    else:
        for fee in [10, 20]:
            fees += fee
    return fees
