RATES = {"motor": 2, "fire": 3}
def f(paid, plan):
    rate = 1
    for name, listed in RATES.items():
        if plan == name:
            rate = listed
            break
    return paid * rate
