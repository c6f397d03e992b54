TIERS = [(1000, 0.1), (5000, 0.2)]
def f(amount):
    fee = 0
    spare = amount * 2
    for size, rate in TIERS:
        part = min(amount, size)
        fee += part * rate
        amount -= part
        if amount <= 0:
            break
    return fee
