def f(paid):

    paying = [p for p in paid if p > 0]
    return paying[0]
