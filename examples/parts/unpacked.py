def gap(paid):

    first, second = [p * 2 for p in paid]
    return first - second
