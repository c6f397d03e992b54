def share(paid, pool):
    total = sum(paid)  # All contributions
    sen = [pool * p // total for p in paid]  # The share, in whole sen
    rest = [pool * p % total for p in paid]  # What rounding cut off
    left = pool - sum(sen)  # The sen left over
    # Those who lost most come first
    order = sorted(range(len(paid)), key=lambda i: rest[i], reverse=True)
    for i in order[:left]:
        sen[i] += 1  # One more sen each
    return sen
