def share(paid, pool):
    total = sum(paid)  # All contributions
    sen = [pool * p // total for p in paid]  # The share, in whole sen
    left = pool - sum(sen)  # The sen left over
    sen[-1] += left  # The last member takes them
    return sen
