def share(members, pool):
    total = sum(m["paid"] for m in members)  # All contributions
    shares = {m["name"]: round(pool * m["paid"] / total, 2) for m in members}
    gap = pool - sum(shares.values())  # What rounding gained or lost
    top = max(shares, key=shares.get)  # The largest share comes first
    shares[top] += gap  # It takes the difference
    return shares
