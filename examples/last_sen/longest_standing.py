def refund(members, prizes):
    clean = [m for m in members if m["claims"] == 0]
    # The longest-standing members come first
    clean.sort(key=lambda m: (-m["years"], m["name"]))
    cost = sum(m["paid"] for m in clean[:prizes])  # What is refunded
    return cost
