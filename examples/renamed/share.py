def share(members, pool):
    w = [m.paid - m.claims for m in members]  # The member's weight
    total = sum(w)  # Every w added up
    out = [pool * x / total for x in w]  # The member's share (RM)
    return out
