def average(members):
    mean = sum(m.paid for m in members) / len(members)  # The average paid (RM)
    return mean
