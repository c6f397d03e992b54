def share(rows, pool):
    refunds = sum(row[1] for row in rows if row[0])
    return pool - refunds
