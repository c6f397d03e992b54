def total_paid(rows):

    return sum(row[1] for row in rows)
