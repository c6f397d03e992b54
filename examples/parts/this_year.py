def share(rows, strict, this_year):
    return sum(1 for row in rows if not strict or (row[1] if this_year else row[2]))
