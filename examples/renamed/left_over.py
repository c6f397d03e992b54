def left_over(income, costs, loan=200):
    if loan < 0:
        raise ValueError("the loan can't be negative")
    surplus = income - costs  # What is left at the end of the year (RM)
    surplus = max(surplus - loan, 0)  # What is left once the loan is repaid (RM)
    return surplus
