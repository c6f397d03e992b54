def share(members):
    charity = 0
    back = 0
    for m in members:
        if m.lapsed:  # Goes to charity
            charity += m.paid
        else:  # Goes back to the members
            back += m.paid
    return charity, back
