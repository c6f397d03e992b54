"""How the cooperative shares its yearly surplus among its members."""
from dataclasses import dataclass
from decimal import Decimal, ROUND_DOWN

RESERVE_RATE = Decimal("0.10")  # The part of a surplus that is kept as a reserve
SEN = Decimal("0.01")


@dataclass
class Member:
    name: str  # The member's name
    contribution: Decimal  # What the member paid in during the year (RM)
    claims: Decimal  # What was paid out to the member during the year (RM)
    years: int  # How many full years the member has belonged


def loyalty(years):
    """How much extra weight long membership earns."""
    if years >= 10:
        return Decimal("1.2")
    elif years >= 5:
        return Decimal("1.1")
    return 1


def share_surplus(
    members,
    expenses,  # The cost of running the fund for the year (RM)
    loan,  # The interest-free loan (qard) still owed to the operator (RM)
):
    """The loan is repaid first, and a reserve is set aside. The rest goes to the members
    who claimed less than they paid in, in proportion to the difference."""
    if expenses < 0:
        raise ValueError("expenses can't be negative")

    paid_in = sum(m.contribution for m in members)  # All contributions (RM)
    paid_out = sum(m.claims for m in members)  # All claims (RM)
    tmp = paid_out + expenses
    surplus = paid_in - tmp  # What is left at the end of the year (RM)
    surplus = max(surplus - loan, 0)  # What is left once the loan is repaid (RM)
    pool = surplus * (1 - RESERVE_RATE)  # What there is to share (RM)

    weights = []
    total = 0  # The weights of all members together
    for m in members:
        # The member's weight in the sharing
        if m.claims < m.contribution:
            tmp = m.contribution - m.claims
            weight = tmp * loyalty(m.years)
        else:
            weight = 0  # The member's claims used up their contribution
        weights.append(weight)
        total += weight

    shares = {}
    for m, weight in zip(members, weights):
        share = pool * weight / total if total > 0 else Decimal(0)
        shares[m.name] = share.quantize(SEN, rounding=ROUND_DOWN)  # The member's share (RM)

    kept = surplus - sum(shares.values())  # The reserve, with the sen left by rounding (RM)
    return {"shares": shares, "kept": kept}
