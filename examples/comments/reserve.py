RESERVE = 0.1  # The part of the surplus that is
               # kept back and never paid out
BONUS = 0.05
def share(surplus):
    return surplus * (1 - RESERVE) * (1 + BONUS)
