Calculation review sheet
========================

For the function share_surplus in examples/surplus.py.

How the cooperative shares its yearly surplus among its members.

The loan is repaid first, and a reserve is set aside. The rest goes to the
members who claimed less than they paid in, in proportion to the difference.

The method
----------

(1)   The part of a surplus that is kept as a reserve.

      RESERVE_RATE = 0.1

(2)   All contributions (RM).

                  n
      paid_in =   ∑   contribution[i]
                i = 1

(3)   All claims (RM).

                   n
      paid_out =   ∑   claims[i]
                 i = 1

(4)   What is left at the end of the year (RM).

      surplus₁ = paid_in − (paid_out + expenses)

(5)   What is left once the loan is repaid (RM).

      surplus₂ = max(surplus₁ − loan; 0)

(6)   What there is to share (RM).

      pool = surplus₂ × (1 − RESERVE_RATE)

(7)   How much extra weight long membership earns.

                   ⎧ 1.2   if years[i] ≥ 10
      loyalty[i] = ⎪ 1.1   if years[i] ≥ 5     for each i from 1 to n
                   ⎩ 1     otherwise

(8)   The member's weight in the sharing. Otherwise: The member's claims used up
      their contribution.

                  ⎧ (contribution[i] − claims[i]) × loyalty[i]
      weight[i] = ⎪     if claims[i] < contribution[i]
                  ⎪
                  ⎩ 0   otherwise

          for each i from 1 to n

(9)   The weights of all members together.

                n
      total =   ∑   weight[i]
              i = 1

                 ⎧  pool × weight[i]
                 ⎪ ──────────────────   if total > 0
(10)  share[i] = ⎪       total                          for each i from 1 to n
                 ⎪
                 ⎩ 0                    otherwise

(11)  The member's share (RM).

      shares[i] = round_down(share[i]; 2)    for each i from 1 to n

(12)  repeated_name = whether name[i]
                       is the same for two values of i from 1 to n

                       n
(13)  total_shares =   ∑   shares[i]
                     i = 1

(14)  The reserve, with the sen left by rounding (RM).

      kept = surplus₂ − total_shares

The result is:

      name[i], under "shares"    for each i from 1 to n
      shares[i]    for each i from 1 to n
      kept

The code gives no result, saying "expenses can't be negative", if this holds
(line 34):

      expenses < 0

This sheet doesn't apply, because one entry would replace another, if this holds
(line 56):

      repeated_name

Glossary
--------

claims[i]        What was paid out to the member during the year (RM). Input:
                 claims of item i of members.
contribution[i]  What the member paid in during the year (RM). Input:
                 contribution of item i of members.
expenses         The cost of running the fund for the year (RM). Input:
                 expenses.
i                A position in members, from 1 to n.
kept             The reserve, with the sen left by rounding (RM). Formula (14),
                 from line 60.
loan             The interest-free loan (qard) still owed to the operator (RM).
                 Input: loan.
loyalty[i]       How much extra weight long membership earns. Formula (7), from
                 line 17.
n                How many there are in members. Input: the size of members.
name[i]          The member's name. Input: name of item i of members.
paid_in          All contributions (RM). Formula (2), from line 36.
paid_out         All claims (RM). Formula (3), from line 37.
pool             What there is to share (RM). Formula (6), from line 41.
repeated_name    The code works this out without naming it. Formula (12), from
                 line 56.
RESERVE_RATE     The part of a surplus that is kept as a reserve. Formula (1),
                 from line 5.
share[i]         No comment in the code explains this. Formula (10), from line
                 57.
shares[i]        The member's share (RM). Formula (11), from line 58.
surplus₁         What is left at the end of the year (RM). Formula (4), from
                 line 39.
surplus₂         What is left once the loan is repaid (RM). Formula (5), from
                 line 40.
total            The weights of all members together. Formula (9), from line 45.
total_shares     The code works this out without naming it. Formula (13), from
                 line 60.
weight[i]        The member's weight in the sharing. Otherwise: The member's
                 claims used up their contribution. Formula (8), from line 47.
years[i]         How many full years the member has belonged. Input: years of
                 item i of members.

These values in the code are written into any formulas that use them:

      tmp (line 38)
      weights (line 52)
      SEN (line 6)

Worked example
--------------

Suppose that:

      expenses  = 1,150
      loan      = 500
      n         = 4

      i  contribution[i]  claims[i]  years[i]      name[i]
      1            2,400          0        12     "Aminah"
      2            1,800      650.5         6  "Chong Wei"
      3            1,200      1,500         9       "Devi"
      4              960          0         1      "Hafiz"

(1)   RESERVE_RATE = 0.1

      RESERVE_RATE = 0.1

                  n
(2)   paid_in =   ∑   contribution[i]
                i = 1

      paid_in = 2,400 + 1,800 + 1,200 + 960 = 6,360

                   n
(3)   paid_out =   ∑   claims[i]
                 i = 1

      paid_out = 0 + 650.5 + 1,500 + 0 = 2,150.5

(4)   surplus₁ = paid_in − (paid_out + expenses)

      surplus₁ = 6,360 − (2,150.5 + 1,150) = 3,059.5

(5)   surplus₂ = max(surplus₁ − loan; 0)

      surplus₂ = max(3,059.5 − 500; 0) = 2,559.5

(6)   pool = surplus₂ × (1 − RESERVE_RATE)

      pool = 2,559.5 × (1 − 0.1) = 2,303.55

                   ⎧ 1.2   if years[i] ≥ 10
(7)   loyalty[i] = ⎪ 1.1   if years[i] ≥ 5     for each i from 1 to n
                   ⎩ 1     otherwise

      loyalty[1] = 1.2   because 12 ≥ 10
      loyalty[2] = 1.1   because 6 < 10 and 6 ≥ 5
      loyalty[4] = 1   because 1 < 10 and 1 < 5

                  ⎧ (contribution[i] − claims[i]) × loyalty[i]
(8)   weight[i] = ⎪     if claims[i] < contribution[i]
                  ⎪
                  ⎩ 0   otherwise

          for each i from 1 to n

      weight[1] = (2,400 − 0) × 1.2 = 2,880   because 0 < 2,400
      weight[2] = (1,800 − 650.5) × 1.1 = 1,264.45   because 650.5 < 1,800
      weight[3] = 0   because 1,500 ≥ 1,200
      weight[4] = (960 − 0) × 1 = 960   because 0 < 960

                n
(9)   total =   ∑   weight[i]
              i = 1

      total = 2,880 + 1,264.45 + 0 + 960 = 5,104.45

                 ⎧  pool × weight[i]
                 ⎪ ──────────────────   if total > 0
(10)  share[i] = ⎪       total                          for each i from 1 to n
                 ⎪
                 ⎩ 0                    otherwise

                  2,303.55 × 2,880
      share[1] = ────────────────── ≈ 1,299.6942   because 5,104.45 > 0
                      5,104.45

                  2,303.55 × 1,264.45
      share[2] = ───────────────────── ≈ 570.6244   because 5,104.45 > 0
                       5,104.45

                  2,303.55 × 0
      share[3] = ────────────── = 0   because 5,104.45 > 0
                    5,104.45

                  2,303.55 × 960
      share[4] = ──────────────── ≈ 433.2314   because 5,104.45 > 0
                     5,104.45

(11)  shares[i] = round_down(share[i]; 2)    for each i from 1 to n

      shares[1] = round_down(≈1,299.6942; 2) = 1,299.69
      shares[2] = round_down(≈570.6244; 2) = 570.62
      shares[3] = round_down(0; 2) = 0
      shares[4] = round_down(≈433.2314; 2) = 433.23

(12)  repeated_name = whether name[i]
                       is the same for two values of i from 1 to n

      repeated_name = no

                       n
(13)  total_shares =   ∑   shares[i]
                     i = 1

      total_shares = 1,299.69 + 570.62 + 0 + 433.23 = 2,303.54

(14)  kept = surplus₂ − total_shares

      kept = 2,559.5 − 2,303.54 = 255.96

So the result is:

      i      name[i]  shares[i]
      1     "Aminah"   1,299.69
      2  "Chong Wei"     570.62
      3       "Devi"          0
      4      "Hafiz"     433.23

      kept  = 255.96

How to read this sheet
----------------------

Each symbol stands for one value. Where the code uses one name for several
values, they are numbered, as in x₁ and x₂. In a list of cases, the first that
applies is the one that counts.

Every figure is worked out exactly. One that is marked ≈ is rounded for display
only, and later lines use its exact value. The program itself keeps a limited
number of digits, so its answers can differ in the last digits, or where a value
lands exactly on a rounding tie or a threshold.

x[i] is the value of x at position i of a list. Positions start at 1 here, and
at 0 in the code. The worked example only works out the positions that it needs.

∑ adds up what is after it, for each position from the one below it to the one
above it.

max(a; b) is the largest of its values.

round_down(x; p) is x to p decimal places, always going toward zero.
