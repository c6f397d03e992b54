Calculation review sheet
========================

For the function share in largest_share.py.

The method
----------

(1)  All contributions.

               n
     total =   ∑   paid[i]
             i = 1

(2)  repeated_name = whether name[i] is the same for two values of i from 1 to n

                                 ⎛ pool × paid[i]    ⎞
(3)  shares₁[i] = round_half_even⎜────────────────; 2⎟    for each i from 1 to n
                                 ⎝     total         ⎠

                      n
(4)  total_shares =   ∑   shares₁[i]
                    i = 1

(5)  What rounding gained or lost.

     gap = pool − total_shares

(6)  The largest share comes first.

     rank[i] = place by shares₁[i], largest first
                then by i, smallest first

         for each i from 1 to n

(7)  It takes the difference.

     shares₂[i] = ⎧ shares₁[i] + gap   if rank[i] = 1    for each i from 1 to n
                  ⎩ shares₁[i]         otherwise

The result is:

     name[i]    for each i from 1 to n
     shares₂[i]    for each i from 1 to n

This sheet doesn't apply, because one entry would replace another, if this holds
(line 3):

     repeated_name

Glossary
--------

gap            What rounding gained or lost. Formula (5), from line 4.
i              A position in members, from 1 to n.
n              How many there are in members. Input: the size of members.
name[i]        No comment in the code explains this. Input: name of item i of
               members.
paid[i]        No comment in the code explains this. Input: paid of item i of
               members.
pool           No comment in the code explains this. Input: pool.
rank[i]        The largest share comes first. Formula (6), from line 5.
repeated_name  The code works this out without naming it. Formula (2), from line
               3.
shares₁[i]     No comment in the code explains this. Formula (3), from line 3.
shares₂[i]     It takes the difference. Formula (7), from line 6.
total          All contributions. Formula (1), from line 2.
total_shares   The code works this out without naming it. Formula (4), from line
               4.

Worked example
--------------

Suppose that:

     pool  = 100
     n     = 3

     i  paid[i]  name[i]
     1      100    "Ali"
     2      300    "Bee"
     3      300   "Chan"

               n
(1)  total =   ∑   paid[i]
             i = 1

     total = 100 + 300 + 300 = 700

(2)  repeated_name = whether name[i] is the same for two values of i from 1 to n

     repeated_name = no

                                 ⎛ pool × paid[i]    ⎞
(3)  shares₁[i] = round_half_even⎜────────────────; 2⎟    for each i from 1 to n
                                 ⎝     total         ⎠

                                 ⎛ 100 × 100    ⎞
     shares₁[1] = round_half_even⎜───────────; 2⎟ = 14.29
                                 ⎝    700       ⎠

                                 ⎛ 100 × 300    ⎞
     shares₁[2] = round_half_even⎜───────────; 2⎟ = 42.86
                                 ⎝    700       ⎠

                                 ⎛ 100 × 300    ⎞
     shares₁[3] = round_half_even⎜───────────; 2⎟ = 42.86
                                 ⎝    700       ⎠

                      n
(4)  total_shares =   ∑   shares₁[i]
                    i = 1

     total_shares = 14.29 + 42.86 + 42.86 = 100.01

(5)  gap = pool − total_shares

     gap = 100 − 100.01 = −0.01

(6)  rank[i] = place by shares₁[i], largest first
                then by i, smallest first

         for each i from 1 to n

     rank[2] = 1   by 42.86
     rank[3] = 2   by 42.86, tied with position 2
     rank[1] = 3   by 14.29

(7)  shares₂[i] = ⎧ shares₁[i] + gap   if rank[i] = 1    for each i from 1 to n
                  ⎩ shares₁[i]         otherwise

     shares₂[1] = 14.29   because 3 ≠ 1
     shares₂[2] = 42.86 + (−0.01) = 42.85   because 1 = 1
     shares₂[3] = 42.86   because 2 ≠ 1

So the result is:

     i  name[i]  shares₂[i]
     1    "Ali"       14.29
     2    "Bee"       42.85
     3   "Chan"       42.86

How to read this sheet
----------------------

Each symbol stands for one value. Where the code uses one name for several
values, they are numbered, as in x₁ and x₂. In a list of cases, the first that
applies is the one that counts.

Every figure is worked out exactly. One that is marked ≈ is rounded for display
only, and later lines use its exact value. The program itself keeps a limited
number of digits, so its answers can differ in the last digits, or where a value
lands exactly on a rounding tie or a threshold.

x[i] is the value of x at position i of a list. Positions start at 1 here, and
at 0 in the code. The worked example only works out the positions that it needs.

∑ adds up what is after it, for each position from the one below it to the one
above it.

A place counts from 1, among the positions that its formula is for. Each "then
by" only settles the ties that are left above it. Texts go by their character
codes, so "Z" is smaller than "a". The program's limited digits may settle a tie
another way.

round_half_even(x; p) is x to p decimal places. A tie goes to the even digit.
