Calculation review sheet
========================

For the function share in largest_remainder.py.

The method
----------

(1)  All contributions.

               n
     total =   ∑   paid[i]
             i = 1

(2)  The share, in whole sen.

                    ⎛ pool × paid[i] ⎞
     sen₁[i] = floor⎜────────────────⎟    for each i from 1 to n
                    ⎝     total      ⎠

(3)  What rounding cut off.

     rest[i] = mod(pool × paid[i]; total)    for each i from 1 to n

                   n
(4)  total_sen =   ∑   sen₁[i]
                 i = 1

(5)  The sen left over.

     left = pool − total_sen

(6)  Those who lost most come first.

     rank[i] = place by rest[i], largest first
                then by i, smallest first

         for each i from 1 to n

(7)  One more sen each.

     sen₂[i] = ⎧ sen₁[i] + 1   if rank[i] ≤ left    for each i from 1 to n
               ⎩ sen₁[i]       otherwise

The result is:

     sen₂[i]    for each i from 1 to n

This sheet doesn't apply, because the code would count from the end of a list,
if this holds (line 8):

     left < 0

Glossary
--------

i          A position in paid, from 1 to n.
left       The sen left over. Formula (5), from line 5.
n          How many there are in paid. Input: the size of paid.
paid[i]    No comment in the code explains this. Input: item i of paid.
pool       No comment in the code explains this. Input: pool.
rank[i]    Those who lost most come first. Formula (6), from line 7.
rest[i]    What rounding cut off. Formula (3), from line 4.
sen₁[i]    The share, in whole sen. Formula (2), from line 3.
sen₂[i]    One more sen each. Formula (7), from line 9.
total      All contributions. Formula (1), from line 2.
total_sen  The code works this out without naming it. Formula (4), from line 5.

Worked example
--------------

Suppose that:

     pool  = 1,004
     n     = 4

     i  paid[i]
     1      300
     2      100
     3      200
     4      100

               n
(1)  total =   ∑   paid[i]
             i = 1

     total = 300 + 100 + 200 + 100 = 700

                    ⎛ pool × paid[i] ⎞
(2)  sen₁[i] = floor⎜────────────────⎟    for each i from 1 to n
                    ⎝     total      ⎠

                    ⎛ 1,004 × 300 ⎞
     sen₁[1] = floor⎜─────────────⎟ = 430
                    ⎝     700     ⎠

                    ⎛ 1,004 × 100 ⎞
     sen₁[2] = floor⎜─────────────⎟ = 143
                    ⎝     700     ⎠

                    ⎛ 1,004 × 200 ⎞
     sen₁[3] = floor⎜─────────────⎟ = 286
                    ⎝     700     ⎠

                    ⎛ 1,004 × 100 ⎞
     sen₁[4] = floor⎜─────────────⎟ = 143
                    ⎝     700     ⎠

(3)  rest[i] = mod(pool × paid[i]; total)    for each i from 1 to n

     rest[1] = mod(1,004 × 300; 700) = 200
     rest[2] = mod(1,004 × 100; 700) = 300
     rest[3] = mod(1,004 × 200; 700) = 600
     rest[4] = mod(1,004 × 100; 700) = 300

                   n
(4)  total_sen =   ∑   sen₁[i]
                 i = 1

     total_sen = 430 + 143 + 286 + 143 = 1,002

(5)  left = pool − total_sen

     left = 1,004 − 1,002 = 2

(6)  rank[i] = place by rest[i], largest first
                then by i, smallest first

         for each i from 1 to n

     rank[3] = 1   by 600
     rank[2] = 2   by 300
     rank[4] = 3   by 300, tied with position 2
     rank[1] = 4   by 200

(7)  sen₂[i] = ⎧ sen₁[i] + 1   if rank[i] ≤ left    for each i from 1 to n
               ⎩ sen₁[i]       otherwise

     sen₂[1] = 430   because 4 > 2
     sen₂[2] = 143 + 1 = 144   because 2 ≤ 2
     sen₂[3] = 286 + 1 = 287   because 1 ≤ 2
     sen₂[4] = 143   because 3 > 2

So the result is:

     i  sen₂[i]
     1      430
     2      144
     3      287
     4      143

How to read this sheet
----------------------

Each symbol stands for one value. Where the code uses one name for several
values, they are numbered, as in x₁ and x₂. In a list of cases, the first that
applies is the one that counts.

Every figure is worked out exactly. One that is marked ≈ is rounded for display
only, and later lines use its exact value. The program itself keeps a limited
number of digits, so its answers can differ in the last digits, or where a value
lands exactly on a rounding tie or a threshold.

x[i] is the value of x at position i of a list. Positions start at 1 here, and
at 0 in the code. The worked example only works out the positions that it needs.

∑ adds up what is after it, for each position from the one below it to the one
above it.

A place counts from 1, among the positions that its formula is for. Each "then
by" only settles the ties that are left above it. Texts go by their character
codes, so "Z" is smaller than "a". The program's limited digits may settle a tie
another way.

mod(a; b) is what is left when a is divided by b. It has the sign of b.

floor(x) is the largest whole number that is not above x.
