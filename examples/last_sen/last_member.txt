Calculation review sheet
========================

For the function share in last_member.py.

The method
----------

(1)  All contributions.

               n
     total =   ∑   paid[i]
             i = 1

(2)  The share, in whole sen.

                    ⎛ pool × paid[i] ⎞
     sen₁[i] = floor⎜────────────────⎟    for each i from 1 to n
                    ⎝     total      ⎠

                   n
(3)  total_sen =   ∑   sen₁[i]
                 i = 1

(4)  The sen left over.

     left = pool − total_sen

(5)  The last member takes them.

     sen₂[i] = ⎧ sen₁[i] + left   if i = n    for each i from 1 to n
               ⎩ sen₁[i]          otherwise

The result is:

     sen₂[i]    for each i from 1 to n

This sheet doesn't apply, because a position would be outside its list, if this
holds (line 5):

     n < 1

Glossary
--------

i          A position in paid, from 1 to n.
left       The sen left over. Formula (4), from line 4.
n          How many there are in paid. Input: the size of paid.
paid[i]    No comment in the code explains this. Input: item i of paid.
pool       No comment in the code explains this. Input: pool.
sen₁[i]    The share, in whole sen. Formula (2), from line 3.
sen₂[i]    The last member takes them. Formula (5), from line 5.
total      All contributions. Formula (1), from line 2.
total_sen  The code works this out without naming it. Formula (3), from line 4.

Worked example
--------------

Suppose that:

     pool  = 10,000
     n     = 3

     i  paid[i]
     1      100
     2      250
     3      300

               n
(1)  total =   ∑   paid[i]
             i = 1

     total = 100 + 250 + 300 = 650

                    ⎛ pool × paid[i] ⎞
(2)  sen₁[i] = floor⎜────────────────⎟    for each i from 1 to n
                    ⎝     total      ⎠

                    ⎛ 10,000 × 100 ⎞
     sen₁[1] = floor⎜──────────────⎟ = 1,538
                    ⎝     650      ⎠

                    ⎛ 10,000 × 250 ⎞
     sen₁[2] = floor⎜──────────────⎟ = 3,846
                    ⎝     650      ⎠

                    ⎛ 10,000 × 300 ⎞
     sen₁[3] = floor⎜──────────────⎟ = 4,615
                    ⎝     650      ⎠

                   n
(3)  total_sen =   ∑   sen₁[i]
                 i = 1

     total_sen = 1,538 + 3,846 + 4,615 = 9,999

(4)  left = pool − total_sen

     left = 10,000 − 9,999 = 1

(5)  sen₂[i] = ⎧ sen₁[i] + left   if i = n    for each i from 1 to n
               ⎩ sen₁[i]          otherwise

     sen₂[1] = 1,538   because 1 ≠ 3
     sen₂[2] = 3,846   because 2 ≠ 3
     sen₂[3] = 4,615 + 1 = 4,616   because 3 = 3

So the result is:

     i  sen₂[i]
     1    1,538
     2    3,846
     3    4,616

How to read this sheet
----------------------

Each symbol stands for one value. Where the code uses one name for several
values, they are numbered, as in x₁ and x₂. In a list of cases, the first that
applies is the one that counts.

Every figure is worked out exactly. One that is marked ≈ is rounded for display
only, and later lines use its exact value. The program itself keeps a limited
number of digits, so its answers can differ in the last digits, or where a value
lands exactly on a rounding tie or a threshold.

x[i] is the value of x at position i of a list. Positions start at 1 here, and
at 0 in the code. The worked example only works out the positions that it needs.

∑ adds up what is after it, for each position from the one below it to the one
above it.

floor(x) is the largest whole number that is not above x.
