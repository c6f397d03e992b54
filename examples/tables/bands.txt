Calculation review sheet
========================

For the function f in bands.py.

The method
----------

                 ⎧ 1.2   if years[i] ≥ 10
(1)  factor[i] = ⎪ 1.1   if years[i] ≥ 5     for each i from 1 to n
                 ⎩ 1     otherwise

               n
(2)  total =   ∑   paid[i] × factor[i]
             i = 1

The result is:

     total

Glossary
--------

factor[i]  No comment in the code explains this. Formula (1), from line 7.
i          A position in members, from 1 to n.
n          How many there are in members. Input: the size of members.
paid[i]    No comment in the code explains this. Input: paid of item i of
           members.
total      No comment in the code explains this. Formula (2), from line 4.
years[i]   No comment in the code explains this. Input: years of item i of
           members.

These values in the code are written into any formulas that use them:

     BANDS (line 1) Years of membership, and the bonus.

Worked example
--------------

Suppose that:

     n  = 3

     i  years[i]  paid[i]
     1         6      100
     2        10      200
     3         1       50

                 ⎧ 1.2   if years[i] ≥ 10
(1)  factor[i] = ⎪ 1.1   if years[i] ≥ 5     for each i from 1 to n
                 ⎩ 1     otherwise

     factor[1] = 1.1   because 6 < 10 and 6 ≥ 5
     factor[2] = 1.2   because 10 ≥ 10
     factor[3] = 1   because 1 < 10 and 1 < 5

               n
(2)  total =   ∑   paid[i] × factor[i]
             i = 1

     total = 100 × 1.1 + 200 × 1.2 + 50 × 1 = 400

So the result is:

     total  = 400

How to read this sheet
----------------------

Each symbol stands for one value. Where the code uses one name for several
values, they are numbered, as in x₁ and x₂. In a list of cases, the first that
applies is the one that counts.

Every figure is worked out exactly. One that is marked ≈ is rounded for display
only, and later lines use its exact value. The program itself keeps a limited
number of digits, so its answers can differ in the last digits, or where a value
lands exactly on a rounding tie or a threshold.

x[i] is the value of x at position i of a list. Positions start at 1 here, and
at 0 in the code. The worked example only works out the positions that it needs.

∑ adds up what is after it, for each position from the one below it to the one
above it.
