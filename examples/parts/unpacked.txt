Calculation review sheet
========================

For the function gap in unpacked.py.

The method
----------

(1)  gap = paid[1] × 2 − paid[2] × 2

The result is:

     gap

The code gives no result, saying "the list has too many items or too few", if
this holds (line 3):

     n ≠ 2

Glossary
--------

gap      No comment in the code explains this. Formula (1), from line 4.
i        A position in paid, from 1 to n.
n        How many there are in paid. Input: the size of paid.
paid[i]  No comment in the code explains this. Input: item i of paid.

These values in the code are written into any formulas that use them:

     first (line 3)
     second (line 3)

Worked example
--------------

Suppose that:

     n  = 2

     i  paid[i]
     1        7
     2        3

(1)  gap = paid[1] × 2 − paid[2] × 2

     gap = 7 × 2 − 3 × 2 = 8

So the result is:

     gap  = 8

How to read this sheet
----------------------

Each symbol stands for one value. Where the code uses one name for several
values, they are numbered, as in x₁ and x₂. In a list of cases, the first that
applies is the one that counts.

Every figure is worked out exactly. One that is marked ≈ is rounded for display
only, and later lines use its exact value. The program itself keeps a limited
number of digits, so its answers can differ in the last digits, or where a value
lands exactly on a rounding tie or a threshold.

x[i] is the value of x at position i of a list. Positions start at 1 here, and
at 0 in the code. The worked example only works out the positions that it needs.
