Calculation review sheet
========================

For the function f in band_used_afterwards.py.

The method
----------

            ⎧ 3   if years ≥ 10
(1)  rate = ⎪ 2   if years ≥ 5
            ⎩ 1   otherwise

(2)  f = rate × paid

The result is:

     f

Glossary
--------

f      No comment in the code explains this. Formula (2), from line 6.
paid   No comment in the code explains this. Input: paid.
rate   No comment in the code explains this. Formula (1), from line 4.
years  No comment in the code explains this. Input: years.

These values in the code are written into any formulas that use them:

     BANDS (line 1)

Worked example
--------------

Suppose that:

     years  = 5
     paid   = 40

            ⎧ 3   if years ≥ 10
(1)  rate = ⎪ 2   if years ≥ 5
            ⎩ 1   otherwise

     rate = 2   because 5 < 10 and 5 ≥ 5

(2)  f = rate × paid

     f = 2 × 40 = 80

So the result is:

     f  = 80

How to read this sheet
----------------------

Each symbol stands for one value. Where the code uses one name for several
values, they are numbered, as in x₁ and x₂. In a list of cases, the first that
applies is the one that counts.

Every figure is worked out exactly. One that is marked ≈ is rounded for display
only, and later lines use its exact value. The program itself keeps a limited
number of digits, so its answers can differ in the last digits, or where a value
lands exactly on a rounding tie or a threshold.
