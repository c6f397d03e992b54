Calculation review sheet
========================

For the function f in fees_in_branches.py.

The method
----------

(1)  fees₁ = 0

(2)  fees₂ = ⎧ fees₁ + 3 + 4     if years > 0
             ⎩ fees₁ + 10 + 20   otherwise

The result is:

     fees₂

Glossary
--------

fees₁  No comment in the code explains this. Formula (1), from line 2.
fees₂  No comment in the code explains this. Formula (2), from line 3.
years  No comment in the code explains this. Input: years.

Worked example
--------------

Suppose that:

     years  = 6

(1)  fees₁ = 0

     fees₁ = 0

(2)  fees₂ = ⎧ fees₁ + 3 + 4     if years > 0
             ⎩ fees₁ + 10 + 20   otherwise

     fees₂ = 0 + 3 + 4 = 7   because 6 > 0

So the result is:

     fees₂  = 7

How to read this sheet
----------------------

Each symbol stands for one value. Where the code uses one name for several
values, they are numbered, as in x₁ and x₂. In a list of cases, the first that
applies is the one that counts.

Every figure is worked out exactly. One that is marked ≈ is rounded for display
only, and later lines use its exact value. The program itself keeps a limited
number of digits, so its answers can differ in the last digits, or where a value
lands exactly on a rounding tie or a threshold.
