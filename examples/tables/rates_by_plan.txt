Calculation review sheet
========================

For the function f in rates_by_plan.py.

The method
----------

            ⎧ 2   if plan = "motor"
(1)  rate = ⎪ 3   if plan = "fire"
            ⎩ 1   otherwise

(2)  f = paid × rate

The result is:

     f

Glossary
--------

f     No comment in the code explains this. Formula (2), from line 8.
paid  No comment in the code explains this. Input: paid.
plan  No comment in the code explains this. Input: plan.
rate  No comment in the code explains this. Formula (1), from line 5.

These values in the code are written into any formulas that use them:

     RATES (line 1)

Worked example
--------------

Suppose that:

     paid  = 7
     plan  = "fire"

            ⎧ 2   if plan = "motor"
(1)  rate = ⎪ 3   if plan = "fire"
            ⎩ 1   otherwise

     rate = 3   because "fire" ≠ "motor" and "fire" = "fire"

(2)  f = paid × rate

     f = 7 × 3 = 21

So the result is:

     f  = 21

How to read this sheet
----------------------

Each symbol stands for one value. Where the code uses one name for several
values, they are numbered, as in x₁ and x₂. In a list of cases, the first that
applies is the one that counts.

Every figure is worked out exactly. One that is marked ≈ is rounded for display
only, and later lines use its exact value. The program itself keeps a limited
number of digits, so its answers can differ in the last digits, or where a value
lands exactly on a rounding tie or a threshold.
