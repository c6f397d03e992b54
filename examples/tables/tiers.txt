Calculation review sheet
========================

For the function f in tiers.py.

The method
----------

(1)  part₁ = min(amount₁; 1,000)

(2)  fee₁ = 0 + part₁ × 0.1

(3)  amount₂ = amount₁ − part₁

(4)  part₂ = min(amount₂; 5,000)

(5)  fee₂ = fee₁ + part₂ × 0.2

(6)  fee₃ = ⎧ fee₁   if amount₂ ≤ 0
            ⎩ fee₂   otherwise

The result is:

     fee₃

Glossary
--------

amount₁  No comment in the code explains this. Input: amount.
amount₂  No comment in the code explains this. Formula (3), from line 8.
fee₁     No comment in the code explains this. Formula (2), from line 7.
fee₂     No comment in the code explains this. Formula (5), from line 7.
fee₃     No comment in the code explains this. Formula (6), from line 9.
part₁    No comment in the code explains this. Formula (1), from line 6.
part₂    No comment in the code explains this. Formula (4), from line 6.

These values in the code are written into any formulas that use them:

     TIERS (line 1)

These values in the code don't affect the result:

     spare (line 4)

Worked example
--------------

Suppose that:

     amount₁  = 1,600

(1)  part₁ = min(amount₁; 1,000)

     part₁ = min(1,600; 1,000) = 1,000

(2)  fee₁ = 0 + part₁ × 0.1

     fee₁ = 0 + 1,000 × 0.1 = 100

(3)  amount₂ = amount₁ − part₁

     amount₂ = 1,600 − 1,000 = 600

(4)  part₂ = min(amount₂; 5,000)

     part₂ = min(600; 5,000) = 600

(5)  fee₂ = fee₁ + part₂ × 0.2

     fee₂ = 100 + 600 × 0.2 = 220

(6)  fee₃ = ⎧ fee₁   if amount₂ ≤ 0
            ⎩ fee₂   otherwise

     fee₃ = 220   because 600 > 0

So the result is:

     fee₃  = 220

How to read this sheet
----------------------

Each symbol stands for one value. Where the code uses one name for several
values, they are numbered, as in x₁ and x₂. In a list of cases, the first that
applies is the one that counts.

Every figure is worked out exactly. One that is marked ≈ is rounded for display
only, and later lines use its exact value. The program itself keeps a limited
number of digits, so its answers can differ in the last digits, or where a value
lands exactly on a rounding tie or a threshold.

min(a; b) is the smallest of its values.
