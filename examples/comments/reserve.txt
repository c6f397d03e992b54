Calculation review sheet
========================

For the function share in reserve.py.

The method
----------

(1)  The part of the surplus that is kept back and never paid out.

     RESERVE = 0.1

(2)  BONUS = 0.05

(3)  share = surplus × (1 − RESERVE) × (1 + BONUS)

The result is:

     share

Glossary
--------

BONUS    No comment in the code explains this. Formula (2), from line 3.
RESERVE  The part of the surplus that is kept back and never paid out. Formula
         (1), from line 1.
share    No comment in the code explains this. Formula (3), from line 5.
surplus  No comment in the code explains this. Input: surplus.

Worked example
--------------

Suppose that:

     surplus  = 1,000

(1)  RESERVE = 0.1

     RESERVE = 0.1

(2)  BONUS = 0.05

     BONUS = 0.05

(3)  share = surplus × (1 − RESERVE) × (1 + BONUS)

     share = 1,000 × (1 − 0.1) × (1 + 0.05) = 945

So the result is:

     share  = 945

How to read this sheet
----------------------

Each symbol stands for one value. Where the code uses one name for several
values, they are numbered, as in x₁ and x₂. In a list of cases, the first that
applies is the one that counts.

Every figure is worked out exactly. One that is marked ≈ is rounded for display
only, and later lines use its exact value. The program itself keeps a limited
number of digits, so its answers can differ in the last digits, or where a value
lands exactly on a rounding tie or a threshold.
