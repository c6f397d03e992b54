Calculation review sheet
========================

For the function left_over in left_over.py.

The method
----------

(1)  What is left at the end of the year (RM).

     surplus₁ = income − costs

(2)  What is left once the loan is repaid (RM).

     lebihan_bersih = max(surplus₁ − qard; 0)

The result is:

     lebihan_bersih

The code gives no result, saying "the loan can't be negative", if this holds
(line 3):

     qard < 0

Glossary
--------

costs           No comment in the code explains this. Input: costs.
income          No comment in the code explains this. Input: income.
lebihan_bersih  What is left once the loan is repaid (RM). Formula (2), from
                line 5. Renamed from surplus₂.
qard            No comment in the code explains this. Input: loan. If it isn't
                given, the code uses 200. Renamed from loan.
surplus₁        What is left at the end of the year (RM). Formula (1), from line
                4.

Worked example
--------------

Suppose that:

     income  = 1,000
     costs   = 350.5
     qard    = 200

(1)  surplus₁ = income − costs

     surplus₁ = 1,000 − 350.5 = 649.5

(2)  lebihan_bersih = max(surplus₁ − qard; 0)

     lebihan_bersih = max(649.5 − 200; 0) = 449.5

So the result is:

     lebihan_bersih  = 449.5

How to read this sheet
----------------------

Each symbol stands for one value. Where the code uses one name for several
values, they are numbered, as in x₁ and x₂. In a list of cases, the first that
applies is the one that counts.

Every figure is worked out exactly. One that is marked ≈ is rounded for display
only, and later lines use its exact value. The program itself keeps a limited
number of digits, so its answers can differ in the last digits, or where a value
lands exactly on a rounding tie or a threshold.

max(a; b) is the largest of its values.
