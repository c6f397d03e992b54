Calculation review sheet
========================

For the function share in refunds.py.

The method
----------

                 n
(1)  refunds =   ∑   rows_2[i]    counting only where rows_1[i]
               i = 1

(2)  share = pool − refunds

The result is:

     share

Glossary
--------

i          A position in rows, from 1 to n.
n          How many there are in rows. Input: the size of rows.
pool       No comment in the code explains this. Input: pool.
refunds    No comment in the code explains this. Formula (1), from line 2.
rows_1[i]  No comment in the code explains this. Input: part 1 (of 2) of item i
           of rows.
rows_2[i]  No comment in the code explains this. Input: part 2 (of 2) of item i
           of rows.
share      No comment in the code explains this. Formula (2), from line 3.

Worked example
--------------

Suppose that:

     pool  = 1,000
     n     = 2

     i  rows_1[i]  rows_2[i]
     1         no        300
     2         no        200

                 n
(1)  refunds =   ∑   rows_2[i]    counting only where rows_1[i]
               i = 1

     refunds = 0
       position 1 is left out because rows_1[1] = no
       position 2 is left out because rows_1[2] = no

(2)  share = pool − refunds

     share = 1,000 − 0 = 1,000

So the result is:

     share  = 1,000

How to read this sheet
----------------------

Each symbol stands for one value. Where the code uses one name for several
values, they are numbered, as in x₁ and x₂. In a list of cases, the first that
applies is the one that counts.

Every figure is worked out exactly. One that is marked ≈ is rounded for display
only, and later lines use its exact value. The program itself keeps a limited
number of digits, so its answers can differ in the last digits, or where a value
lands exactly on a rounding tie or a threshold.

x[i] is the value of x at position i of a list. Positions start at 1 here, and
at 0 in the code. The worked example only works out the positions that it needs.

∑ adds up what is after it, for each position from the one below it to the one
above it.
