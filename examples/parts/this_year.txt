Calculation review sheet
========================

For the function share in this_year.py.

The method
----------

(1)  choice[i] = ⎧ rows_2[i]   if this_year    for each i from 1 to n
                 ⎩ rows_3[i]   otherwise

               n
(2)  count =   ∑   1    counting only where not strict or choice[i] ≠ 0
             i = 1

The result is:

     count

Glossary
--------

choice[i]  The code works this out without naming it. Formula (1), from line 2.
count      The code works this out without naming it. Formula (2), from line 2.
i          A position in rows, from 1 to n.
n          How many there are in rows. Input: the size of rows.
rows_2[i]  No comment in the code explains this. Input: part 2 (of 3) of item i
           of rows.
rows_3[i]  No comment in the code explains this. Input: part 3 (of 3) of item i
           of rows.
strict     No comment in the code explains this. Input: strict.
this_year  No comment in the code explains this. Input: this_year.

Worked example
--------------

Suppose that:

     strict     = no
     this_year  = yes
     n          = 2

     i  rows_2[i]  rows_3[i]
     1        300          0
     2          0         50

(1)  choice[i] = ⎧ rows_2[i]   if this_year    for each i from 1 to n
                 ⎩ rows_3[i]   otherwise

     This example doesn't need it.

               n
(2)  count =   ∑   1    counting only where not strict or choice[i] ≠ 0
             i = 1

     count = 1 + 1 = 2

So the result is:

     count  = 2

How to read this sheet
----------------------

Each symbol stands for one value. Where the code uses one name for several
values, they are numbered, as in x₁ and x₂. In a list of cases, the first that
applies is the one that counts.

Every figure is worked out exactly. One that is marked ≈ is rounded for display
only, and later lines use its exact value. The program itself keeps a limited
number of digits, so its answers can differ in the last digits, or where a value
lands exactly on a rounding tie or a threshold.

x[i] is the value of x at position i of a list. Positions start at 1 here, and
at 0 in the code. The worked example only works out the positions that it needs.

∑ adds up what is after it, for each position from the one below it to the one
above it.
