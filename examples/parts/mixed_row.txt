Calculation review sheet
========================

For the function total_paid in mixed_row.py.

The method
----------

                      n
(1)  total_rows_2 =   ∑   rows_2[i]
                    i = 1

The result is:

     total_rows_2

Glossary
--------

i             A position in rows, from 1 to n.
n             How many there are in rows. Input: the size of rows.
rows_2[i]     No comment in the code explains this. Input: part 2 (of 2) of item
              i of rows.
total_rows_2  The code works this out without naming it. Formula (1), from line
              3.

Worked example
--------------

Suppose that:

     n  = 2

     i  rows_2[i]
     1        300
     2      150.5

                      n
(1)  total_rows_2 =   ∑   rows_2[i]
                    i = 1

     total_rows_2 = 300 + 150.5 = 450.5

So the result is:

     total_rows_2  = 450.5

How to read this sheet
----------------------

Each symbol stands for one value. Where the code uses one name for several
values, they are numbered, as in x₁ and x₂. In a list of cases, the first that
applies is the one that counts.

Every figure is worked out exactly. One that is marked ≈ is rounded for display
only, and later lines use its exact value. The program itself keeps a limited
number of digits, so its answers can differ in the last digits, or where a value
lands exactly on a rounding tie or a threshold.

x[i] is the value of x at position i of a list. Positions start at 1 here, and
at 0 in the code. The worked example only works out the positions that it needs.

∑ adds up what is after it, for each position from the one below it to the one
above it.
