Calculation review sheet
========================

For the function average in average.py.

The method
----------

                    B
(1)  jumlah_rm1 =   ∑   paid[a]
                  a = 1

(2)  The average paid (RM).

             jumlah_rm1
     mean = ────────────
                 B

The result is:

     mean

Glossary
--------

a           A position in members, from 1 to B. Renamed from i.
B           How many there are in members. Input: the size of members. Renamed
            from n.
jumlah_rm1  The code works this out without naming it. Formula (1), from line 2.
            Renamed from total_paid.
mean        The average paid (RM). Formula (2), from line 2.
paid[a]     No comment in the code explains this. Input: paid of item a of
            members.

Worked example
--------------

Suppose that:

     B  = 3

     a  paid[a]
     1      400
     2      100
     3        0

                    B
(1)  jumlah_rm1 =   ∑   paid[a]
                  a = 1

     jumlah_rm1 = 400 + 100 + 0 = 500

             jumlah_rm1
(2)  mean = ────────────
                 B

             500
     mean = ───── ≈ 166.6667
              3

So the result is:

     mean  ≈ 166.6667

How to read this sheet
----------------------

Each symbol stands for one value. Where the code uses one name for several
values, they are numbered, as in x₁ and x₂. In a list of cases, the first that
applies is the one that counts.

Every figure is worked out exactly. One that is marked ≈ is rounded for display
only, and later lines use its exact value. The program itself keeps a limited
number of digits, so its answers can differ in the last digits, or where a value
lands exactly on a rounding tie or a threshold.

x[i] is the value of x at position i of a list. Positions start at 1 here, and
at 0 in the code. The worked example only works out the positions that it needs.

∑ adds up what is after it, for each position from the one below it to the one
above it.
