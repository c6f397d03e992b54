Calculation review sheet
========================

For the function share in share.py.

The method
----------

(1)  The member's weight.

     wajaran[i] = caruman[i] − claims[i]    for each i from 1 to n

(2)  Every w added up.

               n
     total =   ∑   wajaran[i]
             i = 1

(3)  The member's share (RM).

               dana × wajaran[i]
     out[i] = ───────────────────    for each i from 1 to n
                     total

The result is:

     out[i]    for each i from 1 to n

Glossary
--------

caruman[i]  No comment in the code explains this. Input: paid of item i of
            members. Renamed from paid.
claims[i]   No comment in the code explains this. Input: claims of item i of
            members.
dana        No comment in the code explains this. Input: pool. Renamed from
            pool.
i           A position in members, from 1 to n.
n           How many there are in members. Input: the size of members.
out[i]      The member's share (RM). Formula (3), from line 4.
total       Every w added up. Formula (2), from line 3.
wajaran[i]  The member's weight. Formula (1), from line 2. Renamed from w.

Worked example
--------------

Suppose that:

     dana  = 50
     n     = 2

     i  caruman[i]  claims[i]
     1         400        100
     2         100          0

(1)  wajaran[i] = caruman[i] − claims[i]    for each i from 1 to n

     wajaran[1] = 400 − 100 = 300
     wajaran[2] = 100 − 0 = 100

               n
(2)  total =   ∑   wajaran[i]
             i = 1

     total = 300 + 100 = 400

               dana × wajaran[i]
(3)  out[i] = ───────────────────    for each i from 1 to n
                     total

               50 × 300
     out[1] = ────────── = 37.5
                 400

               50 × 100
     out[2] = ────────── = 12.5
                 400

So the result is:

     i  out[i]
     1    37.5
     2    12.5

How to read this sheet
----------------------

Each symbol stands for one value. Where the code uses one name for several
values, they are numbered, as in x₁ and x₂. In a list of cases, the first that
applies is the one that counts.

Every figure is worked out exactly. One that is marked ≈ is rounded for display
only, and later lines use its exact value. The program itself keeps a limited
number of digits, so its answers can differ in the last digits, or where a value
lands exactly on a rounding tie or a threshold.

x[i] is the value of x at position i of a list. Positions start at 1 here, and
at 0 in the code. The worked example only works out the positions that it needs.

∑ adds up what is after it, for each position from the one below it to the one
above it.
