Calculation review sheet
========================

For the function f in first_paying.py.

The method
----------

               n
(1)  count =   ∑   1    counting only where paid[i] > 0
             i = 1

(2)  place[i] = place by i, smallest first
         for each i from 1 to n, where paid[i] > 0

(3)  position = the position where (place[i] = 1) among i from 1 to n, where paid[i] > 0

(4)  f = paid[position]

The result is:

     f

This sheet doesn't apply, because a position would be outside its list, if this holds (line 4):

     1 > count

Glossary
--------

count     The code works this out without naming it. Formula (1), from line 4.
f         No comment in the code explains this. Formula (4), from line 4.
i         A position in paid, from 1 to n.
n         How many there are in paid. Input: the size of paid.
paid[i]   No comment in the code explains this. Input: item i of paid.
place[i]  The code works this out without naming it. Formula (2), from line 4.
position  The code works this out without naming it. Formula (3), from line 4.

These values in the code are written into any formulas that use them:

     paying (line 3)

Worked example
--------------

Suppose that:

     n  = 3

     i  paid[i]
     1        0
     2        4
     3        5

               n
(1)  count =   ∑   1    counting only where paid[i] > 0
             i = 1

     count = 1 + 1 = 2
       position 1 is left out because 0 ≤ 0

(2)  place[i] = place by i, smallest first
         for each i from 1 to n, where paid[i] > 0

     place[2] = 1
     place[3] = 2
       position 1 is left out because 0 ≤ 0

(3)  position = the position where (place[i] = 1) among i from 1 to n, where paid[i] > 0

     position = 2   because 4 > 0 and 1 = 1

(4)  f = paid[position]

     f = 4

So the result is:

     f  = 4

How to read this sheet
----------------------

Each symbol stands for one value. Where the code uses one name for several values, they are
numbered, as in x₁ and x₂. In a list of cases, the first that applies is the one that counts.

Every figure is worked out exactly. One that is marked ≈ is rounded for display only, and later
lines use its exact value. The program itself keeps a limited number of digits, so its answers can
differ in the last digits, or where a value lands exactly on a rounding tie or a threshold.

x[i] is the value of x at position i of a list. Positions start at 1 here, and at 0 in the code. The
worked example only works out the positions that it needs.

∑ adds up what is after it, for each position from the one below it to the one above it.

A place counts from 1, among the positions that its formula is for. Each "then by" only settles the
ties that are left above it. Texts go by their character codes, so "Z" is smaller than "a". The
program's limited digits may settle a tie another way.
