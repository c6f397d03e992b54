Calculation review sheet
========================

For the function refund in longest_standing.py.

The method
----------

(1)  The longest-standing members come first.

     rank[i] = place by years[i], largest first
                then by name[i], smallest first
                then by i, smallest first

         for each i from 1 to n, where claims[i] = 0

(2)  What is refunded.

              n
     cost =   ∑   paid[i]
            i = 1

         counting only where claims[i] = 0 and rank[i] ≤ prizes

The result is:

     cost

This sheet doesn't apply, because the code would count from the end of a list,
if this holds (line 5):

     prizes < 0

Glossary
--------

claims[i]  No comment in the code explains this. Input: claims of item i of
           members.
cost       What is refunded. Formula (2), from line 5.
i          A position in members, from 1 to n.
n          How many there are in members. Input: the size of members.
name[i]    No comment in the code explains this. Input: name of item i of
           members.
paid[i]    No comment in the code explains this. Input: paid of item i of
           members.
prizes     No comment in the code explains this. Input: prizes.
rank[i]    The longest-standing members come first. Formula (1), from line 4.
years[i]   No comment in the code explains this. Input: years of item i of
           members.

Worked example
--------------

Suppose that:

     prizes  = 2
     n       = 4

     i  claims[i]  years[i]  name[i]  paid[i]
     1          0         9   "devi"      100
     2         50        20    "Ali"      200
     3          0         9    "Zul"      300
     4          0        12    "Bee"      400

(1)  rank[i] = place by years[i], largest first
                then by name[i], smallest first
                then by i, smallest first

         for each i from 1 to n, where claims[i] = 0

     rank[4] = 1   by 12; "Bee"
     rank[3] = 2   by 9; "Zul"
     rank[1] = 3   by 9; "devi"
       position 2 is left out because 50 ≠ 0

              n
(2)  cost =   ∑   paid[i]
            i = 1

         counting only where claims[i] = 0 and rank[i] ≤ prizes

     cost = 300 + 400 = 700
       position 1 is left out because 3 > 2
       position 2 is left out because 50 ≠ 0

So the result is:

     cost  = 700

How to read this sheet
----------------------

Each symbol stands for one value. Where the code uses one name for several
values, they are numbered, as in x₁ and x₂. In a list of cases, the first that
applies is the one that counts.

Every figure is worked out exactly. One that is marked ≈ is rounded for display
only, and later lines use its exact value. The program itself keeps a limited
number of digits, so its answers can differ in the last digits, or where a value
lands exactly on a rounding tie or a threshold.

x[i] is the value of x at position i of a list. Positions start at 1 here, and
at 0 in the code. The worked example only works out the positions that it needs.

∑ adds up what is after it, for each position from the one below it to the one
above it.

A place counts from 1, among the positions that its formula is for. Each "then
by" only settles the ties that are left above it. Texts go by their character
codes, so "Z" is smaller than "a". The program's limited digits may settle a tie
another way.
