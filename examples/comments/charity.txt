Calculation review sheet
========================

For the function share in charity.py.

The method
----------

(1)  Goes to charity.

                 n
     charity =   ∑   paid[i]    counting only where lapsed[i]
               i = 1

(2)  Goes back to the members.

              n
     back =   ∑   paid[i]    counting only where not lapsed[i]
            i = 1

The result is:

     charity
     back

Glossary
--------

back       Goes back to the members. Formula (2), from line 4.
charity    Goes to charity. Formula (1), from line 4.
i          A position in members, from 1 to n.
lapsed[i]  No comment in the code explains this. Input: lapsed of item i of
           members.
n          How many there are in members. Input: the size of members.
paid[i]    No comment in the code explains this. Input: paid of item i of
           members.

Worked example
--------------

Suppose that:

     n  = 2

     i  lapsed[i]  paid[i]
     1         no      300
     2        yes      200

                 n
(1)  charity =   ∑   paid[i]    counting only where lapsed[i]
               i = 1

     charity = 200
       position 1 is left out because lapsed[1] = no

              n
(2)  back =   ∑   paid[i]    counting only where not lapsed[i]
            i = 1

     back = 300
       position 2 is left out because lapsed[2] = yes

So the result is:

     charity  = 200
     back     = 300

How to read this sheet
----------------------

Each symbol stands for one value. Where the code uses one name for several
values, they are numbered, as in x₁ and x₂. In a list of cases, the first that
applies is the one that counts.

Every figure is worked out exactly. One that is marked ≈ is rounded for display
only, and later lines use its exact value. The program itself keeps a limited
number of digits, so its answers can differ in the last digits, or where a value
lands exactly on a rounding tie or a threshold.

x[i] is the value of x at position i of a list. Positions start at 1 here, and
at 0 in the code. The worked example only works out the positions that it needs.

∑ adds up what is after it, for each position from the one below it to the one
above it.
