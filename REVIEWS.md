# Reviews

**Still open:** of the second review, bugs 4, 5 and 6, and the `# loan:` half of 7. Of the first, bugs 3 and 4.
The other bugs have been fixed.

## 2027-01-09, second review, of commit 9a08670

The code is as the review below found it, so its five bugs are still open, and aren't repeated here.

**Tried,** where that review didn't look: which value a comment ends up describing, how the function is
chosen, constants and fields that the file itself changes, `Decimal`'s digits, helpers that are given a
list, long loops, odd numbers, encodings and scripts, the options' limits, and a folder with its own
`decimal.py` or `ast.py`, which isn't run. Also 126 hand-written calculations, on ten random examples each,
at several widths and places. The sheets of 116 were read back, and agreed with Python on those and on other
inputs. Five were refused, and my script couldn't compare the other five's results. Nothing panicked.

### Bugs, worst first

**1. A table that the file changes is shown as it's written, so the formula and the result are wrong.**
NOTES.md says that such a constant is refused, even if the change is in the `__main__` block.

    RATES = [0.1, 0.2]
    EXTRA = [0.3]
    ALL_RATES = RATES
    ALL_RATES += EXTRA
    def share(pool):
        return pool * sum(RATES)

With `{"pool": 1000}` it exits with 0, and says `share = pool × (0.1 + 0.2)`, which is 300. Python gives 600,
as `+=` changes the list under both names. With `+= [0.3]` it's refused, as it should be.

    BANDS = [[0, 10], [5, 20]]
    def share(years):
        return sum(bonus for start, bonus in BANDS if years >= start)
    if __name__ == "__main__":
        for i, band in enumerate(BANDS):
            band[1] *= 2
        print(share(7))

With `{"years": 7}` the sheet has 30, and the file prints 60. With `for band in BANDS` it's refused.

**2. A field's rule is left out, or taken from another class, though all of it is in the file.** NOTES.md
says that a field is refused if a constructor caps it, or if it's a property and is defined another way too.

    class Person:
        def __init__(self, paid):
            self.paid = paid
    class Member(Person):
        def __init__(self, paid):
            super().__init__(min(paid, 1000))
    def share(members):
        return sum(m.paid for m in members)

With `{"members": [{"paid": 5000}]}` the sheet has 5,000 and no cap. Python gives 1,000 for `Member(5000)`.
The same happens if a dataclass's `__post_init__` calls the file's `cap(self)`, which sets `m.paid`.

    from collections import namedtuple
    from dataclasses import dataclass
    Claim = namedtuple("Claim", "amount net")
    @dataclass
    class Member:
        amount: int
        @property
        def net(self):
            return self.amount - 10
    def share(members, claims):
        return sum(m.net for m in members) - sum(c.net for c in claims)

With `{"members": [{"amount": 500}], "claims": [{"amount": 200, "net": 50}]}`, the sheet takes 10 off each
claim's amount, and has 300. Python gives 440.

**3. A sum is described by the comment on the members that it leaves out.**

    def share(members):
        total = 0
        for m in members:
            if m.lapsed:
                continue  # This money is forfeited to the operator
            total += m.paid
        return total

With `{"members": [{"paid": 300, "lapsed": false}, {"paid": 200, "lapsed": true}]}`, the method and the
glossary describe `total` as "This money is forfeited to the operator." It's the money that isn't. The comment
should be marked as being about the other case, as it is in a list of cases, or go under "Other comments".
A comment beside the `if` does the same. With `if m.lapsed:  # Goes to charity` and
`else:  # Goes back to the members`, each adding to its own total, both totals are described as
"Goes to charity. Goes back to the members."

**4. The wrong function is reviewed if a variable has the right one's name.**

    def share_2025(pool):
        share = pool * 0.5
        return share
    def share(pool):
        return pool * 0.9

Neither calls the other, so it should ask for `--function`. With `{"pool": 1000}` it prints last year's rule,
`share = pool × 0.5`, and only its opening line says that this is `share_2025`. It also goes wrong the other
way: if `share(members)` calls a helper that has a variable `share`, it exits with 1 and asks for
`--function`, though README.md says that the default is the function that no other calls.

**5. An input gets the description of another value that has its name.**

    def share(members, claims):
        """claims: All that the fund paid out this year"""
        return [m.paid - m.claims - claims / len(members) for m in members]

With `{"members": [{"paid": 300, "claims": 20}], "claims": 50}`, the glossary says that `claims₂[i]`, one
member's claims, is "All that the fund paid out this year." It does so even if the line is under `Args:`.
Likewise the input `surplus`, which is before tax, is described as "what is left after tax" if
`surplus: what is left after tax` is under `Returns:`, or in a comment above `surplus = surplus - tax`.
Those inputs have no description of their own, and the glossary should say so.

**6. Passing a dictionary or a list that the code built to a helper takes 10 GB for 14,000 members.**

    def net(m, claimed):
        return m.paid - claimed.get(m.name, 0)
    def share(members, claims):
        claimed = {c.who: c.amount for c in claims}
        return [net(m, claimed) for m in members]

The example has members `{"name": "M0", "paid": 100}`, `M1` and so on, and a claim `{"who": "M0", "amount": 5}`
for every second one. 5,000 members took 1.3 GB, 10,000 took 5.1 GB, and 14,000 took 10 GB and 15 s. So
20,000 would need about 20 GB, which I didn't try. With the helper's line written in place, the 14,000 take
0.5 s and 80 MB. `part(i, weights, total)`, returning `weights[i] / total`, took 1.7 GB for 4,000. Unlike in
bug 3 below, Python's own work here only grows in step with the members.

**7. Part of a comment is lost.**

    # loan: What is owed to the operator, not
    #       counting this year's advance

    def share(surplus, loan):
        return surplus - loan

With `{"surplus": 100, "loan": 50}`, the glossary says "What is owed to the operator, not." The rest is nowhere
on the sheet. NOTES.md says that a comment goes on while the lines below are lined up with it. Also, with
`# By-law 12.3` above a statement and `# By-law 12` beside it, the second is on no part of the sheet (rule 8).

### For the owner to decide
Each was tried.
- **`Decimal` can pay another sen than the sheet, as floats can.** Three members who paid 100 each share 300 by
  `(pool * (p / total)).quantize(Decimal("0.01"), ROUND_DOWN)`. The sheet gives each 100, and Python pays 99.99.
  The only warning is the general one.
- **`//` on Decimals is only guarded if the file imports decimal.** If they come from the caller, `deficit // n`
  for −7 and 2 is −4 on the sheet and −3 in Python, and the sheet lists no exception.
- **A sum takes the name of the first variable that it's given to, even in a branch.** After
  `if surplus < 0: loan = sum(paid)`, the line `rate = surplus / sum(paid)` is printed as surplus over `loan₁`,
  with the loan's comment. The figure is right, but it reads as if the rate depended on a loan.
- **A daily balance is slow to work out exactly.** `profit = balance * 0.0437 / 365`, added on each day with a
  payment taken off, took 18 s for ten years, and 222 s and 2.5 GB for thirty.
- **`all(m.paid and m.claims / m.paid < 1 for m in members)` is refused,** with "choice isn't the same kind of
  value in every case", though README.md lists `all` and `and`, and the code has no `choice`.

## 2027-01-09, of commit 8203691

**Tried.** 22,000 random calculations, from a generator that isn't the project's, mixing nested lists,
orderings, slices, dictionaries, helpers, loops and `raise`. About 19,400 sheets were read back and agreed with
Python on the example and on up to ten other inputs. Most of the rest were refused, and none gave a wrong
figure or a panic. By hand: mixed rows and records, comments, good and bad renames, tables of 480 bands, 33
calculations on 2,000 or 10,000 members, and files that are empty, cut short, linked or have a BOM.
`--rename` did all that the ticket asks.

### Bugs, worst first

**1. A wrong formula, with no warning, for a part of a mixed row or record that the example doesn't reach.**

    def share(rows, pool):
        refunds = sum(row[1] for row in rows if row[0])
        return pool - refunds

With `{"rows": [[false, 300], [false, 200]], "pool": 1000}` it exits with 0, and the method says
`refunds = ∑ 1   counting only where rows[i; 1] and rows[i; 2]`. That counts the members, and doesn't add up
their amounts. For `[[true, 300], [false, 200]]` it gives 999, and Python gives 700. The right formula is the
one that this second example gets, `∑ rows_2[i]   counting only where rows_1[i]` (NOTES.md, rule 4).

Three more inputs get a wrong method, and should get a right one or be refused:

| Code | Example | The sheet says |
|-|-|-|
| `FIELD = "paid"`, and `sum(m[FIELD] for m in members if m["lapsed"])` | `{"members": [{"lapsed": false, "paid": 300, "topup": 50}]}` | `∑ 1`, in place of the sum of what was paid |
| `PAID = 1`, and `sum(1 for row in rows if not strict or row[PAID])` | `{"rows": [["Ali", 300], ["Siti", 0]], "strict": false}` | `rows[i; PAID + 1] ≠ ""` |
| `sum(1 for row in rows if not strict or (row[1] if this_year else row[2]))` | `{"rows": [["Ali", 300, 0], ["Siti", 0, 50]], "strict": false, "this_year": true}` | `choice[i] ≠ ""` |

The last two need `≠ 0`. With `strict` on, their formulas count Siti, who paid 0, and Python doesn't.

**2. A comment that runs on to a second line is cut in two, and its end describes the next value.**

    RESERVE = 0.1  # The part of the surplus that is
                   # kept back and never paid out
    BONUS = 0.05
    def share(surplus):
        return surplus * (1 - RESERVE) * (1 + BONUS)

With `{"surplus": 1000}`, the method and the glossary say that RESERVE is "The part of the surplus that is."
and that BONUS is "kept back and never paid out." The whole sentence is RESERVE's, and BONUS has no comment.
NOTES.md gives a comment to the statement directly below it, but also says that one goes on while the lines
below are lined up with it, and an adviser is told something false here. The same happens to a dataclass's
fields and to a function's statements.

**3. Finding the members with no claim takes 23 GB for 20,000 members.**

    def no_claims(members, claims):
        return sum(m.paid for m in members if not any(c.who == m.name for c in claims))

The example has members `{"name": "M0", "paid": 100}`, `M1` and so on, and a claim `{"who": "M0"}` for every
second one. 10,000 members took 26 s and 6 GB, and 20,000 took 93 s and 23.5 GB, so **try it on fewer**.
The sheet is 2 MB. Written as `m.name not in names`, the same 20,000 take 0.4 s.

**4. An example on which the code raises an error gets a sheet.** NOTES.md says that it's refused, and
excepts only the mixing of Decimals with floats.
- `return max(surplus - loan, 0).quantize(Decimal("0.01"))`, with `{"surplus": 100, "loan": 500}`, gives 0.
  Given those as Decimals, Python raises AttributeError, as the `0` is an int. So the sheet has a result for
  a year with a deficit, where the code has none.
- `return xs[len(xs) / 2]`, with `{"xs": [1, 2, 3, 4]}`, gives 3. Python raises TypeError for every list.

**5. `row[1]` in a row of texts and numbers isn't always followed,** as the ticket and NOTES.md say it is.
`return sum(row[1] for row in rows)` should give 320 for both of these `rows`. It exits with 1, asking for a
number that is there:
- `[["Ali", 300, null], ["Siti", 20, null]]`: "the example needs a number for part 2 (of 2) of item 1 of rows".
- `[["Ali", 300], ["Siti", 20, "new"]]`: the same, with "(of 3)".

### For the owner to decide
Each was tried. All but the last are gaps that README.md or NOTES.md names.
- **Floats can give the last sen to another member.** Share 100 sen in the ratio 1 : 4 : 7, with
  `exact = [pool * p / sum(paid) for p in paid]` and the largest remainder first. The sheet has 9, 33, 58, and
  Python pays 8, 34, 58. Likewise `int(0.29 * 100)` is 29 on the sheet and 28 in Python. The only warning is
  the general one in "How to read this sheet". Should code that uses floats get a plainer one?
- **Code that can't be seen is trusted, and the sheet doesn't say so.** After `BANDS = [30, 60]` and
  `_ = bisect.insort(BANDS, 40)`, the sheet has two bands, and counts 1 below age 50 where Python counts 2.
  A field `m.net` is called an input even if an imported class works it out.
- **Symbols can look alike.** `--rename a=а --rename b=a`, with a Cyrillic а, prints `net = а − a`.
  `Bil` is allowed beside `bil`.
- **A comment that starts like a note to a tool is left out,** such as `# type: family plans only` or
  `# coding: 1 is gold and 2 is basic`.
- **Parts of docstrings are left out:** a helper's second paragraph, such as "Not yet approved by the board.",
  and a "Note: …" after `Args:`. Rule 8 only covers comments. Should it cover these too?
