# Reviews

## 2027-01-09, of commit 8203691

**Tried.** 22,000 random calculations, from a generator that isn't the project's, mixing nested lists,
orderings, slices, dictionaries, helpers, loops and `raise`. About 19,400 sheets were read back and agreed with
Python on the example and on up to ten other inputs. Most of the rest were refused, and none gave a wrong
figure or a panic. By hand: mixed rows and records, comments, good and bad renames, tables of 480 bands, 33
calculations on 2,000 or 10,000 members, and files that are empty, cut short, linked or have a BOM.
`--rename` did all that the ticket asks.

### Bugs, worst first

**1. A wrong formula, with no warning, for a part of a mixed row or record that the example doesn't reach.**

    def share(rows, pool):
        refunds = sum(row[1] for row in rows if row[0])
        return pool - refunds

With `{"rows": [[false, 300], [false, 200]], "pool": 1000}` it exits with 0, and the method says
`refunds = ∑ 1   counting only where rows[i; 1] and rows[i; 2]`. That counts the members, and doesn't add up
their amounts. For `[[true, 300], [false, 200]]` it gives 999, and Python gives 700. The right formula is the
one that this second example gets, `∑ rows_2[i]   counting only where rows_1[i]` (NOTES.md, rule 4).

Three more inputs get a wrong method, and should get a right one or be refused:

| Code | Example | The sheet says |
|-|-|-|
| `FIELD = "paid"`, and `sum(m[FIELD] for m in members if m["lapsed"])` | `{"members": [{"lapsed": false, "paid": 300, "topup": 50}]}` | `∑ 1`, in place of the sum of what was paid |
| `PAID = 1`, and `sum(1 for row in rows if not strict or row[PAID])` | `{"rows": [["Ali", 300], ["Siti", 0]], "strict": false}` | `rows[i; PAID + 1] ≠ ""` |
| `sum(1 for row in rows if not strict or (row[1] if this_year else row[2]))` | `{"rows": [["Ali", 300, 0], ["Siti", 0, 50]], "strict": false, "this_year": true}` | `choice[i] ≠ ""` |

The last two need `≠ 0`. With `strict` on, their formulas count Siti, who paid 0, and Python doesn't.

**2. A comment that runs on to a second line is cut in two, and its end describes the next value.**

    RESERVE = 0.1  # The part of the surplus that is
                   # kept back and never paid out
    BONUS = 0.05
    def share(surplus):
        return surplus * (1 - RESERVE) * (1 + BONUS)

With `{"surplus": 1000}`, the method and the glossary say that RESERVE is "The part of the surplus that is."
and that BONUS is "kept back and never paid out." The whole sentence is RESERVE's, and BONUS has no comment.
NOTES.md gives a comment to the statement directly below it, but also says that one goes on while the lines
below are lined up with it, and an adviser is told something false here. The same happens to a dataclass's
fields and to a function's statements.

**3. Finding the members with no claim takes 23 GB for 20,000 members.**

    def no_claims(members, claims):
        return sum(m.paid for m in members if not any(c.who == m.name for c in claims))

The example has members `{"name": "M0", "paid": 100}`, `M1` and so on, and a claim `{"who": "M0"}` for every
second one. 10,000 members took 26 s and 6 GB, and 20,000 took 93 s and 23.5 GB, so **try it on fewer**.
The sheet is 2 MB. Written as `m.name not in names`, the same 20,000 take 0.4 s.

**4. An example on which the code raises an error gets a sheet.** NOTES.md says that it's refused, and
excepts only the mixing of Decimals with floats.
- `return max(surplus - loan, 0).quantize(Decimal("0.01"))`, with `{"surplus": 100, "loan": 500}`, gives 0.
  Given those as Decimals, Python raises AttributeError, as the `0` is an int. So the sheet has a result for
  a year with a deficit, where the code has none.
- `return xs[len(xs) / 2]`, with `{"xs": [1, 2, 3, 4]}`, gives 3. Python raises TypeError for every list.

**5. `row[1]` in a row of texts and numbers isn't always followed,** as the ticket and NOTES.md say it is.
`return sum(row[1] for row in rows)` should give 320 for both of these `rows`. It exits with 1, asking for a
number that is there:
- `[["Ali", 300, null], ["Siti", 20, null]]`: "the example needs a number for part 2 (of 2) of item 1 of rows".
- `[["Ali", 300], ["Siti", 20, "new"]]`: the same, with "(of 3)".

### For the owner to decide
Each was tried. All but the last are gaps that README.md or NOTES.md names.
- **Floats can give the last sen to another member.** Share 100 sen in the ratio 1 : 4 : 7, with
  `exact = [pool * p / sum(paid) for p in paid]` and the largest remainder first. The sheet has 9, 33, 58, and
  Python pays 8, 34, 58. Likewise `int(0.29 * 100)` is 29 on the sheet and 28 in Python. The only warning is
  the general one in "How to read this sheet". Should code that uses floats get a plainer one?
- **Code that can't be seen is trusted, and the sheet doesn't say so.** After `BANDS = [30, 60]` and
  `_ = bisect.insort(BANDS, 40)`, the sheet has two bands, and counts 1 below age 50 where Python counts 2.
  A field `m.net` is called an input even if an imported class works it out.
- **Symbols can look alike.** `--rename a=а --rename b=a`, with a Cyrillic а, prints `net = а − a`.
  `Bil` is allowed beside `bil`.
- **A comment that starts like a note to a tool is left out,** such as `# type: family plans only` or
  `# coding: 1 is gold and 2 is basic`.
- **Parts of docstrings are left out:** a helper's second paragraph, such as "Not yet approved by the board.",
  and a "Note: …" after `Args:`. Rule 8 only covers comments. Should it cover these too?
