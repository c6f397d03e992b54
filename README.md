# Calculation Review Sheets

This command turns a calculation that is written in Python into a plain-text sheet, for people who have to
approve it without reading programs. It was made for the advisers of an insurance cooperative, who approve how
its surplus is shared among members. A sheet has the formulas, a glossary from the code's comments, and a worked
example. The command reads the code, and never runs it.

## Making a sheet
You need Stet, Python 3.11 or later, and a C compiler. Run these two commands in this folder:

    stet build
    tmp/main examples/renamed/share.py examples/renamed/share.json

The first builds tmp/main, which needs the folder tmp/main.foreign beside it. The second gives it this code:

    def share(members, pool):
        w = [m.paid - m.claims for m in members]  # The member's weight
        total = sum(w)  # Every w added up
        out = [pool * x / total for x in w]  # The member's share (RM)
        return out

The JSON file has the figures for the worked example, with an entry for each parameter. You may leave out one
that has a default.

    {"members": [{"paid": 400, "claims": 100}, {"paid": 100, "claims": 0}], "pool": 50}

The sheet goes to standard output. Its last formula is this:

    (3)  The member's share (RM).

                   pool × w[i]
         out[i] = ─────────────    for each i from 1 to n
                      total

Its worked example then puts in the figures for each member:

                   50 × 300
         out[1] = ────────── = 37.5
                     400

For a whole sheet of a realistic size, see [examples/surplus.txt](examples/surplus.txt), which was made from
[examples/surplus.py](examples/surplus.py).

| Option | What it does |
|-|-|
| `--function NAME` | This chooses the function to review. By default it's the one that no other calls, apart from `main` and tests. |
| `--width N` | Lines are broken at this width, which is 80 by default. A fraction is never broken. |
| `--places N` | A worked figure is displayed to this many decimal places, which is 4 by default. |
| `--rename OLD=NEW` | The glossary's symbol OLD, such as `w`, `surplus₂` or `i`, is printed as NEW. You may give it many times. |

NEW starts with a letter, and has only letters, digits and underscores. It can't be the symbol of another
value, or one of the sheet's own words, such as `yes`. Adding `--rename w=wajaran --rename paid=caruman
--rename pool=dana` to the command above gives it the by-laws' names, as in
[examples/renamed/share.txt](examples/renamed/share.txt).

The command exits with 1 and names the line if the code or the example can't be made into a sheet. It exits with 2
for a wrong option or a file that can't be read.

## The code that it follows
It can make formulas of the following:
- Arithmetic, comparisons, `and`, `or`, `not`, `in`, constants, and the file's own helper functions.
- `if`, early `return`, `raise` and `assert`.
- `for` and comprehensions that add up, multiply, fill a list or a dictionary, or carry a value along.
- Lists, records and dictionaries among the inputs, a record's `@property`, and tables of rates that
  are written out. A loop over such a table may be left early, even if the table has been sorted.
- `sum`, `min`, `max`, `len`, `any`, `all`, `range`, `zip`, `enumerate`, `abs`, `round`, `int`,
  `math.floor`, `math.ceil`, `math.prod`, `Fraction`, and `Decimal` with `quantize`.
- `sorted`, `.sort()`, and `max` and `min` with a `key`. Each is a formula `rank[i]`, and members keep their
  positions.
- A position in a filtered list, as in `paying[0]`, `enumerate(paying)` or `zip(paying, claiming)`.
- Unpacking a list, as in `a, b = [x * 2 for x in xs]`.
- A part of an input's row or record whose parts differ in kind, such as `["Ali", 300]`, if it's unpacked, or
  if its position or key is written out or is a constant: `row[1]`, `row[PAID]` or `m[FIELD]`. Picking parts
  in any other way is refused, even if the example doesn't get there. That includes an input (`row[k]`), a
  worked-out position (`row[1 if gross else 2]`), a slice (`row[1:]`), a loop over the parts and `.values()`.
- The slices `[:k]` and `[k:]`, and the copies `list(x)`, `dict(x)`, `x.copy()` and `x[:]`.
- Changing an item of a list or a dictionary that the function built and that has no second name, alone or
  in a loop that reaches each item once at most. [examples/last_sen](examples/last_sen) has sheets for the
  usual ways of handing out the last sen.

Anything else is refused. That includes `while`, other slices, `None`, changing an input or a constant,
changing an item of an inner list or dictionary, as in `rows[i]["sen"] += 1`, leaving a loop over the inputs
early, and roots, whose figures couldn't be exact. A table or a field is also refused if other code in the file
changes it, or if that can't be told. [NOTES.md](NOTES.md) has the finer rules.

## Known limits
**Floats and Decimals can pay another sen than the sheet.** The sheet is exact, so 0.1 is one tenth, but Python
keeps a limited number of digits. That can tip a rounding, a threshold or a tie, and the only warning on a sheet
is a general one.
- With floats, `int(0.29 * 100)` is 28 in Python and 29 on the sheet. If 100 sen are shared as 1 : 4 : 7 by largest
  remainder, the sheet has 9, 33 and 58, and Python pays 8, 34 and 58.
- With Decimals, if three members share 300 equally by `pool * (paid / total)`, rounded down to the sen, the sheet
  gives each 100 and Python pays 99.99.
- For Decimals, `-7 // 2` is −3 and not −4. The sheet only lists that exception if the file imports decimal.

**Anything outside the one file is trusted,** and the sheet doesn't say so.
- A field that an imported class works out is shown as an input, and so is one that a library's function,
  decorator or base class changes. So is whatever a caller chooses to give the calculation, as in
  `Member(min(paid, 1000))`, by adding to `m.claims`, or by setting a dictionary's `m["paid"]`.
- A property's formula is given to every `m.net`, even if `m` is of an imported class, or of one that `type()` makes.
- A table is shown as it's written if it's changed by another file, by a library's function, or by way of a name
  in a text, as with `globals()`, `exec` or a `getattr` whose name is worked out. The same goes for a change to
  what a library's function returns, if that's the very table that it was given. Python's own `bisect.insort`,
  `heapq`, `random.shuffle` and `operator` are seen.

**These bugs are known.**
- A variable with a function's name can make the wrong function the default, or none. Use `--function` to be sure.
- An input can get the `name: …` description of another value with its name, and such a comment on lines of its
  own loses its indented second line.
- Memory grows with the square of the members if a built list or dictionary is passed to a helper, or if `any`
  searches another list for each member. For 4,000 members that's 0.8 to 0.9 GB.
- `max(x, 0).quantize(…)` with a negative `x`, and `xs[len(xs) / 2]`, get a sheet though Python raises an error.

**These may surprise you too.**
- A comment that starts like a note to a tool, such as `# type: family plans only`, is left out. So are a helper's
  docstring after its first paragraph, and any note after `Args:`.
- A sum takes the name and the comment of the first variable that it's given to, even in a branch. The same sum
  elsewhere then has that name, though its figure is right.
- Symbols can look alike, as a Latin and a Cyrillic `a` do, or `Bil` and `bil` after a rename.
- `all(m.paid and m.claims / m.paid < 1 for m in members)` is refused, as `and` joins a number to a test. Write
  `m.paid != 0` in it.
- Exact figures can be slow. Compounding a balance daily took 18 s for ten years, and 222 s and 2.5 GB for thirty.

## What is proved, and what is only tested
These things are proved for all inputs:
- Dropping brackets never changes what a formula means. That covers +, −, ×, minus signs, fractions,
  powers, comparisons, `and`, `or` and `not`, in any mixture, and inside a function's arguments or a
  subscript. An exponent is only ever on a symbol, a number or a bracket, and `and` never meets `or`
  without a bracket. The brackets just after a ∑ or a formula's own = are only tested.
- No two entries of the glossary are given the same symbol, with or without `--rename`. That different values
  get different entries, as when the code reuses a variable, is only tested.
- When renames are accepted, each symbol gets the name that was asked for, and the others stay as they
  are. Refusing the wrong renames is only tested.
- A line of the worked example that has only +, −, × and ÷ is worked out exactly.
- The seven ways of rounding, `floor`, `ceiling`, `whole_part`, `mod`, `abs`, `min` and `max` do what their
  names say, and a whole power is exact. Working out a whole line that has one of these, or a comparison,
  is only tested. So is which rounding a `quantize` or a `round` in the code stands for.
- When members are put in order, each appears just once, and the order agrees with their exact keys.
  Choosing the keys, the rule for ties and who is left out, and numbering the places, are only tested.

Every run checks that the example has the same results before and after temporary values are absorbed, that
cancelling a fraction leaves no remainder, and that no figure is too long to work with.

Everything else is only tested. Above all, it isn't proved that the formulas say what the code does, and so that
each sen goes to the member whom the code would give it to. To test that, scripts make random calculations, read
each printed sheet back, and compare it with exact Python on the example and on other inputs. These are only
tested as well:
- Valid code gets a sheet, other code is refused, and so is a table or a field that the file changes.
- The code, the example and the options are read rightly, and the code is never run.
- The right figures go into each line, they are rounded rightly for display, and the sheet is drawn rightly.
- A default gives the same method as the example does, and renaming changes no figure.
- Every comment in the calculation is on the sheet, and no value is wrongly said not to affect the result.

`stet prove` checks the proofs, and `stet test --scripts` runs the tests in src/ and the scripts in test/.
