# Calculation Review Sheets

Turns a calculation written in Python into a plain-text sheet for reviewers who don't read code: the
formulas, a glossary from the code's comments, and a worked example. The code is read, and never run.

                     ⎧  pool × weight[i]
                     ⎪ ──────────────────   if total > 0
    (10)  share[i] = ⎪       total                          for each i from 1 to n
                     ⎪
                     ⎩ 0                    otherwise

                      2,303.55 × 2,880
          share[1] = ────────────────── ≈ 1,299.6942   because 5,104.45 > 0
                          5,104.45

Those lines are from [examples/surplus.txt](examples/surplus.txt), the sheet for
[examples/surplus.py](examples/surplus.py).

## Running it
Building needs Python 3.11 or later and a C compiler. Keep tmp/main.foreign beside the program.

    stet build
    tmp/main examples/surplus.py examples/surplus.json

The JSON file has the worked example's figures, one entry for each parameter. One that has a default may
be left out.

| Option | |
|-|-|
| `--function NAME` | The function to review. By default it's the one that no other calls, apart from `main` and tests. |
| `--width N` | Where long lines are broken (80). A fraction is never broken. |
| `--places N` | The decimal places that a worked figure is displayed to (4). |
| `--rename OLD=NEW` | Prints the glossary's symbol OLD, such as `w`, `surplus₂` or `i`, as NEW. It may be given many times. |

NEW starts with a letter, and has only letters, digits and underscores. It can't be the symbol of another
value, or one of the sheet's own words, such as `yes`. [examples/renamed](examples/renamed) has sheets with
the by-laws' names, such as the one from `--rename w=wajaran --rename paid=caruman --rename pool=dana`.

It exits with 1 and names the line if the code or the example can't be made into a sheet, and with 2
for a wrong option or a file that can't be read.

## The code that it follows
- Arithmetic, comparisons, `and`, `or`, `not`, `in`, constants, and the file's own helper functions.
- `if`, early `return`, `raise` and `assert`.
- `for` and comprehensions that add up, multiply, fill a list or a dictionary, or carry a value along.
- Lists, records and dictionaries among the inputs, a record's `@property`, and tables of rates that
  are written out.
- `sum`, `min`, `max`, `len`, `any`, `all`, `range`, `zip`, `enumerate`, `abs`, `round`, `int`,
  `math.floor`, `math.ceil`, `math.prod`, `Fraction`, and `Decimal` with `quantize`.
- `sorted`, `.sort()`, and `max` and `min` with a `key`. Each is a formula `rank[i]`, and members keep their
  positions.
- A position in a filtered list, as in `paying[0]` or `enumerate(paying)`.
- Unpacking a list, as in `a, b = [x * 2 for x in xs]`.
- A part of an input's row or record whose parts differ in kind, such as `["Ali", 300]`, if it's unpacked, or
  if its position or key is written out or is a constant: `row[1]`, `row[PAID]` or `m[FIELD]`. Picking parts
  in any other way is refused, even if the example doesn't get there. That includes an input (`row[k]`), a
  worked-out position (`row[1 if gross else 2]`), a slice (`row[1:]`), a loop over the parts and `.values()`.
- The slices `[:k]` and `[k:]`, and the copies `list(x)`, `dict(x)`, `x.copy()` and `x[:]`.
- Changing an item of a list or a dictionary that the function built and that has no second name, alone or
  in a loop that reaches each item once at most. [examples/last_sen](examples/last_sen) has sheets for the
  usual ways of handing out the last sen.

Anything else is refused. That includes `while`, other slices, `None`, changing an input or a constant,
changing an item of an inner list or dictionary, as in `rows[i]["sen"] += 1`, leaving a loop over the inputs
early, and roots, whose figures couldn't be exact.

A table or a field is refused if other code in the file changes it, or if that can't be told. The end of this
page lists what isn't seen.

## What's proved, and what isn't
**Proved**
- Dropping brackets never changes what a formula means. That covers +, −, ×, minus signs, fractions,
  powers, comparisons, `and`, `or` and `not`, in any mixture, and inside a function's arguments or a
  subscript. An exponent is only ever on a symbol, a number or a bracket, and `and` never meets `or`
  without a bracket. The brackets just after a ∑ or a formula's own = are only tested.
- No two entries of the glossary are given the same symbol, with or without `--rename`, though letters
  from different alphabets may look alike. That different values get different entries, as when the code
  reuses a variable, is only tested.
- When renames are accepted, each symbol gets the name that was asked for, and the others stay as they
  are. Refusing the wrong renames is only tested.
- A line of the worked example that has only +, −, × and ÷ is worked out exactly.
- The seven ways of rounding, `floor`, `ceiling`, `whole_part`, `mod`, `abs`, `min` and `max` do what their
  names say, and a whole power is exact. Working out a whole line that has one of these, or a comparison,
  is only tested. So is which rounding a `quantize` or a `round` in the code stands for.
- When members are put in order, each appears just once, and the order agrees with their exact keys.
  Choosing the keys, the rule for ties and who is left out, and numbering the places, are only tested.

The proofs cover none of the reading or the printing. Reading the code, the example and the options,
putting the right figures into a line, rounding for display, and drawing the sheet are only tested. So is
that valid code gets a sheet at all. [REVIEWS.md](REVIEWS.md) has the known bugs.

**Checked on every run:** the example has the same results before and after temporary values are
absorbed, cancelling a fraction leaves no remainder, and no figure is too long to work with.

**Only tested:** that the formulas say what the code does, and so that each sen goes to the member whom
the code would give it to; that other code is refused, as is a table or a field that the file changes,
that the code is never run, that a default
gives the same method as the example does, that renaming changes no figure, and the glossary, with every
comment being on the sheet and no value being wrongly said not to affect the result.

test/against_python.py makes random calculations, half of them on records, dictionaries, texts and
`Decimal`. It reads each printed sheet back, with its lines both whole and broken, and takes each
function to mean what the sheet says of it. The formulas and the listed exceptions have to agree with
Python on the example and on six other inputs, and each worked line has to follow from its formula. A
value that the sheet says has no effect is changed, and Python has to get the same results.

test/last_sen.py makes random calculations that order, slice and change lists, on small whole figures so
that ties are common. Their formulas have to agree with Python on the example and on eight other inputs,
and each ordering's worked places have to run from 1, with the right keys and ties. A value that
is said to have no effect is changed here as well.

test/without_effect.py changes such values too, in each kind of loop over a written table and each way of
counting a dictionary's entry. A value that has no effect has to be listed, and a loop's item has to be in
neither of the glossary's lists.

test/mixed_rows.py picks a part of each kind of mixed row and record in each way. It has to be refused, or get
the same formulas whether or not the example reaches it, which have to agree with Python on other inputs.

test/renaming.py renames the symbols of random calculations. With the old names put back, each sheet has
to have the same words and figures, and read as it's printed it has to give the same results.

test/changed_names.py, test/changed_tables.py, test/changed_fields.py and test/hidden_rules.py run files in
which other code may change a constant or a field. There has to be a sheet just when it doesn't.
test/precision.py does the same for files that may set the precision of Decimals, and test/searches.py for
examples that may stop an `any` or an `all`.

test/optional_filters.py filters a list up to thirty times, and checks the sheet against Python, its
time, and that no formula states a switch or a test twice. test/every_comment.py looks for each comment
of a random calculation on its sheet, and test/branch_comments.py checks which totals those in branches
describe.

**Trusted, and not seen at all:** anything outside the one file.
- A field that an imported class works out is shown as an input, and so is one that a library's function,
  decorator or base class changes. So is whatever a caller chooses to give the calculation, as in
  `Member(min(paid, 1000))`, by adding to `m.claims`, or by setting a dictionary's `m["paid"]`.
- A property's formula is given to every `m.net`, even if `m` is of an imported class, or of one that `type()` makes.
- A table is shown as it's written if it's changed by another file, by a library's function, or by way of a name
  in a text, as with `globals()`, `exec` or a `getattr` whose name is worked out. The same goes for a change to
  what a library's function returns, if that's the very table that it was given. Python's own `bisect.insort`,
  `heapq`, `random.shuffle` and `operator` are seen.
