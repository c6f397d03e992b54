# Notes

## Open questions about the spec
None.

## Rules that must always hold
1. A bracket is dropped only where the formula means the same without it.
2. Two different values never share a symbol, even when the code reuses a variable or a symbol is renamed.
3. Every figure in the worked example follows exactly from the formula above it. Rounding for display
   is marked, and never feeds another figure.
4. The sheet says what the code does, even where the example doesn't reach it. Code that can't be put as
   formulas is refused, with its line, and is never guessed at or skipped.
5. Absorbing a temporary value never changes a result.
6. The code under review is read, and never run.
7. The method is the same whether a single figure comes from the example or from its default.
8. Every comment in the calculation's functions is on the sheet, apart from notes to tools.
9. The sheet gives each sen to the member whom the code would, on exact figures, ties included.
10. An ordering's places run from 1 with none missed or repeated, and agree with its keys.
11. The sheet never says that a value doesn't affect the result if changing it could change the result.
12. Renaming changes no figure and no result.
13. A table or a field that the file changes is never shown as unchanged.

## Other rules that a user would notice
- The worked example's figures come from a JSON file that is given beside the code.
- "Exactly" means the mathematics: 0.1 is one tenth. Python's floats can differ in the last digits, and
  so at a rounding tie or a threshold: `int(0.29 * 100)` is 28, and the sheet has 29. Each sheet says so.
- If the file's only definition of `net` is a `@property`, every `m.net` is that property, even if `m`
  is of an imported class. The same goes for a field's comment, and if two classes have the field,
  neither comment is used. A namedtuple counts as a class.
- Code that can't be seen is trusted, and the sheet doesn't say so. README.md lists what that is.
- A value keeps its own line if it has a comment, is used twice, is a named figure or test, is a sum
  or a list of cases, is the same for every member, or would make a formula exceed six symbols and
  numbers or stack a fraction in a fraction. The sheet lists the names that were absorbed or unused.
- A name that a loop gives to the items of a written list or table is in neither of those lists, unless it's
  used after the loop. Then it keeps its formula. If only unused values need that, it's listed as unused,
  provided that the loop itself doesn't read it. An unused `bonus = 0` is listed even if a later loop's
  item has that name.
- A list that the code reads, even as a dictionary's entry, is never listed as unused, as its length may count.
  Nor is the unit of a `quantize`, or a value that a parameter's default is worked out from.
- A value that can only stop the code with an error, as the `b` of an unused `a / b` can, is listed as unused.
- The branches of an `if` that assign one variable become one list of cases, with their comments.
- A comment in a branch, or beside or directly above its `if`, `elif` or `else`, only describes the totals that
  the branch adds to, and `total += 0` adds nothing. A sum that only counts one branch has the comments on that
  branch and on those around it. A list of cases has its labelled comments instead.
- A comment that is indented at the end of a branch describes nothing, even if it's directly above more code.
- A filter that a switch turns on is stated once, as in `not no_claims or claims[i] = 0`. Where a switch
  chooses between two filters, they are a list of cases with a symbol of its own, such as `in_eligible[i]`.
- A case whose test is plainly false, as in `if False`, is left out, and so is any after a plainly true one.
- A comment beside code goes on through the lines below that hold only a comment in the same column, whether
  that's counted in characters or as tabs and wide letters look.
- A comment belongs to the statement that it's beside or directly above. An input is described by a
  comment on its own line of the signature or of a class, or by `name: …` in a docstring or a comment.
  What is in or directly above another function is about that function. A class only describes its
  own fields, and only a `TypedDict` describes those that are read as `m["paid"]`.
- A comment beside or directly above an entry of a dictionary that is written over several lines is
  that entry's. An entry with a symbol has the table's comment and then its own. If it's a result, it's
  named for the table and the key, as in `RATES_gold` or `BONUS_5`. Where the table is described whole,
  each entry's comment is labelled by its key. A list's rows have no keys, so theirs are labelled by line.
- A function is described by its docstring, or else by the comments on its first line. A comment on
  `x = []` or `x = {}` describes the items that are added to it.
- The glossary ends with each comment that isn't shown elsewhere, if it's in or directly above the
  reviewed function, or a helper or a property that it calls on. A comment goes on for as long as the
  lines below it have a comment of their own that is lined up with it.
- A note to a tool is a comment that starts with `noqa`, `type:`, `pragma:`, `pylint:`, `fmt:` or the
  like. It's left out, and so is a comment with no letter or digit.
- Symbols are the code's names, unless they're renamed. The code's names that differ only in capitals are
  numbered too.
- `--rename OLD=NEW` puts NEW, just as it's typed, wherever the glossary's symbol OLD stood. No other symbol
  changes, and all renames are made at once, so two symbols can be swapped. The glossary is in order of the
  new names, and a renamed entry ends with "Renamed from OLD."
- What quotes the code is never renamed: comments, messages, the names after "Input:", the glossary's two
  lists of values, and a result's key, which is shown just where it would be without the option. Nor is
  "How to read this sheet".
- NEW starts with a letter, and has only letters, digits and underscores. They may be of any script, with
  their accents and vowel signs, but each has to be visible.
- A rename is refused, with exit code 2, if it has no `=`, if OLD isn't a symbol or is given twice, or if NEW
  isn't such a name. So is one whose NEW would be another value's symbol too, however its accents are typed,
  or is `and`, `or`, `not`, `if`, `otherwise`, `yes`, `no` or a function that the sheet explains.
  A NEW may differ from another symbol only in its capitals, or be a name in one of the glossary's two lists.
- In a text, a character that can't be seen is written by its number, as in `"gold\u{200b}"`.
- The example decides whether an input is a number, a text, a list or a record, so each list that the
  result depends on needs at least one item. An entry that is read by `get` may be left out.
  A name that the function doesn't take is refused.
- A parameter of the reviewed function whose default comes to one number, text, yes or no is always an
  input, and its glossary entry ends with that default. So it can't be the unit of a `quantize`, which
  has to be written out. A default that can't be followed, such as `None`, isn't mentioned, and the
  example has to give the parameter.
- A list or table default that the example leaves out is written into the formulas, and the method
  says that a caller may replace it. A helper's default is a fixed figure.
- `m.net` is worked out if a class in the file has `net` as a `@property`, whatever the example gives
  for it. It's refused if the file defines `net` in any other way too, as a namedtuple or a `SimpleNamespace` does.
- A field is refused if any code in the file works out, caps or changes an attribute of that name, whether in
  a constructor, on its way to a base class, in a helper or in the `__main__` block. Keeping or passing on what
  is given is no change, nor is converting it or standing in for `None`. Nor is a caller's filling in a record
  that it has just made, or adding to a record's list, unless a constructor does that, or a function that takes
  only the record.
- If a constructor passes a worked-out value by position to a base class that isn't in the file, it could be any
  field. So each is refused, unless that constructor passes it on or sets it afterwards.
- A file is refused if one of its classes has a special method, such as `__getattr__` or `__eq__`,
  other than those that build, print or hash a record.
- An example on which the code would raise an error, or divide by zero, is refused. A record's field
  that nothing is worked out from may be missing. An error from mixing Decimals with floats isn't seen.
- `any`, `all` and `in` work a generator only as far as the item that decides them, so an error after it
  doesn't count. If the sheet lists that error as a case it doesn't cover, the worked example says why
  it applies all the same. If no item decides, all are worked out, even those that a `zip` would drop.
- The worked example shows every position that the result needs, however long the lists are.
- A figure is displayed rounded half away from zero, and to at least three digits. Numbers from the
  code or the example are displayed in full.
- `print`, logging, and an `if __name__ == "__main__"` block are ignored. Any other statement outside a
  function, apart from imports, definitions, constants and the precision below, is refused.
- A constant or a function is refused if other code in the file, even in that block, gives its name
  another value or changes it in place. A table and its rows are followed through the file's variables,
  arguments, results, attributes, lists, copies and loops to see that. It's refused too if it can't be told
  whether a change reaches it. `+=` on a number or a tuple, and a change to a copy, change no table.
- If the file sets how Decimals round, `round(x, places)` and a `quantize` with no `rounding` are refused.
- A file is refused if it anywhere sets the precision of Decimals below 28, or to anything but a written
  whole number. That includes `Context(prec=…)`, `localcontext(prec=…)`, switching to `BasicContext` or
  `ExtendedContext`, and, if the file mentions Decimals, the `prec` of any object but `self`.
  The statement `getcontext().prec = N`, with N written as 28 or more, is ignored wherever it stands.
- The sheet lists the inputs that it doesn't cover: a repeated key in a dictionary that the code
  builds, a position outside a list that it builds, a negative position in an input list (unless it's
  written out, as in `xs[-1]`), and `//` or `%` of a negative number in a file that imports decimal.
  It also lists those that raise an error in a generator which `any`, `all`, `in` or `zip` may not finish.
- Each `sorted`, `.sort()`, and `max` or `min` with a `key`, is a formula `rank[i]` with its statement's
  comment. Members keep their positions, and only those that a filter keeps have a place. Ties keep the
  order that they had, even with `reverse`, which has to be written as `True` or `False`.
- A key is a number, a text or a tuple of them, and yes and no count as 1 and 0. Its minus sign turns its
  direction round, even in a helper, whose description then joins the rank's. A key that is the code's
  own counter is shown as `i`. Any other that is worked out has its own formula. An example is refused if
  a key is a text for one member and a number for another, even if Python would never compare the two.
- A variable that only holds an ordering, a slice, or what `max` or `min` picked by a key, has no symbol.
- The worked example lists every place of an ordering that it needs, and marks each that ties on all keys
  with the one before. A list or a dictionary that is returned has its rows in order of rank.
- A value that is carried through an ordered list is numbered by turn. `position[j]` says whose turn it
  is, and all else in the loop stays with its member. If a filter has left gaps, `place[i]` closes them.
- `max` or `min` with a `key` lists an empty list as giving no result, unless that's a whole input.
- A position in a filtered list is always followed, whether the code indexes the list, numbers it by
  `enumerate`, pairs it by `zip` or unpacks it. `place[i]` counts the items that the filter keeps.
- Unpacking a list that the code built is always followed.
- In an input's row or record whose parts differ in kind, each part that is named has its own symbol, such as
  `rows_2[i]`, and the kind that it has in the example. A constant names a part under any name, such as a
  helper's parameter, and so does a variable that only holds a written position or key. Such a constant is
  listed as written into the formulas. A part that is only ever `null` has no kind, and can't be used.
- Such a row's size, and such a record's keys, can be read. So can a copy's parts, but it can't be changed.
  If the example's rows differ in size, the glossary gives no size, as in "part 1 from the end".
- A mixed row that the code writes out, or chooses between, has a formula for each part, and so can be sliced.
- An input has the kind of its first value in the example. If a later member's is of another kind, code
  that tests it for its truth, or counts it as 1 or 0, is refused.
- A written list that has been sorted can still be left by `break` or `return`.
- The slices `[:k]`, `[k:]` and `[:]` are followed, and `k` may be past the end. A negative `k` is listed
  as not covered unless it's written out, and an example whose `k` isn't whole is refused.
- A list or a dictionary can be changed or sorted in place only if the calculation built it, and nothing
  else holds it: no other variable, caller, list or dictionary, and no `.values()` or `.items()` that has a
  name. `list(x)`, `dict(x)`, `x.copy()`, `sorted(x)` and a slice of a list are new. A tuple is never changed.
  `dict(x)` also takes a list of pairs.
- A changed list gets a new symbol with a list of cases, and its change's comment or else its loop's. In one
  that is written out, a change at a written position or key only gives that item a new symbol. A position or a key that may be missing is listed
  as not covered, so a change never adds an entry.
- A loop over the inputs may change one item of a list in each pass, and may read only that item and the
  list's size or keys. If it isn't plain that the passes reach different items, the sheet lists reaching
  one twice as not covered.
- An example is refused if an exact figure needs more than about 100,000 digits, as a large power or
  twenty passes of Newton's method may. So is code that is nested too deeply to pass from Python,
  such as a chain of more than about 115 `elif`s.
