# Notes

## Rules that must always hold
1. A bracket is dropped only where the formula means the same without it.
2. Two different values never share a symbol, even when the code reuses a variable or a symbol is renamed.
3. Every figure in the worked example follows exactly from the formula above it. Rounding for display
   is marked, and never feeds another figure.
4. The sheet says what the code does, even where the example doesn't reach it. Code that can't be put as
   formulas is refused, with its line, and is never guessed at or skipped.
5. Absorbing a temporary value never changes a result.
6. The code under review is read, and never run.
7. The method is the same whether a single figure comes from the example or from its default.
8. Every comment in the calculation's functions is on the sheet, apart from notes to tools.
9. The sheet gives each sen to the member whom the code would, on exact figures, ties included.
10. An ordering's places run from 1 with none missed or repeated, and agree with its keys.
11. The sheet never says that a value doesn't affect the result if changing it could change the result.
12. Renaming changes no figure and no result.
13. A table or a field that the file changes is never shown as unchanged.

## Other rules that a user would notice

### The sheet
- **Lines.** A value keeps its own line if it has a comment, is used twice, is a named figure or test, is a sum or a
  list of cases, is the same for every member, or would make a formula exceed six symbols and numbers or stack a
  fraction in a fraction.
- **The glossary's two lists** have the names that were absorbed and those that are unused, as a value is if it can
  only raise an error. A list that is read, the unit of a `quantize` and the sources of a default are never unused.
  A loop's name for the items of a written table is in neither list unless it's used after the loop. Then it keeps
  its formula, or is unused if only unused values need it and the loop doesn't read it. An unused `bonus = 0` is
  listed even if a later loop's item has that name.
- **Cases.** The branches that assign one variable become one list of cases, with their comments, and without any that
  a plainly true or false test rules out. A filter that a switch turns on is stated once, as in
  `not no_claims or claims[i] = 0`. A switch between two filters is a list of cases, such as `in_eligible[i]`.
- **Comments.** A comment describes the statement, parameter, field or dictionary entry that it's beside or directly
  above, and goes on through the comments lined up below it, by characters or as tabs and wide letters look. One that
  is indented at the end of a branch describes nothing. The glossary ends with those that are shown nowhere else, from
  in or directly above the functions and properties that are used. Notes to tools (`noqa`, `type:`, `pragma:` and the
  like) and comments with no letter or digit are left out. In particular:
  - An input has the comment on its own line, or else a `name: …` from a docstring or a comment that isn't another
    function's. A class describes only its own fields, and only a `TypedDict` those read as `m["paid"]`. A field's
    comment goes to every `m.paid`, unless two classes or namedtuples have that field.
  - A function has its docstring, or else the comments on its first line. The items added to `x = []` or `x = {}`
    have that line's comment.
  - A total has a comment in a branch, or on its `if`, `elif` or `else`, only if the branch adds to it, and `+= 0`
    adds nothing. A sum that counts one branch has the comments on it and on those around it. Cases have theirs labelled.
  - An entry of a dictionary on several lines has the table's comment and then its own. Where the table is described
    whole, an entry's comment is labelled by its key, or a row's by its line.
- **Symbols** are the code's names, numbered if they differ only in capitals. A table's entry that is a result is
  named like `RATES_gold` or `BONUS_5`.
- **Renames** are made all at once, so two symbols can be swapped. The glossary is in order of the new names, and a
  renamed entry ends with "Renamed from OLD." What quotes the code stays as it is: comments, messages, the names after
  "Input:", the glossary's two lists and a result's key. So does "How to read this sheet". NEW stands as it's typed, in
  the visible letters of any script, and may differ from another symbol in its capitals, but not just in how its accents
  are typed. It may be a name in the two lists, but not `and`, `or`, `not`, `if`, `otherwise`, `yes`, `no` or a function
  that the sheet explains. OLD can only be given once.
- **Display.** A worked figure is rounded half away from zero, and to at least three digits. Numbers from the code or
  the example are shown in full, and a character that can't be seen by its number, as in `"gold\u{200b}"`. The worked
  example shows every position that the result needs, however long the lists are.
- **Exceptions.** The sheet lists the inputs that it doesn't cover: a repeated key in a dictionary that the code builds,
  a position outside a list that it builds, a change at a position or a key that may be missing, a loop that may
  reach an item twice, a negative position or slice that isn't written out as `xs[-1]` is, `//` or `%` of a negative
  number in a file that imports decimal, and an error in a generator that `any`, `all`, `in` or `zip` may not finish.

### The example
- **Kinds.** An input is a number, a text, a list or a record as its first value in the example is, so each list that
  the result depends on needs an item. If a later member's is of another kind, code that tests it for its truth, or
  counts it as 1 or 0, is refused. An entry that is read by `get`, or a field that nothing needs, may be left out.
- **An example is refused** if it has a name that the function doesn't take, if the code would raise an error on it
  (though mixing Decimals with floats isn't seen), or if an exact figure needs more than about 100,000 digits.
  `any`, `all` and `in` stop at the item that decides them, so a later error doesn't count, and the worked example says
  why if the sheet lists it. If no item decides, all are worked out, even those that a `zip` would drop.
- **Defaults.** A parameter of the reviewed function whose default comes to one number, text, yes or no is always an
  input, whose glossary entry ends with that default. So it can't be the unit of a `quantize`, which has to be written
  out. A list or a table that the example leaves out is written into the formulas, with a note that a caller may
  replace it. A default that can't be followed, such as `None`, isn't mentioned, and the example has to give the
  parameter. A helper's default is a fixed figure.

### The code
- **The file.** `print`, logging and an `if __name__ == "__main__"` block are ignored. Outside a function there may
  only be imports, definitions, constants and the precision below. Code that is nested very deeply, as a chain of more
  than about 115 `elif`s is, is refused.
- **Constants.** A constant or a function is refused if any code in the file, even in that block, may give its name
  another value or change it in place. A table and its rows are followed through variables, arguments, results,
  attributes, lists, copies and loops. `+=` on a number or a tuple, and a change to a copy, change no table.
- **Fields.** `m.net` is worked out if `net` is a `@property` in the file, whatever the example gives for it, and is
  refused if the file also defines it another way, as a namedtuple or a `SimpleNamespace` may. Any other field is refused
  if code anywhere in the file works out, caps or changes an attribute of that name. Keeping, passing on or converting
  what is given is no change, nor is standing in for `None`. Nor is a caller's filling in a record that it has just made,
  or adding to a record's list, unless a constructor does that, or a function that takes only the record. A worked-out
  value that goes by position to an unseen base class could be any field that the constructor doesn't pass on or set
  afterwards. A class may have no special method but those that build, print or hash a record.
- **Decimals.** If the file sets how they round, `round(x, places)` and a `quantize` with no `rounding` are refused.
  A file is refused if it anywhere sets their precision to anything but a written whole number of 28 or more. That
  includes `Context(prec=…)`, `localcontext(prec=…)`, switching to `BasicContext` or `ExtendedContext`, and, if it mentions
  Decimals, the `prec` of any object but `self`. `getcontext().prec = N` with such a number is ignored wherever it stands.
- **Orderings.** A rank has its statement's comment, and a variable that only holds an ordering, a slice or what `max` or
  `min` picked by a key has no symbol. Ties keep their order, even with `reverse`, which has to be `True` or `False`.
  A key is a number, a text or a tuple of them, with yes and no as 1 and 0, and can't be a text for one member and a
  number for another. Its minus sign turns its direction round, even in a helper, whose description then joins the
  rank's. The code's own counter is shown as `i`, and any other worked-out key has its own formula. The worked example
  lists every place and marks the ties, and a returned list or dictionary is in order of rank. `max` or `min` with a
  `key` lists an empty list as giving no result, unless that's a whole input.
- **Positions.** Only the members that a filter keeps have a place, and `place[i]` counts them. A value that is carried
  through an ordered list is numbered by turn, and `position[j]` says whose turn it is, while all else stays with its
  member. A slice's `k` may be past the end, but has to be whole.
- **Mixed rows.** In an input's row or record whose parts differ in kind, each named part has its own symbol, such as
  `rows_2[i]`, and its kind in the example, so one that is only ever `null` can't be used. A constant names a part under any
  name, and is listed as written in. A variable that only holds a written position or key names one too. The size, the keys
  and a copy's parts can be read, but a copy can't be changed. If rows differ in size, the glossary gives none, as in
  "part 1 from the end". A row that the code writes out or chooses between has a formula for each part, and can be sliced.
- **Changes.** A list or a dictionary has a second name, and so can't be changed or sorted in place, if another variable,
  a caller, a list, a dictionary, or a named `.values()` or `.items()` holds it. Copies, slices, `sorted(x)` and a
  `dict` of pairs are new, and a tuple is never changed. A changed list gets a new symbol with a list of cases, and its
  change's comment or else its loop's. In a written one, a change at a written position or key only gives that item a new
  symbol. A change never adds an entry. A pass of a loop over the inputs may change one item, and may read only that
  item and the list's size or keys.
