# Notes

## Open questions about the spec
- **Where do the worked example's figures come from?** The spec doesn't say. They come from a JSON
  file that is given beside the code, with one entry for each of the function's parameters.
- **Is "exactly" the mathematics, or the computer's floating point?** It is taken as the mathematics:
  0.1 is one tenth. Python's floats can differ in the last digits, and so at a rounding tie or a
  threshold. Each sheet says so.

## Rules that must always hold
1. A bracket is dropped only where the formula means the same without it.
2. Two different values never share a symbol, even when the code reuses a variable.
3. Every figure in the worked example follows exactly from the formula above it. Rounding for display
   is marked, and never feeds another figure.
4. The sheet says what the code does. Code that can't be put as formulas is refused, with its line,
   and is never guessed at or skipped.
5. Absorbing a temporary value never changes a result.
6. The code under review is read, and never run.
