# Notes

## Rules that must always hold
1. When both runs finish, they give the same whole number.
2. An answer is exact: it's what the formula says, however large. It never rests on a division that was
   rounded, unless the tutor wrote `//`.
3. A box closes only after all the calls inside it have answered.
4. The first run reuses nothing. The second reuses an answer only after working it out, works nothing out
   twice, and gets at least as far as the first, in no more calls.
5. A call that depends on itself is stopped, and its chain is shown. No other call is called circular.
6. A run's counts are the calls that it really made, and its map shows no others.
7. A range gives the same answer, and makes the same calls in the same order, as its terms written out
   by hand.
8. What a box shows, read as arithmetic with each card as one number, comes to its answer, and every
   running result is exact.
9. What a picture shows at a moment doesn't depend on whether anyone was watching before.
10. Each answer in the key is the one that `--ask` gives for that call. No call is listed twice, or before
    a call that it needs.
11. Saving a picture or an answer key never destroys a formula.
12. Saving a key changes neither the picture nor the summary.

## Other rules that a user would notice

### Formulas and runs
- Names are ASCII. `− × · ≤ ≥ ≠ ==` are accepted, and so is a comma before `if` or a closing `otherwise`.
- Two rules with the same left side and the same condition are refused. So are a call in a condition,
  brackets around a comparison, and arithmetic that's nested 100 deep or more.
- 0 ^ 0 is 1, and a remainder has the sign of its divisor.
- A range's ends are worked out once, before its first term. `--max-digits` applies to its terms and its
  running result as if they were written out, and not to its letter.
- The call that would close a circle is never made, so it isn't counted.
- If only the second run finishes, the summary says how many calls the first would have taken, or that
  it's at least 10^40.

### The picture
- Each run starts slowly and speeds up. After skipping ahead, its table lists only the calls that
  appeared on the stage.
- A running result counts as one of the 8 terms in view. Each fold is a step of its own, and a long range
  that makes no calls folds all at once, as soon as the calls before it have answered.
- A range that makes no calls is shown as its value where it's an argument of a call, `min` or `max`,
  like any other arithmetic. So are the terms of a `min` or `max` that make no calls.
- A `?` stands for the terms of a range that can't be listed, because it's too long, or an end or its
  `if` can't be worked out.
- Once `--max-shown` is reached, a range of up to 8 terms stays written out, with its answers filled in.
- A chain of more than 60 calls loses its middle in the picture, and the terminal gets all of it.
- The closing maps are drawn only if the first run finished, and went no more than 32 calls deep.
- In a map, a call that's too narrow to divide is one sliver, as deep as that run's calls went inside it.
  It ends in gold if one of the deepest was reused. A call with no room at all is left out.
- Chromium moves a picture on by no more than about a minute while it's out of sight. After a longer
  absence, the whole picture carries on from there.
- A viewer that can't animate SVG shows the ending.

### Saving
- `-o` and `--table` say that it's "the formula's own file" if that's named or redirected with `<`. Any
  other file is checked after the runs, just before the save. One that can't be read is left alone, with
  exit code 3. If either file fails its check, neither is saved.
- A key's first line ends at a line feed, or at the end of the file. So a file that an editor has saved
  with CR LF or a byte-order mark isn't taken for a key.
- `/dev/stdout`, `/dev/stderr`, `/dev/fd/1` and `/dev/fd/2` print, for `-o` and for `--table`, even if the
  stream goes to a file.
- The picture is saved first, then the summary is printed, and the key comes last. So a key that can't be
  written leaves both of those, and its exit code of 3 outranks a 1. If the picture can't be written, no
  key is saved.
- The key and the picture go to the same place if both lead to one file, pipe or device, under any name,
  whether or not it exists yet. That includes `/dev/null`, and a file that standard output is sent to.
