# Reviews

## 2027-01-09, at 39172fa

One bug was found, in how a looping picture plays. There was no wrong answer to a formula that's written
as README.md describes, and no panic.

### Bug: with `--loop`, the picture is wrong after a visit to another tab

- **Input:** `tmp/main examples/stairs.txt --loop -o stairs.svg`, whose loop takes 63 seconds. Open it in
  Chromium (156), go to another tab after 20 seconds, and come back at 80.
- **Right answer:** the same screen as at that point of the first time round. The first run is at 12
  calls, and the second hasn't begun, so its table is empty. An answer may be in the table only after it
  has been worked out (SPEC.md, and rule 4 in NOTES.md), and `--loop` "starts again".
- **What it did:** the second run says "0 calls", and its table already has all seven answers, up to
  `ways(6) = 13`. They stay while the run works them out, so pupils see it open boxes for calls that are
  in the table. In a page, as `<img src="stairs.svg">`, it's worse. The first run's boxes are missing,
  and a 5 is drawn over a 13, which reads as `135`. Its table has the final counts, such as `ways(1) ×8`,
  at 12 calls. The second run shows 13 before it starts, and later plays half out of its frame.
- It's right again from the next restart. It didn't happen without `--loop`, with the tab always in view,
  or on leaving during the final pause and coming back at 70 seconds. It was seen in headless Chromium,
  playing in real time, with the tab hidden by `Target.activateTarget`. No other browser was tried.

### For the owner to decide

1. **Should a thousands comma be refused inside `min` or `max`?** There it starts another argument, with
   no warning. `f(n) = max(n - 1,000, 0); f(1500)` gives 1499, where the tutor meant 500, and
   `price(n) = min(3n, 1,000); price(5)` gives 0 for 15. The same number is refused in `if n > 1,000`.
   The summary writes its own counts with commas, and README.md doesn't warn against them. `1,500` could
   be two numbers, but nobody means `000` as one.
2. **Is a long range fast enough?** README.md says that its time grows with the square of its calls.
   `tmp/main examples/catalan.txt --ask 'C(1000)'` gives up, and suggests raising `--max-calls`. With
   `--max-calls 1100000` it takes 110 seconds, and prints nothing meanwhile. Python takes half a second
   for the same table.
3. **Should a file of the tutor's own be replaced because it begins like the program's?** Notes that begin
   `Answers for homework 3` are lost to `--table`, and a drawing that begins `<svg` is lost to `-o`, both
   with exit code 0. README.md's options give this rule, though its section on the key promised that any
   other file is left as it is. No formula can be lost this way.

The owner has already accepted three other gaps: a rule that's hidden by a wider one, no ceiling on
`--max-calls`, and a negative answer with no brackets. Each behaves as README.md says.

### What else was tried

- About 80,000 random formulas against a new model in Python, with up to three functions, calls in
  arguments, ranges in arguments and conditions, and small limits. The answers, reasons for stopping, keys,
  exit codes and both counters all matched, and every SVG was well formed.
- Odd text: control characters and markup in a title, CR and CRLF, `-0`, keywords as names, a formula
  that's cut short, and a key or a picture given as the formula.
- Files: links, closed and full streams, a limit on file size, a terminal, swapped `-o` and `--table`, and
  eight runs saving to the same names at once.
- Sizes: an answer of 900,000 digits, a circle of 99,999 calls, 5,000 boxes shown, 3 million calls, and
  textbook sums of up to 1,000 terms.
- Frames in Chromium of ranges, nested calls, a circle, a run that gives up, and 190 levels of boxes.
