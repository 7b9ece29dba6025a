# Reviews

## 2027-01-09, at 39172fa

One bug was found, in how a looping picture plays. There was no wrong answer to a formula that's written
as README.md describes, and no panic.

### Bug: with `--loop`, the picture is wrong after a visit to another tab

- **Input:** `tmp/main examples/stairs.txt --loop -o stairs.svg`, whose loop takes 63 seconds. Open it in
  Chromium (156), go to another tab after 20 seconds, and come back at 80.
- **Right answer:** the same screen as at that point of the first time round. The first run is at 12
  calls, and the second hasn't begun, so its table is empty. An answer may be in the table only after it
  has been worked out (SPEC.md, and rule 4 in NOTES.md), and `--loop` "starts again".
- **What it did:** the second run says "0 calls", and its table already has all seven answers, up to
  `ways(6) = 13`. They stay while the run works them out, so pupils see it open boxes for calls that are
  in the table. In a page, as `<img src="stairs.svg">`, it's worse. The first run's boxes are missing,
  and a 5 is drawn over a 13, which reads as `135`. Its table has the final counts, such as `ways(1) ×8`,
  at 12 calls. The second run shows 13 before it starts, and later plays half out of its frame.
- It's right again from the next restart. It didn't happen without `--loop`, with the tab always in view,
  or on leaving during the final pause and coming back at 70 seconds. It was seen in headless Chromium,
  playing in real time, with the tab hidden by `Target.activateTarget`. No other browser was tried.

### For the owner to decide

1. **Should a thousands comma be refused inside `min` or `max`?** There it starts another argument, with
   no warning. `f(n) = max(n - 1,000, 0); f(1500)` gives 1499, where the tutor meant 500, and
   `price(n) = min(3n, 1,000); price(5)` gives 0 for 15. The same number is refused in `if n > 1,000`.
   The summary writes its own counts with commas, and README.md doesn't warn against them. `1,500` could
   be two numbers, but nobody means `000` as one.
2. **Is a long range fast enough?** README.md says that its time grows with the square of its calls.
   `tmp/main examples/catalan.txt --ask 'C(1000)'` gives up, and suggests raising `--max-calls`. With
   `--max-calls 1100000` it takes 110 seconds, and prints nothing meanwhile. Python takes half a second
   for the same table.
3. **Should a file of the tutor's own be replaced because it begins like the program's?** Notes that begin
   `Answers for homework 3` are lost to `--table`, and a drawing that begins `<svg` is lost to `-o`, both
   with exit code 0. README.md's options give this rule, though its section on the key promised that any
   other file is left as it is. No formula can be lost this way.

The owner has already accepted three other gaps: a rule that's hidden by a wider one, no ceiling on
`--max-calls`, and a negative answer with no brackets. Each behaves as README.md says.

### What else was tried

- About 80,000 random formulas against a new model in Python, with up to three functions, calls in
  arguments, ranges in arguments and conditions, and small limits. The answers, reasons for stopping, keys,
  exit codes and both counters all matched, and every SVG was well formed.
- Odd text: control characters and markup in a title, CR and CRLF, `-0`, keywords as names, a formula
  that's cut short, and a key or a picture given as the formula.
- Files: links, closed and full streams, a limit on file size, a terminal, swapped `-o` and `--table`, and
  eight runs saving to the same names at once.
- Sizes: an answer of 900,000 digits, a circle of 99,999 calls, 5,000 boxes shown, 3 million calls, and
  textbook sums of up to 1,000 terms.
- Frames in Chromium of ranges, nested calls, a circle, a run that gives up, and 190 levels of boxes.

## 2027-01-09, second review, at d2272c1

Three bugs were found, all in the picture. There was no panic, no lost file, and no wrong answer to a
formula that's written as README.md describes. The browser was headless Chromium, and no other was tried.

### Bug 1: the second run's map shows calls that it never made, and can show no saving at all

- **Input:** this counts the 1s in the binary numbers up to 255. Look at the closing maps.

      ones(0) = 0
      ones(n) = n mod 2 + ones(n // 2)
      total(n) = sum(ones(k) for k = 1 to n)
      total(255)

- **Right answer:** the second run makes 511 calls against 2,049, reuses 254 answers, and is never more
  than 3 calls deep. So its map should have three rows, with empty space below for the work that was
  saved, as it does for `total(100)`. README.md says that each side ends with a map of its calls, and
  showing the work saved is the point of SPEC.md.
- **What it did:** the two maps are the same, tile for tile. Both are 10 rows deep, and nothing is gold.
  The ending shows pupils that remembering saved nothing, under counters that say it saved three quarters.
- Smaller cases are partly wrong. In `total(127)`, over half of the second map's columns go as deep as
  the first's. In `f(0) = 1; f(n) = sum(f(k) for k = 0 to n - 1); f(14)`, the second run is also 3 calls
  deep, and the left edge of its map goes down about 9 rows.

### Bug 2: of two `--loop` pictures pasted into one page, the second is garbled

- **Input:** make `f(0) = 1; f(n) = n * f(n - 1); f(2)` and examples/stairs.txt, both with `--loop`. Paste
  the text of both SVGs into one HTML page, in that order, and watch the stairs for 45 seconds.
- **Right answer:** what the stairs show by themselves. The first run has finished after 25 calls, and the
  second is at 8 calls, with three answers in its table.
- **What it did:** the stairs start again every 25 seconds, with the factorial, while their earlier round
  plays on over the top. At 45 seconds the first run is back at 15 calls, and the second has two counters
  drawn over each other. It says "ways(1) is already in the table", and flies a 1 out of an empty table,
  against rule 4 in NOTES.md.
- The page was in view throughout, so this isn't the first review's bug. It didn't happen with one pasted
  picture, without `--loop`, or with each picture in an `<img>`.

### Bug 3: a long title runs off the edge of the picture

- **Input:** a formula whose first line is
  `# HOMEWORK 4: HOW MANY WAYS ARE THERE TO CLIMB A STAIRCASE OF HEIGHT 100`, shown in an `<img>`.
- **Right answer:** the whole title, in smaller letters, as other long titles get.
- **What it did:** it ends at `OF HEIG`. Lower case can overflow too, and then the question can change:
  `# How many ways can a monkey jump up a number of wooden beams when n = 100` ends at `n = 1` and half
  of a 0.
- It depends on the viewer's font. It was seen with the browser's default here, DejaVu Sans. In Liberation
  Sans both titles fit.

### The first review's bug is wider than README.md says

It needs no other tab. Put the looping stairs in an `<img>` on a long page, scroll it out of view at 20
seconds, and scroll back at 80. The first run, at 14 calls, has lost its outer boxes and already shows 13.

### For the owner to decide

1. **Should `mod` as a textbook writes it be refused, as `2^2n` is?** It binds as `*` does, which README.md
   doesn't say. Each of these exits with 0, and says "Both runs agree":
   - `f(n) = sum(k for k = 1 to n if k = 1 mod 2); f(9)` gives 1, where the odd numbers come to 25. The
     condition is read as `k = 1`.
   - `F(0) = 0; F(1) = 1; F(n) = F(n - 1) + F(n - 2) mod 10; F(12)` gives 34, where the last digit is 4.
   - `x(0) = 7; x(n) = 5x(n - 1) + 3 mod 16; x(4)` gives 4843, where the sequence mod 16 gives 11.
2. **Should a percentage be refused?** `B(0) = 1000; B(n) = B(n - 1) * 110% - 100; B(1)`, a loan with a
   repayment, gives 0 for 1000. It's read as a remainder after dividing by -100.
3. **Should a shortened number say how long it is?** NOTES.md says that a long one loses its middle in a
   box. It does so in the table and the title too, so different calls can look the same. With
   `d(0) = 0; d(n) = 1 + d(n // 10); d(1000000000000000000)`, the table has `d(10000…00000)` four times,
   with the answers 16, 17, 18 and 19. The key and the final answer are in full.

### What else was tried

- About 1,500 frames in Chromium, of 15 formulas such as Ackermann, McCarthy 91, Takeuchi, egg dropping
  and a Collatz circle. At the end of a step, no text overlapped and no stage was empty.
- Playing in real time: a loop that stayed in view was still in step after six rounds, and a picture with
  no loop was right after being scrolled away. `ways(100)`, `C(100)` and 200! ran at over 40 frames a second.
- Time: 25000!, the millionth Fibonacci number, a power with 2 million digits, 5,000 rules, and missing
  stopping cases with growing arguments. None took more than 8 seconds.
- Text: `=>`, `<>`, `**`, `²`, an en dash, a no-break space, UTF-16, the same formula twice and two
  formulas joined were all refused. A lone CR or U+2028 doesn't end a comment, so a rule after one is lost.
- Options and files: the ends of each option's range, `-`, folders, a name of 255 bytes, one that isn't
  UTF-8, and a private key, which stays private. A save that's interrupted keeps the earlier key, and
  leaves a hidden file beside it.
