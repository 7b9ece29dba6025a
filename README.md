# Recursion as Nested Boxes

This command helps a tutor show how recursion works, and how much work is saved by remembering answers.
You type a small formula that's defined in terms of itself, and it makes an SVG animation that plays in a
browser.

On the left, each call opens a box inside its caller's, and shrinks into a number when it has answered.
When that run has ended, the same formula runs again on the right, and answers that it already knows fly
in from a table. Both sides count their calls, and end with a map of them. A circular definition is
stopped, turns red, and has its chain shown.

The working out is proved to be exact. Reading the formula and drawing the picture are only tested.
[The last section](#whats-proved-and-whats-tested) has the details.

## Making an animation

The file examples/stairs.txt has a title, three rules and a question:

    # How many ways are there to climb 6 stairs, one or two at a time?
    ways(n) = ways(n - 1) + ways(n - 2)
    ways(0) = 1
    ways(1) = 1

    ways(6)

From the top of this project, build the command and give it that file:

    stet build
    tmp/main examples/stairs.txt -o stairs.svg

That saves the animation in stairs.svg, which you can open in a browser. It also prints this summary on
standard error:

    ways(6) = 13
    Both runs agree. Remembering made 11 calls against 25, and opened 7 boxes against 25.

Here are some more to try. The third is circular, and the last reads its formula from standard input.

    tmp/main examples/stairs.txt --ask 'ways(100)' --speed 3 -o hundred.svg
    tmp/main examples/catalan.txt --ask 'C(100)' -o catalan.svg
    tmp/main examples/circular.txt -o circular.svg
    echo 'f(0) = 1; f(n) = n * f(n - 1); f(5)' | tmp/main --loop > factorial.svg

## Writing a formula

This formula has two letters, and a rule with a condition:

    # How many ways are there to choose 2 of 5?
    C(n, k) = C(n - 1, k - 1) + C(n - 1, k)
    C(n, 0) = 1
    C(n, n) = 1
    C(n, k) = 0 if k > n
    C(5, 2)

- Each rule goes on its own line, or after a `;`. A call by itself is the question. Functions may call
  each other, and a call may be an argument.
- Rules with only numbers on the left are tried first. The general rule, which has only different
  letters and no `if`, is tried last. The others are tried from top to bottom.
- A rule is refused if an earlier one has the same left side, whatever its letters, and no `if`. So put
  `f(n, 0) = 1 otherwise` after `f(n, 0) = 2 if n > 1`. Only the general rule may be followed by rules
  with its left side and an `if`.
- Otherwise the order decides, and there's no warning if a wider rule hides a later one. In
  `f(n, 0) = 1; f(n, k) = 2 if k = 0 and n > 1`, the second is never used, so put the narrower rule first.
- Numbers are whole, and of any size. There are `+ - * / // ^`, `mod` or `%`, `min(…)` and `max(…)`.
- `/` and `÷` are exact. If one leaves a remainder, even in a condition, the run stops at that call and
  there's no answer. Multiply first, as in `n * (n + 1) / 2`, or write `//`, which binds as `/` does
  and rounds down: `-7 // 2` is -4.
- `3n` means `3 * n`. Straight after `^`, a division or a remainder, even with minus signs between, it
  could be read in two ways, and is refused. So write `2^(2n)` for `2^2n`, and `12 / (2n)` or
  `12 / 2 * n` for `12 / 2n`.
- `mod` and `%` both bind as `*` does. A textbook's `mod` reaches further, so the word is refused after a
  `+` or `-` that joins two terms, as in `a + b mod 10` or `a - 2 * b mod 10`, and on the right of `=` or
  `!=` in a condition, as in `if k = 1 mod 2`. Brackets start afresh, and so does each argument, each
  side of a comparison and each part of a range. So `(a + b) mod 10`, `a + (b mod 10)`, `n mod 2 + a`,
  `-7 mod 2` and `if k mod 2 = 1` all work. `%` is never refused in this way.
- A condition compares with `< <= = != >= >`, and joins comparisons with `and` and `or`.
- `#` starts a comment. A first line that's just a comment is the picture's title, unless `--ask`
  replaces the formula's own question with a different one.
- A title stays on one line, in letters that are small enough to fit in DejaVu Sans, the widest of the
  usual fonts. So one of more than about 150 characters is hard to read. It can still be cut in a wider
  font, if it's full of unusually wide letters such as `Щ`, or if it's over 950 characters long.

## Ranges

`sum`, `product`, `min` and `max` take a range, anywhere in a right side or a condition. These are the
Catalan numbers (examples/catalan.txt), for which remembering opens 5 boxes against 81:

    C(0) = 1
    C(n) = sum(C(k) * C(n - 1 - k) for k = 0 to n - 1)
    C(4)

This is rod cutting (examples/rods.txt):

    price(1) = 1; price(2) = 5; price(3) = 8; price(4) = 9; price(5) = 10
    best(0) = 0
    best(n) = max(price(k) + best(n - k) for k = 1 to n)
    best(5)

- The letter goes up by one, and includes both ends, which may be negative. An `if` picks some of the
  values, as in `sum(H(d) for d = 1 to n - 1 if n mod d = 0)`. For each value in turn, the `if` is tested
  and then the term is worked out. Terms combine from left to right.
- A range is no call, and opens no box.
- With no terms, a sum is 0 and a product is 1. A min or max of nothing stops the run, with no answer.
- A range may have up to 1,000 values, counted before its `if`. A longer one stops the run before its
  first term.
- The ends and the `if` can't make a call. The letter can't be one from the left side, and can be used
  only in the term and the `if`.
- A range can't be inside another, so put the inner one in a function of its own.
- `sum`, `product`, `for` and `to` still work as names.

A box shows up to 8 terms written out, so `C(3)` reads `C(0) × C(2) + C(1) × C(1) + C(2) × C(0)`. In a
longer range, finished terms fold into one running result, and `…` stands for those to come. Folded and
unseen calls are still counted. A call uses up `--max-shown` only when it comes into the box, and once
that's reached, the rest of a range is skipped in one step.

A box works its rule out again after each answer, so a range's time grows with the square of its calls.
With small numbers, one of 1,000 calls takes about a tenth of a second, and 100,000 calls in such ranges
take 5 to 20 seconds. If each of its terms multiplies numbers with thousands of digits, that one range
can take 20 seconds.

## An answer key

`--table FILE` saves the second run's table as plain text, along with the picture:

    tmp/main examples/stairs.txt --ask 'ways(3)' -o stairs.svg --table key.txt

That puts this in key.txt:

    Answers for ways(3)
    ways(1) = 1
    ways(0) = 1
    ways(2) = 2
    ways(3) = 3

- Each call that the second run worked out has one line, in the order that they answered, even if the
  picture skips it. Numbers are written in full, so 100,000 answers of 5,000 digits take 500 MB.
- If the run stops without an answer, the key has what was worked out by then, which may be nothing. A
  mistake in the formula saves no key.
- Running again replaces the earlier key. A file is taken for a key if its first line is `Answers for `,
  then one call written as keys write it, such as `g(-1, 20)`, and nothing more. Only that line is looked
  at. Other files that aren't empty are left as they are, so a slip can't cost you a formula.
- `--table /dev/stdout` prints the key. Give `-o` too, since the picture is otherwise printed, and if
  both would go to the same place, neither is saved.

## Options

| Option | What it does |
|-|-|
| `-o FILE` | Saves the SVG, which is otherwise printed. It replaces a file only if that's empty or begins with `<svg`. Devices such as `/dev/null` work too. |
| `--table FILE` | Also saves an answer key. It replaces a file only if that's empty or has a key's first line. |
| `--ask CALL` | Asks this in place of the formula's own question. |
| `--speed N` | Plays N times as fast. |
| `--loop` | Starts again after the ending, where it otherwise stays. |
| `--max-shown N` | Shows about N calls of a run one by one (200), and then skips ahead. The counts stay exact. |
| `--max-calls N` | Gives up on a run after N calls (100,000). |
| `--max-digits N` | Gives up on a result that's longer than N digits (5,000). |

`--max-calls` has no ceiling, so mind the memory. Counting both runs, a call takes about 1.4 KB with one
small argument, and 2 KB with three, so a million calls can take 2 GB. Long numbers add about 2 bytes
for each digit, which is 10 KB for a call with a 5,000-digit answer.

The exit code is 0 if there's an answer, and 1 if there isn't, though the picture is still made. It's
2 for a mistake in the formula or the options, such as an `-o` that isn't a picture, or a `--table` that
isn't a key or is the picture's file. It's 3 if the picture or the key can't be written.

## Things to watch for

- A question takes only numbers, so `f(2^10)` is refused. Write `f(1024)`.
- A lone CR doesn't end a comment, so a rule that follows one on the same line is lost. End lines with LF
  or CR LF.
- Write `1000`, with no comma. Inside `min` or `max`, `1,000` is two arguments, and there's no warning.
- `%` is a remainder, and never a percentage. `1000 * 110% - 100` divides by -100, and gives 0.
- An answer sits on a card, and a card is read as one number, so a negative answer gets no brackets. If
  `g(1)` is −3, then `g(1) ^ 2` shows a card with `−3` and then `^ 2`, and comes to 9.
- A box writes every remainder as `mod`, which binds there as `*` does, and it adds no brackets. So
  `a + b % 10` may show as `3 + 14 mod 10`, which comes to 7.
- In the picture, a number of more than 15 characters loses its middle, so different ones can look alike.
  The final answer and the key are in full.
- Hundreds of calls typed out in one rule make a very large picture, so a range is better.
- Put each `--loop` picture in its own `<img>`. If the text of two is pasted into one page, the second
  restarts with the first, and plays over itself.

## What's proved, and what's tested

The proofs cover the working out, for every formula. Reading what you typed is only tested, and so is
turning the results into the picture, the summary and the key's text.

What a formula says is defined in src/meaning.stet. It's plain recursion on whole numbers, which stops at
any result longer than `--max-digits`. These are proved:

- An answer is exactly what the formula says, with its rules tried in the order given above. So is the
  answer of every call on the way (src/runs.stet and src/exactness.stet).
- `/` never rounds: its result times the divisor is the number that was divided. `//` rounds down
  (src/arithmetic.stet).
- A run stops for a missing rule, a division by zero, a remainder after `/`, a negative power, too
  many digits, a min or max of nothing or a range of more than 1,000 values only if plain recursion stops
  for the same reason. It gives up for too many calls only at `--max-calls`.
- When both runs finish, they give the same whole number.
- The second run gets at least as far as the first, in no more calls. Unless the first gives up at
  `--max-calls`, they have the same answer, the same chain, or the same call stuck for the same reason
  (src/pace.stet).
- A box closes only when it's the innermost one, and every call that its rule makes has answered
  (src/history.stet).
- An answer is reused only after a box for the same call has closed with it. The first run reuses
  nothing, and the second never opens a box for the same call twice.
- No call is made inside itself. In a chain that's reported as circular, each call really needs the
  next, no run could answer any of them, and plain recursion on the question would never end.
- A run's count of calls is the boxes that it opened plus the answers that it reused. Apart from the
  question, it makes only the call that the innermost box needs next.
- The question counts as answered if either run answered it, and not otherwise. If either run found a
  circle, its whole chain is kept for showing, and otherwise there's no chain (src/verdict.stet).
- The second run's table, from which the key is written, has just the calls that it worked out, in the
  order that they answered. No call is listed twice, or before a call that it needs. Asking for one of
  them gives the listed answer, unless that run gives up at `--max-calls` (src/answer_key.stet).

The proofs rely on Stet's library for large numbers. They're about runs that end, and don't rule out a
crash or running out of memory.

The following are only tested:

- Tests cover reading a formula, including how its operators are grouped, that `/` and `÷` are read as the
  exact division, and the refusal of `2^2n`, of `a + b mod 10`, of a hidden rule and of a mistake in a
  range. Random formulas, with conditions, ranges and several rules, are compared with Python
  (test/formulas.py).
- A range makes the same calls in the same order, and ends the same way, as its terms typed out by hand
  (src/runs.tests).
- Tests cover all of the drawing. They play the finished SVG, and compare the screen with plain recursion
  after every step and at the end: the boxes and their numbers, the captions, flights, tables,
  counters, rules, maps and chain (src/picture.tests). That includes a range's running results,
  and its skipping. The random formulas have one or two functions of up to three numbers, and end in
  every way that a run can.
- A map shows only calls that its run made, however crowded it is (src/recap.tests).
- The title, the captions and the summary fit, by the widths of DejaVu Sans (src/picture.tests).
- A box with a range, read as arithmetic, comes to its answer (src/rows.tests).
- The pictures of `C(100)` and of a sum of 1,000 calls stay under 10 MB and 10 seconds (test/formulas.py).
- The boxes in view are inside each other, and just those of a circle turn red, up to 80 calls deep
  (src/panel.tests).
- The SVG is well formed, and each shape and camera in it moves as planned, at several speeds and in a
  loop (src/smil.tests).
- A picture is right in Chromium after a visit to another tab, with or without `--loop` (test/browser.py,
  and slow/long_absence.py for more than a minute away).
- The summary has the right words and numbers, including the count of calls that a run from scratch would
  have made.
- The key's text is right and is taken from the second run, and asking for one of its calls with the same
  limits doesn't give up. Keys for random formulas are compared with Python's (test/formulas.py).
- Saving a key changes neither the picture nor the summary, and the key and the picture never share a
  place.
- The options and the exit codes work as described, and saving never replaces a formula. It's proved that
  each file is checked before it's saved (src/main.stet), but not that the check refuses the right files
  (src/saving.stet).

The tests' player isn't a browser. It knows nothing of other fonts, the style sheet or the easing of a
move, and the animation has been watched only in Chromium.

Indexes, and the sums that lay out the picture, are checked at run time where they aren't proved.
