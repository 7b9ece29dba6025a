# Recursion as Nested Boxes

Turns a recursive formula into an SVG animation that plays in a browser. On the left, each call opens
a box inside its caller's, and shrinks into a number when it has answered. On the right, the same
formula runs again, and answers that it already knows fly in from a table. Both sides count their
calls, and end with a map of them. A circular definition is stopped, turns red, and has its chain shown.

    stet build
    tmp/main examples/stairs.txt -o stairs.svg

That saves the animation, and prints this on standard error:

    ways(6) = 13
    Both runs agree. Remembering made 11 calls against 25, and opened 7 boxes against 25.

Some more to try:

    tmp/main examples/stairs.txt --ask 'ways(100)' --speed 3 -o hundred.svg
    tmp/main examples/circular.txt -o circular.svg
    echo 'f(0) = 1; f(n) = n * f(n - 1); f(5)' | tmp/main --loop > factorial.svg

## Writing a formula

    # How many ways are there to choose 2 of 5?
    C(n, k) = C(n - 1, k - 1) + C(n - 1, k)
    C(n, 0) = 1
    C(n, n) = 1
    C(n, k) = 0 if k > n
    C(5, 2)

- Each rule goes on its own line, or after a `;`. A call by itself is the question. Functions may call
  each other, and a call may be an argument.
- Rules with only numbers on the left are tried first. The general rule, which has only different
  letters and no `if`, is tried last. The others are tried from top to bottom.
- Numbers are whole, and of any size. There are `+ - * / ^`, `mod` or `%`, `min(…)` and `max(…)`.
  `/` rounds down, and `3n` means `3 * n`.
- A condition compares with `< <= = != >= >`, and joins comparisons with `and` and `or`.
- `#` starts a comment. One on the first line is the picture's title.

## Options

| Option | What it does |
|-|-|
| `-o FILE` | Saves the SVG, which is otherwise printed. |
| `--ask CALL` | Asks this in place of the formula's own question. |
| `--speed N` | Plays N times as fast. |
| `--loop` | Starts again after the ending, where it otherwise stays. |
| `--max-shown N` | Shows about N calls of a run one by one (200), and then skips ahead. The counts stay exact. |
| `--max-calls N` | Gives up on a run after N calls (100,000). |
| `--max-digits N` | Gives up on a result that's longer than N digits (5,000). |

The exit code is 0 if there's an answer, and 1 if there isn't, though the picture is still made. It's
2 for a mistake in the formula or the options, and 3 if the picture can't be written.

## What's proved, and what's tested

These are proved of the two runs, for every formula (src/runs.stet and src/history.stet):

- When both runs finish, they give the same whole number.
- A box closes only when it's the innermost one, and every call that its rule makes has answered.
- An answer is reused only after a box for the same call has closed with it. The second run never
  opens a box for the same call twice.
- No call is opened inside itself. In a chain that's reported as circular, each call really needs
  the next, and no run could answer any of them.
- A run's total of calls is the boxes that it opened and the answers that it reused. It gives up for
  too many calls only at `--max-calls`.
- Each operator between two numbers, and `min` and `max`, gives the exact result if it gives one
  (src/arithmetic.stet).

These are only tested:

- Reading a formula, choosing its rule, and applying the operators in the right order. Random formulas
  are compared with Python, and random runs with plain recursion.
- All of the drawing: that the boxes, flights, tables, counters and chains on the screen follow the
  runs, and that the SVG is well formed. It has been watched only in Chromium.
- The words of the summary, and the count of calls that a run from scratch would have made.

Indexes, and the sums that lay out the picture, are checked at run time where they aren't proved.
