# Notes

## Open questions about the spec
- It doesn't say what happens to a formula that never stops and never repeats, such as
  `f(n) = f(n + 1)`, or whose numbers outgrow memory. A run gives up at a number of calls or digits
  that the tutor can raise.
- It says both "then replays it" and "side-by-side". The runs are drawn side by side, and the second
  starts when the first has ended.
- It doesn't say what `7 / 2` is among whole numbers. It rounds down, as `f(n / 2)` needs.

## Rules that must always hold
1. When both runs finish, they give the same whole number.
2. That number is exact: it's what the formula says, however large.
3. A box closes only after all the calls inside it have answered.
4. An answer is reused only after it has been worked out, and the second run works nothing out twice.
5. A call that depends on itself is stopped, and its chain is shown. No other call is called circular.
6. The call counts that are shown are the calls that were really made.
