# Notes

## Open questions
- **Is a false answer straight below a remark wrong?** We say yes, if it's the last line and keeps a
  zero of an original denominator. The step keeps the solutions, so it's the answer that's blamed.
- **What about such an answer straight above a remark?** It may be final, as it is above `Check:`.
  So unless the answers straight below the remark drop the value, a problem that would have passed
  isn't checked from there.
- **Is the `J.` in `J. Smith:` a label?** We say that a capital and a full stop before a heading are
  an initial. So `A. Solve for x:` is a heading too, though `a.` and `A)` are labels there.
- **Does `x^2 = 1, x = -1` pass where 1 makes an original denominator zero?** We say yes. The
  equations that a comma joins are compared without such values, as steps are.
- **Is `x^-1/2` refused, as `x^1/2` is?** We say no, since its exponent isn't 1. It's `(x^-1)/2`, so a
  student who means `x^(-1/2)` can be marked wrong.

## Rules that must always hold
1. A step that keeps the same solutions is never marked wrong, however unusual it is.
2. The first step that loses a solution or gains a false one is the one that's reported.
3. The value that I'm shown really exposes the step: one line is true for it, and the other isn't.
4. A value that makes an original denominator zero never passes as an answer, whatever working
   shares its line.
5. A slip is named only if replaying it gives the student's line.
6. A line that can't be read or solved is never passed or marked wrong. I'm told that it wasn't
   checked, and the rest of the pile is still marked.
7. A remark never gets a wrong step passed, and the step across it is never marked wrong.

## Other rules
- The original denominators are those on a problem's first line, including the base of a negative
  power. A denominator that a later line brings in can lose a solution, which makes that step wrong.
- Clearing a denominator isn't wrong for letting in a value that makes it zero, since every step is
  compared without those values. But a last line that gives one as an answer is wrong.
- A last line, or any one of its cases, is an answer if the unknown stands alone, opposite a number,
  wherever it appears, as in `x = 6/2 = 3`, or if it's a set. So `x = 1 or x + 1 = 0` gives 1, unless
  a restriction such as `, x != 1` rules it out. `3 = 3` and `x - 1 = 0 and x >= 0` are still working.
- A comparison is false where a side divides by zero or takes a negative's square root. So after
  `x^2 = -4`, the line `x = ±sqrt(-4)` is right. Anything to the power 0 is 1.
- `infinitely many solutions` passes wherever `all real numbers` would. Otherwise it isn't checked
  after a line that has infinitely many, even with a true restriction such as `, x != 0`. After a
  line with finitely many, it's wrong.
- Decimals are exact, so going from `3x = 1` to `x = 0.33` is wrong. A line with `≈` isn't checked.
- Equations that are joined by `and` or by commas are cases, so `x = 2 and x = 3` lists two
  solutions. After a comma, `x != 1` restricts the whole line. A comma between an inequality and
  another comparison isn't guessed at.
- Where commas join equations, and two of them share a solution but don't have the same solutions,
  as in `x^2 = 4, x = 2`, a line that would have passed isn't checked, and nor are those below it.
  That goes for a first line too. A line that's wrong stays wrong.
- Cases with only space between them, as in `x = 2 x = 3`, aren't checked. Nor is a line that has a
  tab or three spaces where a value could end and another start, as in `x = 2   -3`.
- Each `±` takes both signs, independently of any other. `x != ±1` rules out both values. A chain
  with a `±` between `!=` and another sign, such as `x = ±1 != 0`, isn't checked.
- A comma between digits needs a space after it, except in an interval or a set. `{1,500}` isn't
  checked either.
- In `x = 2 or 3`, the 3 borrows `x =`. `2 = x or 3` isn't checked.
- `1/2x` means `(1/2)x`.
- A step or a final answer isn't checked if it's right only under one of these other readings. The
  steps above it have to be right under that reading too.
  - `1/2x` means `1/(2x)`.
  - Every `±` in a chain takes the same sign, as in `x - 1 = ±2x ± 3`.
  - They do, and an inequality has to hold for both signs, as in `±(x - 1) < 3`.
  - `and` means that two equations hold at once. So `x = 2 and x = -2` after `x^2 = -4` isn't checked.
  - A case that's only arithmetic borrows `x =`, as in `x = 6/2 = 3 or 4/2 = 2`.
  - A `√` or `sqrt` with no brackets covers a whole fraction of two numbers, as in `√9/4`.
- Readings aren't mixed. A step that needs two of those is wrong, and so is one that needs `1/2x` or
  `√9/4` to be read in both ways in one problem.
- A bar after a term closes the bars that are open, so `|2|-x + 1| - 3|` is `|2| - x + 1*|-3|`. A
  student who means them to nest can be marked wrong.
- A line isn't checked if it has an exponent of 1 followed by `/`, or a chain with two `!=` in a row.
  `x^(1)/2` is read.
- A step may open with an arrow, `so`, `therefore` or `Answer:`, and end with a full stop. Capitals
  don't matter.
- A label comes first on its line. `2)` needs no space after it, but `2.` does: `2.5x = 5` starts
  with a decimal, and `2.x = 4` isn't checked. Nor is `(2) x = 4`, though `(2)x = 4` is a product.
- A label with no step under it isn't a problem, and isn't reported. So a skipped problem isn't
  counted, and a bare answer such as `4.` isn't checked.
- A blank line always splits a problem, so the step across it is never checked.
- A heading that's on a line of its own, and isn't a remark, replaces the name and any label above
  it. That goes for `Solve for x:` too.
- `#2` and `#2b` need a space or nothing after them, so `#2)` and `#2nd` open comments.
- `(a)` or `[a]` is a label if the rest of its line is empty, is a heading, or has a different
  unknown. So `(x) (x - 2) = 0` is a product.
- A line with a comparison sign is never a heading, even if it ends with a colon.
- CR, LF and CRLF each end one line.
- A problem needn't reach an answer to be right, but one with a single line isn't checked.
- Checking stops at the first line that can't be read or solved. A wrong step before it is still
  reported.
- A replay gives the student's line if each side is the same once it's simplified. Having the same
  solutions isn't enough, so a slip that's mixed with more work may go unnamed. The line is still
  reported.
- Canceling a factor on top and below isn't one of the slips. If that lets a value in, the step is
  reported with no slip named.
- A root that the command can't write with square roots is shown to six places, but compared exactly.
- A problem that takes over 10 seconds or 1 GiB isn't checked, and nor is a line that's nested, or
  has a run of factors, over 200 deep. The search for a slip gives up after 2 seconds, and the step
  is still reported.
