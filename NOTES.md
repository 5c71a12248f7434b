# Notes

## Rules that must always hold
1. A step that keeps the same solutions is never marked wrong, however unusual it is.
2. The first step that loses a solution or gains a false one is the one that's reported, below notes and
   closed cases too. The first steps of cases count together.
3. The value that I'm shown really exposes the step: one line is true for it, and the other isn't.
   Cases that are compared together count as one line.
4. A value that makes an original denominator zero never passes as an answer, whether it's exact,
   rounded or covered by words, whatever working shares its line, and in whichever case it stands.
5. A slip is named only if replaying it gives the student's line.
6. A line that can't be read or solved is never passed or marked wrong. I'm told that it wasn't
   checked, and the rest of the pile is still marked.
7. A remark never gets a wrong step passed, and the step across it is never marked wrong.
8. Cases pass only if together they have exactly the problem's solutions, and every step in each is
   right. No step is blamed merely for lacking a solution that another case has, but the step that
   closes them has to have them all.
9. A rounded answer never passes unless every solution matches one of its values. Rounding is judged
   exactly, however many places are typed.
10. A conclusion in words never passes if it's untrue.
11. Naming the domain beside a question or an exact answer never changes the mark.

The program falls short of rules 1, 2 and 8 where it reads a line or a layout otherwise than the student
meant it, and of rule 5 on a step that closes cases with conditions. README.md lists the known ways among
its limits. A change mustn't add to them.

## Other rules
These are the ones that SPEC.md and README.md don't give.

### Labels and headings
- CR, LF and CRLF each end one line.
- A label comes first on its line. `2)` needs no space after it, but `2.` does: `2.5x = 5` starts with a
  decimal, and `2.x = 4` isn't checked. `(2)x = 4`, with no space, is a product.
- `#2` and `#2b` may end in `.`, `:` or `)`, and then need a space or nothing after them. So `#2nd`,
  `# 2.` and `#2.5` open comments.
- `(a)` or `[a]` is a label if the rest of its line is empty, is a heading, or has a different unknown.
- A heading after a label or `Case 1:` on the same line is ignored, as in `1) Solve for x:`. Any other that
  isn't a remark replaces the name and any label above it, even `Solve for x:`. A capital and a full stop
  before it are an initial, as in `J. Smith:` or `A. Solve for x:`, though `a.` and `A)` are labels.
- `Case 1:` is never a heading, and nor is a line with a comparison sign, `∈`, `≈` or `~`.
- A step may open with an arrow, `so`, `therefore` or `Answer:`, and end with a full stop. Capitals
  don't matter. Those openers are dropped from a heading too.

### Reading a line
- `1/2x` means `(1/2)x`. A `√` or `^` covers only the next number, letter or bracket. An exponent of 1
  followed by `/` isn't checked, though `x^(1)/2` is read. Anything to the power 0 is 1.
- A bar after a term closes the bars that are open, so `|2|-x + 1| - 3|` is `|2| - x + 1*|-3|`.
- A run of over 200 factors counts as nested too deeply.
- A comparison is false where a side divides by zero or takes a negative's square root. So after
  `x^2 = -4`, the line `x = ±sqrt(-4)` is right.
- Each `±` takes both signs, independently of any other, and `x != ±1` rules out both values. A chain
  isn't checked if it has two `!=` in a row, or a `±` between `!=` and another sign, as in `x = ±1 != 0`.
- In `x = 2 or 3`, the 3 borrows `x =`. `2 = x or 3` isn't checked.
- After a comma, `x != 1` restricts the whole line. A comma between an inequality and another comparison
  isn't guessed at.
- A comma between digits needs a space after it, except in an interval or a set. `{1,500}` isn't
  checked either.
- Cases with only space between them, as in `x = 2 x = 3`, aren't checked. Nor is a line that has a
  tab or three spaces where a value could end and another start, as in `x = 2   -3`.
- A step or a final answer, exact or rounded, isn't checked if it's right only under one of these other
  readings. The steps above it have to be right under that reading too.
  - `1/2x` means `1/(2x)`.
  - Every `±` in a chain takes the same sign, as in `x - 1 = ±2x ± 3`.
  - They do, and an inequality has to hold for both signs, as in `±(x - 1) < 3`.
  - `and` means that two equations hold at once. So `x = 2 and x = -2` after `x^2 = -4` isn't checked.
  - A case that's only arithmetic borrows `x =`, as in `x = 6/2 = 3 or 4/2 = 2`.
  - A `√` or `sqrt` with no brackets covers a whole fraction of two numbers, as in `√9/4`.

### Denominators and final answers
- The original denominators are those on a problem's first line, including the base of a negative power.
  Steps, commas and conclusions are all judged without their zeros. A denominator that a later line
  brings in can lose a solution, which makes that step wrong.
- A line, or any one of its cases, is an answer if the unknown stands alone, opposite a number, wherever
  it appears, as in `x = 6/2 = 3`, or if it's a set. So `x = 1 or x + 1 = 0` gives 1, unless a restriction
  such as `, x != 1` rules it out. `3 = 3` and `x - 1 = 0 and x >= 0` are still working.
- An answer that keeps a zero straight above a remark may be final, as it is above `Check:`. So unless
  the answers straight below the remark drop the value, a problem that would have passed isn't checked
  from there.
- A note compares only by `!=`, and is false for one or more of those zeros and nothing else. It needs a
  step below it, and only notes between it and the first line. A line that opens a case, or says
  `infinitely many solutions`, is never one. A remark above a note counts as one above the next step.

### Slips
- A replay gives the student's line if each side is the same once it's simplified. Having the same
  solutions isn't enough.
- Canceling a factor on top and below isn't one of the slips. If that lets a value in, the step is
  reported with no slip named.
- A slip in the first steps of cases is looked for as if `or` joined them. None is looked for in a
  rounded answer.

### Commas and conclusions
- An unclear comma or an untrue conclusion only stops a line that would have passed, even a first line.
  Then it and the lines below it aren't checked.
- A comma is unclear if two of the equations or values that it joins share a solution, but don't have the
  same solutions, as in `x = ±sqrt(2), x ≈ 1.41`. `x^2 = 1, x = -1` is clear where 1 is a denominator's zero.
- A conclusion is `no solution`, `all real numbers` or `infinitely many solutions`, in any wording, that a
  comma or `and` joins to working in either order. `∅` and `(-inf, inf)` are such wordings, and so is
  `x ∈ ℝ` unless it only names the domain. So `x = 2, no solution` is true only where 2 is a denominator's
  zero, or is against its case's condition.
- A comparison with `!=` isn't working. But `all real numbers` and `infinitely many solutions` are untrue
  if the rest of the line leaves only finitely many, as `0 != 0` or `no solution` does.
- `infinitely many solutions` passes wherever `all real numbers` would. Otherwise it isn't checked
  after a line that has infinitely many, even with a true restriction such as `, x != 0`. After a
  line with finitely many, it's wrong.
- A final answer's true conclusion keeps a denominator's zero just as it would without its working, so
  `0 = 0, infinitely many solutions` isn't checked where there is one. That goes for a set too, unless the
  working narrows it, as in `x - 1 = 0 and x in [0, inf)`.
- Beside a set or `infinitely many solutions`, something like `x > 0` is part of the answer. Beside
  `all real numbers`, only `!=` rules a value out.
- A conclusion beside working isn't blamed for a value against its case's condition. So
  `0 = 0, all real numbers` can end `Case 1: x >= 0`, though the words alone would be wrong there.

### Naming the domain
- `x ∈ ℝ` or `x in ℝ` only names the domain where a comma or `and` joins it, in either order, to anything
  on a first line. On a later line, the rest has to say `no solution`, with or without working, as in
  `x^2 = -4, no solution, x ∈ ℝ`. Or it has to give only values, bounds or a set, with any restrictions.
  `x = 6/2 = 3` and `all real numbers` do, but a count, a rounded value, `0 = 0` or a restriction alone
  doesn't. So there `x ∈ ℝ, x != 1` concludes that every other number is a solution.
- The rest is marked as if it stood alone, though the line is quoted as typed.
- It has to be in the problem's letter. Any letter will do if no other is on that line or above it, and
  the words don't make it the unknown.
- The words may stand in the middle of the line, in a bracketed case, or more than once. Between a comma
  and `and`, they take the `and` with them. Next to `or`, only `and` joins them, so they're a case of their
  own in `x = 2, x ∈ ℝ or x = 3`.

### Opening cases
- A condition doesn't count as its case's step. Once two or more cases are closed, the numbers may start
  again.
- Without numbers, a step that only loses solutions opens a case if a later line starts with `or`, and
  each such line opens another.
- Otherwise, take a step that only loses solutions, and is true for some value. Each later step that
  has some of those still missing, and no others, opens a case. If some stay missing, the step is
  wrong. If none does, it's the first case. A remark above it, or above the closing step, isn't among
  the cases.
- If the cases' first steps don't together have the solutions of the step above, the first that gains a
  false one is blamed, or else the last. No case is checked if those steps are right only when `and` joins
  them, or if one can't be read or solved.
- Conditions may overlap or leave gaps at single points. The step below each is compared with the step
  above the cases. A solution that meets no condition is lost at the last condition.
- A case's first step is across a remark if one is above its case or an earlier one.

### A step in a case that only loses solutions
- It isn't checked if it's below its case's first line, and other cases end with all that it lost. Nor is
  any step checked if the later steps of its own case have all that between them, not counting a closing
  step. It's wrong if it needs both to make up the loss.
- A case's first step with no condition only answers for lost solutions in the last case. So in an earlier
  one, a second answer on the next line is compared with the first, and is wrong.
- In numbered cases, it isn't blamed if an unreadable line below it in its case starts with `or` or
  `case`. That line is reported as not checked.
- A list with rounded values can have what it lost, or open an unmarked case. So after `3x^2 = x`, the
  lines `x = 0` and `x ≈ 0.33` aren't checked, and `x = 0` isn't blamed.

### Closing cases
- The closing step is compared with all the cases' last steps together, each under its condition. Work
  then goes on as usual, so it may open cases itself. It's the first of these in the last case:
  - A step after `Answer:`, unless an earlier case has that too. A rounded answer closes cases only in this
    way, even if it lists every solution.
  - An answer, other than the case's first step, that changes the solutions and shares one with an earlier
    case's last step, ignoring conditions. One that only cuts the last case down to its condition, and
    lacks some of the solutions, doesn't count if a line follows it or no earlier case ends with a false
    solution.
  - A step, other than the case's first, that would be blamed but has exactly the solutions of all the
    cases together. Under a condition, such a step is never blamed. Straight below a remark, it may be a
    check, so it doesn't close them and isn't checked.
- In numbered cases, any `Answer:` may have a blank line above it, until one has closed them by its
  word alone. That takes in a case's own `Answer:`.
- If nothing closes the cases, a case's last step is wrong if it's an answer that keeps a denominator's
  zero, or a value against its condition that doesn't solve the problem. So `|x| = 2x` is right if both
  `x >= 0` and `x < 0` end in `x = 0`. But if the last case ends in two answers, such a problem isn't
  checked instead. A wrong step is reported before any such answer, even one above it.

### Rounded answers
- A rounded answer only lists values, with `≈` or `~` for at least one `=`. The number after that sign may
  have `-` or `±`. No other line with either sign is checked, such as `2x ≈ 1.41`, a first line, or one
  with a restriction such as `, x != 1`.
- A bare value borrows the last sign before it, so both decimals in `x = 1 ± sqrt(2) ≈ 2.41, -0.41` are
  rounded. Several values may match one solution, and `-0.0` is `0.0`.
- Both numbers in a chain such as `x = 2/3 ≈ 0.67` are values. But a line that would have passed isn't
  checked if a chain's parts share no solution, or only part of a chain matches one, as in
  `x = ±sqrt(2) ≈ 1.41`.
- A right one is reported with the exact solutions. A wrong one is reported with the least solution
  that's missing, rounded to the most places of any rounded value, and the least value that matches
  nothing, with its digits as typed.
- The answer keeps a false solution if a value matches only a denominator's zero that the line above is
  true for. A line that would have passed does too, if a value is such a zero exactly as typed. If the
  line above isn't true for that zero, the line isn't checked.
