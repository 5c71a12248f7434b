# Notes

## Rules that must always hold
1. A step that keeps the same solutions is never marked wrong, however unusual it is.
2. The first step that loses a solution or gains a false one is the one that's reported. The first
   steps of cases count together.
3. The value that I'm shown really exposes the step: one line is true for it, and the other isn't.
   Cases that are compared together count as one line.
4. A value that makes an original denominator zero never passes as an answer, whether it's exact,
   rounded or covered by words, whatever working shares its line, and in whichever case it stands.
5. A slip is named only if replaying it gives the student's line.
6. A line that can't be read or solved is never passed or marked wrong. I'm told that it wasn't
   checked, and the rest of the pile is still marked.
7. A remark never gets a wrong step passed, and the step across it is never marked wrong.
8. Cases pass only if together they have exactly the problem's solutions, and every step in each is
   right.
9. No step is blamed merely for lacking a solution that another case has. The step that closes the
   cases has to have them all.
10. Rounding is judged exactly, however many places are typed.
11. A rounded answer never passes if it misses a solution.
12. A conclusion in words never passes if it's untrue.
13. Every wrong step below a note, or below cases that are joined again, is still found, unless it's
    across a remark.
14. Naming the domain beside a question or an exact answer never changes the mark.

## Other rules
- The original denominators are those on a problem's first line, including the base of a negative
  power. A denominator that a later line brings in can lose a solution, which makes that step wrong.
- Clearing a denominator isn't wrong for letting in a value that makes it zero, since every step is
  compared without those values. But a last line that gives one as an answer is wrong.
- A last line, or any one of its cases, is an answer if the unknown stands alone, opposite a number,
  wherever it appears, as in `x = 6/2 = 3`, or if it's a set. So `x = 1 or x + 1 = 0` gives 1, unless
  a restriction such as `, x != 1` rules it out. `3 = 3` and `x - 1 = 0 and x >= 0` are still working.
- A last line that keeps a zero of an original denominator is wrong even straight below a remark. The
  step keeps the solutions, so it's the answer that's blamed.
- Such an answer straight above a remark may be final, as it is above `Check:`. So unless the answers
  straight below the remark drop the value, a problem that would have passed isn't checked from there.
- A comparison is false where a side divides by zero or takes a negative's square root. So after
  `x^2 = -4`, the line `x = ±sqrt(-4)` is right. Anything to the power 0 is 1.
- `infinitely many solutions` passes wherever `all real numbers` would. Otherwise it isn't checked
  after a line that has infinitely many, even with a true restriction such as `, x != 0`. After a
  line with finitely many, it's wrong.
- Decimals are exact, so going from `3x = 1` to `x = 0.33` is wrong.
- Equations that are joined by `and` or by commas are cases, so `x = 2 and x = 3` lists two
  solutions. After a comma, `x != 1` restricts the whole line. A comma between an inequality and
  another comparison isn't guessed at.
- Where commas join equations, and two of them share a solution but don't have the same solutions,
  as in `x^2 = 4, x = 2`, a line that would have passed isn't checked, and nor are those below it.
  That goes for a first line too. A line that's wrong stays wrong.
- The equations that a comma joins are compared without the zeros of the original denominators, as
  steps are. So `x^2 = 1, x = -1` passes where 1 is one.
- Cases with only space between them, as in `x = 2 x = 3`, aren't checked. Nor is a line that has a
  tab or three spaces where a value could end and another start, as in `x = 2   -3`.
- Each `±` takes both signs, independently of any other. `x != ±1` rules out both values. A chain
  with a `±` between `!=` and another sign, such as `x = ±1 != 0`, isn't checked.
- A comma between digits needs a space after it, except in an interval or a set. `{1,500}` isn't
  checked either.
- In `x = 2 or 3`, the 3 borrows `x =`. `2 = x or 3` isn't checked.
- `1/2x` means `(1/2)x`.
- A step or a final answer isn't checked if it's right only under one of these other readings. The
  steps above it have to be right under that reading too.
  - `1/2x` means `1/(2x)`.
  - Every `±` in a chain takes the same sign, as in `x - 1 = ±2x ± 3`.
  - They do, and an inequality has to hold for both signs, as in `±(x - 1) < 3`.
  - `and` means that two equations hold at once. So `x = 2 and x = -2` after `x^2 = -4` isn't checked.
  - A case that's only arithmetic borrows `x =`, as in `x = 6/2 = 3 or 4/2 = 2`.
  - A `√` or `sqrt` with no brackets covers a whole fraction of two numbers, as in `√9/4`.
- Readings aren't mixed. A step that needs two of those is wrong, and so is one that needs `1/2x` or
  `√9/4` to be read in both ways in one problem.
- A bar after a term closes the bars that are open, so `|2|-x + 1| - 3|` is `|2| - x + 1*|-3|`. A
  student who means them to nest can be marked wrong.
- A line isn't checked if it has an exponent of 1 followed by `/`, or a chain with two `!=` in a row.
  `x^(1)/2` is read. So is `x^-1/2`, as `(x^-1)/2`.
- A step may open with an arrow, `so`, `therefore` or `Answer:`, and end with a full stop. Capitals
  don't matter.
- A label comes first on its line. `2)` needs no space after it, but `2.` does: `2.5x = 5` starts
  with a decimal, and `2.x = 4` isn't checked. Nor is `(2) x = 4`, though `(2)x = 4` is a product.
- A label with no step under it isn't a problem, and isn't reported. So a skipped problem isn't
  counted, and a bare answer such as `4.` isn't checked.
- A blank line splits a problem, so the step across it is never checked, unless it's above a `Case`
  or the `Answer:` of numbered cases.
- A capital and a full stop before a heading are an initial, as in `J. Smith:`. So `A. Solve for x:`
  is a heading too, though `a.` and `A)` are labels there.
- A heading that's on a line of its own, and isn't a remark, replaces the name and any label above
  it. That goes for `Solve for x:` too.
- `#2` and `#2b` may end in `.`, `:` or `)`, and then need a space or nothing after them. So `#2nd`,
  `# 2.` and `#2.5` open comments.
- `(a)` or `[a]` is a label if the rest of its line is empty, is a heading, or has a different
  unknown. So `(x) (x - 2) = 0` is a product.
- A line with a comparison sign, `≈` or `~` is never a heading, even if it ends with a colon.
- CR, LF and CRLF each end one line.
- A problem needn't reach an answer to be right, but one with a single line isn't checked.
- Checking stops at the first line that can't be read or solved. A wrong step before it is still
  reported.
- A replay gives the student's line if each side is the same once it's simplified. Having the same
  solutions isn't enough, so a slip that's mixed with more work may go unnamed. The line is still
  reported.
- Canceling a factor on top and below isn't one of the slips. If that lets a value in, the step is
  reported with no slip named.
- A root that the command can't write with square roots is shown to six places, but compared exactly.
- A problem that takes over 10 seconds or 1 GiB isn't checked, and nor is a line that's nested, or
  has a run of factors, over 200 deep. The search for a slip gives up after 2 seconds, and the step
  is still reported.

### Notes
- Take a line that compares only by `!=`, and is false for one or more zeros of the original denominators
  and nothing else. It's a note, and not a step, if a step follows it and only notes stand between it and
  the first line. The next step, or the cases, are then compared with the first line.
- Any other such line is a step. So is one that opens a case, or says `infinitely many solutions`.
- A note doesn't excuse a final answer that keeps a zero.
- A remark above a note, such as `Restrictions:`, counts as one above the next step. So if that step is
  wrong, it isn't checked, and doesn't pass.

### Conclusions beside working
- Where a comma or `and` joins working to `no solution`, `all real numbers` or `infinitely many
  solutions`, in any wording or order, the words are the student's conclusion. `∅` and `(-inf, inf)`
  are such wordings, and so is `x ∈ ℝ` unless it only names the domain.
- If they're untrue of that working, apart from the zeros of the original denominators, a line that would
  have passed isn't checked, and nor are those below it. That goes for a first line too. A line that's
  wrong stays wrong. So `x = 2, no solution` passes only where 2 is such a zero.
- In a case, only values that meet its condition count. So `x = -1, no solution` is true under
  `Case 1: x >= 1`.
- A comparison with `!=` isn't working. But `all real numbers` and `infinitely many solutions` are untrue
  if the rest of the line leaves only finitely many, as `0 != 0` or `no solution` does.
- A final answer's true conclusion keeps a denominator's zero just as it would without its working. That
  goes for a set too, unless the working narrows it. So the set is only a condition in
  `x - 1 = 0 and x in [0, inf)`.
- So where there's a zero, `0 = 0, infinitely many solutions` isn't checked, just as without `0 = 0`.
- A conclusion beside working isn't blamed for a value against its case's condition. So
  `0 = 0, all real numbers` can end `Case 1: x >= 0`, though the words alone would be wrong there.
- Beside a set or `infinitely many solutions`, something like `x > 0` is part of the answer. Beside
  `all real numbers`, only `!=` rules a value out.

### Naming the domain
- `x ∈ ℝ` or `x in ℝ`, in the problem's letter, only names the domain where a comma or `and` joins it, in
  either order, to anything on a first line. On a later line, the rest has to say `no solution`, or only
  give values, bounds or a set, with or without restrictions. The report is then just as it would be
  without those words, though the lines are quoted as typed.
- So the words only name the domain in `x^2 = -4, no solution, x ∈ ℝ`, where `no solution` still has to be
  true of the working. A restriction alone isn't an answer, so below a first line `x ∈ ℝ, x != 1` concludes
  that every other number is a solution.
- Any letter will do if no other is on that line or above it, and the words don't make it the unknown.
- `all real numbers` is a set there, and `x = 6/2 = 3` gives a value. A count, a rounded value or a clause
  such as `0 = 0` does neither.
- The words may stand in the middle of the line, in a bracketed case, or more than once. Between a comma
  and `and`, they take the `and` with them. Next to `or`, only `and` joins them, so they're a case of their
  own in `x = 2, x ∈ ℝ or x = 3`.

### Cases on separate lines
- `Case 1:` is never a remark or a name, and a heading after it on its line is ignored. Numbered cases
  aren't checked unless they're numbered 1, 2, 3…, have a split line, and each have a step. A
  condition isn't a step. Once two or more cases are closed, the numbers may start again.
- Without numbers, a step that only loses solutions opens a case if a later line starts with `or`, and
  each such line opens another. Any other line that starts with `or` can't be read.
- Otherwise, take a step that only loses solutions, and is true for some value. Each later step that
  has some of those still missing, and no others, opens a case. If some stay missing, the step is
  wrong. If none does, it's the first case. Such cases aren't checked if one doesn't end in an answer,
  or a remark is among them. A remark above the first, or above the closing step, isn't among them.
- The search for unmarked cases gives up after 2 seconds, and the step is then marked by itself.
- If the cases' first steps don't together have the split line's solutions, the first that gains a
  false one is blamed, or else the last. A slip is looked for as if `or` joined them.
- No case is checked if their first steps are right only when `and` joins them, or if one of those
  can't be read or solved.
- A step in numbered cases that only loses solutions isn't blamed if an unreadable line below it in its
  case starts with `or` or `case`. That line is reported as not checked.
- A step in a case, below its first line, isn't checked if it only drops solutions that other cases
  end with.
- Cases don't nest. But a step in one, even its first, isn't checked if it only loses solutions, and
  the later steps of that case have them all between them. A closing step isn't one of those.
- A step in a case is still wrong if other cases have only part of what it lost, and its own later steps
  only the rest.
- If the first lines of several numbered cases divide the number line, give or take single points,
  they're conditions. The step below each is compared with the split line. Throughout that case only
  values that meet the condition count, though slips are looked for without it. A solution that meets
  no condition is lost at the last condition.
- A step from the split line is across a remark if one is above its case or an earlier one.
- The last case ends above `Answer:`, unless an earlier case has that too. It also ends above an
  answer, other than its first step, that changes the solutions and shares one with an earlier case's
  last step, ignoring conditions. That closing step is compared with all the cases' last steps
  together, each under its condition. Work then goes on as usual, so it may open cases itself.
- A step of the last case, other than its first, also closes the cases if it would be blamed but has
  exactly the solutions of all of them together. Under a condition, such a step is never blamed.
  Straight below a remark, it may be a check, so it doesn't close them and isn't checked.
- An answer that only cuts the last case down to its condition, and lacks some of the solutions,
  doesn't close the cases if a line follows it or no earlier case ends with a false solution.
- In numbered cases, any `Answer:` may have a blank line above it, until one has closed them by its
  word alone. That takes in a case's own `Answer:`. After `or` or unmarked cases, the blank line still
  splits the problem.
- If nothing closes the cases, each one's last step is a final answer if it's an answer at all. It's
  wrong if it keeps a false solution, whether a denominator's zero or a value against its condition.
  But if the last case ends in two answers, that problem isn't checked instead. A wrong step is
  reported before any such answer, even one above it.
- A value against its case's condition isn't false if it does solve the problem. So `|x| = 2x` is right
  if both `x >= 0` and `x < 0` end in `x = 0`.

### Rounded answers
- A rounded answer is a last line that lists values, with `≈` or `~` for at least one `=`. After that
  sign comes a decimal or a whole number, which may have `-` or `±`. No other line with either sign is
  checked, and that includes one with a restriction such as `, x != 1`.
- A bare value borrows the last sign before it, so both decimals in `x = 1 ± sqrt(2) ≈ 2.41, -0.41` are
  rounded.
- A rounded value matches any number that rounds to it, at as many places as were typed. Halves round
  away from zero, and `-0.0` is `0.0`. A value after `=` matches only itself, and `sqrt(-4)` is no value.
- The line is right if every solution of the line above is matched, and each of its own values matches
  one. One value may match several solutions, and several may match one.
- Otherwise it's wrong, unless a remark or another reading excuses it. No slip is looked for. The report
  has the least solution that's missing, rounded to the most places of any rounded value, and the least
  value that matches nothing, with its digits as typed.
- A value that matches only a denominator's zero from the line above is reported as a false solution
  that the answer keeps, as an exact one is.
- A rounded value that's such a zero, taken exactly as typed, never passes, even if a solution rounds to
  it. Where it would have, the answer keeps a false solution if the line above is true for that value.
  If not, the line isn't checked.
- A chain such as `x = 2/3 ≈ 0.67` is a rounded answer, and both numbers are its values. But a line that
  would have passed isn't checked if a chain's parts share no solution, or only part of a chain matches
  one, as in `x = ±sqrt(2) ≈ 1.41`.
- The rule on commas goes for a rounded answer too, so `x = ±sqrt(2), x ≈ 1.41` isn't checked.
- It isn't checked inside a case, as a first line, or below a line with infinitely many solutions.
- It closes the cases only with `Answer:`, and is then compared with all of them together. Without that
  it's inside the last case, even if it lists every solution.
- By rule 9, a list with rounded values can open an unmarked case, or have what a step in its case lost.
  So after `3x^2 = x`, the lines `x = 0` and `x ≈ 0.33` aren't checked, and `x = 0` isn't blamed.
