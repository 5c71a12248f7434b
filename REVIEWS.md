# Reviews

## 2027-01-06, after rounded answers (at 02aabe7)
In this file, `;` stands for a line break.

### What was tried
- About 160 problems by hand: halves, signs and odd numerals in rounded answers, and where those meet
  chains, commas, remarks, other readings, denominators and each layout of cases.
- 3,000 rounded answers to polynomials up to degree 4, at 0 to 40 places, against an independent solver.
  The verdicts, the rounded solutions and the unmatched values in the reports all agreed.
- 30,000 random mixes of cases and garbled rounded lines. None panicked or reached a limit.
- A pile of 80,000 short problems, which took 8 seconds, in proportion to its size.

### Bugs, worst first
**1. A rounded answer passes with a zero of the original denominator in it.**

    (3x^2 - x)/x = 0
    3x^2 - x = 0
    x = 1/3 or 0
    x ≈ 0.33 or 0

It shouldn't pass. The student gives 0 as a second answer, and SPEC.md and rule 4 in NOTES.md say that
such a value never counts as one. The program says `right: x = 1/3`, and does so for `x ≈ 0.33, 0` too.
Without line 4, or with `x ≈ 0.33 or x = 0`, it says that the answer keeps a false solution. The
ticket's rule 3 taken alone would allow the pass, since 1/3 rounds to 0, so two rules conflict here.

**2. A step is blamed for leaving out the solution that the next line gives.**

    |x^2 - 5| = 4
    x^2 - 5 = 4
    x = 3
    or x = -3
    x^2 - 5 = -4
    x = 1
    or x = -1

The work is right, and line 3 mustn't be blamed. Line 4 is either another case (rule 9 in NOTES.md) or
a later step of its own (the ticket). The program marks line 3 wrong, with "solved it, but left out the
solution -3". With no `or` at all, or with one on line 5 too, it's not checked from line 3.

**3. A case that lists its answers on two lines is marked wrong, unless it's the last case.**

    |x^2 - 5| = 4
    Case 1: x = 3
    x = -3
    Case 2: x = ±1

The work is right, and should be not checked. NOTES.md says so of a step in a case, "even its first",
that only loses what later steps of that case have. The program marks line 3 wrong, with "changed the
sign of 3". With the two cases swapped, it's not checked.

**4. A student's check of their answer hides a lost solution in a case.**

    x^3 = 9x
    Case 1: x = 0
    Case 2: x^2 = 9
    x = 3
    Check:
    3^3 = 9(3)

Line 4 should be marked wrong (rule 2 in NOTES.md). The student never gives -3, and line 6 is only
arithmetic. The program says "right so far, but not checked from here: this may split its case again".
It's marked wrong without the check, and was with it before this ticket (at 46931da).

### For the owner to decide
These follow the written rules, but could hurt a student or mislead a tutor.

Wrong work that passes:
- **One whole number can stand for several solutions.** `9x^3 = x; x ≈ 0.33 or 0` is right, though the
  student missed -1/3, since that rounds to 0. `x = 0 or x ≈ 0.33` is wrong there. Is that within "a
  rounded answer never passes if it misses a solution"?
- A value that doesn't exist is passed over: `3x = 2; x = 2/3; x ≈ 0.67 or x = 1/0` is right.
- A blank line hides a wrong step: `2x = 4; 2x/2 = 4/2; ; x = 6/2; x = 3` is two right problems.

Right work that's marked wrong:
- **Cases that are joined again before the answer.** In `|2x - 3| = 5; Case 1: 2x - 3 = 5;
  Case 2: 2x - 3 = -5; 2x = 8 or 2x = -2; x = 4 or x = -1`, line 4 "gains a false solution", 4, though it
  has just the problem's solutions. SPEC.md says that a step that keeps them is never marked wrong.
- **A leading `or` turns off the unmarked cases above it.** `x^3 = 9x; x = 0; x = 3; or x = -3` is wrong
  at line 3, with "added 3 to one side only". Without the `or`, it's right.
- Cases that are worked in step: `|x - 3| = 5; x - 3 = 5; or x - 3 = -5; x = 8; or x = -2` is wrong at
  line 4.
- A blank line between unnumbered cases, and nested bars, as README.md warns.
- Significant figures: `3x = 3700; x ≈ 1230` is wrong.

Reports that point to the wrong place:
- A case that opens with a rounded line hides a wrong step above it. `|3x| = 1; Case 1: 3x = 1; x = 3;
  Case 2: x ≈ -0.33` is only not checked, at line 4.
- So does a line that's too hard, later in the same case. With `(x + 1)^99999 = 2` in place of bug 4's
  check, the problem is "too large". Before this ticket, line 4 was marked wrong.
- A slip in a later unmarked case is blamed on the first. `|x - 3| = 5; x - 3 = 5; x = 8; x + 3 = -5;
  x = -8` is wrong at line 2, where the slip is on line 4.
- A `Check:` with no step under it replaces the student's name, so `Ann 2` is reported as `Check 2`.
