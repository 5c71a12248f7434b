# Reviews

## 2027-01-06, after rounded answers (at 02aabe7)
In this file, `;` stands for a line break.

### What was tried
- About 160 problems by hand: halves, signs and odd numerals in rounded answers, and where those meet
  chains, commas, remarks, other readings, denominators and each layout of cases.
- 3,000 rounded answers to polynomials up to degree 4, at 0 to 40 places, against an independent solver.
  The verdicts, the rounded solutions and the unmatched values in the reports all agreed.
- 30,000 random mixes of cases and garbled rounded lines. None panicked or reached a limit.
- A pile of 80,000 short problems, which took 8 seconds, in proportion to its size.

### Bugs, worst first
**1. A rounded answer passes with a zero of the original denominator in it.**

    (3x^2 - x)/x = 0
    3x^2 - x = 0
    x = 1/3 or 0
    x ≈ 0.33 or 0

It shouldn't pass. The student gives 0 as a second answer, and SPEC.md and rule 4 in NOTES.md say that
such a value never counts as one. The program says `right: x = 1/3`, and does so for `x ≈ 0.33, 0` too.
Without line 4, or with `x ≈ 0.33 or x = 0`, it says that the answer keeps a false solution. The
ticket's rule 3 taken alone would allow the pass, since 1/3 rounds to 0, so two rules conflict here.

**2. A step is blamed for leaving out the solution that the next line gives.**

    |x^2 - 5| = 4
    x^2 - 5 = 4
    x = 3
    or x = -3
    x^2 - 5 = -4
    x = 1
    or x = -1

The work is right, and line 3 mustn't be blamed. Line 4 is either another case (rule 9 in NOTES.md) or
a later step of its own (the ticket). The program marks line 3 wrong, with "solved it, but left out the
solution -3". With no `or` at all, or with one on line 5 too, it's not checked from line 3.

**3. A case that lists its answers on two lines is marked wrong, unless it's the last case.**

    |x^2 - 5| = 4
    Case 1: x = 3
    x = -3
    Case 2: x = ±1

The work is right, and should be not checked. NOTES.md says so of a step in a case, "even its first",
that only loses what later steps of that case have. The program marks line 3 wrong, with "changed the
sign of 3". With the two cases swapped, it's not checked.

**4. A student's check of their answer hides a lost solution in a case.**

    x^3 = 9x
    Case 1: x = 0
    Case 2: x^2 = 9
    x = 3
    Check:
    3^3 = 9(3)

Line 4 should be marked wrong (rule 2 in NOTES.md). The student never gives -3, and line 6 is only
arithmetic. The program says "right so far, but not checked from here: this may split its case again".
It's marked wrong without the check, and was with it before this ticket (at 46931da).

### For the owner to decide
These follow the written rules, but could hurt a student or mislead a tutor.

Wrong work that passes:
- **One whole number can stand for several solutions.** `9x^3 = x; x ≈ 0.33 or 0` is right, though the
  student missed -1/3, since that rounds to 0. `x = 0 or x ≈ 0.33` is wrong there. Is that within "a
  rounded answer never passes if it misses a solution"?
- A value that doesn't exist is passed over: `3x = 2; x = 2/3; x ≈ 0.67 or x = 1/0` is right.
- A blank line hides a wrong step: `2x = 4; 2x/2 = 4/2; ; x = 6/2; x = 3` is two right problems.

Right work that's marked wrong:
- **Cases that are joined again before the answer.** In `|2x - 3| = 5; Case 1: 2x - 3 = 5;
  Case 2: 2x - 3 = -5; 2x = 8 or 2x = -2; x = 4 or x = -1`, line 4 "gains a false solution", 4, though it
  has just the problem's solutions. SPEC.md says that a step that keeps them is never marked wrong.
- **A leading `or` turns off the unmarked cases above it.** `x^3 = 9x; x = 0; x = 3; or x = -3` is wrong
  at line 3, with "added 3 to one side only". Without the `or`, it's right.
- Cases that are worked in step: `|x - 3| = 5; x - 3 = 5; or x - 3 = -5; x = 8; or x = -2` is wrong at
  line 4.
- A blank line between unnumbered cases, and nested bars, as README.md warns.
- Significant figures: `3x = 3700; x ≈ 1230` is wrong.

Reports that point to the wrong place:
- A case that opens with a rounded line hides a wrong step above it. `|3x| = 1; Case 1: 3x = 1; x = 3;
  Case 2: x ≈ -0.33` is only not checked, at line 4.
- So does a line that's too hard, later in the same case. With `(x + 1)^99999 = 2` in place of bug 4's
  check, the problem is "too large". Before this ticket, line 4 was marked wrong.
- A slip in a later unmarked case is blamed on the first. `|x - 3| = 5; x - 3 = 5; x = 8; x + 3 = -5;
  x = -8` is wrong at line 2, where the slip is on line 4.
- A `Check:` with no step under it replaces the student's name, so `Ann 2` is reported as `Check 2`.

## 2027-01-07, outside rounded answers and cases (at 290d0aa)
The program hasn't changed since the review above, so its four bugs are still open.

### What was tried
- About 300 problems by hand: answers in words, commas, chains, sets, odd notation, labels and names,
  high powers, and which slip is named for each common mistake.
- 7,500 random steps with fractions, bars, nested roots and inequalities, against an independent
  evaluator. No exposing value, replay or solution set was wrong, and none panicked or reached a limit.
  The 5% or so of sets that were printed with a rounded edge weren't compared.
- Files that are missing, repeated, linked, piped or in another encoding, control characters, a full
  disk, and the program's own output. Nothing there was wrong.
- A pile of 30,000 wrong problems. It took 7 ms for each, in proportion to its size, and 25 MB.

### Bugs, worst first
**1. A wrong answer in words passes if a comma puts it after the working.**

    2(x + 1) = 2x + 3
    2x + 2 = 2x + 3
    2 = 3, all real numbers

There's no solution, and the student concludes the opposite, so line 3 mustn't pass (rule 2 in NOTES.md).
The program says `right: no solution`. With the words on a line of their own, they're marked wrong. These
pass too:
- `2 = 3, infinitely many solutions` as line 3, and `5x = 3x; 2x = 0; x = 0, infinitely many solutions`.
  NOTES.md says that those words are wrong after a line with finitely many.
- `2 = 2, no solution` as line 3, where it's the working that's wrong.

**2. An answer passes with a denominator's zero in it, if a true equation shares its line.**

    (x^2 - 1)/(x - 1) = x + 1
    x + 1 = x + 1
    0 = 0, all real numbers

Line 3 should be wrong, since its answer keeps 1. Rule 4 says that such a value never passes, "whatever
working shares its line". The program says `right: all real numbers except x = 1`, which the student
didn't write. It does so with `and` for the comma, and for `x = x, x in (-inf, inf)`. Without `0 = 0,` or
with `or` for the comma, it says that the answer keeps a false solution.

**3. Right work is marked wrong if commas join its cases, and one ends in `no solution`.**

    (x - 2)(x^2 + 1) = 0
    x - 2 = 0, x^2 + 1 = 0
    x = 2, x^2 = -1
    x = 2, no real solution
    x = 2

Each line has just the solution 2, and README.md says that a comma joins cases as `or` does. So line 4
mustn't be blamed (rule 1). The program says that it loses 2, and that the student "mixed up `and` with
`or`". With `or` for that comma, it's right. In `x/(x - 2) = 2/(x - 2); x = 2, no solution`, the same
words do reject the 2, and that passes today, as it should.

**4. A step that closes cases with conditions gets a slip that the student didn't make.**

    |x - 1| = x - 3
    Case 1: x >= 1
    x - 1 = x - 3
    no solution
    Case 2: x < 1
    1 - x = x - 3
    x = 2
    Answer: x = 2

Line 8 is rightly marked wrong, since 2 doesn't meet `x < 1`. No slip on the list explains that. The
program says "mixed up `and` with `or`", but joining the two cases' answers by `and` gives no solution,
and not the student's line (rule 5).

**5. A student whose name starts with So loses that word.** `Kim:; 1) 2x = 4; x = 2; ; So Kim:; 1) 2x = 4;
x = 3` should give So Kim the wrong mark. Both problems are reported as `Kim 1`. NOTES.md lets `so` open
a step, but not a name.

### For the owner to decide
These follow the written rules, but could hurt a student or mislead a tutor.

Wrong work that passes:
- **`#1.` and `#1:` open comments,** so the problem's first line goes unread, with no warning.
  `#1. 2x + 3 = 7; 2x = 10; x = 5` is right. With no blank lines, the next problem is joined on too, and
  its right work is marked wrong.
- A chain hides a false value: `2x = 6; x = 6/2 = ±3` is right.
- `and` hides a lost solution: `x^2 - 5x = 0; x^2 = 5x and x = 5` is right. With a comma it's not checked.
- A wrong step in a case passes if neither line meets the condition, as `x - 1 = 2x; x = -7` does under
  `Case 1: x >= 1`.
- A bare answer with a full stop is a label, so `2x = 6; x = 4/2 + 1; 4.` is right.

Right work that's marked wrong:
- **A restriction on a line of its own:** `1/x = 2; x != 0; 1 = 2x; x = 1/2` is wrong at line 2.
- A condition that's simplified on the next line: `Case 1: x - 1 >= 0; x >= 1; x - 1 = 2x`.
- A check with no `Check:` above it, as in `2x = 6; x = 3; 2(3) = 6`, and `1 != 0` before `no solution`.
- A label that's also the unknown: `(a) a + 3 = 7; a = 4` is read as `a*a + 3 = 7`.
- `√3x = 6; 3x = 36` and `2^3x = 64; 3x = 6`, where `√9/4` would get a second reading.

Reports that mislead:
- **A name with a number or a small initial is dropped.** Below `2. Bob:` or `j. smith:`, the work is
  reported under the student above, with no warning.
- `(x - 2)(x + 2) = 0; x = 2` "read a root off its factor with the wrong sign", with the replay
  `x = 2 or x = 2`. Leaving out -2 is far likelier.
- `x^3 = 2; x = 1.259921` says "Try x ≈ 1.259921: line 1 is true, but line 2 is false".
- A search that's given up prints some 30 lines of stack trace on standard error, even in a release.
