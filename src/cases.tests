import server/scenarios { CommandResult, run_command }
import ./main { with_tool }
import ./marks { after_remark, fraction, gains, headline, keeps, loses, only_mark, so_far }

const numbering = "cases need a step above, a step each, and the numbers 1, 2, 3 in order"

test "numbered cases are right if their first steps have the solutions between them" {
  expect headline("x^2 = 4; Case 1: x - 2 = 0; x = 2; Case 2:; x = -2")
    == "1: right: x = -2 or x = 2"
  expect headline("x(x^2 + 1) = 0; Case 1: x = 0; Case 2: x^2 = -1; no solution")
    == "1: right: x = 0"
  expect headline("2x = 4; Case 1: x = 2") == "1: right: x = 2"
}

test "cases are right in each layout" with scenarios {
  with_tool(() => {
    input = """
      Ann:
      1) |x - 3| = 5
      Case 1: x - 3 = 5
      x = 8

      Case 2:
      x - 3 = -5
      so x = -2
      x = 8 or x = -2
      2) |x - 1| > 3
      case 1: x - 1 > 3
      Answer: x > 4
      case 2: x - 1 < -3
      Answer: x < -2
      3) (x - 2)(x - 3) = 0
      x - 2 = 0
      x = 2
      or
      x - 3 = 0
      x = 3
      4) x^3 = x
      x(x - 1)(x + 1) = 0
      x = 0
      x - 1 = 0
      x = 1
      x = -1

      """
    expect run_command("", input: input) == CommandResult {
      stdout: """
        stdin:2: Ann 1: right: x = -2 or x = 8
        stdin:10: Ann 2: right: x < -2 or x > 4
        stdin:15: Ann 3: right: x = 2 or x = 3
        stdin:21: Ann 4: right: x = -1 or x = 0 or x = 1
        4 problems: 4 right, 0 wrong, 0 not checked

        """,
    }
  })
}

test "a wrong split is blamed on the first case that gains, or else on the last" {
  expect headline("x^3 = x; Case 1: x = 0; Case 2: x = 1") == "3: {loses}"
  expect headline("x^2 = 4; Case 1: x = 2; Case 2: x^2 = 9; Case 3: x = -2; Case 4: x = 5")
    == "3: {gains}"
  expect only_mark("x^2 = 4; Case 1: x = 2").details
    .has("Try x = -2: line 1 is true (4 = 4), but line 2 is false (-2 = 2)")
}

test "a wrong split is quoted with each case's first step" with scenarios {
  with_tool(() => {
    input = """
      1) |x - 3| = 5
      Case 1: x - 3 = 5
      x = 8
      Case 2: x + 3 = 5
      x = 2
      2) (x - 2)(x - 3) = 0
      x = 2
      or x = -3

      """
    expect run_command("", input: input) == CommandResult {
      exit_code: 1,
      stdout: """
        stdin:4: 1: wrong: this step loses a solution and gains a false solution
            1 | |x - 3| = 5
            2 | x - 3 = 5
            4 | x + 3 = 5
          Likely slip: changed only some of the signs inside |x - 3| for the negative case
          Replaying it gives: x - 3 = 5 or x + 3 = 5
          Try x = -2: line 1 is true (5 = 5), but every case is false (-5 = 5 or 1 = 5)
          Try x = 2: a case is true (-1 = 5 or 5 = 5), but line 1 is false (1 = 5)
          Solutions before: x = -2 or x = 8
          Solutions after: x = 2 or x = 8
        stdin:8: 2: wrong: this step loses a solution and gains a false solution
            6 | (x - 2)(x - 3) = 0
            7 | x = 2
            8 | x = -3
          Likely slip: read a root off its factor with the wrong sign
          Replaying it gives: x = 2 or x = -3
          Try x = 3: line 6 is true (0 = 0), but every case is false (3 = 2 or 3 = -3)
          Try x = -3: a case is true (-3 = 2 or -3 = -3), but line 6 is false (30 = 0)
          Solutions before: x = 2 or x = 3
          Solutions after: x = -3 or x = 2
        2 problems: 0 right, 2 wrong, 0 not checked

        """,
    }
  })
}

test "the wrong step that's nearest the top is reported, whichever case it's in" {
  expect headline("x^2 = 4; x^3 = 4x; Case 1: x = 5; Case 3: x = 2") == "2: {gains}"
  expect headline("x^2 = 4; Case 1: x = 2; x > 1; Case 2: x = 5") == "3: {gains}"
  expect headline("x^2 = 4; Case 1: x > 1; x = 7; Case 2: x = -2") == "2: {gains}"
}

test "the wrong step that's nearest the top is reported, with or without cases" with scenarios {
  with_tool(() => {
    input = """
      1) x^2 = 4
      x = 2
      x = ±2
      2) |x - 3| = 5
      Case 1: x - 3 = 5
      x = 2
      Case 2: x + 3 = 5
      x = 2
      3) |x - 3| = 5
      x - 3 = 5
      x = 2
      x - 3 = -5
      x = -2

      """
    expect run_command("", input: input) == CommandResult {
      exit_code: 1,
      stdout: """
        stdin:2: 1: wrong: this step loses a solution
            1 | x^2 = 4
            2 | x = 2
          Likely slip: kept the positive case, and forgot the negative one
          Replaying it gives: x = 2
          Try x = -2: line 1 is true (4 = 4), but line 2 is false (-2 = 2)
          Solutions before: x = -2 or x = 2
          Solutions after: x = 2
        stdin:6: 2: wrong: this step loses a solution and gains a false solution
            5 | x - 3 = 5
            6 | x = 2
          Likely slip: moved -3 to the other side without changing its sign
          Replaying it gives: x = 5 - 3
          Try x = 8: line 5 is true (5 = 5), but line 6 is false (8 = 2)
          Try x = 2: line 6 is true (2 = 2), but line 5 is false (-1 = 5)
          Solutions before: x = 8
          Solutions after: x = 2
        stdin:11: 3: wrong: this step loses a solution and gains a false solution
            10 | x - 3 = 5
            11 | x = 2
          Likely slip: moved -3 to the other side without changing its sign
          Replaying it gives: x = 5 - 3
          Try x = 8: line 10 is true (5 = 5), but line 11 is false (8 = 2)
          Try x = 2: line 11 is true (2 = 2), but line 10 is false (-1 = 5)
          Solutions before: x = 8
          Solutions after: x = 2
        3 problems: 0 right, 3 wrong, 0 not checked

        """,
    }
  })
}

test "cases need a split line, a step each and the numbers in order" {
  expect headline("Case 1: x = 2; Case 2: x = -2") == "1: not checked: {numbering}"
  second = each("Case 1: x = -2", "Case 3: x = -2", "Case 99999999999999999999: x = -2", "Case 2:")
  expect headline("x^2 = 4; Case 1: x = 2; x = 7; {second}") == "2: not checked: {numbering}"
  expect headline("x^2 = 4; x = ±2; Case 0: x = 2; Case 1: x = -2") == "3: {so_far}: {numbering}"
}

test "cases that are right only if they hold at once aren't checked" {
  expect headline("|x| < 3; Case 1: x + 1 < 4; x < 9; Case 2: x > -3")
    == "2: not checked: it's right only if the cases hold at once, so they need `and` on one line"
  expect headline("x = 2; Case 1: x = 2; Case 2: 2x = 4") == "1: right: x = 2"
}

test "cases that can't be checked are each given their reason" with scenarios {
  with_tool(() => {
    input = """
      1) |x - 1| < 3
      Case 1: x - 1 < 3
      Case 2: x - 1 > -3
      2) x^2 = 4
      Case 1: x = 2
      Case 3: x = -2
      3) x^2 - 4 = 0
      (x - 2)(x + 2) = 0
      x + 2 = 0
      x = 2
      4) x^2/(x - 1) = 1/(x - 1)
      Case 1: x = 1
      Case 2: x = -1
      so x = -1

      """
    expect run_command("", input: input) == CommandResult {
      exit_code: 2,
      stdout: """
        stdin:2: 1: not checked: it's right only if the cases hold at once, so they need `and` on one line
            2 | x - 1 < 3
        stdin:5: 2: not checked: cases need a step above, a step each, and the numbers 1, 2, 3 in order
            5 | x = 2
        stdin:9: 3: right so far, but not checked from here: these may be cases, so they need `Case 1:` or `or`
             9 | x + 2 = 0
        stdin:14: 4: right so far, but not checked from here: this may be the final answer, so it needs `Answer:`
            14 | x = -1
        4 problems: 0 right, 0 wrong, 4 not checked

        """,
    }
  })
}

test "no case is blamed if a first step can't be read or solved" {
  for (line, reason) in [
    ("x = -2?", "`?` isn't a known symbol"),
    ("sqrt(x) = 2", "the unknown is under a square root"),
  ] {
    expect headline("x^2 = 4; Case 1: x = 2; x = 2; Case 2: {line}") == "4: {so_far}: {reason}"
    expect headline("x^2 = 4; Case 1: x = 2; x = 3; Case 2: {line}") == "4: not checked: {reason}"
    expect headline("x^2 = 4; Case 1: x = 3; x = 3; Case 2: {line}") == "4: not checked: {reason}"

    // Further down a case, it only stops the checking.
    expect headline("x^2 = 4; Case 1: x = 2; {line}; Case 2: x = 5") == "3: {so_far}: {reason}"
    expect headline("x^2 = 4; Case 1: x > 1; {line}; Case 2: x = -2") == "2: {gains}"
  }
}

test "each case's answer is final, and can't keep a zero of a denominator" {
  expect headline("{fraction}; Case 1: x = 1; Case 2: x = -1") == "2: {keeps}"
  expect headline("{fraction}; Case 1: x = -1; Case 2: x = 1 or x + 1 = 0") == "3: {keeps}"
  expect headline("{fraction}; Case 1: x = 1; no solution; Case 2: x = -1") == "1: right: x = -1"
  expect headline("{fraction}; Case 1: x - 1 = 0; Case 2: x = -2/2; x = -1") == "1: right: x = -1"
  expect headline("{fraction}; Case 1: x = 1; Case 2: x = -2/2; x = -1")
    == "4: {so_far}: this may be the final answer, so it needs `Answer:`"
}

test "each case's answer is final unless a step closes them" with scenarios {
  with_tool(() => {
    input = """
      1) |x - 1| = 2x
      Case 1: x >= 1
      x - 1 = 2x
      x = -1
      Case 2: x < 1
      1 - x = 2x
      x = 1/3
      2) x^2/(x - 1) = 1/(x - 1)
      (x - 1)(x + 1) = 0
      x = 1
      x = -1
      3) x^2/(x - 1) = 1/(x - 1)
      (x - 1)(x + 1) = 0
      Case 1: x = 1
      Case 2: x = -1
      Answer: x = -1

      """
    expect run_command("", input: input) == CommandResult {
      exit_code: 1,
      stdout: """
        stdin:4: 1: wrong: the answer keeps a false solution
            2 | x >= 1
            4 | x = -1
          Try x = -1: it doesn't meet the condition on line 2
          Solutions: x = 1/3
        stdin:10: 2: wrong: the answer keeps a false solution
             8 | x^2/(x - 1) = 1/(x - 1)
            10 | x = 1
          Try x = 1: it makes the denominator x - 1 on line 8 zero
          Solutions: x = -1
        stdin:12: 3: right: x = -1
        3 problems: 1 right, 2 wrong, 0 not checked

        """,
    }
  })
}

test "remarks keep their rules in cases" {
  expect headline("x^2 = 4; Split:; Case 1: x = 2; Next:; Case 2: x = -2")
    == "1: right: x = -2 or x = 2"
  expect headline("x^2 = 4; Split:; Case 1: x = 2; Case 2: x = 5")
    == "3: not checked: {after_remark}"
  expect headline("x^2 = 4; Case 1: x = 2; Next:; Case 2: x = 5") == "4: {so_far}: {after_remark}"
  expect headline("x^2 = 4; Case 1: x = 2; So:; x = 3; Case 2: x = -2")
    == "4: {so_far}: {after_remark}"
  expect headline("x^2 = 4; Case 1: 2x = 4; Halve:; x = 2; Case 2: x^2 = 2x + 8") == "5: {gains}"
  expect headline("{fraction}; Case 1: x = 1; Check:; x - 1 = 0; Case 2: x = -1")
    == "4: {so_far}: {after_remark}"
}

test "commas, other readings and counts keep their rules in cases" {
  expect headline("x^3 = x; Case 1: x = 0; Case 2: x^2 = 1, x = 1")
    == "3: {so_far}: the comma could join two cases or two steps"
  root = "it's right only if a root covers the whole fraction, so that needs brackets"
  expect headline("x^2 = 9/4; Case 1: x = √9/4; Case 2: x = -√9/4") == "2: not checked: {root}"
  expect headline("x^2 = 9/4; Case 1: x = 3/2; Case 2: x = -3/2; x = -√9/4")
    == "4: {so_far}: {root}"
  expect headline("|x| > 1; Case 1: x > 1; infinitely many solutions; Case 2: x < -1")
    == "3: {so_far}: it doesn't say which numbers are the solutions"
}

const both = "1: right: x = -2 or x = 2"

test "a closing step is compared with all the cases, and work goes on from it" {
  cases = "x^2 = 4; Case 1: x = 2; Case 2: x = -2"
  expect headline("{cases}; " + each("x = ±2", "Answer: |x| = 2; x = ±2", "Answer:; x = ±2"))
    == both
  expect headline("{cases}; " + each("x = 2", "Answer: x = -2")) == "4: {loses}"
  expect headline("{cases}; x = ±2; x = ±2 or x = 0") == "5: {gains}"
  expect headline("{cases}; Together:; x = 2") == "5: {so_far}: {after_remark}"

  // An answer that has nothing of an earlier case doesn't close them.
  expect headline("{cases}; x = -2 or x = 7") == "4: {gains}"
}

test "a closing step is quoted with each case's last step" with scenarios {
  with_tool(() => {
    input = """
      |x - 3| = 5
      Case 1: x - 3 = 5
      x = 8
      Case 2: x - 3 = -5
      x = -2
      Answer: x = -2

      """
    expect run_command("", input: input) == CommandResult {
      exit_code: 1,
      stdout: """
        stdin:6: wrong: this step loses a solution
            3 | x = 8
            5 | x = -2
            6 | x = -2
          Likely slip: left out one of the cases or conditions
          Replaying it gives: x = -2
          Try x = 8: a case is true (8 = 8 or 8 = -2), but line 6 is false (8 = -2)
          Solutions before: x = -2 or x = 8
          Solutions after: x = -2
        1 problem: 0 right, 1 wrong, 0 not checked

        """,
    }
  })
}

test "working closes the cases if it has just their solutions, and would be blamed otherwise" {
  cases = "x^2 = 4; " + each("Case 1: x = 2; Case 2: x = -2", "x = 2; or x = -2", "x = 2; x = -2")
  expect headline("{cases}; |x| = 2" + each("", "; x ≈ ±2.0", "; Case 1: x = 2; Case 2: x = -2"))
    == both
  expect headline("{cases}; |x| = 2; x = -2") == "5: {loses}"
  expect headline("{cases}; x^3 = 4x; x^3 = 4x; x = 0, ±2") == "4: {gains}"
}

test "a step that joins the cases again closes them" with scenarios {
  with_tool(() => {
    input = """
      1) |2x - 3| = 5
      Case 1: 2x - 3 = 5
      Case 2: 2x - 3 = -5
      2x = 8 or 2x = -2
      x = 4 or x = -1
      2) |x - 1| > 3
      x - 1 > 3
      or x - 1 < -3
      x - 4 > 0 or x + 2 < 0
      x > 4

      """
    expect run_command("", input: input) == CommandResult {
      exit_code: 1,
      stdout: """
        stdin:1: 1: right: x = -1 or x = 4
        stdin:10: 2: wrong: this step loses a solution
             9 | x - 4 > 0 or x + 2 < 0
            10 | x > 4
          Likely slip: left out one of the cases or conditions
          Replaying it gives: x > 4
          Try x = -3: line 9 is true (-7 > 0 or -1 < 0), but line 10 is false (-3 > 4)
          Solutions before: x < -2 or x > 4
          Solutions after: x > 4
        2 problems: 1 right, 1 wrong, 0 not checked

        """,
    }
  })
}

test "working doesn't close the cases below a remark, in an earlier case or under a condition" {
  expect headline("x^2 = 4; Case 1: x = 2; Case 2: x = -2; Check:; x^2 = 4")
    == "5: {so_far}: {after_remark}"
  expect headline("x^2 = 4; Case 1: x = 2; x^2 = 4; Case 2: x = -2; x = -2") == "3: {gains}"
  expect headline("|x| = 2; Case 1: x >= 0; x = 2; Case 2: x < 0; -x = 2; x^2 = 4; x = -2") == both
}

test "`Answer:` doesn't close the cases if an earlier one has it too" {
  cases = "x^2 = 4; Case 1: x = 2; Answer: x = 2; Case 2: x = -2; Answer: x = -2"
  expect headline(cases + each("", "; Answer: x = ±2")) == both
  expect headline("x^2 = 4; Case 1: x = 2; Case 2:; Answer: x = ±2")
    == "2: not checked: {numbering}"
}

test "only the closing step's answer is final" {
  cases = "{fraction}; Case 1: x = 1; Next:; Case 2: x + 1 = 0"
  expect headline("{cases}; Answer: x = -1") == "1: right: x = -1"
  expect headline("{cases}; Answer: x = ±1") == "5: {keeps}"
}

test "case numbers may start again, but only once the cases are closed" {
  cases = "Case 1: x = 2; Case 2: x = -2"
  expect headline("x^2 = 4; {cases}; x = ±2; {cases}") == both
  expect headline("x^2 = 4; {cases}; x = ±2; Case 1: x = 2") == "5: {loses}"
  expect headline("x^2 = 4; {cases}; {cases}") == "2: not checked: {numbering}"
  expect headline("x^2 = 4; Case 1: x = 2; Answer: x = 2; Case 1: x = -2")
    == "2: not checked: {numbering}"
}

test "first lines that divide the number line are conditions, give or take single points" {
  (above, below) = each(("x >= 0", "x < 0"), ("x > 0", "-x > 0"), ("x >= 0", "x <= 0"))
  expect headline("|x| = 2; Case 1: {above}; x = 2; Case 2: {below}; -x = 2") == both
  expect headline("|x| = 2; Case 1: {above}; x = 2; Case 2: {below}; x = 2") == "5: {loses}"
  expect headline("|x| = 2; Case 1: {above}; x = 2; Case 2: {below}")
    == "2: not checked: {numbering}"
}

test "only values that meet a case's condition count in it" with scenarios {
  with_tool(() => {
    input = """
      1) (x + 1)/(x - 2) > 3
      Case 1: x > 2
      x + 1 > 3x - 6
      x < 7/2
      Case 2: x < 2
      x + 1 > 3x - 6
      x < 7/2
      2) |x - 1| = 2x
      Case 1: x >= 1
      x - 1 = 2x
      x = -1
      Case 2: x - 1 < 0
      1 - x = 2x
      x = 1/3

      Answer: x = 1/3
      3) |x - 1| < 3
      Case 1: x >= 1
      x - 1 < 3
      x < 4
      Case 2: x < 1
      1 - x < 3
      x > -2
      -2 < x < 4
      (-2, 4)

      """
    expect run_command("", input: input) == CommandResult {
      exit_code: 1,
      stdout: """
        stdin:6: 1: wrong: this step gains a false solution
            1 | (x + 1)/(x - 2) > 3
            5 | x < 2
            6 | x + 1 > 3x - 6
          Likely slip: multiplied an inequality by x - 2, which isn't always positive
          Replaying it gives: x + 1 > 3x - 6
          Try x = 0: line 6 is true (1 > -6), but line 1 is false (-1/2 > 3)
          Solutions before: no solution
          Solutions after: x < 2
        stdin:8: 2: right: x = 1/3
        stdin:17: 3: right: -2 < x < 4
        3 problems: 2 right, 1 wrong, 0 not checked

        """,
    }
  })
}

test "first lines that overlap, leave a gap or stand alone are steps" {
  (above, below) = each(("x > -1", "x < 1"), ("x > 1", "x < -1"))
  expect headline("|x| = 2; Case 1: {above}; x = 2; Case 2: {below}; x = -2") == "2: {gains}"
  expect headline("x/x = 1; Case 1: x != 0") == "1: right: all real numbers except x = 0"
}

test "a solution that meets no condition is lost at the last one" {
  found = only_mark("|x| < 1; Case 1: x > 0; x < 1; Case 2: x < 0; x > -1")
  expect (found.line_number, found.summary) == (4, loses)
  expect found.details == [
    "  1 | |x| < 1",
    "  2 | x > 0",
    "  4 | x < 0",
    "No familiar slip gives this line",
    "Try x = 0: line 1 is true (0 < 1), but every case is false (0 > 0 or 0 < 0)",
    "Solutions before: -1 < x < 1",
    "Solutions after: -1 < x < 0 or 0 < x < 1",
  ]
}

test "a closing step is compared with each case under its condition" {
  found = only_mark("|x - 1| = 2x; Case 1: x >= 1; x = -1; Case 2: x < 1; x = 1/3; x = -1, 1/3")
  expect (found.line_number, found.summary) == (6, gains)
  expect found.details.first_items(5).map(line => line[2..3]) == ["2", "3", "4", "5", "6"]
  expect found.details.has(
    "Try x = -1: line 6 is true (-1 = -1 or -1 = 1/3), but every case is false "
      + "(-1 >= 1 and -1 = -1 or -1 < 1 and -1 = 1/3)"
  )
}

test "a final answer is blamed for a value against its condition only if that's a false solution" {
  expect headline("|x| = 2x; Case 1: x >= 0; x = 0; Case 2: x < 0; x = 0") == "1: right: x = 0"
  expect only_mark("|x - 1| < 3; Case 1: x >= 1; x < 4; Case 2: x < 1; x > -2").details
    .has("Try x = -3: it doesn't meet the condition on line 2")

  cases = "|x - 1| = 2x; Case 1: x >= 1; x = -1"
  expect headline("{cases}; no solution; Case 2: x < 1; x = 1/3") == "1: right: x = 1/3"
  expect headline("{cases}; Case 2: x < 1; x = 2/6; x = 1/3")
    .starts_with("6: {so_far}: this may be")
  expect headline("{cases}; Check:; x + 1 = 0; Case 2: x < 1; x = 1/3")
    == "5: {so_far}: {after_remark}"
}

test "a condition isn't an answer, and a remark beside one excuses the step from the split line" {
  expect headline("1/x > 1; Case 1: x >= 0; Times x:; 1 > x; Case 2: x < 0; 1 < x; Answer: (0, 1)")
    == "1: right: 0 < x < 1"
  second = each("Case 2: x < 0; Now:; x = 5", "Now:; Case 2: x < 0; x = 5")
  expect only_mark("|x| = 2; Case 1: x >= 0; x = 2; {second}").summary == "{so_far}: {after_remark}"
}

test "a line that can't be solved isn't passed for being solvable under its condition" {
  expect headline("|x| = 2; Case 1: x < 0; x = -2 or sqrt(x) = 2; Case 2: x >= 0; x = 2")
    == "3: {so_far}: the unknown is under a square root"
}

const missing = "a number or the unknown is missing"

test "a step that only loses solutions opens a case if `or` starts a later line" {
  expect headline("x^2 = 4; x - 2 = 0; " + each("or x + 2 = 0", "OR; x = -2; x = ±2")) == both
  expect headline("x^2 = 4; Roots:; x = 2; or; Next:; x = -2") == both
  expect headline("x^2 = 4; x = 2; Answer: x = 2; or x = -2; Answer: x = -2") == both
  expect headline("x^2 = 4; no solution; or x = 2; or x = -2") == both
  expect headline("x^3 = x; x = 0; or; x = 1") == "4: {loses}"
  expect headline("x^2 = 4; x = 2; or x = -2; Answer: x = -2") == "4: {loses}"
  expect headline("{fraction}; x = 1; or x = -1") == "2: {keeps}"
  expect headline("x^2 = 4; x = 2; or") == "3: {so_far}: {missing}"
}

test "a leading `or` that opens no case isn't checked" {
  expect headline("or x = 2; x = 2") == "1: not checked: {missing}"
  expect headline("x^2 = 4; or x = 2; or x = -2") == "2: not checked: {missing}"
  expect headline("2x = 4; x = 2; or x = 2?") == "3: {so_far}: `?` isn't a known symbol"
  expect headline("x^2 = 4; Case 1: x = 2; or 2x = 4; Case 2: x = -2") == "3: {so_far}: {missing}"
  expect only_mark("2x = 4; x = 2; or; x = 2").details == ["  3 | or"]

  // A step that gains a solution opens nothing.
  expect headline("x^2 = 4; x > 0; or x = -2").starts_with("2: {loses} and gains")
}

test "a stray `or` or a case that can't be read is reported on its own line" with scenarios {
  with_tool(() => {
    input = """
      1) 2x = 4
      or x = 2
      2) |x - 3| = 5
      Case 1: x - 3 = 5
      x = 2
      Case 2: x - 3 =\u{20}
      3) x^2 = 4
      Case 1: x = 2
      or x = -2

      """
    expect run_command("", input: input) == CommandResult {
      exit_code: 2,
      stdout: """
        stdin:2: 1: not checked: a number or the unknown is missing
            2 | or x = 2
        stdin:6: 2: not checked: a number or the unknown is missing
            6 | x - 3 =
        stdin:9: 3: not checked: a number or the unknown is missing
            9 | or x = -2
        3 problems: 0 right, 0 wrong, 3 not checked

        """,
    }
  })
}

test "numbered cases can't start straight below other cases" {
  expect headline("x^3 = x; x = 0; or x^2 = 1; Case 1: x = 1; Case 2: x = -1")
    == "4: {so_far}: {numbering}"
}

const unmarked = "these may be cases, so they need `Case 1:` or `or`"

test "later steps that supply just the missing solutions open cases" {
  expect headline("x^2 = 4; x - 2 = 0; x = 2; x + 2 = 0; x = -2" + each("", "; x = ±2")) == both
  expect headline("|x| > 1; x > 1; -x > 1; x < -1") == "1: right: x < -1 or x > 1"
  expect headline("{fraction}; x = 1; x = -1; Answer: x = -1") == "1: right: x = -1"
  expect headline("x^2 = 4; Case 1: x = 2; Case 2: x = -2; Answer:; x = 2; x = -2") == both
  expect headline("x^2 = 4; x = 2; x = 3; x = -2").starts_with("3: {loses} and gains")
}

test "a step is marked by itself if solutions stay missing, or it's true for nothing" {
  rest = each("x = 0; x = 1", "x = 0; x = ±1 or x = 0", "x = 0; x = 1; x = -1?", "0 = 1; x^3 = x")
  expect headline("x^3 = x; {rest}") == "2: {loses}"
}

test "unmarked cases need to end in answers, with no remark among them" {
  rest = each(
    "x - 2 = 0; x = -2",
    "x = 2; x + 2 = 0",
    "x = 2; Next:; x = -2",
    "x = 2; x = -2; Check:; x = -2",
    "x = 2; Answer: x = -2",
  )
  expect headline("x^2 = 4; {rest}") == "2: not checked: {unmarked}"
  expect headline("x^2 = 4; Roots:; x = 2; x = -2; Together:; x = ±2") == both
}

test "unreadable lines and other readings keep their rules in unmarked cases" {
  expect headline("x^2 = 4; x - 2 = 0; x = 2?; x = -2") == "3: {so_far}: `?` isn't a known symbol"
  expect headline("x^2 = 9/4; " + each("x = √9/4; x = -√9/4", "x = 3/2; x = -√9/4"))
    .starts_with("2: not checked: it's right only if a root covers")
}

test "a step isn't blamed merely for dropping a solution that another case ends with" {
  dropped = "it drops a solution of its own case, though another case has it"
  expect headline("x^3 = x^2; Case 1: x = 0; Case 2: x^2 = x; x = 1") == "4: {so_far}: {dropped}"
  expect headline("x^3 = x; x^2 = 1; x = 1; or x = -1; or x = 0") == "3: {so_far}: {dropped}"
  expect headline("x^3 = x; x^2 = 1; x = 1; or x = -1; ?; or x = 0") == "3: {so_far}: {dropped}"

  // Here no case keeps it, or the step does more than drop it.
  expect headline("x^3 = x; Case 1: x^2 = x; x = 1; Case 2: x^2 = -x; x = -1") == "3: {loses}"
  expect headline("x^3 = x^2; Case 1: x = 0; Case 2: x^2 = x; no solution") == "4: {loses}"
  expect only_mark("x^3 = x^2; Case 1: x = 0; Case 2: x^2 = x; x = ±1").outcome is :wrong
}

test "a step isn't blamed for lacking what a case that can't be read may have" {
  expect headline("x^2 = 4; Case 1: x = 2; or x = -2") == "3: not checked: {missing}"
  expect headline("x^3 = x; Case 1: x = 0; Case 2: x^2 = 1; x = 1; or x = -1")
    == "5: not checked: {missing}"
  expect headline("x^2 = 4; Case 1: x = 2; " + each("Case 2 x = -2", "or Case 2: x = -2"))
    == "3: not checked: `case` isn't a known word"
  expect headline("x^2 = 4; Case 1: x^2 >= 4; or x = -2") == "2: {gains}"
}

test "a step isn't blamed for cutting the last case down to its condition" {
  (first, right) = ("|x - 1| < 3; Case 1: x >= 1; x < 4", "1: right: -2 < x < 4")
  expect headline("{first}; Case 2: x < 1; x > -2; -2 < x < 1; Answer: (-2, 4)") == right
  expect headline("{first}; 1 <= x < 4; Case 2: x <= 1; x > -2; -2 < x <= 1") == right
  expect headline("{first}; Case 2: x < 1; x > -2; -2 < x < 1") == "6: {loses}"
  expect headline("x^2 = 4; Case 1: x >= 0; x = ±2; Case 2: x < 0; |x| = 2; x = -2") == both
}

const nested = "this may split its case again, and cases don't nest"

test "a step isn't checked if later steps of its case have all that it lost" {
  expect headline("x^3 = x; x = 0; x^2 = 1; x = 1; x = -1") == "4: {so_far}: {nested}"
  expect headline("x^3 = x; x^2 = 1; x = 1; ?; x = -1; or x = 0") == "3: {so_far}: {nested}"
  expect headline("x^3 = x; Case 1: x^3 = x; x = 0; x = 1; x = -1") == "3: {so_far}: {nested}"
  expect headline("x^3 = x; Case 1: x = 0; Case 2: x = 1; x = -1") == "3: {so_far}: {nested}"
  expect headline("x^3 = x; Case 1: x >= 0; x = 0; x = 1; Case 2: x < 0; x = -1")
    == "3: {so_far}: {nested}"
}

test "a case that may be split again isn't checked" with scenarios {
  with_tool(() => {
    input = """
      |x^2 - 5| = 4
      Case 1: x^2 - 5 = 4
      x = 3
      x = -3
      Case 2: x^2 - 5 = -4
      x = ±1

      """
    expect run_command("", input: input) == CommandResult {
      exit_code: 2,
      stdout: """
        stdin:3: right so far, but not checked from here: this may split its case again, and cases don't nest
            3 | x = 3
        1 problem: 0 right, 0 wrong, 1 not checked

        """,
    }
  })
}

test "a step in a case is wrong if it gains too, or that case never has some of what it lost" {
  cases = "x^3 = x; Case 1: x = 0; Case 2: x^2 = 1"
  expect headline("{cases}; x = 1 or x = 5; x = -1").starts_with("4: {loses} and gains")
  expect headline("{cases}; x = 1; " + each("x = 1", "x = 0, ±1", "Answer: x = -1")) == "4: {loses}"
  expect headline("x^3 = x; Case 1: x^3 = x; x = 0; x = 1") == "3: {loses}"

  // A condition isn't a step.
  expect headline("x^3 = x; Case 1: x > 0; x = 1; Case 2: x < 0; x = -1, 0") == "4: {loses}"
}
