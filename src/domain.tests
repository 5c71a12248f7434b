import server/scenarios { CommandResult, run_command }
import ./main { with_tool }
import ./marking { Mark }
import ./marks { only_mark }
import ./samples
import ./writing

// Ways to join the rest of a line, K, to the domain, D.
table Joining  | form: Str {
  comma        | "K, D"
  domain_first | "D, K"
  with_and     | "K and D"
  and_first    | "D and K"
  twice        | "D, K and D"
}

fn Joining.around(self, rest: Str) -> Text { @form.replace("K", rest) }

// The mark for work whose $ stands for the line, with $ again wherever that's quoted.
fn mark_with(work: Str, line: Str) -> Mark {
  found = only_mark(work.replace("$", line))
  number = work.cut('$').0.count("; ") + 1
  details = found.details.map(detail => detail.replace(" {number} | {line}", " {number} | $"))
  Mark { ..found, details }
}

fn expect_same_mark(work: Str, line: Str, other: Str) {
  expect (work, line, mark_with(work, line)) == (work, line, mark_with(work, other))
}

fn expect_only_domain(work: Str, rest: Str) {
  without = mark_with(work, rest)
  for at, joining in Joining.all {
    line = joining.around(rest).replace("D", if at % 2 == 0 { "x ∈ ℝ" } else { "X in ℝ" })
    expect (work, line, mark_with(work, line)) == (work, line, without)
  }
}

// Work with a place for a later line, in each layout. Where there's a denominator, its zero is 0.
const places: List<Text> = [
  "x^2 = -4; $",
  "x^2 = 4; $",
  "(x^3 - 4x)/x = 0; x^3 = 4x; $",
  "1/x^2 > 0; $",
  "(x - 2)/|x| > 0; $; 2x > 4",
  "x/x = 1; $; Check:; 3 = 3",
  "2x = 4; Halve:; $",
  "x^2 = 4; $; x = -2",
  "x^2 = 4; x = -2; or $",
  "x^2 = 4; Case 1: x = 2; Case 2: x = -2; $",
  "|x| = 2; Case 1: x >= 0; $; Case 2: x < 0; x = -2",
  "|x| = 3; Case 1: $; x = 3; Case 2: x <= 2; x = -3",
]

const answers: List<Text> = [
  "no solution",
  "x = ∅",
  "x^2 = -4, no real solution",
  "x = 2",
  "x = 4/2 = 2",
  "x = ±2",
  "x = 0, 2 or -2",
  "x = 2 and x = -2",
  "x = 0, ±2, x != 0",
  "x = 2 or no solution",
  "x = 0 or x = 2, x = 2",
  "2 < x",
  "x >= 0",
  "-2 < x <= 2",
  "x < 0 or x > 0",
  "x < 0 or x >= 0 and 2x != 0",
  "x > 2, x < 5",
  "\{-2, 2}",
  "x in (2, inf)",
  "(-inf, 0] U (0, inf), x != 0",
  "all real numbers, x != 0",
]

test "an answer that names the domain gets just the report that it would without" {
  work = places[each(0..places.size)]
  for answer in answers { expect_only_domain(work, answer) }
}

test "the domain may stand anywhere in an answer" {
  (line, without) = each(
    ("x = ±2, D, x != 0", "x = ±2, x != 0"),
    ("x = 2, D, -2", "x = 2, -2"),
    ("x < 0 or x > 0, D and x != -1", "x < 0 or x > 0, x != -1"),
    ("x < 0 or x > 0 and D, x != -1", "x < 0 or x > 0, x != -1"),
    ("x < 0 and D or D and x > 0", "x < 0 or x > 0"),
    ("(x < 0, D) or (D and x > 0)", "(x < 0) or (x > 0)"),
  )
  for work in places { expect_same_mark(work, line.replace("D", "x ∈ ℝ"), without) }
}

test "right work that names the domain passes" with scenarios {
  with_tool(() => {
    input = """
      1) 1/x^2 > 0
      x < 0 or x > 0, x ∈ ℝ
      2) -3 < 2x + 1 <= 7, x ∈ ℝ
      -4 < 2x <= 6
      x in ℝ, -2 < x <= 3
      3) t^2 + 4 = 0 and t in ℝ
      t^2 = -4
      no solution, t ∈ ℝ
      4) x ∈ ℝ, x^2 = 2
      x ≈ ±1.41
      5) 2x > 4
      x ∈ (2, ∞), x ∈ ℝ

      """
    expect run_command("", input: input) == CommandResult {
      stdout: """
        stdin:1: 1: right: all real numbers except x = 0
        stdin:3: 2: right: -2 < x <= 3
        stdin:6: 3: right: no solution
        stdin:9: 4: right: x = -sqrt(2) or x = sqrt(2)
        stdin:11: 5: right: x > 2
        5 problems: 5 right, 0 wrong, 0 not checked

        """,
    }
  })
}

test "an answer that leaves a zero out is right, though it names the domain" with scenarios {
  with_tool(() => {
    input = """
      1/x^2 > 0
      x < 0 or x > 0, x ∈ ℝ

      """
    expect run_command("", input: input) == CommandResult {
      stdout: """
        stdin:1: right: all real numbers except x = 0
        1 problem: 1 right, 0 wrong, 0 not checked

        """,
    }
  })
}

test "a wrong answer that names the domain gets its slip" with scenarios {
  with_tool(() => {
    input = """
      -2x >= 6
      x >= -3, x ∈ ℝ

      """
    expect run_command("", input: input) == CommandResult {
      exit_code: 1,
      stdout: """
        stdin:2: wrong: this step loses a solution and gains a false solution
            1 | -2x >= 6
            2 | x >= -3, x ∈ ℝ
          Likely slip: divided by -2, which is negative, without reversing the inequality
          Replaying it gives: x >= -3
          Try x = -4: line 1 is true (8 >= 6), but line 2 is false (-4 >= -3)
          Try x = 0: line 2 is true (0 >= -3), but line 1 is false (0 >= 6)
          Solutions before: x <= -3
          Solutions after: x >= -3
        1 problem: 0 right, 1 wrong, 0 not checked

        """,
    }
  })
}

test "naming the domain doesn't excuse a zero, or hide a restriction" with scenarios {
  with_tool(() => {
    input = """
      1) (x + 2)/(x - 1) >= 0, x ∈ ℝ
      x <= -2 or x >= 1, x ∈ ℝ
      2) (x + 2)/(x - 1) >= 0, x ∈ ℝ, x != 1
      x <= -2 or x >= 1, x ∈ ℝ, x != 1

      """
    expect run_command("", input: input) == CommandResult {
      exit_code: 1,
      stdout: """
        stdin:2: 1: wrong: the answer keeps a false solution
            1 | (x + 2)/(x - 1) >= 0, x ∈ ℝ
            2 | x <= -2 or x >= 1, x ∈ ℝ
          Try x = 1: it makes the denominator x - 1 on line 1 zero
          Solutions: x <= -2 or x > 1
        stdin:3: 2: right: x <= -2 or x > 1
        2 problems: 1 right, 1 wrong, 0 not checked

        """,
    }
  })
}

// Lines that have working, a rounded value or a count, or that only restrict.
const others: List<Text> = [
  "2 = 3",
  "0 = 0",
  "2x > 4",
  "x/x = 1",
  "0 = 0, x != 0",
  "2 = 3, x != 0",
  "x = 2 or x + 2 = 0",
  "x = 2 or 2 = 3",
  "x > 2 and 2 < 3",
  "x > 0 and x^2 > 4",
  "2x = 4 or no solution",
  "x != 0",
  "2x != 0",
  "x ≈ ±2.0",
  "x < 0 or x > 0, infinitely many solutions",
]

fn expect_conclusion(work: Str, line: Str) {
  expect_same_mark(work, line.replace("D", "x ∈ ℝ"), line.replace("D", "x ∈ all reals"))
}

test "`x ∈ ℝ` is a conclusion on a later line, beside anything but an exact answer" {
  work = places[each(0..places.size)]
  for other in others {
    for joining in Joining.all { expect_conclusion(work, joining.around(other)) }
  }
}

test "`x ∈ ℝ` is a conclusion alone, beside `or`, or inside a set" {
  line =
    each("D", "x > 2 or D", "D or x = 2", "x = 2, D or x = -2", "\{2, -2, D}", "x = 2, D ∪ \{3}")
  for work in places { expect_conclusion(work, line) }
}

test "`x ∈ ℝ` is a conclusion beside working or alone, and so are other wordings" with scenarios {
  with_tool(() => {
    input = """
      1) 2(x + 1) = 2x + 3
      2 = 3, x ∈ ℝ
      2) 2x + 3 < 7
      2x < 4, x ∈ ℝ
      x < 2
      3) 2x > 4
      x > 2, all real numbers
      4) (x^2 - 1)/(x - 1) = x + 1
      0 = 0, x ∈ ℝ
      5) x + 1 = 1 + x
      x ∈ ℝ

      """
    expect run_command("", input: input) == CommandResult {
      exit_code: 2,
      stdout: """
        stdin:2: 1: not checked: the conclusion doesn't agree with the working beside it
            2 | 2 = 3, x ∈ ℝ
        stdin:4: 2: not checked: the conclusion doesn't agree with the working beside it
            4 | 2x < 4, x ∈ ℝ
        stdin:7: 3: not checked: the conclusion doesn't agree with the working beside it
            7 | x > 2, all real numbers
        stdin:9: 4: wrong: the answer keeps a false solution
            8 | (x^2 - 1)/(x - 1) = x + 1
            9 | 0 = 0, x ∈ ℝ
          Try x = 1: it makes the denominator x - 1 on line 8 zero
          Solutions: all real numbers except x = 1
        stdin:10: 5: right: all real numbers
        5 problems: 1 right, 1 wrong, 3 not checked

        """,
    }
  })
}

test "the domain is only named beside `no solution`, but is the answer beside a restriction"
    with scenarios {
  with_tool(() => {
    input = """
      1) x^2 + 4 = 0
      x^2 = -4, no solution, x ∈ ℝ
      2) (x - 1)/(x - 1) = 1
      x ∈ ℝ, x != 1
      3) 2x = 4
      x ∈ ℝ, x != 1

      """
    expect run_command("", input: input) == CommandResult {
      exit_code: 1,
      stdout: """
        stdin:1: 1: right: no solution
        stdin:3: 2: right: all real numbers except x = 1
        stdin:6: 3: wrong: this step gains a false solution
            5 | 2x = 4
            6 | x ∈ ℝ, x != 1
          No familiar slip gives this line
          Try x = 0: line 6 is true (all real numbers and 0 != 1), but line 5 is false (0 = 4)
          Solutions before: x = 2
          Solutions after: all real numbers except x = 1
        3 problems: 2 right, 1 wrong, 0 not checked

        """,
    }
  })
}

// What may follow a first line.
const works: List<Text> = [
  "$",
  "$; x = 2",
  "$; 2x > 4; x > 2",
  "$; x != 0; x ∈ ℝ",
  "$; Case 1: x = 2; Case 2: x = -2",
  "$; x ≈ ±2.0",
]

// First lines that are unclear, or can't be read or solved, or have a conclusion of their own.
const odd_questions: List<Text> = [
  "x^2 = 4, x = 2",
  "2x > 4, 3x < 9",
  "1/2x = 1/4",
  "(2) x = 4",
  "2x =",
  "sqrt(x) = 2",
  "2 = 3, all real numbers",
]

test "any first line that names the domain gets just the report that it would without" {
  work = works[each(0..works.size)]
  for question in answers + others + odd_questions { expect_only_domain(work, question) }
}

test "naming the domain on a drawn first line changes no report" (
  question: samples.Line,
  is_right: Bool,
) {
  typed = writing.statement(question.statement(), "x")
  expect_only_domain(if is_right { "$; {typed}" } else { "$; x = 7" }, typed)
}

test "a wrong step is found below a question that names the domain" with scenarios {
  with_tool(() => {
    input = """
      2x + 3 < 7, x ∈ ℝ
      2x < 10
      x < 5

      """
    expect run_command("", input: input) == CommandResult {
      exit_code: 1,
      stdout: """
        stdin:2: wrong: this step gains a false solution
            1 | 2x + 3 < 7, x ∈ ℝ
            2 | 2x < 10
          Likely slip: moved 3 to the other side without changing its sign
          Replaying it gives: 2x < 7 + 3
          Try x = 3: line 2 is true (6 < 10), but line 1 is false (9 < 7)
          Solutions before: x < 2
          Solutions after: x < 5
        1 problem: 0 right, 1 wrong, 0 not checked

        """,
    }
  })
}

test "notes and cases may follow a question that names the domain" with scenarios {
  with_tool(() => {
    input = """
      1) 1/x = 2, x ∈ ℝ
      x != 0
      1 = 2x
      x = 1/2
      2) |x - 3| = 5, x ∈ ℝ
      Case 1: x - 3 = 5
      x = 8
      Case 2: x - 3 = -5
      x = -2
      Answer: x = 8 or x = -2, x ∈ ℝ

      """
    expect run_command("", input: input) == CommandResult {
      stdout: """
        stdin:1: 1: right: x = 1/2
        stdin:5: 2: right: x = -2 or x = 8
        2 problems: 2 right, 0 wrong, 0 not checked

        """,
    }
  })
}

test "`x ∈ ℝ` names the domain on a first line only if it's joined, and in the problem's letter" {
  line = each("D", "2x > 4 or D", "t^2 = 4, D", "D, t^2 = 4")
  for work in works { expect_conclusion(work, line) }
}

test "other wordings of `x ∈ ℝ` are conclusions on a first line and beside an answer" {
  words = each("all real numbers", "x ∈ all reals", "ℝ")
  work = each("2x > 4, {words}; x > 2", "2x > 4; x > 2, {words}")
  expect only_mark(work).summary.ends_with("doesn't agree with the working beside it")
}
