import ./marks { only_mark }
import ./marking { Mark }
import ./samples
import ./writing

// Ways to join the rest of a line, K, to the domain, D.
table Joining  | form: Str {
  comma        | "K, D"
  domain_first | "D, K"
  with_and     | "K and D"
  and_first    | "D and K"
  twice        | "D, K and D"
}

fn Joining.around(self, rest: Str) -> Text { @form.replace("K", rest) }

// The mark for work whose $ stands for the line, with $ again wherever that's quoted.
fn mark_with(work: Str, line: Str) -> Mark {
  found = only_mark(work.replace("$", line))
  number = work.cut('$').0.count("; ") + 1
  details = found.details.map(detail => detail.replace(" {number} | {line}", " {number} | $"))
  Mark { ..found, details }
}

fn expect_same_mark(work: Str, line: Str, other: Str) {
  expect (work, line, mark_with(work, line)) == (work, line, mark_with(work, other))
}

fn expect_only_domain(work: Str, rest: Str) {
  without = mark_with(work, rest)
  for at, joining in Joining.all {
    line = joining.around(rest).replace("D", if at % 2 == 0 { "x ∈ ℝ" } else { "X in ℝ" })
    expect (work, line, mark_with(work, line)) == (work, line, without)
  }
}

// Work with a place for a later line, in each layout. Where there's a denominator, its zero is 0.
const places: List<Text> = [
  "x^2 = -4; $",
  "x^2 = 4; $",
  "(x^3 - 4x)/x = 0; x^3 = 4x; $",
  "1/x^2 > 0; $",
  "(x - 2)/|x| > 0; $; 2x > 4",
  "x/x = 1; $; Check:; 3 = 3",
  "2x = 4; Halve:; $",
  "x^2 = 4; $; x = -2",
  "x^2 = 4; x = -2; or $",
  "x^2 = 4; Case 1: x = 2; Case 2: x = -2; $",
  "|x| = 2; Case 1: x >= 0; $; Case 2: x < 0; x = -2",
  "|x| = 3; Case 1: $; x = 3; Case 2: x <= 2; x = -3",
]

const answers: List<Text> = [
  "no solution",
  "x = ∅",
  "x^2 = -4, no real solution",
  "x = 2",
  "x = 4/2 = 2",
  "x = ±2",
  "x = 0, 2 or -2",
  "x = 2 and x = -2",
  "x = 0, ±2, x != 0",
  "x = 2 or no solution",
  "x = 0 or x = 2, x = 2",
  "2 < x",
  "x >= 0",
  "-2 < x <= 2",
  "x < 0 or x > 0",
  "x < 0 or x >= 0 and 2x != 0",
  "x > 2, x < 5",
  "\{-2, 2}",
  "x in (2, inf)",
  "(-inf, 0] U (0, inf), x != 0",
  "all real numbers, x != 0",
]

test "an answer that names the domain gets just the report that it would without" {
  work = places[each(0..places.size)]
  for answer in answers { expect_only_domain(work, answer) }
}

test "the domain may stand anywhere in an answer" {
  (line, without) = each(
    ("x = ±2, D, x != 0", "x = ±2, x != 0"),
    ("x = 2, D, -2", "x = 2, -2"),
    ("x < 0 or x > 0, D and x != -1", "x < 0 or x > 0, x != -1"),
    ("x < 0 or x > 0 and D, x != -1", "x < 0 or x > 0, x != -1"),
    ("x < 0 and D or D and x > 0", "x < 0 or x > 0"),
    ("(x < 0, D) or (D and x > 0)", "(x < 0) or (x > 0)"),
  )
  for work in places { expect_same_mark(work, line.replace("D", "x ∈ ℝ"), without) }
}

// Lines that have working, a rounded value or a count, or that only restrict.
const others: List<Text> = [
  "2 = 3",
  "0 = 0",
  "2x > 4",
  "x/x = 1",
  "0 = 0, x != 0",
  "2 = 3, x != 0",
  "x = 2 or x + 2 = 0",
  "x = 2 or 2 = 3",
  "x > 2 and 2 < 3",
  "x > 0 and x^2 > 4",
  "2x = 4 or no solution",
  "x != 0",
  "2x != 0",
  "x ≈ ±2.0",
  "x < 0 or x > 0, infinitely many solutions",
]

fn expect_conclusion(work: Str, line: Str) {
  expect_same_mark(work, line.replace("D", "x ∈ ℝ"), line.replace("D", "x ∈ all reals"))
}

test "`x ∈ ℝ` is a conclusion on a later line, beside anything but an exact answer" {
  work = places[each(0..places.size)]
  for other in others {
    for joining in Joining.all { expect_conclusion(work, joining.around(other)) }
  }
}

test "`x ∈ ℝ` is a conclusion alone, beside `or`, or inside a set" {
  line =
    each("D", "x > 2 or D", "D or x = 2", "x = 2, D or x = -2", "\{2, -2, D}", "x = 2, D ∪ \{3}")
  for work in places { expect_conclusion(work, line) }
}

// What may follow a first line.
const works: List<Text> = [
  "$",
  "$; x = 2",
  "$; 2x > 4; x > 2",
  "$; x != 0; x ∈ ℝ",
  "$; Case 1: x = 2; Case 2: x = -2",
  "$; x ≈ ±2.0",
]

// First lines that are unclear, or can't be read or solved, or have a conclusion of their own.
const odd_questions: List<Text> = [
  "x^2 = 4, x = 2",
  "2x > 4, 3x < 9",
  "1/2x = 1/4",
  "(2) x = 4",
  "2x =",
  "sqrt(x) = 2",
  "2 = 3, all real numbers",
]

test "any first line that names the domain gets just the report that it would without" {
  work = works[each(0..works.size)]
  for question in answers + others + odd_questions { expect_only_domain(work, question) }
}

test "naming the domain on a drawn first line changes no report" (
  question: samples.Line,
  is_right: Bool,
) {
  typed = writing.statement(question.statement(), "x")
  expect_only_domain(if is_right { "$; {typed}" } else { "$; x = 7" }, typed)
}

test "`x ∈ ℝ` names the domain on a first line only if it's joined, and in the problem's letter" {
  line = each("D", "2x > 4 or D", "t^2 = 4, D", "D, t^2 = 4")
  for work in works { expect_conclusion(work, line) }
}

test "other wordings of `x ∈ ℝ` are conclusions on a first line and beside an answer" {
  words = each("all real numbers", "x ∈ all reals", "ℝ")
  work = each("2x > 4, {words}; x > 2", "2x > 4; x > 2, {words}")
  expect only_mark(work).summary.ends_with("doesn't agree with the working beside it")
}
