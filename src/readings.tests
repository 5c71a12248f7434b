import server/scenarios { CommandResult, run_command }
import ./main { printed, with_tool }
import ./marks { only_mark }

test "an answer that's right if 1/2x means 1/(2x) isn't blamed for a zero denominator" {
  expect only_mark("(x - 2)/(1/2x - 1) = 0; x = 2").summary
    == "not checked: it's right only if a term like 1/2x means 1/(2x), so that needs brackets"

  // Here the answer has a zero of a denominator under either reading.
  expect only_mark("(x - 2)(2x - 1)/(1/2x - 1) = 0; x = 2, 0.5").summary
    == "wrong: the answer keeps a false solution"
}

test "a step that's right under another fair reading isn't marked wrong" {
  expect only_mark("x^2 - 5x + 6 = 0; x = (5 + 1)/2 = 3 or (5 - 1)/2 = 2").summary
    == "not checked: it's right only if a case like 4/2 = 2 is a value of the unknown, so it needs to say so"
  expect only_mark("x - 1 = ±(2x + 3); x - 1 = ±2x ± 3").summary
    == "not checked: it's right only if each ± takes the same sign, so the cases need writing out"
  expect only_mark("|x - 1| < 3; ±(x - 1) < 3").summary
    == "not checked: it's right only if it has to hold for both signs of ±, so the cases need writing out"
  expect only_mark("|x - 1| + |x - 2| = 0; x - 1 = 0 and x - 2 = 0; no solution").summary
    == "not checked: it's right only if `and` means that both equations hold at once"
}

// Notation that students use in two ways.
type Usage =
  | half_x
  | over_two_x
  | independent_signs
  | linked_signs
  | either_sign
  | both_signs
  | listed_with_and
  | simultaneous
  | identity_case
  | worked_out_case
  | root_of_top
  | root_of_fraction
  | root_of_fraction_in_sum

type Numeral = Int where 1 <= it <= 9

// A line, and a step from it that's right as the student means it, unless it's off by something.
fn Usage.step(self, a: Numeral, b: Numeral, off_by: Int) -> (Text, Text) {
  (c, written) = (a + b, a + off_by)
  match self {
    :half_x => ("x = {2 * a}", "1/2x = {written}")
    :over_two_x => ("{2 * a}x = 1", "1/2x = {written}")
    :independent_signs => ("||x| - {c}| = {a}", "x = ±{c} ± {written}")
    :linked_signs => ("|x - {b}| = |2x + {a}|", "x - {b} = ±2x ± {written}")
    :either_sign => ("|x - {b}| > {a}", "±(x - {b}) > {written}")
    :both_signs => ("|x + {b}| <= {a}", "±x ± {b} <= {written}")
    :listed_with_and => ("(x - {a})(x + {b}) = 0", "x - {written} = 0 and x + {b} = 0")
    :simultaneous => ("|x - {a}| + |x^2 - {a * a}| = 0", "x - {written} = 0 and x^2 = {a * a}")
    :identity_case => ("|x - {a}| = |{a} - x|", "2x = {2 * a} or {a} = {written}")
    :root_of_top => ("x^2 = {a}/{c * c}", "x = ±√{written}/{c}")
    :root_of_fraction => ("x^2 = {a}/{c}", "x = ±√{written}/{c}")
    :root_of_fraction_in_sum => ("(x - 1)^2 = {4 * a}/{c}", "x = 1 ± 2sqrt {written} / {c}")
    :worked_out_case =>
      ("(x - {c})(x - {a}) = 0", "x = {2 * c}/2 = {c} or {2 * written}/2 = {written}")
  }
}

test "whichever way the notation is meant, a right step isn't blamed and a wrong one is" (
  usage: Usage,
  a: Numeral,
  b: Numeral,
) {
  for off_by in [0, 100] {
    (before, after) = usage.step(a, b, off_by)
    expect (after, only_mark("{before}; {after}").outcome is :wrong) == (after, off_by != 0)
  }
}

test "a step that's right under another reading of 1/2x isn't marked wrong" with scenarios {
  with_tool(() => {
    expect printed("1/2x + 1 = 3\nx = 4").starts_with("stdin:1: right: x = 4\n")
    expect printed("1/2x + 1 = 3\n1/2x = 4").starts_with("stdin:2: wrong:")
    expect printed("1/x + 1/2x = 3\n2 + 1 = 6x")
      .starts_with("stdin:2: not checked: it's right only if")
  })
}

test "missing brackets and a chain of != aren't blamed" with scenarios {
  with_tool(() => {
    input = """
      1) x^2 = 9/4
      x = ±√9/4
      2) x^2 = 9/16
      x = ±√9/4
      3) x^2 = 9
      x = ±9^1/2
      4) x^2 != 4
      x != 2 != -2

      """
    expect run_command("", input: input) == CommandResult {
      exit_code: 2,
      stdout: """
        stdin:2: 1: not checked: it's right only if a root covers the whole fraction, so that needs brackets
            2 | x = ±√9/4
        stdin:3: 2: right: x = -3/4 or x = 3/4
        stdin:6: 3: not checked: a power like ^1/2 could be read two ways
            6 | x = ±9^1/2
        stdin:8: 4: not checked: a chain of != could be read two ways
            8 | x != 2 != -2
        4 problems: 1 right, 0 wrong, 3 not checked

        """,
    }
  })
}
