import server/scenarios { CommandResult, run_command }
import ./main { with_tool }
import ./marks { after_remark, fraction, gains, headline, keeps, loses, only_mark, so_far }

const misplaced = "a rounded answer has to be a last line such as `x ≈ 1.41`"

const needs_line =
  "a rounded answer needs a line above with finitely many solutions, outside any case"

test "only a value after a sign of rounding is rounded" {
  expect headline("3x = 1; x ≈ 0.33") == "1: right: x = 1/3"
  expect headline("3x = 1; x = 0.33").starts_with("2: {loses} and gains")
  expect headline("9x^2 = 1; x ≈ 0.33 or x = -0.33").starts_with("2: {loses} and gains")
}

test "a right rounded answer is reported with the exact solutions" with scenarios {
  with_tool(() => {
    input = """
      Ann:
      1) x^2 - 2x - 1 = 0
      x = 1 ± sqrt(2)
      x ≈ 2.41, -0.414
      2) x^2 = 2
      Answer: x ~ ±1.4
      3) 3x^2 = x
      x(3x - 1) = 0
      x = 0 or x ≈ 0.33
      4) x^3 = 2
      x ≈ 1.2599210499

      """
    expect run_command("", input: input) == CommandResult {
      stdout: """
        stdin:2: Ann 1: right: x = 1 - sqrt(2) or x = 1 + sqrt(2)
        stdin:5: Ann 2: right: x = -sqrt(2) or x = sqrt(2)
        stdin:7: Ann 3: right: x = 0 or x = 1/3
        stdin:10: Ann 4: right: x ≈ 1.259921
        4 problems: 4 right, 0 wrong, 0 not checked

        """,
    }
  })
}

test "halves round away from zero" with scenarios {
  with_tool(() => {
    input = """
      1) 8x = -1
      x ≈ -0.13
      2) 200x = 201
      x ≈ 1.01
      3) 2x = 5
      x ≈ 3

      """
    expect run_command("", input: input) == CommandResult {
      stdout: """
        stdin:1: 1: right: x = -1/8
        stdin:3: 2: right: x = 201/200
        stdin:5: 3: right: x = 5/2
        3 problems: 3 right, 0 wrong, 0 not checked

        """,
    }
  })
}

test "a badly rounded answer is wrong" with scenarios {
  with_tool(() => {
    input = """
      1) 3x = 2
      x = 2/3
      x ≈ 0.66
      2) x^2 = 2
      x ≈ ±1.40

      """
    expect run_command("", input: input) == CommandResult {
      exit_code: 1,
      stdout: """
        stdin:3: 1: wrong: this step loses a solution and gains a false solution
            2 | x = 2/3
            3 | x ≈ 0.66
          Try x = 2/3: it solves line 2 and rounds to 0.67, but line 3 doesn't give it
          Try x = 0.66: line 3 gives it, but it matches no solution of line 2
          Solutions: x = 2/3
        stdin:5: 2: wrong: this step loses a solution and gains a false solution
            4 | x^2 = 2
            5 | x ≈ ±1.40
          Try x = -sqrt(2): it solves line 4 and rounds to -1.41, but line 5 doesn't give it
          Try x = -1.40: line 5 gives it, but it matches no solution of line 4
          Solutions: x = -sqrt(2) or x = sqrt(2)
        2 problems: 0 right, 2 wrong, 0 not checked

        """,
    }
  })
}

test "a rounded answer with too few values, or too many, is wrong" with scenarios {
  with_tool(() => {
    input = """
      1) x^2 = 5
      x ≈ 2.236
      2) 3x = 1
      x ≈ 0.3 or x = 2

      """
    expect run_command("", input: input) == CommandResult {
      exit_code: 1,
      stdout: """
        stdin:2: 1: wrong: this step loses a solution
            1 | x^2 = 5
            2 | x ≈ 2.236
          Try x = -sqrt(5): it solves line 1 and rounds to -2.236, but line 2 doesn't give it
          Solutions: x = -sqrt(5) or x = sqrt(5)
        stdin:4: 2: wrong: this step gains a false solution
            3 | 3x = 1
            4 | x ≈ 0.3 or x = 2
          Try x = 2: line 4 gives it, but it matches no solution of line 3
          Solutions: x = 1/3
        2 problems: 0 right, 2 wrong, 0 not checked

        """,
    }
  })
}

test "the report has the least missing solution to the most places, and the least value as typed" {
  expect only_mark("t^3 = 2t; t ≈ 7.0, 1.414 or t = -.50000").details[2..] == [
    "Try t = -sqrt(2): it solves line 1 and rounds to -1.414, but line 2 doesn't give it",
    "Try t = -.50000: line 2 gives it, but it matches no solution of line 1",
    "Solutions: t = -sqrt(2) or t = 0 or t = sqrt(2)",
  ]
}

test "a rounded answer needs right work above it, with finitely many solutions" {
  expect headline("x ≈ 1.41") == "1: not checked: {needs_line}"
  expect headline("x ≈ 1.41; x = sqrt(2)") == "1: not checked: {misplaced}"
  expect headline("3x = 1; x ≈ 0.333; x ≈ 0.33") == "2: not checked: {misplaced}"
  expect headline(each("x = x", "x != 1", "x < 0 or x = 1") + "; x ≈ 1")
    == "2: not checked: {needs_line}"
  expect headline("x^2 = -2; x ≈ ±1.41") == "2: {gains}"
  expect headline("x^2 = 2; x = sqrt(2); " + each("x ≈ 1.41", "x ≈ ±1.41")) == "2: {loses}"
  expect headline("x = 4; sqrt(x) = 2; x ≈ 4")
    == "2: not checked: the unknown is under a square root"
}

test "a line with a sign of rounding isn't checked unless it's a rounded answer" with scenarios {
  with_tool(() => {
    input = """
      1) 6x = 4
      x = 2/3
      x ≈ 0.67
      x = 2/3
      2) 2x = sqrt(2)
      2x ≈ 1.41
      3) 3x > 1
      x ≈ 0.33

      """
    expect run_command("", input: input) == CommandResult {
      exit_code: 2,
      stdout: """
        stdin:3: 1: right so far, but not checked from here: a rounded answer has to be a last line such as `x ≈ 1.41`
            3 | x ≈ 0.67
        stdin:6: 2: not checked: a rounded answer has to be a last line such as `x ≈ 1.41`
            6 | 2x ≈ 1.41
        stdin:8: 3: not checked: a rounded answer needs a line above with finitely many solutions, outside any case
            8 | x ≈ 0.33
        3 problems: 0 right, 0 wrong, 3 not checked

        """,
    }
  })
}

test "remarks keep their rules above a rounded answer" {
  expect headline("3x = 2; Round:; x ≈ 0.67") == "1: right: x = 2/3"
  expect headline("3x = 2; Round:; x ≈ 0.66") == "3: not checked: {after_remark}"
  expect headline("{fraction}; x = ±1; Reject 1:; x ≈ -1.0") == "1: right: x = -1"
  expect headline("{fraction}; x = ±1; Check:; x^2 = 1; x ≈ -1.0") == "4: {so_far}: {after_remark}"
}

test "a zero of an original denominator is never needed, and never passes" {
  expect headline("{fraction}; x = ±1; x ≈ -1.0") == "1: right: x = -1"
  expect headline("{fraction}; x = -1; x ≈ ±1.0") == "3: {gains}"
  expect headline("{fraction}; x^2 = 1; " + each("x ≈ ±1.0", "x = 1 or x ≈ -1")) == "3: {keeps}"
  expect headline("{fraction}; x^2 = 1; Round:; x ≈ ±1.0") == "4: {keeps}"
  expect headline("{fraction}; x^2 = 1; x ≈ 1.0") == "3: {loses}"
  expect headline("(x + 1)/(|x| - x) = 0; x = -1 or x >= 0; x ≈ -1, 2") == "3: {keeps}"
  expect only_mark("(x^3 - 2x)/(x^2 - 2) = 0; x^3 = 2x; x ≈ 0, ±1.4").details
    .has("Try x = -sqrt(2): it makes the denominator x^2 - 2 on line 1 zero")
}

test "a denominator's zero doesn't pass because a solution rounds to it" {
  expect headline("1/x = 1000; x ≈ " + each("0.0", "-0", "0.001, 0.00"))
    == "2: not checked: a rounded value here makes a denominator zero"
  expect headline("1/x = 1000; x ≈ 0.001") == "1: right: x = 1/1000"

  kept = "(3x^2 - x)/x = 0; x = 1/3 or 0"
  expect headline("{kept}; x ≈ 0.33" + each(", 0", " and 0", " or x ~ -0")) == "3: {keeps}"
  expect headline("{kept}; Round:; x ≈ 0") == "4: {keeps}"
  expect headline("(3x^2 - x)/x = 0; Case 1: x = 0; Case 2: x = 1/3; Answer: x ≈ 0") == "4: {keeps}"
}

test "a rounded answer can't keep a zero of a denominator" with scenarios {
  with_tool(() => {
    input = """
      (3x^2 - x)/x = 0
      3x^2 - x = 0
      x = 1/3 or 0
      x ≈ 0.33 or 0

      """
    expect run_command("", input: input) == CommandResult {
      exit_code: 1,
      stdout: """
        stdin:4: wrong: the answer keeps a false solution
            1 | (3x^2 - x)/x = 0
            4 | x ≈ 0.33 or 0
          Try x = 0: it makes the denominator x on line 1 zero
          Solutions: x = 1/3
        1 problem: 0 right, 1 wrong, 0 not checked

        """,
    }
  })
}

test "a rounded answer isn't checked if a solution only rounds to a denominator's zero"
    with scenarios {
  with_tool(() => {
    input = """
      1) 1/(x - 2) = 30
      x = 61/30
      x ≈ 2.0
      2) 1/(x - 2) = 30
      x = 61/30
      x ≈ 2.03

      """
    expect run_command("", input: input) == CommandResult {
      exit_code: 2,
      stdout: """
        stdin:3: 1: right so far, but not checked from here: a rounded value here makes a denominator zero
            3 | x ≈ 2.0
        stdin:4: 2: right: x = 61/30
        2 problems: 1 right, 0 wrong, 1 not checked

        """,
    }
  })
}

test "a rounded answer with a denominator's zero keeps its mark if it wouldn't have passed anyway" {
  expect headline("(3x^2 - x)/x = 0; x = 1/3 or 0; x ≈ 0 or 7") == "3: {gains}"
  expect headline("(9x^3 - x)/x = 0; 9x^3 = x; x ≈ 0.33, 0")
    == "3: {so_far}: the comma could join two cases or two steps"
}

test "another reading excuses a rounded answer only if it makes all the work right" {
  for (work, condition) in [
    ("1/2x = 3; x ≈ 0.17", "a term like 1/2x"),
    ("x^2 = 9/4; x = √9/4 or x ≈ -1.5", "a root covers"),
    ("x = ±1 ± sqrt(2); x ≈ ±2.41", "each ± takes"),
    ("x^2 = -2; x ≈ 1.41 and x ≈ -1.41", "`and` means"),
  ] {
    expect headline(work).starts_with("2: not checked: it's right only if {condition}")
  }

  wrong = each("1/2x = 3; x ≈ 0.16", "1/2x = 3; x = 6; x ≈ 0.17", "x^2 = -2; x ≈ 1.41 and x ≈ 1.4")
  expect only_mark(wrong).outcome is :wrong
}

const both_roots = "1: right: x = -sqrt(2) or x = sqrt(2)"

test "a comma can't hide a step that misses a solution" {
  expect headline("x^2 = 2; x = ±sqrt(2), x ≈ 1.41")
    == "2: not checked: the comma could join two cases or two steps"
  answer = each("x = ±sqrt(2), x ≈ ±1.41", "x = ±sqrt(2) or x ≈ 1.41", "x ≈ 1.4, 1.41, -1")
  expect headline("x^2 = 2; {answer}") == both_roots
}

test "each number in a chain is checked, and they have to share a solution" {
  expect headline("x^2 = 2; x = ±√2 ≈ " + each("±1.41", "1.41, -1.41")) == both_roots
  expect headline("x^2 = 2; " + each("x = ±√2 ≈ ±1.42", "x = ±√3 ≈ ±1.41")) == "2: {gains}"
  expect headline("x^2 = 2; x = √2 ≈ 1.41") == "2: {loses}"
  broken = each("x = √2 ≈ -1.41", "x = ±√2 ≈ 1.41", "x = √2 ≈ -1.41 or x ≈ ±1.4")
  expect headline("x^2 = 2; {broken}")
    == "2: not checked: the numbers in one chain stand for different solutions"
}

test "a chain, a remark and a zero each have their own report on a rounded answer" with scenarios {
  with_tool(() => {
    input = """
      1) x^2 = 2
      x = ±sqrt(2) ≈ 1.41
      2) 3x = 2
      Round it:
      x ≈ 0.66
      3) x^2/(x - 1) = 1/(x - 1)
      x^2 = 1
      x ≈ ±1.0
      4) 3x = 2
      x = 2/3 ≈ 0.67

      """
    expect run_command("", input: input) == CommandResult {
      exit_code: 2,
      stdout: """
        stdin:2: 1: not checked: the numbers in one chain stand for different solutions
            2 | x = ±sqrt(2) ≈ 1.41
        stdin:5: 2: not checked: the solutions change after a remark, which may start new work
            5 | x ≈ 0.66
        stdin:8: 3: wrong: the answer keeps a false solution
            6 | x^2/(x - 1) = 1/(x - 1)
            8 | x ≈ ±1.0
          Try x = 1: it makes the denominator x - 1 on line 6 zero
          Solutions: x = -1
        stdin:9: 4: right: x = 2/3
        4 problems: 1 right, 1 wrong, 2 not checked

        """,
    }
  })
}

test "only `Answer:` lets a rounded answer close the cases" {
  cases =
    "x^2 = 2; " + each("Case 1: x = √2; Case 2: x = -√2", "x = √2; or x = -√2", "x = √2; x = -√2")
  expect headline("{cases}; x ≈ ±1.41") == "4: {so_far}: {needs_line}"
  expect headline("{cases}; Answer: x ≈ ±1.41") == both_roots
  expect only_mark("{cases}; Answer: x ≈ -1.41, 1.5").details == [
    "  2 | x = √2",
    "  3 | x = -√2",
    "  4 | x ≈ -1.41, 1.5",
    "Try x = sqrt(2): it solves a case and rounds to 1.41, but line 4 doesn't give it",
    "Try x = 1.5: line 4 gives it, but it matches no solution of any case",
    "Solutions: x = -sqrt(2) or x = sqrt(2)",
  ]
}

test "a rounded answer is checked below closed cases, but not inside one" with scenarios {
  with_tool(() => {
    input = """
      1) |3x - 1| = 3
      Case 1: x = 4/3
      Case 2: x = -2/3
      x = 4/3 or x = -2/3
      x ≈ 1.33 or x ≈ -0.67
      2) |3x - 1| = 3
      Case 1: x = 4/3
      Case 2: x = -2/3
      x ≈ -0.67

      """
    expect run_command("", input: input) == CommandResult {
      exit_code: 2,
      stdout: """
        stdin:1: 1: right: x = -2/3 or x = 4/3
        stdin:9: 2: right so far, but not checked from here: a rounded answer needs a line above with finitely many solutions, outside any case
            9 | x ≈ -0.67
        2 problems: 1 right, 0 wrong, 1 not checked

        """,
    }
  })
}

test "a rounded answer that closes the cases is compared with each under its condition" {
  cases = "|x - 1| = 2x; Case 1: x >= 1; x = -1; Case 2: x < 1; x = 1/3"
  expect headline("{cases}; Answer: x ≈ 0.33") == "1: right: x = 1/3"
  expect headline("{cases}; Answer: x ≈ 0.33, -1") == "6: {gains}"
}

test "no step is blamed for lacking what a rounded line gives in a case" {
  expect headline("3x^2 = x; " + each("x = 0;", "x = 0; or", "Case 1: x = 0; Case 2:") + " x ≈ 0.3")
    == "3: {so_far}: {needs_line}"
  expect headline("x^3 = 2x; x = 0; x ≈ 1.41; x ≈ -1.41") == "3: {so_far}: {misplaced}"
  expect headline("x^2 = 2; x = √2; x ≈ 1.41; x = -√2; x ≈ -1.41") == "3: {so_far}: {misplaced}"
  expect headline("x^3 = 2x; Case 1: x = 0; Case 2: x^2 = 2; x = √2; x ≈ -1.41")
    .starts_with("4: {so_far}: this may split its case again")

  // These don't give just what's missing.
  expect headline("3x^2 = x; x = 0; x ≈ " + each("0.4", "0.3, 7", "0.3, 0.0")) == "2: {loses}"
  expect headline("3x = 1; or x ≈ 0.33") == "2: not checked: {misplaced}"
}

// The slow model below works in whole numbers. Its solutions are in 24ths, which gives both halves
// and decimals that never end.
type Top = Int where -30 <= it <= 30
type Tops = List<Top> where 1 <= it.size <= 3
type Places = Int where 0 <= it <= 3

table Accuracy | sign: Str | off_by: Int {
  close        | "≈"       | 0
  tilde        | "~"       | 0
  high         | "≈"       | 1
  low          | "≈"       | -1
  exact        | "="       | 0
}

type Entries = List<(u8, Places, Accuracy)> where it.size <= 3

data Written { units: Int, places: Places, sign: Text }

fn school_rounding(top: Int, places: Places) -> Int {
  digits = top.abs() * 10.pow(places + 1) / 24
  top.sign() * (digits / 10 + if digits % 10 >= 5 { 1 } else { 0 })
}

fn Written.fits(self, top: Int) -> Bool {
  if @sign == "=" { return @units * 24 == top * 10.pow(@places) }
  @units == school_rounding(top, @places)
}

fn digits(units: Int, places: Places) -> Text {
  (F64(units) / F64(10.pow(places))).to_fixed(places)
}

fn expect_as_model(tops: [Top], values: [Written]) {
  most = values.filter(value => value.sign != "=").map(value => value.places).max() else return
  work = tops.map(top => "(24x - ({top}))").join("")
    + " = 0; "
    + values.map(value => "x {value.sign} {digits(value.units, value.places)}").join(" or ")

  var expected = List<Text>()
  if tops.filter(top => not values.any(value => value.fits(top))).min() is some(top) {
    expected.push("rounds to {digits(school_rounding(top, most), most)}, but")
  }

  unmatched = values.filter(value => not tops.any(top => value.fits(top)))
  if unmatched.min_by(value => value.units * 10.pow(3 - value.places)) is some(least) {
    expected.push("Try x = {digits(least.units, least.places)}: line 2 gives it")
  }

  found = only_mark(work)
  trials = found.details.filter(line => line.starts_with("Try"))
  outcome: Outcome = if expected.is_empty() { :right } else { :wrong }
  expect (work, found.outcome, trials.size) == (work, outcome, expected.size)
  for at, words in expected { expect trials[at].contains(words) }
}

test "a right answer, with values added and then taken away, is marked as the model says" (
  tops: Tops,
  usual: Places,
  entries: Entries,
) {
  var values =
    tops.map(top => Written { units: school_rounding(top, usual), places: usual, sign: "≈" })
  for (which, places, accuracy) in entries {
    expect_as_model(tops, values)
    units = school_rounding(tops[which % tops.size], places) + accuracy.off_by
    values.push(Written { units, places, sign: accuracy.sign })
  }

  for start in 0..values.size { expect_as_model(tops, values[start..]) }
}
