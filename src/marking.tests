import ./marks { expect_outcome, only_mark }

// What a line means under one reading of 1/2x. All values are in halves.
data Meaning { solutions: List<Int>, zeros: List<Int> = [] }

// Each line's meaning is worked out by hand, so the model below shares nothing with the code.
type Sample =
  | linear
  | square
  | fraction
  | half_x
  | over_x
  | half_x_below
  | two
  | both_twos
  | worked_out
  | nothing
  | unreadable
  | radical

fn Sample.text(self) -> Str {
  match self {
    :linear => "2x = 4"
    :square => "x^2 = 4"
    :fraction => "x^2/(x + 2) = 4/(x + 2)"
    :half_x => "1/2x = 1"
    :over_x => "4/1x = 2"
    :half_x_below => "(x - 2)/(1/2x - 1) = 0"
    :two => "x = 2"
    :both_twos => "x = ±2"
    :worked_out => "x = ±4/2 = ±2"
    :nothing => "no solution"
    :unreadable => "x = 2?"
    :radical => "sqrt(x + 2) = 2"
  }
}

fn Sample.meaning(self, is_reread: Bool) -> Meaning? {
  match self {
    :linear | :two => Meaning { solutions: [4] }
    :square | :both_twos | :worked_out => Meaning { solutions: [-4, 4] }
    :fraction => Meaning { solutions: [4], zeros: [-4] }
    :half_x if is_reread => Meaning { solutions: [1], zeros: [0] }
    :half_x => Meaning { solutions: [4] }
    :over_x if is_reread => Meaning { solutions: [4], zeros: [0] }
    :over_x => Meaning { solutions: [1] }
    :half_x_below if is_reread => Meaning { solutions: [4], zeros: [0, 1] }
    :half_x_below => Meaning { solutions: [], zeros: [4] }
    :nothing => Meaning { solutions: [] }
    :unreadable | :radical => none
  }
}

// The outcome under one reading, and the position of the line that it's about.
fn model_one_way(samples: [Sample], is_reread: Bool, is_whole: Bool) -> (Outcome, Int) {
  first = samples[0].meaning(is_reread) else return (:unchecked, 0)
  for at, sample in samples {
    meaning = sample.meaning(is_reread) else return (:unchecked, at)
    allowed = meaning.solutions.filter(x => not first.zeros.has(x))
    is_answer = is_whole and at == samples.size - 1 and sample is :two | :both_twos | :worked_out
    if allowed != first.solutions or (is_answer and allowed != meaning.solutions) {
      return (:wrong, at)
    }
  }

  if samples.size == 1 { (:unchecked, 0) } else { (:right, 0) }
}

fn model(samples: [Sample]) -> (Outcome, Int) {
  (outcome, at) = model_one_way(samples, false, true)
  if outcome is not :wrong { return (outcome, at) }

  // If the step to the last line was right, then it's the answer that's in question.
  is_about_answer = model_one_way(samples, false, false).0 is :right
  is_excused = model_one_way(samples[..at + 1], true, is_about_answer).0 is :right
  (if is_excused { :unchecked } else { :wrong }, at)
}

fn expect_as_model(samples: [Sample]) {
  texts = samples.map(sample => sample.text())

  // Comments keep each line's number apart from its position.
  found = only_mark("#; ".repeat(9) + texts.join("; #; "))
  (outcome, at) = model(samples)
  expect (texts, found.outcome, found.line_number) == (texts, outcome, 10 + 2 * at)
  expect found.summary.starts_with(match outcome {
    :right => "right: "
    :wrong => "wrong: "
    :unchecked if at > 1 => "right so far, but not checked from here: "
    :unchecked => "not checked: "
  })
}

test "every pair of lines is marked as the model says" {
  for first in Sample.all {
    expect_as_model([first])
    for second in Sample.all { expect_as_model([first, second]) }
  }
}

type Samples = List<Sample> where 1 <= it.size <= 6

test "a longer problem is marked as the model says, and so is what's left without its wrong steps" (
  samples: Samples,
) {
  var rest: List<Sample> = samples
  loop {
    expect_as_model(rest)
    (outcome, at) = model(rest)
    if outcome is :right or rest.size == 1 { break }
    rest.remove(at)
  }
}

test "an answer that's right if 1/2x means 1/(2x) isn't blamed for a zero denominator" {
  expect only_mark("(x - 2)/(1/2x - 1) = 0; x = 2").summary
    == "not checked: it's right only if a term like 1/2x means 1/(2x), so that needs brackets"

  // Here the answer has a zero of a denominator under either reading.
  expect only_mark("(x - 2)(2x - 1)/(1/2x - 1) = 0; x = 2, 0.5").summary
    == "wrong: the answer keeps a false solution"
}

test "a step that's right under another fair reading isn't marked wrong" {
  expect only_mark("x^2 - 5x + 6 = 0; x = (5 + 1)/2 = 3 or (5 - 1)/2 = 2").summary
    == "not checked: it's right only if a case like 4/2 = 2 is a value of the unknown, so it needs to say so"
  expect only_mark("x - 1 = ±(2x + 3); x - 1 = ±2x ± 3").summary
    == "not checked: it's right only if each ± takes the same sign, so the cases need writing out"
  expect only_mark("|x - 1| < 3; ±(x - 1) < 3").summary
    == "not checked: it's right only if it has to hold for both signs of ±, so the cases need writing out"
  expect only_mark("|x - 1| + |x - 2| = 0; x - 1 = 0 and x - 2 = 0; no solution").summary
    == "not checked: it's right only if `and` means that both equations hold at once"
}

// Notation that students use in two ways.
type Usage =
  | half_x
  | over_two_x
  | independent_signs
  | linked_signs
  | either_sign
  | both_signs
  | listed_with_and
  | simultaneous
  | identity_case
  | worked_out_case
  | root_of_top
  | root_of_fraction
  | root_of_fraction_in_sum

type Numeral = Int where 1 <= it <= 9

// A line, and a step from it that's right as the student means it, unless it's off by something.
fn Usage.step(self, a: Numeral, b: Numeral, off_by: Int) -> (Text, Text) {
  (c, written) = (a + b, a + off_by)
  match self {
    :half_x => ("x = {2 * a}", "1/2x = {written}")
    :over_two_x => ("{2 * a}x = 1", "1/2x = {written}")
    :independent_signs => ("||x| - {c}| = {a}", "x = ±{c} ± {written}")
    :linked_signs => ("|x - {b}| = |2x + {a}|", "x - {b} = ±2x ± {written}")
    :either_sign => ("|x - {b}| > {a}", "±(x - {b}) > {written}")
    :both_signs => ("|x + {b}| <= {a}", "±x ± {b} <= {written}")
    :listed_with_and => ("(x - {a})(x + {b}) = 0", "x - {written} = 0 and x + {b} = 0")
    :simultaneous => ("|x - {a}| + |x^2 - {a * a}| = 0", "x - {written} = 0 and x^2 = {a * a}")
    :identity_case => ("|x - {a}| = |{a} - x|", "2x = {2 * a} or {a} = {written}")
    :root_of_top => ("x^2 = {a}/{c * c}", "x = ±√{written}/{c}")
    :root_of_fraction => ("x^2 = {a}/{c}", "x = ±√{written}/{c}")
    :root_of_fraction_in_sum => ("(x - 1)^2 = {4 * a}/{c}", "x = 1 ± 2sqrt {written} / {c}")
    :worked_out_case =>
      ("(x - {c})(x - {a}) = 0", "x = {2 * c}/2 = {c} or {2 * written}/2 = {written}")
  }
}

test "whichever way the notation is meant, a right step isn't blamed and a wrong one is" (
  usage: Usage,
  a: Numeral,
  b: Numeral,
) {
  for off_by in [0, 100] {
    (before, after) = usage.step(a, b, off_by)
    expect (after, only_mark("{before}; {after}").outcome is :wrong) == (after, off_by != 0)
  }
}

test "a remark gets nothing wrong passed, and the step across it is never blamed" {
  first = each(Sample.linear, Sample.square, Sample.fraction)
  for second in Sample.all {
    for third in Sample.all {
      for below in [1, 2] { expect_with_remark([first, second, third], below) }
    }
  }
}

// `below` is the position of the step that the remark is put above.
fn expect_with_remark(samples: [Sample], below: Size) {
  var (outcome, at) = model(samples)
  changes_across = model_one_way(samples, false, false) == (:wrong, below)

  // The work may end at the remark, so a false answer above it needs a true one below.
  hides_answer = outcome is :right
    and model(samples[..below]).0 is :wrong
    and samples[below] is not (:two | :nothing)
  if changes_across or hides_answer { (outcome, at) = (:unchecked, below) }

  var typed = samples.map(sample => sample.text())
  typed.insert(below, "Next:")
  number = at + if at < below { 2 } else { 3 }
  expect_outcome("Ann:; 1) " + typed.join("; "), outcome, number, title: "Ann 1")
}

test "a check doesn't hide a false answer above it, but a corrected answer passes" {
  start = "x^2/(x - 1) = 1/(x - 1); x = ±1"
  expect_outcome("{start}; Check:; x = 1, -1; x^2 = 1", :unchecked, 4)
  expect_outcome("{start}; Reject 1:; " + each("x = -1", "x = 1, -1; x = -1"), :right, 1)
}

table Equation | text: Str         | solutions: List<Int> {
  square       | "x^2 = 4"         | [-2, 2]
  both_signs   | "x = ±2"          | [-2, 2]
  cases        | "x = 2 or x = -2" | [-2, 2]
  product      | "x(x - 2) = 0"    | [0, 2]
  doubled      | "2x = 4"          | [2]
  two          | "x = 2"           | [2]
  zero         | "x = 0"           | [0]
  impossible   | "x^2 = -1"        | []
}

type Equations = List<Equation> where 2 <= it.size <= 4

// Where a list of equations, L, may be in a line.
table Place  | form: Str {
  alone      | "L"
  restricted | "L, x != 7"
  bracketed  | "x < 7 and (L)"
}

test "a list passes only if it's right whether its commas join cases or steps" (
  equations: Equations,
  place: Place,
) {
  line = place.form.replace("L", equations.map(each => each.text).join(", "))
  cases = equations.map(each => each.text).join(" or ")
  is_unclear = equations.any(a => {
    equations.any(b => a.solutions != b.solutions and a.solutions.any(x => b.solutions.has(x)))
  })

  for at in 0..3 {
    var typed = [cases, cases, cases]
    typed[at] = line
    work = typed.join("; ")
    if is_unclear {
      expect_outcome(work, :unchecked, at + 1)
    } else {
      expect_outcome(work, :right, 1)
    }
  }

  expect_outcome("x = 5; {line}", :wrong, 2)
  above_wrong = "{cases}; {line}; x = 5"
  if is_unclear {
    expect_outcome(above_wrong, :unchecked, 2)
  } else {
    expect_outcome(above_wrong, :wrong, 3)
  }
}

test "a list's equations are compared without the zeros of the original denominators" {
  expect only_mark("x^2/(x - 1) = 1/(x - 1); x^2 = 1, x = -1").summary == "right: x = -1"
  expect only_mark("(x^3 - x)/(x - 1) = 0; x^3 = x, x = 0").outcome is :unchecked
  expect only_mark("(x^3 - x)/(x - 1) = 0; x^3 = x, x = ±1").summary
    == "wrong: the answer keeps a false solution"
}

test "a list isn't passed with an equation that can't be solved by itself" {
  expect only_mark("x = x; x = x, sqrt(x) = 2").outcome is :unchecked
}

test "cases may overlap if no comma joins them as equations" {
  expect only_mark("x^2 = 4; " + each("x^2 = 4 or x = 2", "x in \{±2, 2}")).outcome is :right
}

// Work with each kind of solution set, and what "infinitely many solutions" gets below it. N stands
// for a positive number.
table Counted    | form: Str                                 | outcome: Outcome {
  everything     | "x + N = N + x"                           | :right
  ray            | "x > N"                                   | :unchecked
  bounded        | "|x| <= N"                                | :unchecked
  equation       | "|x - N| = x - N"                         | :unchecked
  point_and_ray  | "x^2(x - N) >= 0"                         | :unchecked
  all_but_one    | "x != N"                                  | :unchecked
  all_but_banned | "(x - N)/(x - N) = 1"                     | :unchecked
  cleared        | "(x - N)/(x - N) = 1\nx - N = x - N"      | :unchecked
  two            | "x^2 = N"                                 | :wrong
  touching       | "(x - N)^2 <= 0"                          | :wrong
  nothing        | "|x| < -N"                                | :wrong
  ray_is_banned  | "(x + N)/(|x| - x) = 0\nx = -N or x >= 0" | :wrong
}

test "saying that there are infinitely many solutions is blamed just when it's false" (n: Numeral) {
  for counted in Counted.all {
    typed = counted.form.replace("N", "{n}") + "\nInfinitely many solutions"
    at = if counted.outcome is :right { 1 } else { typed.lines().size }
    expect_outcome(typed, counted.outcome, at)

    // These words do say which numbers they are.
    everything = typed.replace("Infinitely many solutions", "all real numbers")
    expect_outcome(everything, if counted is :everything { :right } else { :wrong }, at)
  }
}

test "a true count of the solutions doesn't excuse the rest of its line, or stop what passes" {
  expect only_mark("|x|/x = 1; infinitely many solutions, x != 0").outcome is :unchecked
  expect only_mark("x > 2; infinitely many solutions, " + each("x != 3", "x > 1", "x > 3")).outcome
    is :wrong
  expect only_mark("2x > 4; x > 2, infinitely many solutions").outcome is :right
  expect only_mark("x/x = 1; infinitely many solutions; x != 0").outcome is :right
}
