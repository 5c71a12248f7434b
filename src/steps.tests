import ./number
import ./samples { Line, Recipe, read }
import ./writing

fn compare_in_a_row(lines: [Statement]) -> Finding {
  compare(List.filled_by(lines.size, at => {
    Step { line: lines[at], before: lines[max(at - 1, 0)], after: lines[at] }
  }))
}

fn verdict(typed: [Str]) -> Text {
  finding = compare_in_a_row(typed.map(line => read(line)))
  if finding is :unsolved(at) { return "line {at + 1} is unsolved" }
  :wrong(step) = finding else return "right"
  var text = "line {step.at + 1}"
  if step.lost is some(x) { text += " loses {writing.assignment(x, "x")}" }
  if step.gained is some(x) { text += " gains {writing.assignment(x, "x")}" }
  text
}

test "the first wrong step is found, even if a later one undoes it" {
  expect verdict(["2x + 3 = 7", "2x = 4", "x = 2"]) == "right"
  expect verdict(["2x + 3 = 7", "2x = 4", "x = -2", "x = 2"]) == "line 3 loses x = 2 gains x = -2"
  expect verdict(["x^2 = 3x", "x = 3"]) == "line 2 loses x = 0"
  expect verdict(["x < 3", "x <= 3"]) == "line 2 gains x = 3"
  expect verdict(["x^2 < 2", "x < sqrt(2)"]) == "line 2 gains x = -2"
  expect verdict(["x^2 = 2", "x = ±1.41421356237309504880"])
    .starts_with("line 2 loses x = -sqrt(2)")
  expect verdict(["x^3 = 2", "x^6 = 4"]) == "line 2 gains x ≈ -1.259921"
}

test "unusual steps that keep the solutions are right" {
  expect verdict(["x = 2", "x^3 = 8", "(x - 2)^2 <= 0", "|x - 2| = 0", "1/x = 0.5"]) == "right"
  expect verdict(["x^2 + 1 = 0", "|x| < 0", "1 = 2", "x = 5/0", "no solution"]) == "right"
  expect verdict(["x >= 0", "|x| = x", "x^3 + x >= 0", "x = 0 or 1/x > 0"]) == "right"
  expect verdict(["x^3 = 2", "x^9 = 8", "x^6 = 4 and x > 0"]) == "right"
  expect verdict(["x = sqrt(2) + sqrt(3)", "x = sqrt(5 + 2sqrt(6))"]) == "right"
}

test "a value that makes an original denominator zero is neither gained nor lost" {
  expect verdict(["x^2/(x - 1) = 1/(x - 1)", "x^2 = 1", "x = ±1", "x = -1"]) == "right"
  expect verdict(["x^2/(x - 1) = 1/(x - 1)", "x^2 = 1", "x = 1"]) == "line 3 loses x = -1"
  expect verdict(["x^2 = x", "x^2/x = x/x"]) == "line 2 loses x = 0"
}

fn banned(original: Str, last: Str) -> Text? {
  found = try banned_answer(read(original), read(last))
  "{writing.assignment(found.value, "x")} in {writing.expr(found.denominator, "x")}"
}

test "a final answer can't keep a value that makes an original denominator zero" {
  expect banned("x^2/(x - 1) = 1/(x - 1)", "x = ±1") == "x = 1 in x - 1"
  expect banned("(x + 2)/(x - 1) >= 0", "x <= -2 or 1 <= x") == "x = 1 in x - 1"
  expect banned("x^-2 > 0", "all real numbers") == "x = 0 in x"
  expect banned("x^2/(x - 1) = 1/(x - 1)", each("x = -1", "x^2 = 1", "x = ±1, x != 1")) is none
}

test "an answer may show its arithmetic" {
  last = each("x = 2/2 = 1", "1 = 2/2 = x", "x = (0 ± 2)/2 = ±1", "x = 1 or 2 = 3", "0 < 1/2 < x")
  expect banned("x^2/(x - 1) = 1/(x - 1)", last) == "x = 1 in x - 1"
}

test "a line that's still working isn't an answer" {
  last = each(
    "1 = 1",
    "x = x",
    "-x = -1",
    "2x = 2 = 2",
    "x = 2x - 1",
    "x - 1 = 0 or x = -1",
    "x >= 1 and x + 2 > 0",
  )
  expect banned("x^2/(x - 1) = 1/(x - 1)", last) is none
}

// Ways to type an answer, in which A and B stand for numbers.
table Answer | form: Str {
  value      | "x = A"
  mirrored   | "A = x"
  worked_out | "x = 2(A)/2 = A"
  listed     | "x = A, B"
  both_signs | "x = A ± B"
  restricted | "x = A or x = B, x != A"
  exception  | "x != A"
  outside    | "x < A or x >= B"
  chain      | "A <= x < B"
  interval   | "x in (A, B]"
  set        | "\{A, B}"
  everything | "all real numbers"
  nothing    | "no solution"
}

type Small = Int where -2 <= it <= 2

test "an answer is reported just when it keeps a zero of a denominator" (
  zeros: [Small; 3],
  answer: Answer,
  a: Small,
  b: Small,
) {
  original = read("1/(x - {zeros[0]}) = 2 or |(x - {zeros[1]})^-2| > 3/(2x - {2 * zeros[2]})")
  last = read(answer.form.replace("A", "{a}").replace("B", "{b}"))
  kept = zeros.filter(n => last.is_true_for(number.of(n))).map(n => point.of(n))
  found = banned_answer(original, last)
  expect (found is none) == kept.is_empty()
  if found is some(BannedAnswer { value: :exact(x), denominator }) {
    expect kept.has(:exact(x)) and denominator.value(x) == number.of(0)
  }
}

// One case of a last line, in which A stands for a number.
table Case     | form: Str              | is_answer: Bool | is_equation: Bool {
  value        | "x = A"                | true            | true
  both_signs   | "x = ±A"               | true            | true
  end_of_chain | "2x/2 = x = A"         | true            | true
  ray          | "x >= A"               | true            | false
  value_if     | "x = A and x + 1 > 0"  | true            | false
  ray_except   | "x < A and x + 1 != 0" | true            | false
  factor       | "x - A = 0"            | false           | true
  square       | "x^2 = A"              | false           | true
  factor_if    | "x - A = 0 and x >= 0" | false           | false
}

table Restriction | form: Str {
  absent          | ""
  plain           | ", x != A"
  unsolved        | ", x - A != 0"
}

type Cases = List<(Case, Small)> where 1 <= it.size <= 3

test "a zero of a denominator is reported just when some case gives it as an answer" (
  cases: Cases,
  has_commas: Bool,
  restriction: Restriction,
  ruled_out: Small,
) {
  typed = cases.map(((case, n)) => case.form.replace("A", "{n}"))
  joiner = if has_commas and cases.all(each => each.0.is_equation) { ", " } else { " or " }
  last = typed.join(joiner) + restriction.form.replace("A", "{ruled_out}")
  for zero in -2..=2 {
    var is_given = false
    for at, (case, _) in cases {
      if case.is_answer and read(typed[at]).is_true_for(number.of(zero)) { is_given = true }
    }

    is_kept = is_given and (restriction is :absent or zero != ruled_out)
    expect (last, zero, banned("1/(x - {zero}) = 2", last) is not none) == (last, zero, is_kept)
  }
}

test "no answer to a generated line is passed with a zero of its denominators" (
  sample: Line,
  relation: algebra.Relation,
  n: Small,
) {
  (original, last) = (sample.statement(), read("x {relation.symbol} {n}"))
  found = banned_answer(original, last)
  for x in samples.values() {
    if last.is_true_for(x) and samples.divides_by_zero(original, x) { expect found is not none }
  }

  if found?.value is some(:exact(x)) {
    expect last.is_true_for(x) and samples.divides_by_zero(original, x)
  }
}

test "a denominator that solving never reached isn't solved for the answer" {
  expect verdict(["1/0 + 1/sqrt(x) = 1", "no solution"]) == "right"
  expect banned("1/0 + 1/sqrt(x) = 1", "no solution") is none
}

test "a radical in a case that solving never reached isn't solved for the answer" {
  expect banned("1/(x - 1) = 0", "x - 1 = 0 or x = 1 and sqrt(x) > 0") == "x = 1 in x - 1"
  expect banned("1/x != 0", "x^2 > 0 or x = 0 and sqrt(x) > 1") is none
}

test "no answer makes an original denominator zero" (first: Line, second: Line) {
  line = Statement.any([first.statement(), second.statement()])
  :right(found) = compare_in_a_row([line]) else panic("it has no step and no radical")
  for x in samples.values() {
    is_banned = samples.divides_by_zero(line, x)
    expect found.has(:exact(x)) == (line.is_true_for(x) and not is_banned)
  }
}

test "a denominator is found wherever it is, even if another case is true for its zero" {
  side = each(
    "1/(x - 1)",
    "(x - 1)^-2",
    "2 - 3/(x - 1)",
    "x(1/(x - 1))",
    "(1/(x - 1))x",
    "(1/(x - 1))/2",
    "2/(3 + 1/(x - 1))",
    "(1/(x - 1))^0",
    "(1/(x - 1))^-1",
    "|1/(x - 1)|",
    "sqrt(1/(x - 1)^2)",
  )
  for line in ["x > 0 or {side} = 7", "x > 0 or (x < 0 and 7 = {side})"] {
    :right(found) = compare_in_a_row([read(line)]) else panic("it has no step and no radical")
    expect not found.has(point.of(1)) and found.has(point.of(2))
  }
}

test "a line that can't be solved is named, unless a wrong step comes first" {
  expect verdict(["x = 4", "x = 4", "sqrt(x) = 2"]) == "line 3 is unsolved"
  expect verdict(["x = 4", "x = 5", "sqrt(x) = 2"]) == "line 2 loses x = 4 gains x = 5"
}

type Move = swap | add(Recipe) | negate | times_positive(Recipe) | cube | gather

// Makes a move that algebra says keeps the solutions.
fn moved(line: Statement, move: Move) -> Statement {
  :compare(algebra.Comparison { left, relation, right }) = line else panic("it's one comparison")
  match move {
    :swap => algebra.compare(right, relation.reversed(), left)
    :add(recipe) => {
      term = everywhere_defined(recipe)
      algebra.compare(:sum([left, term]), relation, :sum([term, right]))
    }
    :negate => algebra.compare(:negative(left), relation.reversed(), :negative(right))
    :times_positive(recipe) => {
      factor = Expr.sum([:absolute(everywhere_defined(recipe)), :literal(ratio.of(1))])
      algebra.compare(:product(left, factor), relation, :product(factor, right))
    }
    :cube => algebra.compare(:power(left, 3), relation, :power(right, 3))
    :gather => algebra.compare(:sum([left, :negative(right)]), relation, :literal(ratio.of(0)))
  }
}

fn everywhere_defined(recipe: Recipe) -> Expr {
  samples.expr(recipe.filter(step => step is not (:divide | :inverse | :inverse_square | :root)))
}

test "moves that keep the solutions are never marked wrong" (
  start: Line,
  first: Move,
  second: Move,
) {
  original = start.statement()
  expect compare_in_a_row([original, moved(original, first), moved(original, second)]) is :right(_)
}

test "a step that some value exposes is always marked wrong" (first: Line, second: Line) {
  lines = [first.statement(), second.statement()]
  is_marked = compare_in_a_row(lines) is :wrong(_)
  for x in samples.values() {
    if samples.divides_by_zero(lines[0], x) { continue }
    if lines[0].is_true_for(x) != lines[1].is_true_for(x) { expect is_marked }
  }
}
