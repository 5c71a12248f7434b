import ./algebra { Expr, Relation }
import ./number
import ./ratio
import ./replay { Slip }
import ./samples { Line, read }
import ./solver
import ./writing

// The slip's name, its subject and the replayed line.
fn slip(before: Str, after: Str) -> Text {
  found = likely_slip(read(before), read(after)) else return "none"
  subject = if found.subject is some(expr) { " {writing.expr(expr, "x")}" } else { "" }
  "{found.slip.name}{subject}: {writing.statement(found.line, "x")}"
}

test "signs and terms that are copied wrongly" {
  expect slip("5 - 2x = 9", "5 + 2x = 9") == "dropped_sign -2x: 5 + 2x = 9"
  expect slip("2x = 3 - 7", "2x = 10") == "dropped_sign -7: 2x = 3 + 7"
  expect slip("x = 2", "x = -2") == "changed_sign 2: x = -2"
  expect slip("x^2 + 6x = 7", "x^2 + 6x + 9 = 7") == "added_to_one_side 9: x^2 + 6x + 9 = 7"
  expect slip("2x + 3 < 7", "2x < 7") == "dropped_term 3: 2x < 7"
}

test "terms that cross without changing sign" {
  expect slip("2x + 3 = 7", "2x = 10") == "moved_with_its_sign 3: 2x = 7 + 3"
  expect slip("x + 3 = 0", "x = 3") == "moved_with_its_sign 3: x = 3"
  expect slip("5x + 3 = 2x + 9", "7x = 6") == "moved_with_its_sign 2x: 5x + 2x = 9 - 3"
  expect slip("x^2 = 5x - 6", "x^2 + 5x - 6 = 0") == "moved_with_its_sign 5x - 6: x^2 + 5x - 6 = 0"
}

test "brackets that are opened wrongly" {
  expect slip("3(x + 2) = 12", "3x + 2 = 12") == "multiplied_first_term 3(x + 2): 3x + 2 = 12"
  expect slip("7 - 3(x + 2) = 0", "9 - 3x = 0")
    == "multiplied_first_term -3(x + 2): 7 + (-3x + 2) = 0"
  expect slip("5 - (x - 2) = 1", "3 - x = 1") == "minus_on_first_term -(x - 2): 5 + (-x - 2) = 1"
  expect slip("-2(x - 4) > 6", "-2x - 8 > 6") == "minus_on_first_term -2(x - 4): 2(-x - 4) > 6"
  expect slip("x - (x + 4)/2 = 1", "x/2 + 2 = 1").starts_with("minus_on_first_term -(x + 4)/2:")
  expect slip("(x + 3)^2 = 25", "x^2 + 9 = 25") == "squared_each_term (x + 3)^2: x^2 + 3^2 = 25"
  expect slip("(x - 3)^2 = 25", "x^2 - 9 = 25") == "squared_each_term (x - 3)^2: x^2 - 3^2 = 25"
  expect slip("(x + 1)(x - 3) = 5", "x^2 - 3 = 5")
    == "missed_cross_terms (x + 1)(x - 3): x * x - 1 * 3 = 5"
}

test "fractions that are simplified wrongly" {
  expect slip("(2x + 6)/2 = 5", "x + 6 = 5") == "divided_top_term (2x + 6)/2: 2x/2 + 6 = 5"
  expect slip("x/2 + x/3 = 10", "2x/5 = 10") == "added_denominators x/2 + x/3: (x + x)/(2 + 3) = 10"
}

test "inequalities that point the wrong way" {
  expect slip("-2x < 6", "x < -3") == "not_reversed -2: x < -3"
  expect slip("4 - x/3 >= 2", "x - 12 >= -6") == "not_reversed -3: x - 12 >= -6"
  expect slip("2x < -6", "x > -3") == "needlessly_reversed 2: x > -3"
  expect slip("(x - 3)(x + 3) > 0", "-3 < x < 3") == "solved_reversed: -3 < x < 3"
  expect slip("3 - 2x <= 7", "x <= -2") == "solved_reversed: x <= -2"
  expect slip("3 < x", "x < 3") == "turned_round: 3 > x"
  expect slip("2x <= 6", "x < 3") == "changed_strictness 2: x < 3"
}

test "multiplying or dividing by what may be zero or negative" {
  expect slip("x^2 = 3x", "x = 3") == "divided_by_zero x: x = 3"
  expect slip("x^2 = 3x", "x^2/x = 3x/x") == "divided_by_zero x: x^2/x = 3x/x"
  expect slip("2(x - 1) = 3(x - 1)", "2 = 3") == "divided_by_zero x - 1: 2 = 3"
  expect slip("x(x - 3) = 0", "x - 3 = 0") == "divided_by_zero x: x - 3 = 0"
  expect slip("0x = 0", "x = 0/0") == "divided_by_zero 0: x = 0/0"
  expect slip("x = 2", "x^2 = 2x") == "multiplied_by_zero x: x^2 = 2x"
  expect slip("1/(x - 1) < 2", "1 < 2(x - 1)") == "scaled_by_any_sign x - 1: 1 < 2x - 2"
  expect slip("x - 1 = 2", "(x - 1)^2 = 4") == "squared_both_sides: (x - 1)^2 = 2^2"
}

test "multiplying or dividing only part of a line" {
  expect slip("-2x = 6", "x = 3") == "scaled_without_sign -2: x = 3"
  expect slip("x/2 + x/3 = 5", "3x + 2x = 5") == "scaled_one_side 6: 5x = 5"
  expect slip("x/2 + 3 = 5", "x + 3 = 10") == "missed_a_term 2: x + 3 = 10"
  expect slip("2|x| + 4 = 10", "|x| + 4 = 5").starts_with("missed_a_term 2:")
  expect slip("6/x + 1 = 3", "6 + 1 = 3x") == "missed_a_term x: 6 + 1 = 3x"
  expect slip("2x = 6", "x = 12") == "scaled_opposite_ways 2: x = 12"
  expect slip("2x = 6", "x = 1/3") == "divided_upside_down 2: x = 2/6"
  expect slip("2x = 6", "x = 4") == "subtracted_coefficient 2: x = 6 - 2"
}

test "a slip's wording says which way the line was scaled" {
  expect likely_slip(read("-2x < 6"), read("x < -3"))?.wording("x")
    == "divided by -2, which is negative, without reversing the inequality"
  expect likely_slip(read("x/2 + 3 = 5"), read("x + 3 = 10"))?.wording("x")
    == "multiplied by 2, but missed a term"
}

test "absolute values that are split wrongly" {
  expect slip("|x - 1| = 3", "x - 1 = 3") == "dropped_bars |x - 1|: x - 1 = 3"
  expect slip("|x| > 3", "x > 3 or x > -3") == "negative_case_not_reversed: x > 3 or x > -3"
  expect slip("|x| < 3", "x < 3 or x > -3") == "and_for_or: x < 3 or x > -3"
  expect slip("|x| > 3", "-3 > x > 3") == "and_for_or: x > 3 and x < -3"
  expect slip("|x - 3| = 5", "x ± 3 = 5") == "negated_part_of_bars |x - 3|: x - 3 = 5 or x + 3 = 5"
  expect slip("|x| = -3", "x = ±3") == "ignored_negative_side: x = -3 or x = 3"
  expect slip("2x = |x - 1|", "x - 1 = ±2x") == "ignored_negative_side: x - 1 = 2x or x - 1 = -2x"
  expect slip("|x| = 2x + 1", "x = 2x + 1 or x = -2x + 1")
    .starts_with("minus_on_first_term -(2x + 1):")
}

test "square roots and products that are split wrongly" {
  expect slip("(x - 1)^2 = 8", "x - 1 = sqrt(8)") == "only_positive_case: x - 1 = 2sqrt(2)"
  expect slip("4x^2 < 9", "2x < 3") == "only_positive_case: 2x < 3"
  expect slip("x^2 > 9", "x > ±3") == "negative_case_not_reversed: x > 3 or x > -3"
  expect slip("x^2 = -4", "x = ±2") == "root_of_negative: x = 2 or x = -2"
  expect slip("x(x - 1) = 6", "x = 6 or x - 1 = 6") == "split_product: x = 6 or x - 1 = 6"
}

test "the quadratic formula" {
  line = "2x^2 - 3x - 1 = 0"
  expect slip(line, "x = (-3 ± sqrt(9 + 8))/4")
    == "formula_sign_of_b: x = (-3 + sqrt(17))/4 or x = (-3 - sqrt(17))/4"
  expect slip(line, "x = (3 ± sqrt(9 - 8))/4") == "formula_sign_of_4ac: x = 1 or x = 1/2"
  expect slip(line, "x = (3 ± sqrt(17))/2").starts_with("formula_denominator:")
}

test "answers that are misread, left out or rounded" {
  expect slip("(x - 2)(x + 3) = 0", "x = -2, 3") == "misread_factors: x = 3 or x = -2"
  expect slip("(x - 2)(x + 3) = 0", "x = 2, 3") == "misread_factors: x = 3 or x = 2"
  expect slip("(x - 1)^2 = 9", "x = 4") == "left_out_solution -2: x = 4"
  expect slip("3x = 2", "x = 0.67") == "rounded: x = 0.67"
  expect slip("3x = 2", "x = 0.666") == "rounded: x = 0.666"
  expect slip("x^2 = 2", "x = ±1.414") == "rounded: x = -1.414 or x = 1.414"
  expect slip("3x = 2", "x = 0.68") == "none"
}

test "lines with several cases or conditions" {
  expect slip("x - 2 = 0 or x + 3 = 0", "x = 2 or x = 3") == "moved_with_its_sign 3: x = 2 or x = 3"
  expect slip("x - 1 = ±3", "x = 2, -4") == "moved_with_its_sign -1: x = 3 - 1 or x = -3 - 1"
  expect slip("-4 < -2x < 6", "2 < x < -3") == "not_reversed -2: 2 < x < -3"
  expect slip("-1 < 2x + 3 < 7", "-1 < 2x < 4").starts_with("dropped_term 3:")
  expect slip("x = 0 or x^2 = 4", "x = 0 or x = 2") == "only_positive_case: x = 0 or x = 2"
  expect slip("2x = ±4", "x = 2") == "dropped_case: x = 2"
  expect slip("2x < -2 or x > 3", "x < -1 and x > 3") == "and_for_or: x < -1 and x > 3"
  expect slip("x = 1 or x = 2", each("x = 1 or x = 7", "x = 1, 2, 3", "no solution")) == "none"
  expect slip(each("no solution", "all real numbers"), "x = 1") == "none"
}

test "no slip is named unless it gives the student's line" {
  expect slip("2x + 3 = 7", "2x = 5") == "none"

  // Moving the 3 with its sign has this solution, but it gives 2x = 10.
  expect slip("2x + 3 = 7", "x = 5") == "none"
}

// Roots within roots can make a search take minutes. The command gives it up after 2 seconds.
type QuickLine = Line where (it.left + it.right).count(step => step is :surd(_) | :root) <= 2

test "a named slip has the solutions of the student's line" (before: QuickLine, after: QuickLine) {
  found = likely_slip(before.statement(), after.statement()) else return
  expect solver.solve(found.line).equals(solver.solve(after.statement()))
}

type Numeral = Int where 2 <= it <= 9

// The numbers in a line, and its sign. `direction` is for slips that only an inequality can have.
data Draw { a: Numeral, b: Numeral, c: Numeral, relation: Relation, direction: Direction }

table Direction | sign: Str | reversed: Str | loosened: Str {
  less          | "<"       | ">"           | "<="
  at_most       | "<="      | ">="          | "<"
  greater       | ">"       | "<"           | ">="
  at_least      | ">="      | "<="          | ">"
}

// A line, and what a student who makes the slip writes next. These are worked out by hand from each
// slip's wording, and not by the code that replays it.
fn made(kind: Slip, draw: Draw) -> (Text, Text) {
  (a, b, c) = (Int(draw.a), Int(draw.b), Int(draw.c))
  (r, d) = (draw.relation.symbol, draw.direction.sign)
  root = "sqrt({b * b + 4 * a * c})"
  match kind {
    :minus_on_first_term => ("{a} - (x - {b}) {r} {c}", "{a - b} - x {r} {c}")
    :multiplied_first_term => ("{a}(x + {b}) {r} {c}", "{a}x + {b} {r} {c}")
    :divided_top_term => ("({a}x + {b})/{a} {r} {c}", "x + {b} {r} {c}")
    :squared_each_term => ("(x + {a})^2 {r} {c}", "x^2 + {a * a} {r} {c}")
    :missed_cross_terms => ("(x + {a})(x - {b}) {r} {c}", "x^2 - {a * b} {r} {c}")
    :added_denominators => ("x/{a} + x/{b} {r} {c}", "2x/{a + b} {r} {c}")
    :dropped_bars => ("|x - {a}| {r} {c}", "x - {a} {r} {c}")
    :dropped_sign => ("{a} - {b}x {r} {c}", "{b}x + {a} {r} {c}")
    :changed_sign => ("{a}x + {b} {r} {c}", "{a}x - {b} {r} {c}")
    :dropped_term => ("{a}x + {b} {r} {c}", "{a}x {r} {c}")
    :not_reversed => ("-{a}x {d} {b}", "x {d} -{b}/{a}")
    :turned_round => ("x + {a} {d} {b}", "x + {a} {draw.direction.reversed} {b}")
    :needlessly_reversed => ("{a}x {d} {b}", "x {draw.direction.reversed} {b}/{a}")
    :changed_strictness => ("{a}x {d} {b}", "x {draw.direction.loosened} {b}/{a}")
    :scaled_without_sign => ("-{a}x = {b}", "x = {b}/{a}")
    :only_positive_case => ("(x - {a})^2 {r} {b * b}", "x - {a} {r} {b}")
    :negative_case_not_reversed => ("|x - {a}| {d} {b}", "x - {a} {d} ±{b}")
    :dropped_case => ("{a}x = ±{b}", "x = {b}/{a}")
    :and_for_or => ("|x - {a}| > {b}", "-{b} > x - {a} > {b}")
    :ignored_negative_side => ("|x - {a}| = -{b}", "x - {a} = ±{b}")
    :negated_part_of_bars => ("|x - {a}| = {b}", "x ± {a} = {b}")
    :root_of_negative => ("(x + {a})^2 = -{b}", "x + {a} = ±sqrt({b})")
    :split_product => ("(x - {a})(x + {b}) {r} {c}", "x - {a} {r} {c} or x + {b} {r} {c}")
    :divided_by_zero => ("x^2 - {a}x = {b}x", "x - {a} = {b}")
    :multiplied_by_zero => ("x + {a} = {b}", "x^2 + {a}x = {b}x")
    :scaled_by_any_sign => ("{a}/(x - {b}) {d} {c}", "{a} {d} {c}x - {b * c}")
    :squared_both_sides => ("x - {a} {r} {b}", "x^2 - {2 * a}x + {a * a} {r} {b * b}")
    :solved_reversed => ("(x + {a})(x - {b}) > 0", "-{a} < x < {b}")
    :rounded => ("11x = {a}", "x = 0.{a * 1000 / 11}")
    :misread_factors => ("(x - {a})(x + {a + b}) = 0", "x = -{a}, {a + b}")
    :left_out_solution => ("x^2 - {2 * a + b}x + {a * (a + b)} = 0", "x = {a}")
    :formula_sign_of_b => ("{a}x^2 + {b}x - {c} = 0", "x = ({b} ± {root})/{2 * a}")
    :formula_sign_of_4ac => ("{a}x^2 + {b}x + {c} = 0", "x = (-{b} ± {root})/{2 * a}")
    :formula_denominator => ("{a}x^2 + {b}x - {c} = 0", "x = (-{b} ± {root})/2")
    :moved_with_its_sign => ("{a}x + {b} {r} {c}", "{a}x {r} {b + c}")
    :added_to_one_side => ("x^2 + {2 * a}x {r} {c}", "x^2 + {2 * a}x + {a * a} {r} {c}")
    :scaled_one_side => ("x/{a} + {b} {r} {c}", "x + {a * b} {r} {c}")
    :missed_a_term => ("x/{a} + {b} {r} {c}", "x + {b} {r} {a * c}")
    :scaled_opposite_ways => ("{a}x {r} {b}", "x {r} {a * b}")
    :divided_upside_down => ("{a}x = {b}", "x = {a}/{b}")
    :subtracted_coefficient => ("{a}x = {b}", "x = {b - a}")
  }
}

test "each slip is named when it's made" {
  draw = Draw { a: 3, b: 5, c: 7, relation: :equal, direction: :less }
  for kind in Slip.all {
    (before, after) = made(kind, draw)
    expect likely_slip(read(before), read(after))?.slip == kind
  }
}

// Changes the right side of each comparison, and the left side too if `is_both`.
fn changed(line: Statement, is_both: Bool, by: Expr) -> Statement {
  match line {
    :compare(each) => algebra.compare(
      if is_both { :sum([each.left, by]) } else { each.left },
      each.relation,
      :sum([each.right, by]),
    )
    :all(parts) => :all(parts.map(part => changed(part, is_both, by)))
    :any(parts) => :any(parts.map(part => changed(part, is_both, by)))
  }
}

test "a slip that's made on a drawn line is found, but not in a line that's only close" (
  kind: Slip,
  draw: Draw,
) {
  typed = made(kind, draw)
  (before, after) = (read(typed.0), read(typed.1))
  found = likely_slip(before, after) else panic("no slip leads from {typed.0} to {typed.1}")
  expect samples.look_alike(found.line, after)

  // With some numbers, a slip that's earlier in the table gives the same line.
  expect Int(found.slip) <= Int(kind)

  // The first of these has other solutions. The second has the same ones, but isn't the same line.
  for is_both in [false, true] {
    close = changed(after, is_both, :quotient(:literal(ratio.of(1)), :literal(ratio.of(101))))
    if likely_slip(before, close) is some(other) {
      expect samples.look_alike(other.line, close) and not samples.look_alike(other.line, after)
    }
  }
}

test "a slip that's replayed on any line is found again from what the student would type" (
  sample: QuickLine,
  choice: u16,
) {
  before = sample.statement()
  options = proposals(before, :all([]))
  chosen = options[Int(choice) % options.size]

  // Equations that are joined by `and` are read as cases, and a line with a radical isn't checked.
  if chosen.line is :all(_) and sample.relation is :equal { return }
  after = read(writing.statement(chosen.line, "x"))
  _ = solver.solve(after) catch solver.HasRadical(_) { return }

  found = likely_slip(before, after) else panic("{chosen.slip.name} wasn't found")
  expect samples.look_alike(found.line, after)
  expect Int(found.slip) <= Int(chosen.slip)
}

test "a slip that wasn't made isn't named" {
  expect slip("x(x - 2)^2/(x - 2)^2 > 0", "x > 0") == "none"
  expect slip("x(x - 1)/x != 0", "x - 1 != 0") == "none"
  expect slip("2x(x - 1)/(x - 1) = 2", "x = 1") == "none"
  expect slip("x^2(x^2 + 1)/x = 0", "x = 0") == "none"
  expect slip("((x - 2)^2)(x - 2)/(x - 2) = 0", "x - 2 = 0") == "none"
  expect slip("no solution", "all real numbers") == "none"
}

// A left side, the rest of its line, and a step from that line with no slip in it.
fn sound_steps(draw: Draw) -> List<(Text, Text, Text)> {
  (a, b) = (Int(draw.a), Int(draw.b))
  (r, turned) = (draw.relation.symbol, draw.relation.reversed().symbol)
  [
    ("x - {a}", "{r} 0", "x - {a} {r} 0"),
    ("x + {b}", "{r} {a + b}", "x + {b} {r} {a + b}"),
    ("{a}x", "{r} {a * a}", "x {r} {a}"),
    ("{b}x", "{r} {b}", "x {r} 1"),
    ("{b}x - {a * b}", "{r} 0", "x - {a} {r} 0"),
    ("{a} - x", "{r} 0", "x - {a} {turned} 0"),
    ("x/{b}", "{r} {a}/{b}", "x {r} {a}"),
    ("(x - {a})(x^2 + {b})", "{r} 0", "x - {a} {r} 0"),
    ("x - {a}", "{r} 0", "(x - {a})(x^2 + {b}) {r} 0"),
    ("x^2 - {a * a}", "= 0", "x = ±{a}"),
    ("x^2", "= {a * a}", "x = ±{a}"),
    ("(x - {a})^2", "= 0", "x - {a} = 0"),
  ]
}

test "no slip is named when a canceled factor is all that lets a value in" (
  draw: Draw,
  choice: u8,
) {
  options = sound_steps(draw)
  (left, rest, typed) = options[Int(choice) % options.size]
  for zero in [0, 1, Int(draw.a), 10] {
    if not read(typed).is_true_for(number.of(zero)) { continue }
    before = "({left})(x - {zero})/(x - {zero}) {rest}"
    expect (before, typed, slip(before, typed)) == (before, typed, "none")
  }
}

test "`and` and `or` are only said to be mixed up in a line that has cases" {
  lines = ["no solution", "all real numbers", "x > 1", "x > 1 or x < 0", "x > 1 and x < 0"]
  for before in lines {
    for after in lines {
      if slip(before, after).starts_with("and_for_or") {
        expect before.contains(" or ") or before.contains(" and ")
      }
    }
  }
}
