import ./samples { Line, read }
import ./solver
import ./writing

// The slip's name, its subject and the replayed line.
fn slip(before: Str, after: Str) -> Text {
  found = likely_slip(read(before), read(after)) else return "none"
  subject = if found.subject is some(expr) { " {writing.expr(expr, "x")}" } else { "" }
  "{found.slip.name}{subject}: {writing.statement(found.line, "x")}"
}

test "signs and terms that are copied wrongly" {
  expect slip("5 - 2x = 9", "5 + 2x = 9") == "dropped_sign -2x: 5 + 2x = 9"
  expect slip("2x = 3 - 7", "2x = 10") == "dropped_sign -7: 2x = 3 + 7"
  expect slip("x = 2", "x = -2") == "changed_sign 2: x = -2"
  expect slip("x^2 + 6x = 7", "x^2 + 6x + 9 = 7") == "added_to_one_side 9: x^2 + 6x + 9 = 7"
  expect slip("2x + 3 < 7", "2x < 7") == "dropped_term 3: 2x < 7"
}

test "terms that cross without changing sign" {
  expect slip("2x + 3 = 7", "2x = 10") == "moved_with_its_sign 3: 2x = 7 + 3"
  expect slip("x + 3 = 0", "x = 3") == "moved_with_its_sign 3: x = 3"
  expect slip("5x + 3 = 2x + 9", "7x = 6") == "moved_with_its_sign 2x: 5x + 2x = 9 - 3"
  expect slip("x^2 = 5x - 6", "x^2 + 5x - 6 = 0") == "moved_with_its_sign 5x - 6: x^2 + 5x - 6 = 0"
}

test "brackets that are opened wrongly" {
  expect slip("3(x + 2) = 12", "3x + 2 = 12") == "multiplied_first_term 3(x + 2): 3x + 2 = 12"
  expect slip("7 - 3(x + 2) = 0", "9 - 3x = 0")
    == "multiplied_first_term -3(x + 2): 7 + (-3x + 2) = 0"
  expect slip("5 - (x - 2) = 1", "3 - x = 1") == "minus_on_first_term -(x - 2): 5 + (-x - 2) = 1"
  expect slip("-2(x - 4) > 6", "-2x - 8 > 6") == "minus_on_first_term -2(x - 4): 2(-x - 4) > 6"
  expect slip("x - (x + 4)/2 = 1", "x/2 + 2 = 1").starts_with("minus_on_first_term -(x + 4)/2:")
  expect slip("(x + 3)^2 = 25", "x^2 + 9 = 25") == "squared_each_term (x + 3)^2: x^2 + 3^2 = 25"
  expect slip("(x - 3)^2 = 25", "x^2 - 9 = 25") == "squared_each_term (x - 3)^2: x^2 - 3^2 = 25"
  expect slip("(x + 1)(x - 3) = 5", "x^2 - 3 = 5")
    == "missed_cross_terms (x + 1)(x - 3): x * x - 1 * 3 = 5"
}

test "fractions that are simplified wrongly" {
  expect slip("(2x + 6)/2 = 5", "x + 6 = 5") == "divided_top_term (2x + 6)/2: 2x/2 + 6 = 5"
  expect slip("x/2 + x/3 = 10", "2x/5 = 10") == "added_denominators x/2 + x/3: (x + x)/(2 + 3) = 10"
}

test "inequalities that point the wrong way" {
  expect slip("-2x < 6", "x < -3") == "not_reversed -2: x < -3"
  expect slip("4 - x/3 >= 2", "x - 12 >= -6") == "not_reversed -3: x - 12 >= -6"
  expect slip("2x < -6", "x > -3") == "needlessly_reversed 2: x > -3"
  expect slip("(x - 3)(x + 3) > 0", "-3 < x < 3") == "solved_reversed: -3 < x < 3"
  expect slip("3 - 2x <= 7", "x <= -2") == "solved_reversed: x <= -2"
  expect slip("3 < x", "x < 3") == "turned_round: 3 > x"
  expect slip("2x <= 6", "x < 3") == "changed_strictness 2: x < 3"
}

test "multiplying or dividing by what may be zero or negative" {
  expect slip("x^2 = 3x", "x = 3") == "divided_by_zero x: x = 3"
  expect slip("x^2 = 3x", "x^2/x = 3x/x") == "divided_by_zero x: x^2/x = 3x/x"
  expect slip("2(x - 1) = 3(x - 1)", "2 = 3") == "divided_by_zero x - 1: 2 = 3"
  expect slip("x(x - 3) = 0", "x - 3 = 0") == "divided_by_zero x: x - 3 = 0"
  expect slip("0x = 0", "x = 0/0") == "divided_by_zero 0: x = 0/0"
  expect slip("x = 2", "x^2 = 2x") == "multiplied_by_zero x: x^2 = 2x"
  expect slip("1/(x - 1) < 2", "1 < 2(x - 1)") == "scaled_by_any_sign x - 1: 1 < 2x - 2"
  expect slip("x - 1 = 2", "(x - 1)^2 = 4") == "squared_both_sides: (x - 1)^2 = 2^2"
}

test "multiplying or dividing only part of a line" {
  expect slip("-2x = 6", "x = 3") == "scaled_without_sign -2: x = 3"
  expect slip("x/2 + x/3 = 5", "3x + 2x = 5") == "scaled_one_side 6: 5x = 5"
  expect slip("x/2 + 3 = 5", "x + 3 = 10") == "missed_a_term 2: x + 3 = 10"
  expect slip("2|x| + 4 = 10", "|x| + 4 = 5").starts_with("missed_a_term 2:")
  expect slip("6/x + 1 = 3", "6 + 1 = 3x") == "missed_a_term x: 6 + 1 = 3x"
  expect slip("2x = 6", "x = 12") == "scaled_opposite_ways 2: x = 12"
  expect slip("2x = 6", "x = 1/3") == "divided_upside_down 2: x = 2/6"
  expect slip("2x = 6", "x = 4") == "subtracted_coefficient 2: x = 6 - 2"
}

test "a slip's wording says which way the line was scaled" {
  expect likely_slip(read("-2x < 6"), read("x < -3"))?.wording("x")
    == "divided by -2, which is negative, without reversing the inequality"
  expect likely_slip(read("x/2 + 3 = 5"), read("x + 3 = 10"))?.wording("x")
    == "multiplied by 2, but missed a term"
}

test "absolute values that are split wrongly" {
  expect slip("|x - 1| = 3", "x - 1 = 3") == "dropped_bars |x - 1|: x - 1 = 3"
  expect slip("|x| > 3", "x > 3 or x > -3") == "negative_case_not_reversed: x > 3 or x > -3"
  expect slip("|x| < 3", "x < 3 or x > -3") == "and_for_or: x < 3 or x > -3"
  expect slip("|x| > 3", "-3 > x > 3") == "and_for_or: x > 3 and x < -3"
  expect slip("|x - 3| = 5", "x ± 3 = 5") == "negated_part_of_bars |x - 3|: x - 3 = 5 or x + 3 = 5"
  expect slip("|x| = -3", "x = ±3") == "ignored_negative_side: x = -3 or x = 3"
  expect slip("2x = |x - 1|", "x - 1 = ±2x") == "ignored_negative_side: x - 1 = 2x or x - 1 = -2x"
  expect slip("|x| = 2x + 1", "x = 2x + 1 or x = -2x + 1")
    .starts_with("minus_on_first_term -(2x + 1):")
}

test "square roots and products that are split wrongly" {
  expect slip("(x - 1)^2 = 8", "x - 1 = sqrt(8)") == "only_positive_case: x - 1 = 2sqrt(2)"
  expect slip("4x^2 < 9", "2x < 3") == "only_positive_case: 2x < 3"
  expect slip("x^2 > 9", "x > ±3") == "negative_case_not_reversed: x > 3 or x > -3"
  expect slip("x^2 = -4", "x = ±2") == "root_of_negative: x = 2 or x = -2"
  expect slip("x(x - 1) = 6", "x = 6 or x - 1 = 6") == "split_product: x = 6 or x - 1 = 6"
}

test "the quadratic formula" {
  line = "2x^2 - 3x - 1 = 0"
  expect slip(line, "x = (-3 ± sqrt(9 + 8))/4")
    == "formula_sign_of_b: x = (-3 + sqrt(17))/4 or x = (-3 - sqrt(17))/4"
  expect slip(line, "x = (3 ± sqrt(9 - 8))/4") == "formula_sign_of_4ac: x = 1 or x = 1/2"
  expect slip(line, "x = (3 ± sqrt(17))/2").starts_with("formula_denominator:")
}

test "answers that are misread, left out or rounded" {
  expect slip("(x - 2)(x + 3) = 0", "x = -2, 3") == "misread_factors: x = 3 or x = -2"
  expect slip("(x - 2)(x + 3) = 0", "x = 2, 3") == "misread_factors: x = 3 or x = 2"
  expect slip("(x - 1)^2 = 9", "x = 4") == "left_out_solution -2: x = 4"
  expect slip("3x = 2", "x = 0.67") == "rounded: x = 0.67"
  expect slip("3x = 2", "x = 0.666") == "rounded: x = 0.666"
  expect slip("x^2 = 2", "x = ±1.414") == "rounded: x = -1.414 or x = 1.414"
  expect slip("3x = 2", "x = 0.68") == "none"
}

test "lines with several cases or conditions" {
  expect slip("x - 2 = 0 or x + 3 = 0", "x = 2 or x = 3") == "moved_with_its_sign 3: x = 2 or x = 3"
  expect slip("x - 1 = ±3", "x = 2, -4") == "moved_with_its_sign -1: x = 3 - 1 or x = -3 - 1"
  expect slip("-4 < -2x < 6", "2 < x < -3") == "not_reversed -2: 2 < x < -3"
  expect slip("-1 < 2x + 3 < 7", "-1 < 2x < 4").starts_with("dropped_term 3:")
  expect slip("x = 0 or x^2 = 4", "x = 0 or x = 2") == "only_positive_case: x = 0 or x = 2"
  expect slip("2x = ±4", "x = 2") == "dropped_case: x = 2"
  expect slip("2x < -2 or x > 3", "x < -1 and x > 3") == "and_for_or: x < -1 and x > 3"
  expect slip("x = 1 or x = 2", each("x = 1 or x = 7", "x = 1, 2, 3", "no solution")) == "none"
  expect slip(each("no solution", "all real numbers"), "x = 1") == "none"
}

test "no slip is named unless it gives the student's line" {
  expect slip("2x + 3 = 7", "2x = 5") == "none"

  // Moving the 3 with its sign has this solution, but it gives 2x = 10.
  expect slip("2x + 3 = 7", "x = 5") == "none"
}

test "a named slip has the solutions of the student's line" (before: Line, after: Line) {
  found = likely_slip(before.statement(), after.statement()) else return
  expect solver.solve(found.line).equals(solver.solve(after.statement()))
}
