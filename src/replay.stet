// The familiar slips, and the test that a replayed one gives the student's line.
import ./algebra { Comparison, Expr, Statement }
import ./number
import ./solver
import ./writing

// If several slips give the same line, the earliest here is named. A % stands for the subject, and
// a * for "multiplied" or "divided".
pub table Slip               | wording: Str {
  minus_on_first_term        | "applied the minus in % to the first term only"
  multiplied_first_term      | "multiplied only the first term in the brackets of %"
  divided_top_term           | "divided only one term on top of %"
  squared_each_term          | "squared % term by term"
  missed_cross_terms         | "left out the middle terms when expanding %"
  added_denominators         | "added the tops and the bottoms of %"
  dropped_bars               | "removed the bars or the root from %, though what's inside can be negative"
  dropped_sign               | "dropped the minus sign of %"
  changed_sign               | "changed the sign of %"
  dropped_term               | "dropped the term % from one side"
  not_reversed               | "* by %, which is negative, without reversing the inequality"
  turned_round               | "turned the inequality round"
  needlessly_reversed        | "reversed the inequality, but * by %, which is positive"
  changed_strictness         | "changed whether the end point is included"
  scaled_without_sign        | "* by %, and dropped a sign"
  only_positive_case         | "kept the positive case, and forgot the negative one"
  negative_case_not_reversed | "didn't reverse the inequality for the negative case"
  dropped_case               | "left out one of the cases or conditions"
  and_for_or                 | "mixed up `and` with `or`"
  ignored_negative_side      | "split an absolute value, though the other side can be negative"
  negated_part_of_bars       | "changed only some of the signs inside % for the negative case"
  root_of_negative           | "took the square root of a negative, as if it were positive"
  split_product              | "split a product into its factors, which only works for = 0"
  divided_by_zero            | "divided by %, which can be zero"
  multiplied_by_zero         | "multiplied by %, which can be zero"
  scaled_by_any_sign         | "* an inequality by %, which isn't always positive"
  squared_both_sides         | "squared both sides, which loses their signs"
  solved_reversed            | "solved it as if the inequality pointed the other way"
  rounded                    | "rounded an exact answer"
  misread_factors            | "read a root off its factor with the wrong sign"
  left_out_solution          | "solved it, but left out the solution %"
  formula_sign_of_b          | "used b for -b in the quadratic formula"
  formula_sign_of_4ac        | "got the sign of 4ac wrong in the quadratic formula"
  formula_denominator        | "didn't divide by 2a in the quadratic formula"
  moved_with_its_sign        | "moved % to the other side without changing its sign"
  added_to_one_side          | "added % to one side only"
  scaled_one_side            | "* only one side by %"
  missed_a_term              | "* by %, but missed a term"
  scaled_opposite_ways       | "* one side by %, but did the opposite to the other"
  divided_upside_down        | "divided upside down, with % on top"
  subtracted_coefficient     | "subtracted the coefficient % instead of dividing by it"
}

// The line that a slip leads to.
pub data Replay { slip: Slip, subject: Expr? = none, is_division: Bool = false, line: Statement }

pub fn Replay.wording(self, letter: Str) -> Text {
  wording = @slip.wording.replace("*", if @is_division { "divided" } else { "multiplied" })
  if @subject is some(subject) {
    wording.replace("%", writing.expr(subject, letter))
  } else {
    wording
  }
}

// Whether two lines are the same, once each side is simplified. The order of the cases doesn't
// matter, and nor does which side is written first. It isn't enough to have the same solutions.
pub fn is_same_line(a: Statement, b: Statement) -> Bool {
  if a is :compare(first) and b is :compare(second) { return is_same_comparison(first, second) }
  if (a is :all(_) and b is :any(_)) or (a is :any(_) and b is :all(_)) { return false }
  (ours, theirs) = (a.parts(), b.parts())
  ours.all(part => theirs.any(other => is_same_line(part, other)))
    and theirs.all(part => ours.any(other => is_same_line(part, other)))
}

fn is_same_comparison(a: Comparison, b: Comparison) -> Bool {
  [copy b, b.mirrored()].any(other => {
    a.relation == other.relation
      and is_same_side(a.left, other.left)
      and is_same_side(a.right, other.right)
  })
}

// Whether they're defined for the same values, and equal for all of those.
fn is_same_side(a: Expr, b: Expr) -> Bool {
  // Nearly every replay is wrong, and one value is much quicker to try than all of them.
  x = number.of(1009).div(number.of(97))
  if a.value(x) is some(first) and b.value(x) is some(second) and first.compare(second) != 0 {
    return false
  }

  {
    solver.solve(algebra.compare(a, :unequal, b)).is_empty()
      and solver.domain(a).equals(solver.domain(b))
  } catch solver.HasRadical(_) {
    false
  }
}
