// The familiar slips, and the test that a replayed one gives the student's line.
import ./algebra { Comparison, Expr, Statement }
import ./number
import ./solver

// If several slips give the same line, the earliest here is named. A % stands for the subject.
pub table Slip          | wording: Str {
  minus_on_first_term   | "applied the minus in % to the first term only"
  multiplied_first_term | "multiplied only the first term in the brackets of %"
  divided_top_term      | "divided only one term on top of %"
  squared_each_term     | "squared % term by term"
  missed_cross_terms    | "left out the middle terms when expanding %"
  added_denominators    | "added the tops and the bottoms of %"
  dropped_sign          | "dropped the minus sign of %"
  changed_sign          | "changed the sign of %"
  dropped_term          | "dropped the term % from one side"
  moved_with_its_sign   | "moved % to the other side without changing its sign"
}

// The line that a slip leads to.
pub data Replay { slip: Slip, subject: Expr? = none, line: Statement }

// Whether two lines are the same, once each side is simplified. The order of the cases doesn't
// matter, and nor does which side is written first. It isn't enough to have the same solutions.
pub fn is_same_line(a: Statement, b: Statement) -> Bool {
  if a is :compare(first) and b is :compare(second) { return is_same_comparison(first, second) }
  if (a is :all(_) and b is :any(_)) or (a is :any(_) and b is :all(_)) { return false }
  (ours, theirs) = (a.parts(), b.parts())
  ours.all(part => theirs.any(other => is_same_line(part, other)))
    and theirs.all(part => ours.any(other => is_same_line(part, other)))
}

fn is_same_comparison(a: Comparison, b: Comparison) -> Bool {
  [copy b, b.mirrored()].any(other => {
    a.relation == other.relation
      and is_same_side(a.left, other.left)
      and is_same_side(a.right, other.right)
  })
}

// Whether they're defined for the same values, and equal for all of those.
fn is_same_side(a: Expr, b: Expr) -> Bool {
  // Nearly every replay is wrong, and one value is much quicker to try than all of them.
  x = number.of(1009).div(number.of(97))
  if a.value(x) is some(first) and b.value(x) is some(second) and first.compare(second) != 0 {
    return false
  }

  {
    solver.solve(algebra.compare(a, :unequal, b)).is_empty()
      and solver.solve(algebra.compare(a, :equal, a))
        .equals(solver.solve(algebra.compare(b, :equal, b)))
  } catch solver.HasRadical(_) {
    false
  }
}
