// Finds the answer in a line that may have working too, such as the x = 1 in "x = 1 or x + 1 = 0".
import ./algebra { Statement }
import ./kinds
import ./solver

// The part of a line that gives the unknown's values, or none if it's all working.
pub fn answer_in(line: Statement) -> Statement? {
  if kinds.is_answer(line) { line } else { Statement.all([try answering_cases(line), line]) }
}

// The cases that would be answers by themselves, each with the conditions that are put on it.
fn answering_cases(line: Statement) -> Statement? {
  if kinds.is_answer(line) { return line }
  match line {
    :compare(_) => none
    :any(cases) => any_answer(cases)
    :all(parts) => {
      // The x >= 0 in "x - 1 = 0 and x >= 0" is only a condition, and so is a restriction.
      equations = parts.filter(part => kinds.has_equation(part))
      bounds = parts.filter(part => not kinds.is_restriction(part))
      given = if equations.is_empty() {
        try every_answer(bounds)
      } else {
        try any_answer(equations)
      }

      // Another case may have kept the solver from reaching a radical in this one.
      Statement.all([given] + parts.filter(part => can_solve(part)))
    }
  }
}

fn any_answer(cases: [Statement]) -> Statement? {
  found = cases.filter_map(case => answering_cases(case))
  if found.is_empty() { none } else { algebra.any_of(found) }
}

fn every_answer(bounds: [Statement]) -> Statement? {
  found = bounds.filter_map(bound => answering_cases(bound))
  if found.is_empty() or found.size < bounds.size { none } else { algebra.all_of(found) }
}

fn can_solve(line: Statement) -> Bool {
  _ = solver.solve(line) catch solver.HasRadical(_) { return false }
  true
}
