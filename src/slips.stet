// Looks for the slip behind a wrong step.
//
// The modules in slips/ only propose. A slip is named here, and only if its replay is the student's
// line.
import ./algebra { Statement }
import ./replay { Replay }
import ./slips/answers
import ./slips/both_sides
import ./slips/cases
import ./slips/moving
import ./slips/one_side
import ./solver

pub fn likely_slip(before: Statement, after: Statement) -> Replay? {
  claim if result is some(named) { replay.is_same_line(named.line, after) }

  // From x + 3 = 0 to x = 3, it's likelier that the 3 was moved than the x, which gives 3 = x.
  ranked = proposals(before, after).sorted_by(each => {
    (Int(each.slip), (numbers_on_left(each.line) - numbers_on_left(after)).abs())
  })

  for proposal in take ranked {
    if replay.is_same_line(proposal.line, after) { return proposal }
  }

  none
}

fn numbers_on_left(line: Statement) -> Int {
  line.comparisons().count(each => each.left.is_constant())
}

fn proposals(before: Statement, after: Statement) -> List<Replay> {
  :compare(line) = before else return case_by_case(before, after)
  one_side.replays(line)
    + one_side.additions(line, after)
    + moving.replays(line)
    + answers.replays(line)
    + cases.replays(line)
    + both_sides.replays(line, after)
}

// Follows each part of an `and` or an `or` to the student's line. A part may take a right step,
// which the replay takes too, while the others all make the same slip or are left out.
fn case_by_case(before: Statement, after: Statement) -> List<Replay> {
  var unexplained = after.parts(), right = List<Statement>(), changed = List<Statement>()
  for part in before.parts() {
    if unexplained.find_where(written => has_same_solutions(part, written)) is some(at) {
      right.push(unexplained.remove(at))
    } else {
      changed.push(copy part)
    }
  }

  is_and = before is :all(_)
  if changed.is_empty() {
    if right.is_empty() { return [] }
    return [Replay { slip: :and_for_or, line: joined(right, not is_and) }]
  }

  if unexplained.is_empty() {
    return if right.is_empty() {
      []
    } else {
      [Replay { slip: :dropped_case, line: joined(right, is_and) }]
    }
  }

  options = changed.map(part => unexplained.filter_map(written => likely_slip(part, written)))
  options[0].filter_map(first => {
    var lines = right + [first.line]
    for others in options[1..] {
      alike = others.filter(each => each.slip == first.slip)
      lines.push((try alike.min_by(each => each.subject != first.subject)).line)
    }

    Replay { ..first, line: joined(lines, is_and) }
  })
}

fn joined(take parts: List<Statement>, is_and: Bool) -> Statement {
  if is_and { algebra.all_of(parts) } else { algebra.any_of(parts) }
}

fn has_same_solutions(a: Statement, b: Statement) -> Bool {
  solver.solve(a).equals(solver.solve(b)) catch solver.HasRadical(_) { false }
}
