// Looks for the slip behind a wrong step.
//
// The modules in slips/ only propose. A slip is named here, and only if its replay is the student's
// line.
import ./algebra { Statement }
import ./replay { Replay }
import ./slips/answers
import ./slips/both_sides
import ./slips/cases
import ./slips/moving
import ./slips/one_side

pub fn likely_slip(before: Statement, after: Statement) -> Replay? {
  claim if result is some(named) { replay.is_same_line(named.line, after) }

  // From x + 3 = 0 to x = 3, it's likelier that the 3 was moved than the x, which gives 3 = x.
  ranked = proposals(before, after).sorted_by(each => {
    (Int(each.slip), starts_with_number(each.line) != starts_with_number(after))
  })

  for proposal in take ranked {
    if replay.is_same_line(proposal.line, after) { return proposal }
  }

  none
}

fn starts_with_number(line: Statement) -> Bool {
  line is :compare(each) and each.left.is_constant()
}

fn proposals(before: Statement, after: Statement) -> List<Replay> {
  :compare(line) = before else return []
  one_side.replays(line)
    + moving.replays(line)
    + answers.replays(line)
    + cases.replays(line)
    + both_sides.replays(line, after)
}
