// Slips in moving terms from one side to the other.
import ../algebra { Comparison, Expr }
import ../replay { Replay }

data Term { expr: Expr, is_on_left: Bool }

// Where a student may be gathering the terms.
type Goal = in_place | unknowns_left | unknowns_right | all_left | all_right

fn Goal.moves(self, term: Term) -> Bool {
  wants_left = match self {
    :in_place => term.is_on_left
    :unknowns_left => not term.expr.is_constant()
    :unknowns_right => term.expr.is_constant()
    :all_left => true
    :all_right => false
  }

  wants_left != term.is_on_left
}

pub fn replays(line: Comparison) -> List<Replay> {
  terms = line.left.terms().map(expr => Term { expr, is_on_left: true })
    + line.right.terms().map(expr => Term { expr, is_on_left: false })

  positions = List.filled_by(terms.size, at => at)
  var found = List<Replay>()
  for goal in Goal.all {
    for at in positions { found.push(moved(line, terms, goal, [at])) }
    crossing = positions.filter(at => goal.moves(terms[at]))
    if crossing.size > 1 { found.push(moved(line, terms, goal, crossing)) }
  }

  found
}

// The terms at `careless` cross with their signs, and the others move properly toward the goal.
fn moved(line: Comparison, terms: [Term], goal: Goal, careless: [Int]) -> Replay {
  var left = List<Expr>(), right = List<Expr>(), subject = List<Expr>()
  var to_left = List<Expr>(), to_right = List<Expr>()
  for at, term in terms {
    is_careless = careless.has(at)
    if is_careless { subject.push(copy term.expr) }
    if is_careless or goal.moves(term) {
      edit arrivals = if term.is_on_left { to_right } else { to_left }
      arrivals.push(if is_careless { copy term.expr } else { term.expr.negated() })
    } else {
      edit side = if term.is_on_left { left } else { right }
      side.push(copy term.expr)
    }
  }

  Replay {
    slip: :moved_with_its_sign,
    subject: algebra.sum_of(subject),
    line: algebra.compare(
      algebra.sum_of(left + to_left),
      line.relation,
      algebra.sum_of(right + to_right),
    ),
  }
}
