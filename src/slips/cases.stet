// Slips in splitting a line into cases: absolute values, square roots and products.
import ../algebra { Comparison, Expr, Relation, Statement }
import ../replay { Replay, Slip }
import ../solver

pub fn replays(line: Comparison) -> List<Replay> {
  var found = List<Replay>()
  for each in [copy line, line.mirrored()] {
    found.append(of_bars(each))
    found.append(of_square(each))
    found.append(of_product(each))
  }

  found
}

fn of_bars(line: Comparison) -> List<Replay> {
  :absolute(inner) = line.left else return []
  plain = Comparison { ..line, left: inner }
  var found = miscounted(plain)

  // This is the proper split, which goes wrong only where the other side is negative.
  found.push(split(:ignored_negative_side, plain, opposite_case(plain), needs_both(line.relation)))
  if inner is :sum([first, second]) {
    for left in [Expr.sum([first, second.negated()]), Expr.sum([first.negated(), second])] {
      replay =
        split(:negated_part_of_bars, plain, Comparison { ..plain, left }, needs_both(line.relation))
      found.push(Replay { ..replay, subject: copy line.left })
    }
  }

  if line.right is :sum(terms) {
    partly = Comparison { ..opposite_case(plain), right: :sum([terms[0].negated()] + terms[1..]) }
    replay = split(:minus_on_first_term, plain, partly, needs_both(line.relation))
    found.push(Replay { ..replay, subject: :negative(line.right) })
  }

  found
}

fn of_square(line: Comparison) -> List<Replay> {
  if line.left.is_constant() { return [] }
  left = root_of(line.left) else return []
  if root_of(line.right) is some(right) { return miscounted(Comparison { ..line, left, right }) }
  right = root_of(:negative(line.right)) else return []
  plain = Comparison { ..line, left, right }
  [
    Replay { slip: :root_of_negative, line: :compare(plain) },
    split(:root_of_negative, plain, opposite_case(plain), needs_both(line.relation)),
  ]
}

// The square root as a student would write it, with no bars.
fn root_of(expr: Expr) -> Expr? {
  if expr is :power(base, 2) and not base.is_constant() { return base }
  algebra.of_polynomial(try (try solver.as_polynomial(expr)).sqrt())
}

// The wrong ways to split |a| < b or a^2 < b^2, where `plain` is a < b, and likewise for = or >.
fn miscounted(plain: Comparison) -> List<Replay> {
  unreversed = Comparison { ..plain, right: plain.right.negated() }
  var found: List<Replay> = [Replay { slip: :only_positive_case, line: :compare(plain) }]
  if plain.relation.has_direction() {
    found.push(split(:negative_case_not_reversed, plain, unreversed, true))
    found.push(split(:negative_case_not_reversed, plain, unreversed, false))
    found.push(split(:and_for_or, plain, opposite_case(plain), not needs_both(plain.relation)))
  }

  found
}

fn opposite_case(plain: Comparison) -> Comparison {
  Comparison { left: plain.left, relation: plain.relation.reversed(), right: plain.right.negated() }
}

// |a| < b and |a| != b need both cases to hold. For = and >, one is enough.
fn needs_both(relation: Relation) -> Bool { relation.if_less }

fn split(slip: Slip, first: Comparison, second: Comparison, is_both: Bool) -> Replay {
  parts: List<Statement> = [:compare(first), :compare(second)]
  Replay { slip, line: if is_both { :all(parts) } else { :any(parts) } }
}

// Treats (x - 1)(x - 2) = 6 or (x - 1)(x - 2) > 0 as if it were (x - 1)(x - 2) = 0.
fn of_product(line: Comparison) -> List<Replay> {
  parts = factors(line.left).map(factor => Statement.compare(Comparison { ..line, left: factor }))
  if parts.size < 2 { return [] }
  [
    Replay { slip: :split_product, line: :any(parts) },
    Replay { slip: :split_product, line: :all(parts) },
  ]
}

// The factors that have the unknown in them.
pub fn factors(expr: Expr) -> List<Expr> {
  if expr is :product(a, b) { return factors(a) + factors(b) }
  if expr is :negative(size) { return factors(size) }
  if expr.is_constant() { [] } else { [copy expr] }
}
