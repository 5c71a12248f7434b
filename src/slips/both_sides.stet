// Slips in multiplying, dividing or squaring both sides of a line.
import ../algebra { Comparison, Expr, Relation, Statement }
import ../number { Number }
import ../ratio
import ../replay { Replay, Slip }
import ../solver

// What a line is multiplied or divided by.
data Factor { by: Expr, is_division: Bool }

// A student divides by 2, and doesn't multiply by 1/2.
fn constant_factor(value: Number) -> Factor {
  is_division = value.abs().compare(number.of(1)) < 0
  Factor { by: algebra.of_number(if is_division { value.inverse() } else { value }), is_division }
}

fn Factor.written_on(self, expr: Expr) -> Expr {
  if @is_division { :quotient(expr, @by) } else { :product(@by, expr) }
}

// Multiplies or divides, and then simplifies and cancels if it can.
fn Factor.applied_to(self, expr: Expr) -> Expr {
  written = @written_on(expr)
  value = solver.as_fraction(written) else return written
  top = algebra.of_polynomial(value.top)
  tidied: Expr = if value.bottom.degree() == 0 {
    top
  } else {
    :quotient(top, algebra.of_polynomial(value.bottom))
  }

  if @loses_denominator(expr, tidied) { written } else { tidied }
}

// Multiplying clears a denominator only where the factor is zero. To lose any other would be a
// second slip, hidden in the replay of the first.
fn Factor.loses_denominator(self, expr: Expr, tidied: Expr) -> Bool {
  {
    let_in = solver.domain(tidied).without(solver.domain(expr))
    if let_in.is_empty() { return false }
    @is_division or not let_in.without(solver.solve(@against_zero(:equal))).is_empty()
  } catch solver.HasRadical(_) {
    panic("what was simplified has no unknown under a root")
  }
}

fn Factor.against_zero(self, relation: Relation) -> Statement {
  algebra.compare(@by, relation, :literal(ratio.of(0)))
}

fn Factor.replay(
  self,
  slip: Slip,
  take left: Expr,
  relation: Relation,
  take right: Expr,
) -> Replay {
  Replay {
    slip,
    subject: @by,
    is_division: @is_division,
    line: algebra.compare(left, relation, right),
  }
}

pub fn replays(line: Comparison, student: Statement) -> List<Replay> {
  var found = List<Replay>()
  for factor in evident_factors(line, student) {
    found.append(
      if factor.by.is_constant() { by_number(line, factor) } else { by_unknown(line, factor) }
    )
  }

  for each in [copy line, line.mirrored()] {
    for factor in own_factors(each) { found.append(in_part(each, factor)) }
    found.append(with_coefficient(each))
  }

  squared = algebra.compare(:power(line.left, 2), line.relation, :power(line.right, 2))
  found.push(Replay { slip: :squared_both_sides, line: squared })
  turned = algebra.compare(line.left, line.relation.reversed(), line.right)
  found.push(Replay { slip: :turned_round, line: turned })
  found
}

// The factors that take a side of the line to a side of the student's, or that they divided by.
fn evident_factors(line: Comparison, student: Statement) -> List<Factor> {
  :compare(written) = student else return []
  var found = List<Factor>()
  for before in [line.left, line.right] {
    for after in [copy written.left, copy written.right] {
      if factor_between(before, after) is some(factor) { found.push_unique(factor) }
    }
  }

  for by in student.denominators() { found.push_unique(Factor { by, is_division: true }) }
  found
}

fn factor_between(before: Expr, after: Expr) -> Factor? {
  value = try solver.as_fraction(:quotient(after, before))
  match (value.top.degree(), value.bottom.degree()) {
    (0, 0) => constant_factor(value.top.leading())
    (1.., 0) => Factor { by: algebra.of_polynomial(value.top), is_division: false }
    (0, 1..) => Factor {
      by: algebra.of_polynomial(value.bottom.scale(value.top.leading().inverse())),
      is_division: true,
    }
    else => none
  }
}

fn by_number(line: Comparison, factor: Factor) -> List<Replay> {
  sign = factor.by.value(number.of(0))?.sign() else return []
  if sign == 0 { return by_unknown(line, factor) }
  (left, right) = (factor.applied_to(line.left), factor.applied_to(line.right))
  proper = if sign < 0 { line.relation.reversed() } else { line.relation }
  unsigned = factor.applied_to(line.right.negated())
  [
    factor.replay(
      if sign < 0 { :not_reversed } else { :needlessly_reversed },
      left,
      proper.reversed(),
      right,
    ),
    factor.replay(:changed_strictness, left, proper.with_other_strictness(), right),
    factor.replay(:scaled_without_sign, left, proper, unsigned),
    factor.replay(:scaled_without_sign, left, line.relation, unsigned),
  ]
}

// The student may have canceled on either side, on both or on neither.
fn by_unknown(line: Comparison, factor: Factor) -> List<Replay> {
  if not is_unsafe(factor, line.relation) { return [] }
  slip: Slip = if line.relation.has_direction() {
    :scaled_by_any_sign
  } else if factor.is_division {
    :divided_by_zero
  } else {
    :multiplied_by_zero
  }

  var lefts: List<Expr> = [factor.applied_to(line.left), factor.written_on(line.left)]
  if factor.is_division and line.left == :product(factor.by, :unknown) { lefts.insert(0, :unknown) }
  rights = [factor.applied_to(line.right), factor.written_on(line.right)]
  lefts.flat_map(left => rights.map(right => factor.replay(slip, left, line.relation, right)))
}

// Whether it can be zero, or for an inequality, negative.
fn is_unsafe(factor: Factor, relation: Relation) -> Bool {
  harm: Relation = if relation.has_direction() { :at_most } else { :equal }
  values = solver.solve(factor.against_zero(harm)) catch solver.HasRadical(_) { return false }
  not values.is_empty()
}

// The factors that the left side invites, to clear a coefficient or the denominators. These can't
// come from the student's line, since some factor turns any number into any other.
fn own_factors(line: Comparison) -> List<Factor> {
  var found = List<Factor>(), common = ratio.of(1)
  for term in line.left.terms() {
    if not term.is_constant() and coefficient(term) is some(value) {
      found.push_unique(constant_factor(value.inverse()))
    }
  }

  for by in Statement.compare(line).denominators() {
    found.push_unique(Factor { by, is_division: false })
    if by is :literal(size) and size.sign() > 0 {
      common = common.mul(ratio.whole(common.mul(size.inverse()).bottom))
    }
  }

  found.push_unique(constant_factor(:rational(common)))
  found
}

// The number that a term's unknown part is multiplied by, unless that's zero or undefined.
fn coefficient(term: Expr) -> Number? {
  if term.is_constant() {
    value = try term.value(number.of(0))
    return if value.is_zero() { none } else { value }
  }

  match term {
    :negative(size) => (try coefficient(size)).neg()
    :product(a, b) => (try coefficient(a)).mul(try coefficient(b))
    :quotient(top, bottom) => (try coefficient(top)).div(try coefficient(bottom))
    else => number.of(1)
  }
}

fn in_part(line: Comparison, factor: Factor) -> List<Replay> {
  (left, right) = (factor.applied_to(line.left), factor.applied_to(line.right))
  is_negative = factor.by.is_constant() and factor.by.value(number.of(0))?.sign() == -1
  relation = if is_negative { line.relation.reversed() } else { line.relation }
  opposite = Factor { ..factor, is_division: not factor.is_division }
  var found: List<Replay> = [
    factor.replay(:scaled_one_side, left, relation, line.right),
    factor.replay(:scaled_opposite_ways, left, relation, opposite.applied_to(line.right)),
  ]

  terms = line.left.terms()
  if terms.size < 2 { return found }
  scaled = terms.map(term => factor.applied_to(term))
  for at, missed in terms {
    partly = Expr.sum(scaled[..at] + [missed] + scaled[at + 1..])
    found.push(factor.replay(:missed_a_term, partly, relation, right))
  }

  found
}

// The ways to get the last step of 2x = 6 wrong that aren't a scaling.
fn with_coefficient(line: Comparison) -> List<Replay> {
  left = solver.as_polynomial(line.left) else return []
  if left.degree() != 1 or not left.coefficient(0).is_zero() or left.leading() == number.of(1) {
    return []
  }

  factor = Factor { by: algebra.of_number(left.leading()), is_division: true }
  [
    factor.replay(:divided_upside_down, :unknown, line.relation, :quotient(factor.by, line.right)),
    factor.replay(:subtracted_coefficient, :unknown, line.relation, :sum([
      line.right,
      factor.by.negated(),
    ])),
  ]
}
