// Slips in going straight from a line to its answers.
import big { Integer }
import ../algebra { Comparison, Expr, Relation, Statement }
import ../number { Number }
import ../point { Point }
import ../ratio
import ../replay { Replay, Slip }
import ../sets { Bound, Piece }
import ../solver
import ./cases

// This is as many as a calculator shows.
const most_places = 12

pub fn replays(line: Comparison) -> List<Replay> {
  if line.relation.has_direction() {
    return if solved_reversed(line) is some(replay) { [replay] } else { [] }
  }

  if line.relation is :unequal { return [] }
  roots = listed_solutions(line) else []
  of_formula(line) + misread(line, roots) + left_out(roots) + rounded(roots)
}

// Picks the wrong side of the roots, or forgets to reverse the inequality on the way to the answer.
fn solved_reversed(line: Comparison) -> Replay? {
  reversed = algebra.compare(line.left, line.relation.reversed(), line.right)
  solutions = solver.solve(reversed) catch solver.HasRadical(_) { return none }
  var parts = List<Statement>()
  for piece in solutions.pieces() { parts.push(try statement_of(piece)) }
  Replay { slip: :solved_reversed, line: algebra.any_of(parts) }
}

fn statement_of(piece: Piece) -> Statement? {
  match piece {
    :single(x) => algebra.compare(:unknown, :equal, try expr_of(x))
    :interval(low, high) => {
      var limits = List<Statement>()
      if low is some(bound) {
        limits.push(algebra.compare(try expr_of(bound.at), below(bound), :unknown))
      }

      if high is some(bound) {
        limits.push(algebra.compare(:unknown, below(bound), try expr_of(bound.at)))
      }

      algebra.all_of(limits)
    }
  }
}

fn below(bound: Bound) -> Relation {
  if bound.is_included { :at_most } else { :less }
}

fn expr_of(x: Point) -> Expr? {
  if x is :exact(value) { algebra.of_number(value) } else { none }
}

// The solutions, if they can be listed and written with square roots.
fn listed_solutions(line: Comparison) -> List<Number>? {
  solutions = solver.solve(:compare(line)) catch solver.HasRadical(_) { return none }
  var found = List<Number>()
  for piece in solutions.pieces() {
    :single(:exact(root)) = piece else return none
    found.push(copy root)
  }

  found
}

fn answer(slip: Slip, values: [Expr]) -> Replay {
  Replay {
    slip,
    line: algebra.any_of(values.map(value => algebra.compare(:unknown, :equal, value))),
  }
}

fn exact_answer(slip: Slip, roots: [Number]) -> Replay {
  answer(slip, roots.map(root => algebra.of_number(root)))
}

fn of_formula(line: Comparison) -> List<Replay> {
  quadratic = solver.as_polynomial(:sum([line.left, :negative(line.right)])) else return []

  // Nobody uses the formula on a line that's already factored.
  if quadratic.degree() != 2 or is_factored(line) { return [] }
  (a, b, c) = (quadratic.coefficient(2), quadratic.coefficient(1), quadratic.coefficient(0))
  (two_a, four_ac) = (a.add(a), number.of(4).mul(a).mul(c))
  discriminant = b.mul(b).sub(four_ac)
  formula(:formula_sign_of_b, b, discriminant, two_a)
    + formula(:formula_sign_of_4ac, b.neg(), b.mul(b).add(four_ac), two_a)
    + formula(:formula_denominator, b.neg(), discriminant, a)
    + formula(:formula_denominator, b.neg(), discriminant, number.of(2))
}

// The roots (first ± sqrt(discriminant)) / bottom, if they're real.
fn formula(slip: Slip, first: Number, discriminant: Number, bottom: Number) -> List<Replay> {
  root = discriminant.sqrt() else return []
  [exact_answer(slip, [first.add(root).div(bottom), first.sub(root).div(bottom)])]
}

fn is_factored(line: Comparison) -> Bool {
  [copy line, line.mirrored()].any(
    each => each.right.terms().is_empty() and cases.factors(each.left).size > 1
  )
}

// Reads (x - 2)(x + 3) = 0 as x = -2 or x = 3, or gets just one of those signs wrong.
fn misread(line: Comparison, roots: [Number]) -> List<Replay> {
  if not is_factored(line) or roots.is_empty() { return [] }
  var found: List<Replay> = [exact_answer(:misread_factors, roots.map(root => root.neg()))]
  for at, root in roots {
    found.push(exact_answer(:misread_factors, roots[..at] + [root.neg()] + roots[at + 1..]))
  }

  found
}

fn left_out(roots: [Number]) -> List<Replay> {
  if roots.size < 2 { return [] }
  List.filled_by(roots.size, at => {
    Replay {
      ..exact_answer(:left_out_solution, roots[..at] + roots[at + 1..]),
      subject: algebra.of_number(roots[at]),
    }
  })
}

fn rounded(roots: [Number]) -> List<Replay> {
  if roots.is_empty() { return [] }
  var found = List<Replay>()
  for places in 1..=most_places {
    for is_cut_off in [false, true] {
      found.push(answer(:rounded, roots.map(root => decimal(root, places, is_cut_off))))
    }
  }

  found
}

fn decimal(value: Number, places: Size, is_cut_off: Bool) -> Expr {
  scale = Integer.from_int(10).pow(places)
  size = Point.exact(value.abs())
  digits = if is_cut_off { size.floor_times(scale) } else { size.round_times(scale) }
  numeral = Expr.literal(ratio.fraction(digits, scale))
  if value.sign() < 0 { :negative(numeral) } else { numeral }
}
