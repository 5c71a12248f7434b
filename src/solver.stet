// Solves a line exactly.
//
// Near any one point, a line's sides are fractions of polynomials, and whether it's true turns on
// the signs of a few polynomials. So the solver tries the line at a point, notes which polynomials
// it asked about, and cuts the number line at their roots. Once no stretch between two cuts asks
// about a new one, each stretch is all true or all false.
import ./algebra { Expr, Statement }
import ./number
import ./point { Point }
import ./polynomial { Polynomial }
import ./sets { Edge, RealSet }

// The line has the square root of something with the unknown in it, and that isn't a square.
pub type HasRadical {}

// It's in lowest terms, and its bottom is monic.
pub data Fraction { top: Polynomial, bottom: Polynomial }

fn whole(take top: Polynomial) -> Fraction { Fraction { top, bottom: polynomial.one() } }

fn fraction(top: Polynomial, bottom: Polynomial) -> Fraction {
  common = bottom.gcd(top).scale(bottom.leading())
  Fraction { top: top.divide(common).quotient, bottom: bottom.divide(common).quotient }
}

fn Fraction.neg(self) -> Fraction { Fraction { top: @top.neg(), bottom: @bottom } }

fn Fraction.add(self, other: Fraction) -> Fraction {
  if @bottom.degree() == 0 and other.bottom.degree() == 0 { return whole(@top.add(other.top)) }
  fraction(@top.mul(other.bottom).add(other.top.mul(@bottom)), @bottom.mul(other.bottom))
}

fn Fraction.mul(self, other: Fraction) -> Fraction {
  if @bottom.degree() == 0 and other.bottom.degree() == 0 { return whole(@top.mul(other.top)) }
  fraction(@top.mul(other.top), @bottom.mul(other.bottom))
}

// Tries a line at one point. Every choice that depends on the point has to go through `sign_of`.
type Probe { at: Point, asked: List<Polynomial> = [] }

fn Probe.sign_of(edit self, value: Fraction) -> Int {
  for part in [value.top, value.bottom] {
    if part.degree() > 0 { @asked.push_unique(part.monic()) }
  }

  @at.sign_of(value.top) * @at.sign_of(value.bottom)
}

fn Probe.inverse(edit self, value: Fraction) -> Fraction? {
  if @sign_of(value) == 0 { none } else { fraction(value.bottom, value.top) }
}

fn Probe.absolute(edit self, take value: Fraction) -> Fraction {
  if @sign_of(value) < 0 { value.neg() } else { value }
}

// The fraction that the expression equals at the point, or none if it has no value there.
fn Probe.fraction_of(edit self, expr: Expr) -> Fraction? {
  match expr {
    :literal(value) => whole(polynomial.constant(:rational(value)))
    :unknown => whole(polynomial.unknown())
    :sum(terms) => {
      var total = whole(polynomial.of([]))
      for term in terms { total = total.add(try @fraction_of(term)) }
      total
    }
    :negative(inner) => (try @fraction_of(inner)).neg()
    :product(a, b) => (try @fraction_of(a)).mul(try @fraction_of(b))
    :quotient(top, bottom) => {
      divisor = try @fraction_of(bottom)
      (try @fraction_of(top)).mul(try @inverse(divisor))
    }
    :power(base, exponent) => {
      value = try @fraction_of(base)
      raised = Fraction {
        top: value.top.pow(exponent.abs()),
        bottom: value.bottom.pow(exponent.abs()),
      }

      if exponent < 0 { @inverse(raised) } else { raised }
    }
    :absolute(inner) => {
      value = try @fraction_of(inner)
      @absolute(value)
    }
    :square_root(inner) => {
      value = try @fraction_of(inner)
      sign = @sign_of(value)
      if sign < 0 { return none }
      if sign == 0 { return whole(polynomial.of([])) }
      top = value.top.sqrt() else fail HasRadical {}
      bottom = value.bottom.sqrt() else fail HasRadical {}
      @absolute(Fraction { top, bottom })
    }
  }
}

fn Probe.is_true(edit self, line: Statement) -> Bool {
  match line {
    :compare(comparison) => {
      left = @fraction_of(comparison.left) else return false
      right = @fraction_of(comparison.right) else return false
      comparison.relation.accepts(@sign_of(left.add(right.neg())))
    }
    :all(parts) => parts.all(part => @is_true(part))
    :any(parts) => parts.any(part => @is_true(part))
  }
}

// Tries the line at one value, without solving it.
pub fn is_true_at(line: Statement, x: Point) -> Bool {
  if x is :exact(value) { return line.is_true_for(value) }
  var probe = Probe { at: x }
  probe.is_true(line)
}

pub fn solve(line: Statement) -> RealSet {
  var probe = Probe { at: point.of(0) }, cuts = List<Point>()
  loop {
    known = probe.asked.size
    var stretches = List<Bool>()
    for above in 0..=cuts.size {
      probe.at = point.of_ratio(point.between(cuts.get(above - 1), cuts.get(above)))
      stretches.push(probe.is_true(line))
    }

    if probe.asked.size > known {
      cuts = point.in_order(cuts + probe.asked[known..].flat_map(asked => point.roots(asked)))
      continue
    }

    var edges = List<Edge>()
    for index, at in take cuts {
      probe.at = copy at
      edges.push(Edge { at, has_point: probe.is_true(line), has_above: stretches[index + 1] })
    }

    return sets.of(stretches[0], edges)
  }
}

// The values for which the expression is defined.
pub fn domain(expr: Expr) -> RealSet { solve(algebra.compare(expr, :equal, expr)) }

// The expression as one fraction, with common factors canceled. It's none if the expression is
// defined nowhere, or has the unknown inside bars or a root.
pub fn as_fraction(expr: Expr) -> Fraction? {
  if is_piecewise(expr) { return none }
  {
    var probe = Probe { at: try domain(expr).example() }
    probe.fraction_of(expr)
  } catch HasRadical(_) {
    panic("there's no unknown under a root")
  }
}

// It's none if the unknown is in a denominator, since canceling that could let in a value.
pub fn as_polynomial(expr: Expr) -> Polynomial? {
  if not expr.denominators().all(bottom => bottom.is_constant()) { return none }
  as_fraction(expr)?.top
}

fn is_piecewise(expr: Expr) -> Bool {
  if expr is :absolute(inner) | :square_root(inner) { return not inner.is_constant() }
  expr.children().any(child => is_piecewise(child))
}
