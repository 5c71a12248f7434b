// Points on the number line, and the real roots of polynomials.
//
// A correct step can raise a line's degree, as cubing both sides does, so a root of any degree has
// to be held exactly. Sturm's theorem does that without a formula for it.
import big { Integer }
import ./number { Number }
import ./polynomial { Polynomial }
import ./ratio { Ratio }

pub type Point = exact(Number) | root(Root)

// The polynomial's only root from low to high. It isn't repeated, and isn't at either end.
pub type Root { pub readonly polynomial: Polynomial, low: Number, high: Number }

pub fn of(n: Int) -> Point { :exact(number.of(n)) }

pub fn of_ratio(take value: Ratio) -> Point { :exact(:rational(value)) }

// The signed remainder sequence of two polynomials.
fn sturm_chain(take first: Polynomial, take second: Polynomial) -> List<Polynomial> {
  var chain: List<Polynomial> = [first], next = second
  while not next.is_zero() {
    remainder = chain[chain.size - 1].divide(next).remainder
    chain.push(next)

    // Only the signs matter, and scaling keeps the coefficients small.
    next = remainder.monic().scale(number.of(-remainder.leading().sign()))
  }

  chain
}

fn sign_changes(chain: [Polynomial], x: Number) -> Int {
  signs = chain.map(each => each.at(x).sign()).filter(sign => sign != 0)
  var changes = 0
  for i in 1..signs.size {
    if signs[i] != signs[i - 1] { changes += 1 }
  }

  changes
}

// The sign that the polynomial has at this point.
pub fn Point.sign_of(self, asked: Polynomial) -> Int {
  match self {
    :exact(x) => asked.at(x).sign()
    :root(root) => {
      // By the Sturm-Tarski theorem, this adds up the signs of `asked` at the roots in the
      // interval.
      weighted = root.polynomial.derivative().mul(asked).divide(root.polynomial).remainder
      chain = sturm_chain(root.polynomial, weighted)
      sign_changes(chain, root.low) - sign_changes(chain, root.high)
    }
  }
}

// Returns -1, 0 or 1, as this is less than, equal to or greater than the other.
pub fn Point.compare(self, other: Point) -> Int {
  claim if self is :exact(:rational(x)) and other is :exact(:rational(y)) { result == x.compare(y) }

  match (self, other) {
    (:exact(x), :exact(y)) => x.compare(y)
    (:root(_), :exact(_)) => -other.compare(self)
    (_, :root(root)) => {
      if @compare(:exact(copy root.low)) <= 0 { return -1 }
      if @compare(:exact(copy root.high)) >= 0 { return 1 }
      @sign_of(root.polynomial) * root.polynomial.at(root.high).sign()
    }
  }
}

// The largest n for which n / scale is at most this point. The scale has to be positive.
pub fn Point.floor_times(self, scale: Integer) -> Integer {
  if self is :exact(:rational(r)) { return r.mul(ratio.whole(scale)).floor() }

  // Halving finds one bit at a time, so a large scale needs a close start.
  start = if scale.to_int() is none { @estimate_times(scale) } else { Integer.from_int(0) }
  var low = start.sub_int(1), high = start.add_int(1)
  while @is_below(low, scale) { low = low.shl(1).sub(start) }
  while not @is_below(high, scale) { high = high.shl(1).sub(start) }
  while low.add_int(1) != high {
    middle = low.add(high).shr(1)
    if @is_below(middle, scale) { high = middle } else { low = middle }
  }

  low
}

// A poor estimate only costs time. For a root, one step of Newton's method doubles the digits.
fn Point.estimate_times(self, scale: Integer) -> Integer {
  match self {
    :exact(x) => x.estimate_times(scale)
    :root(root) => {
      coarse = scale.magnitude.sqrt().to_integer()
      var x = Number.rational(ratio.fraction(@floor_times(coarse), coarse))
      slope = root.polynomial.derivative().at(x)
      if not slope.is_zero() { x = x.sub(root.polynomial.at(x).div(slope)) }
      x.estimate_times(scale)
    }
  }
}

// The nearest n / scale, with a tie going up.
pub fn Point.round_times(self, scale: Integer) -> Integer {
  @floor_times(scale.shl(1)).add_int(1).shr(1)
}

fn Point.is_below(self, top: Integer, bottom: Integer) -> Bool {
  @compare(of_ratio(ratio.fraction(top, bottom))) < 0
}

// A fraction strictly between two points that's easy to check by hand. A missing end is infinite.
pub fn between(low: Point?, high: Point?) -> Ratio {
  if low is some(start) and start.compare(of(0)) >= 0 { return step_from(start, 1, high) }
  if high is some(end) and end.compare(of(0)) <= 0 { return step_from(end, -1, low) }
  ratio.of(0)
}

// The first whole number past `start` that falls short of `end`, or else the first half, tenth, …
fn step_from(start: Point, direction: Int, end: Point?) -> Ratio {
  var scale = Integer.from_int(1)
  loop {
    var top = start.floor_times(scale)
    while of_ratio(ratio.fraction(top, scale)).compare(start) != direction {
      top = top.add_int(direction)
    }

    candidate = ratio.fraction(top, scale)
    limit = end else return candidate
    if limit.compare(of_ratio(candidate)) == direction { return candidate }
    scale = match scale.to_int() {
      some(1) => Integer.from_int(2)
      some(2) => Integer.from_int(10)
      else => scale.mul(scale)
    }
  }
}

// Sorts the points, and leaves out repeats.
pub fn in_order(take points: List<Point>) -> List<Point> {
  points.sort_with((a, b) => a.compare(b) < 0)
  var distinct = List<Point>()
  for point in take points {
    if edit distinct.last() is some(last) and last.compare(point) == 0 {
      if last is :root(_) { last = point }  // An exact form is easier to read.
    } else {
      distinct.push(point)
    }
  }

  distinct
}

// The distinct real roots, in order. A constant has none, even if it's zero.
pub fn roots(of_polynomial: Polynomial) -> List<Point> {
  if of_polynomial.degree() < 1 { return [] }
  repeats = of_polynomial.gcd(of_polynomial.derivative())
  in_order(simple_roots(of_polynomial.divide(repeats).quotient.monic()))
}

// The roots of a monic polynomial that has no repeated root.
fn simple_roots(monic: Polynomial) -> List<Point> {
  if monic.degree() == 0 { return [] }
  if monic.degree() == 1 { return [:exact(monic.coefficient(0).neg())] }
  if monic.degree() == 2 {
    middle = monic.coefficient(1).div(number.of(-2))
    gap = middle.mul(middle).sub(monic.coefficient(0)).sqrt() else return []
    return [:exact(middle.sub(gap)), :exact(middle.add(gap))]
  }

  isolated = isolate(monic)
  var rest = copy monic, found = List<Point>()
  for guess in guess_factors(monic, isolated) {
    rest = rest.exact_quotient(guess) else continue
    found.append(simple_roots(guess))
  }

  if found.is_empty() { isolated } else { found + simple_roots(rest) }
}

// Halves an interval that holds every root, until each root has an interval to itself.
fn isolate(monic: Polynomial) -> List<Point> {
  var bound = number.of(2)
  while monic.coefficients.any(each => each.abs().add(number.of(1)).compare(bound) >= 0) {
    bound = bound.add(bound)
  }

  chain = sturm_chain(monic, monic.derivative())
  var pending: List<(Number, Number)> = [(bound.neg(), bound)], found = List<Point>()
  while pending.pop() is some((low, high)) {
    count = sign_changes(chain, low) - sign_changes(chain, high)
    if count == 1 { found.push(:root(Root { polynomial: monic, low, high })) }
    if count <= 1 { continue }
    var middle = low.add(high).div(number.of(2))
    while monic.at(middle).is_zero() { middle = low.add(middle).div(number.of(2)) }
    pending.push((low, middle))
    pending.push((middle, high))
  }

  found
}

// Linear and quadratic polynomials that may be factors, judging by the roots' rough values. A
// factor that's missed costs nothing but its roots' exact form, as in 1.414214 for sqrt(2).
fn guess_factors(monic: Polynomial, roots_found: [Point]) -> List<Polynomial> {
  // By Gauss's lemma, a rational factor's coefficients are multiples of 1 / denominator.
  var denominator = Integer.from_int(1)
  for coefficient in monic.coefficients {
    :rational(r) = coefficient else continue
    denominator = denominator.mul(r.mul(ratio.whole(copy denominator)).bottom)
  }

  var scale = denominator.mul_int(16)
  for root in roots_found {
    needed = root.floor_times(denominator).abs().add(denominator).mul_int(16)
    if needed.compare(scale) > 0 { scale = needed }
  }

  estimates = roots_found.map(root => ratio.fraction(root.floor_times(scale), scale))
  var guesses = estimates.map(r => polynomial.of([nearest(r.neg(), denominator), number.of(1)]))
  for i, r in estimates {
    for s in estimates[..i] {
      (product, sum) = (nearest(r.mul(s), denominator), nearest(r.add(s), denominator))
      guess = polynomial.of([product, sum.neg(), number.of(1)])
      guesses.push(guess)
    }
  }

  guesses
}

// Rounds to the nearest multiple of 1 / denominator.
fn nearest(value: Ratio, denominator: Integer) -> Number {
  :rational(ratio.fraction(value.mul(ratio.whole(denominator)).round(), denominator))
}
