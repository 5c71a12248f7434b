// Polynomials in the unknown, with exact coefficients.
import ./number { Number }

// The coefficients start with the constant term, and the last one is never zero.
pub type Polynomial { pub readonly coefficients: List<Number> }

pub Polynomial is Equal

pub fn of(take coefficients: List<Number>) -> Polynomial {
  while coefficients.last() is some(last) and last.is_zero() { _ = coefficients.pop() }
  Polynomial { coefficients }
}

pub fn constant(take value: Number) -> Polynomial { of([value]) }

pub fn one() -> Polynomial { constant(number.of(1)) }

pub fn unknown() -> Polynomial { of([number.of(0), number.of(1)]) }

pub fn Polynomial.is_zero(self) -> Bool { @coefficients.is_empty() }

// The zero polynomial has degree -1.
pub fn Polynomial.degree(self) -> Int { @coefficients.size - 1 }

// Every power above the degree has the coefficient zero.
pub fn Polynomial.coefficient(self, power: Size) -> Number {
  @coefficients.get(power) else number.of(0)
}

pub fn Polynomial.leading(self) -> Number { @coefficients.last() else number.of(0) }

pub fn Polynomial.at(self, x: Number) -> Number {
  var value = number.of(0)
  for coefficient in reverse @coefficients { value = value.mul(x).add(coefficient) }
  value
}

pub fn Polynomial.scale(self, factor: Number) -> Polynomial {
  of(@coefficients.map(coefficient => coefficient.mul(factor)))
}

// Scales it so that the leading coefficient is 1, unless it's zero.
pub fn Polynomial.monic(self) -> Polynomial {
  if @is_zero() { self } else { @scale(@leading().inverse()) }
}

pub fn Polynomial.neg(self) -> Polynomial { of(@coefficients.map(each => each.neg())) }

pub fn Polynomial.add(self, other: Polynomial) -> Polynomial {
  size = max(@coefficients.size, other.coefficients.size)
  of(List.filled_by(size, power => @coefficient(power).add(other.coefficient(power))))
}

pub fn Polynomial.sub(self, other: Polynomial) -> Polynomial { @add(other.neg()) }

pub fn Polynomial.mul(self, other: Polynomial) -> Polynomial {
  var product = List.filled(@coefficients.size + other.coefficients.size, number.of(0))
  for i, a in @coefficients {
    if a.is_zero() { continue }
    for j, b in other.coefficients { product[i + j] = product[i + j].add(a.mul(b)) }
  }

  of(product)
}

pub fn Polynomial.pow(self, exponent: Size) -> Polynomial {
  if exponent == 0 { return one() }
  half = @pow(exponent / 2)
  if exponent % 2 == 0 { half.mul(half) } else { half.mul(half).mul(self) }
}

pub fn Polynomial.derivative(self) -> Polynomial {
  if @is_zero() { return self }
  of(List.filled_by(@degree(), power => @coefficients[power + 1].mul(number.of(power + 1))))
}

pub data Division { quotient: Polynomial, remainder: Polynomial }

pub fn Polynomial.divide(self, divisor: Polynomial) -> Division {
  require not divisor.is_zero()

  if @degree() < divisor.degree() { return Division { quotient: of([]), remainder: copy self } }
  scale = divisor.leading().inverse()
  var rest = copy @coefficients
  var quotient = List.filled(@degree() - divisor.degree() + 1, number.of(0))
  for power in reverse 0..quotient.size {
    multiple = rest[power + divisor.degree()].mul(scale)
    for i, each in divisor.coefficients {
      rest[power + i] = rest[power + i].sub(each.mul(multiple))
    }

    quotient[power] = multiple
  }

  Division { quotient: of(quotient), remainder: of(rest) }
}

// Returns none if there's a remainder, or the divisor is zero.
pub fn Polynomial.exact_quotient(self, divisor: Polynomial) -> Polynomial? {
  if divisor.is_zero() { return none }
  division = @divide(divisor)
  if division.remainder.is_zero() { division.quotient } else { none }
}

// The monic greatest common divisor.
pub fn Polynomial.gcd(self, other: Polynomial) -> Polynomial {
  if other.is_zero() { @monic() } else { other.gcd(@divide(other).remainder.monic()) }
}

// Returns the polynomial whose square this is, with a positive leading coefficient, if there is
// one.
pub fn Polynomial.sqrt(self) -> Polynomial? {
  if @is_zero() { return self }
  if @degree() % 2 != 0 { return none }
  half = @degree() / 2
  leading = try @leading().sqrt()
  var root = List.filled(half + 1, number.of(0))
  root[half] = leading

  // Each lower coefficient is fixed by the next term of the square that's still unmatched.
  for power in reverse 0..half {
    var unmatched = @coefficient(half + power)
    for i in power + 1..half {
      unmatched = unmatched.sub(root[i].mul(root[half + power - i]))
    }

    root[power] = unmatched.div(leading.add(leading))
  }

  candidate = of(root)
  if candidate.mul(candidate).sub(self).is_zero() { candidate } else { none }
}
