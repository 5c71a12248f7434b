// Exact real numbers that are made from fractions by + - * / and square roots.
//
// A number can have more than one form, so compare values with `compare`, and not with `==`.
import big { Integer }
import ./ratio { Ratio }

// A surd is plain + multiple * sqrt(radicand). Its radicand is positive, and comes after every
// radicand inside its three parts, by `form_order`. So each operation can deal with the outermost
// root and leave the rest to recursion. Only this module should build one.
pub type Number = rational(Ratio) | surd(plain: Number, multiple: Number, radicand: Number)

pub fn of(n: Int) -> Number { :rational(ratio.of(n)) }

fn surd(take plain: Number, take multiple: Number, take radicand: Number) -> Number {
  if multiple is :rational(r) and r.sign() == 0 { plain } else { :surd(plain, multiple, radicand) }
}

// A total order on forms, in which a number comes after the radicands inside it.
fn form_order(a: Number, b: Number) -> Int {
  match (a, b) {
    (:rational(x), :rational(y)) => x.compare(y)
    (:rational(_), :surd(_, _, _)) => -1
    (:surd(_, _, _), :rational(_)) => 1
    (:surd(a_plain, a_multiple, a_radicand), :surd(b_plain, b_multiple, b_radicand)) => {
      by_radicand = form_order(a_radicand, b_radicand)
      if by_radicand != 0 { return by_radicand }
      by_multiple = form_order(a_multiple, b_multiple)
      if by_multiple != 0 { by_multiple } else { form_order(a_plain, b_plain) }
    }
  }
}

// The later of two numbers' outermost radicands. One of them has to be a surd.
fn outer_radicand(a: Number, b: Number) -> Number {
  match (a, b) {
    (:surd(_, _, x), :surd(_, _, y)) => if form_order(x, y) >= 0 { x } else { y }
    (:surd(_, _, x), _) | (_, :surd(_, _, x)) => x
    else => panic("two fractions have no radicand")
  }
}

// Returns the a and b for which this is a + b * sqrt(radicand).
fn Number.split(self, radicand: Number) -> (Number, Number) {
  if self is :surd(plain, multiple, own) and own == radicand { return (copy plain, copy multiple) }
  (copy self, of(0))
}

pub fn Number.add(self, other: Number) -> Number {
  if self is :rational(x) and other is :rational(y) { return :rational(x.add(y)) }
  radicand = outer_radicand(self, other)
  (a, b) = @split(radicand)
  (c, d) = other.split(radicand)
  surd(a.add(c), b.add(d), radicand)
}

pub fn Number.neg(self) -> Number {
  match self {
    :rational(r) => :rational(r.neg())
    :surd(plain, multiple, radicand) => :surd(plain.neg(), multiple.neg(), radicand)
  }
}

pub fn Number.sub(self, other: Number) -> Number { @add(other.neg()) }

pub fn Number.mul(self, other: Number) -> Number {
  if self is :rational(x) and other is :rational(y) { return :rational(x.mul(y)) }
  if self == of(0) or other == of(0) { return of(0) }
  radicand = outer_radicand(self, other)
  (a, b) = @split(radicand)
  (c, d) = other.split(radicand)
  surd(a.mul(c).add(b.mul(d).mul(radicand)), a.mul(d).add(b.mul(c)), radicand)
}

pub fn Number.pow(self, exponent: Size) -> Number {
  if exponent == 0 { return of(1) }
  half = @pow(exponent / 2)
  if exponent % 2 == 0 { half.mul(half) } else { half.mul(half).mul(self) }
}

// The product of a + b * sqrt(radicand) and a - b * sqrt(radicand).
fn norm(a: Number, b: Number, radicand: Number) -> Number { a.mul(a).sub(b.mul(b).mul(radicand)) }

// The number can't be zero.
pub fn Number.inverse(self) -> Number {
  match self {
    :rational(r) => :rational(r.inverse())
    :surd(plain, multiple, radicand) => {
      product = norm(plain, multiple, radicand)

      // The radicand is a square in disguise, and the two halves of this number are equal.
      if product.is_zero() { return plain.add(plain).inverse() }
      scale = product.inverse()
      surd(plain.mul(scale), multiple.mul(scale).neg(), radicand)
    }
  }
}

pub fn Number.div(self, divisor: Number) -> Number { @mul(divisor.inverse()) }

pub fn Number.sign(self) -> Int {
  match self {
    :rational(r) => r.sign()
    :surd(plain, multiple, radicand) => {
      first = plain.sign()
      second = multiple.sign()
      if first * second >= 0 { return (first + second).sign() }

      // The halves pull in opposite directions, and the one with the larger square wins.
      first * norm(plain, multiple, radicand).sign()
    }
  }
}

pub fn Number.is_zero(self) -> Bool { @sign() == 0 }

pub fn Number.abs(self) -> Number {
  if @sign() < 0 { @neg() } else { self }
}

// Returns -1, 0 or 1, as this is less than, equal to or greater than the other.
pub fn Number.compare(self, other: Number) -> Int {
  claim if self is :rational(x) and other is :rational(y) { result == x.compare(y) }

  if self is :rational(x) and other is :rational(y) { return x.compare(y) }
  @sub(other).sign()
}

// A whole number near this times the scale, which has to be positive. A larger scale doesn't put
// it further off.
pub fn Number.estimate_times(self, scale: Integer) -> Integer {
  match self {
    :rational(r) => ratio.fraction(r.top.mul(scale), r.bottom).floor()
    :surd(plain, multiple, radicand) => {
      root = radicand.estimate_times(scale).mul(scale).magnitude.sqrt().to_integer()
      term = ratio.fraction(multiple.estimate_times(scale).mul(root), scale)
      plain.estimate_times(scale).add(term.floor())
    }
  }
}

// Returns none for a negative number.
pub fn Number.sqrt(self) -> Number? {
  if @sign() < 0 { return none }
  if @is_zero() { return of(0) }
  match self {
    :rational(r) => whole_sqrt(r.top.mul(r.bottom)).div(:rational(ratio.whole(r.bottom)))
    :surd(_, _, _) => @unnested_sqrt() else surd(of(0), of(1), self)
  }
}

// Finds roots such as sqrt(3 + 2sqrt(2)) = 1 + sqrt(2), which are easier to read without nesting.
fn Number.unnested_sqrt(self) -> Number? {
  :surd(plain, multiple, radicand) = self else return none
  if plain is not :rational(_) { return none }
  gap = try norm(plain, multiple, radicand).sqrt()
  if gap is not :rational(_) { return none }
  larger = try plain.add(gap).div(of(2)).sqrt()
  smaller = try plain.sub(gap).div(of(2)).sqrt()
  larger.add(smaller.mul(of(multiple.sign())))
}

// A larger prime stays under its root sign, which is less tidy but just as exact.
const largest_trial_divisor = 1000

// Takes a positive number's root prime by prime, so that sqrt(12) and 2sqrt(3) get the same form.
fn whole_sqrt(n: Integer) -> Number {
  var root = of(1), rest = n
  for prime in 2..=largest_trial_divisor {
    divisor = Integer.from_int(prime)
    if rest.compare(divisor) < 0 { break }
    while rest.div_rem_floor(divisor) is some(division) and division.remainder.is_zero() {
      root = root.mul(surd(of(0), of(1), of(prime)))
      rest = division.quotient
    }
  }

  rounded = rest.magnitude.sqrt().to_integer()
  if rounded.mul(rounded) == rest { return root.mul(:rational(ratio.whole(rounded))) }
  root.mul(surd(of(0), of(1), :rational(ratio.whole(rest))))
}

// The term multiple * sqrt(radicand).
pub data Term { multiple: Ratio, radicand: Number }

// The terms that add up to this number, as a person would write them. Zero has none.
pub fn Number.terms(self) -> List<Term> {
  match self {
    :rational(r) => if r.sign() == 0 { [] } else { [Term { multiple: r, radicand: of(1) }] }
    :surd(plain, multiple, radicand) => plain.terms() + multiple.terms()
      .map(term => Term { multiple: term.multiple, radicand: term.radicand.mul(radicand) })
  }
}
