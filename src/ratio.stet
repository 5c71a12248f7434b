// Exact fractions of any size.
import big { Integer }

// It's kept in lowest terms, so `==` compares values.
pub type Ratio { pub readonly top: Integer, pub readonly bottom: Integer }
  claim @bottom.value() > 0

pub fn whole(take top: Integer) -> Ratio {
  claim result.top == old top and result.bottom.value() == 1

  Ratio { top, bottom: Integer.from_int(1) }
}

pub fn of(n: Int) -> Ratio { whole(Integer.from_int(n)) }

// Whether the ratio has the value top / bottom.
spec fn Ratio.equals(self, top: Int, bottom: Int) -> Bool {
  @top.value() * bottom == top * @bottom.value()
}

pub fn fraction(top: Integer, bottom: Integer) -> Ratio {
  require not bottom.is_zero()
  claim result.equals(top.value(), bottom.value())

  divisor = Integer.from_sign_and_magnitude(bottom.negative, top.magnitude.gcd(bottom.magnitude))
  Ratio { top: divide_exactly(top, divisor), bottom: divide_exactly(bottom, divisor) }
}

fn divide_exactly(n: Integer, divisor: Integer) -> Integer {
  claim result.value() * divisor.value() == n.value()

  division = n.div_rem_floor(divisor) else panic("a common divisor is never zero")
  if not division.remainder.is_zero() { panic("a common divisor leaves no remainder") }
  division.quotient
}

// Reads digits with an optional decimal point, such as 12, 0.25 or .5.
pub fn parse(text: Str) -> Ratio? {
  (units, after_point) = text.cut('.')
  places = after_point else ""
  digits = try big.Nat.parse_decimal("{units}{places}", max_digits: text.size)
  fraction(digits.to_integer(), Integer.from_int(10).pow(places.size))
}

pub fn Ratio.sign(self) -> Int { @top.sign() }

pub fn Ratio.is_whole(self) -> Bool { @bottom.to_int() == 1 }

pub fn Ratio.neg(self) -> Ratio {
  claim result.equals(-@top.value(), @bottom.value())

  Ratio { top: @top.neg(), bottom: @bottom }
}

pub fn Ratio.add(self, other: Ratio) -> Ratio {
  claim result.equals(
    @top.value() * other.bottom.value() + other.top.value() * @bottom.value(),
    @bottom.value() * other.bottom.value(),
  )

  fraction(@top.mul(other.bottom).add(other.top.mul(@bottom)), @bottom.mul(other.bottom))
}

pub fn Ratio.mul(self, other: Ratio) -> Ratio {
  claim result.equals(@top.value() * other.top.value(), @bottom.value() * other.bottom.value())

  fraction(@top.mul(other.top), @bottom.mul(other.bottom))
}

pub fn Ratio.inverse(self) -> Ratio {
  require not @top.is_zero()
  claim result.equals(@bottom.value(), @top.value())

  fraction(@bottom, @top)
}

// Returns -1, 0 or 1, as this is less than, equal to or greater than the other.
pub fn Ratio.compare(self, other: Ratio) -> Int {
  claim result == (@top.value() * other.bottom.value() - other.top.value() * @bottom.value()).sign()

  @top.mul(other.bottom).compare(other.top.mul(@bottom))
}

pub fn Ratio.floor(self) -> Integer {
  claim result.value() * @bottom.value() <= @top.value() < (result.value() + 1) * @bottom.value()

  division = @top.div_rem_floor(@bottom) else panic("a denominator is never zero")
  division.quotient
}

// A half is rounded away from zero.
pub fn Ratio.round(self) -> Integer {
  @top.div_rounded(@bottom, :half_up) else panic("a denominator is never zero")
}

pub Ratio is Equal

pub Ratio is Shown {
  fn text(self) -> Text {
    if @is_whole() { "{@top}" } else { "{@top}/{@bottom}" }
  }
}
