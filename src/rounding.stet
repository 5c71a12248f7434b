// Decimals that stand for all the numbers that round to them.
import big { Integer }
import ./point { Point }
import ./ratio

// It's `units` of its last decimal place, so 1.40 is 140 units at 2 places.
pub data Rounded { units: Integer, places: Size }

fn scale(places: Size) -> Integer {
  claim result.value() == big.power(10, places)

  Integer.from_int(10).pow(places)
}

// Rounds x to this many places.
pub fn of(x: Point, places: Size) -> Rounded {
  up = Rounded { units: x.round_times(scale(places)), places }
  if up.matches(x) { up } else { Rounded { units: up.units.sub_int(1), places } }
}

// The text has to be a numeral, which may have a minus sign.
pub fn as_typed(text: Str) -> Rounded {
  (whole, after_point) = text.cut('.')
  places = after_point else ""
  units = Integer.parse_decimal("{whole}{places}", text.size) else panic("it's a numeral")
  Rounded { units, places: places.size }
}

// Whether top / bottom rounds to this whole number.
spec fn is_nearest(whole: Int, top: Int, bottom: Int) -> Bool {
  gap = (top - whole * bottom).abs()
  2 * gap < bottom or (2 * gap == bottom and top.abs() < (whole * bottom).abs())
}

// Whether x rounds to this. A half rounds away from zero.
pub fn Rounded.matches(self, x: Point) -> Bool {
  // A fraction is under half a unit away, or else just half a unit away and nearer to zero.
  claim if x is :exact(:rational(r)) {
    is_nearest(@units.value(), r.top.value() * scale(@places).value(), r.bottom.value()) == result
  }

  (top, bottom) = (@units.mul_int(2), scale(@places).mul_int(2))
  from_low = side_of(x, top.sub_int(1), bottom)
  from_high = side_of(x, top.add_int(1), bottom)
  prove if x is :exact(:rational(r)) {
    gap = r.top.value() * scale(@places).value() - @units.value() * r.bottom.value()
    from_low == (2 * gap + r.bottom.value()).sign()
      and from_high == (2 * gap - r.bottom.value()).sign()
  }

  (from_low > 0 or (from_low == 0 and @units.sign() > 0))
    and (from_high < 0 or (from_high == 0 and @units.sign() < 0))
}

// Returns -1, 0 or 1, as x is less than, equal to or greater than top / bottom.
fn side_of(x: Point, top: Integer, bottom: Integer) -> Int {
  require bottom.sign() > 0
  claim if x is :exact(:rational(r)) {
    result == (r.top.value() * bottom.value() - top.value() * r.bottom.value()).sign()
  }

  x.compare(point.of_ratio(ratio.fraction(top, bottom)))
}

pub Rounded is Shown {
  fn text(self) -> Text {
    var text = "{@units.abs()}".pad_start(@places + 1, '0')
    if @places > 0 { text.insert(text.size - @places, ".") }
    if @units.negative { "-{text}" } else { text }
  }
}
