// Decimals that stand for all the numbers that round to them.
import big { Integer }
import ./point { Point }
import ./ratio

// It's `units` of its last decimal place, so 1.40 is 140 units at 2 places.
pub data Rounded { units: Integer, places: Size }

fn scale(places: Size) -> Integer { Integer.from_int(10).pow(places) }

// Rounds x to this many places.
pub fn of(x: Point, places: Size) -> Rounded {
  up = Rounded { units: x.round_times(scale(places)), places }
  if up.matches(x) { up } else { Rounded { units: up.units.sub_int(1), places } }
}

// The text has to be a numeral, which may have a minus sign.
pub fn as_typed(text: Str) -> Rounded {
  (whole, after_point) = text.cut('.')
  places = after_point else ""
  units = Integer.parse_decimal("{whole}{places}", text.size) else panic("it's a numeral")
  Rounded { units, places: places.size }
}

// Whether x rounds to this. A half rounds away from zero.
pub fn Rounded.matches(self, x: Point) -> Bool {
  (top, bottom) = (@units.mul_int(2), scale(@places).mul_int(2))
  from_low = x.compare(point.of_ratio(ratio.fraction(top.sub_int(1), bottom)))
  from_high = x.compare(point.of_ratio(ratio.fraction(top.add_int(1), bottom)))
  (from_low > 0 or (from_low == 0 and @units.sign() > 0))
    and (from_high < 0 or (from_high == 0 and @units.sign() < 0))
}

pub Rounded is Shown {
  fn text(self) -> Text {
    var text = "{@units.abs()}".pad_start(@places + 1, '0')
    if @places > 0 { text.insert(text.size - @places, ".") }
    if @units.negative { "-{text}" } else { text }
  }
}
