import ./exact { of_ints, over, sqrt }

fn shown(top: Int, bottom: Int, places: Size) -> Text { "{of(over(top, bottom), places)}" }

test shown {
  5, 2, 0     => "3"
  -5, 2, 0    => "-3"
  -1, 8, 2    => "-0.13"
  201, 200, 2 => "1.01"
  7, 5, 3     => "1.400"
  -1, 1000, 2 => "0.00"
  -1, 200, 2  => "-0.01"
  999, 100, 1 => "10.0"
}

// Of a decimal and its two neighbors, only it may match.
fn expect_rounding(x: Point, units: Integer, places: Size) {
  expect of(x, places) == Rounded { units, places }
  for off_by in -1..=1 {
    expect Rounded { units: units.add_int(off_by), places }.matches(x) == (off_by == 0)
  }
}

test "a fraction rounds by its next digit, as at school" {
  (bottom, places) = (each(3, 8, 200), each(0..4))
  for top in -30..=30 {
    digits = top.abs() * 10.pow(places + 1) / bottom
    size = digits / 10 + if digits % 10 >= 5 { 1 } else { 0 }
    expect_rounding(over(top, bottom), Integer.from_int(top.sign() * size), places)
  }
}

test "a square root rounds as its whole-number root says, far past a float's places" {
  (n, places) = (each(2, 3, 99), each(0, 1, 17, 60))
  digits = Integer.from_int(100).pow(places + 1).mul_int(n).magnitude.sqrt().to_integer()
  units = ratio.fraction(digits.add_int(5), Integer.from_int(10)).floor()
  root = sqrt(n)
  expect_rounding(:exact(root), units, places)
  expect_rounding(:exact(root.neg()), units.neg(), places)
}

test "a root with no formula rounds to its known digits" {
  cube_root = point.roots(of_ints([-2, 0, 0, 1]))[0]
  units = Integer.parse_decimal("1259921049894873164767210607278") else panic("it's a number")
  expect_rounding(cube_root, units, 30)
}
