type Divisor = i16 where it != 0

fn ratio_of(top: Int, bottom: Int) -> Ratio {
  fraction(Integer.from_int(top), Integer.from_int(bottom))
}

test "a fraction is in lowest terms, with its sign on top" {
  expect "{ratio_of(6, -4)}" == "-3/2"
  expect "{ratio_of(-6, -3)}" == "2"
  expect ratio_of(0, -7) == of(0)
}

test "equal fractions are ==" (top: i16, bottom: Divisor, factor: Divisor) {
  expect ratio_of(Int(top) * factor, Int(bottom) * factor) == ratio_of(top, bottom)
}

test "decimals are read exactly" {
  expect parse("0.1") == ratio_of(1, 10)
  expect parse(".50") == ratio_of(1, 2)
  expect parse("007") == of(7)
  expect parse(each("", ".", "1.2.3", "-1")) is none
}

test "arithmetic goes past 64 bits" {
  large = parse("100000000000000000001") else panic("it's a number")
  expect "{large.mul(large).inverse()}" == "1/10000000000000000000200000000000000000001"
  expect large.add(large.neg()) == of(0)
  expect large.compare(large.add(ratio_of(1, 3))) == -1
}

expect ratio_of(-7, 2).floor() == Integer.from_int(-4)

expect ratio_of(-5, 2).round() == Integer.from_int(-3)
  and ratio_of(7, 3).round() == Integer.from_int(2)
