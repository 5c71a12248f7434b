import ./exact { of_ints, over, sqrt }

type Top = Int where -9 <= it <= 9
type Bottom = Int where 1 <= it <= 4
type Fractions = List<(Top, Bottom)> where it.size <= 5

test "the roots that a polynomial was built from are found exactly" (fractions: Fractions) {
  var product = of_ints([1, 1, 1])  // This factor has no real root.
  for (top, bottom) in fractions { product = product.mul(of_ints([-top, bottom])) }
  expected = in_order(fractions.map(((top, bottom)) => over(top, bottom)))
  expect roots(product) == expected
}

test "quadratic factors of a higher degree give exact roots" {
  expected: List<Point> = [
    :exact(sqrt(3).neg()),
    :exact(sqrt(2).neg()),
    :exact(sqrt(2)),
    :exact(sqrt(3)),
  ]
  expect roots(of_ints([6, 0, -5, 0, 1])) == expected
}

test "a root with no formula is compared exactly" {
  cubic = of_ints([-2, 0, 0, 1])
  cube_root = roots(cubic)[0]
  expect cube_root is :root(_)
  expect cube_root.floor_times(Integer.from_int(1_000_000)) == Integer.from_int(1_259_921)
  expect cube_root.compare(:exact(sqrt(2))) == -1

  // The roots of x^6 = 4 are plus and minus the same number.
  expect roots(of_ints([-4, 0, 0, 0, 0, 0, 1])).map(root => root.compare(cube_root)) == [-1, 0]
  expect cube_root.sign_of(cubic.mul(of_ints([5, 1]))) == 0
  expect cube_root.sign_of(of_ints([-3, 0, 2])) == 1
  expect cube_root.sign_of(of_ints([-8, 0, 5])) == -1
}

test "a polynomial changes sign only at its roots" (
  coefficients: [Top; 6],
  top: Top,
  bottom: Bottom,
) {
  sample = of_ints(coefficients)
  if sample.is_zero() { return }
  found = roots(sample)
  expect found.all(root => root.sign_of(sample) == 0)

  x = over(top, bottom)
  if found.any(root => root.compare(x) == 0) { return }
  low = found.last_where(root => root.compare(x) < 0)
  high = found.first_where(root => root.compare(x) > 0)
  expect x.sign_of(sample) == of_ratio(between(low, high)).sign_of(sample)
}

test "a value between two points is a simple one" {
  expect "{between(none, none)}" == "0"
  expect "{between(of(3), none)}" == "4"
  expect "{between(none, of(-3))}" == "-4"
  expect "{between(of(-3), of(-2))}" == "-5/2"
  expect "{between(:exact(sqrt(2)), over(3, 2))}" == "71/50"
}

test "a floor is exact at a scale that's large enough to start from an estimate" {
  nested = sqrt(2).add(number.of(1)).sqrt() else panic("it isn't negative")
  with_surd = polynomial.of([sqrt(2), number.of(1), number.of(0), number.of(1)])
  exact = [nested, sqrt(2).sub(sqrt(3)).mul(number.of(1_000_000))].map(x => Point.exact(x))
  scale = Integer.from_int(10).pow(each(19, 45))
  for x in exact + roots(of_ints([1, -3, 0, 1])) + roots(with_surd) {
    floor = x.floor_times(scale)
    expect not x.is_below(floor, scale) and x.is_below(floor.add_int(1), scale)
  }
}
