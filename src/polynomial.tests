import ./exact { of_ints }

type Small = Int where -5 <= it <= 5
type Coefficients = List<Small> where it.size <= 6

test "arithmetic agrees with putting a number in" (a: Coefficients, b: Coefficients, n: Small) {
  (p, q, x) = (of_ints(a), of_ints(b), number.of(n))
  expect p.sub(q).at(x) == p.at(x).sub(q.at(x))
  expect p.mul(q).at(x) == p.at(x).mul(q.at(x))
  expect p.pow(3).at(x) == p.at(x).pow(3)
}

test "division leaves a smaller remainder" (a: Coefficients, b: Coefficients) {
  (p, divisor) = (of_ints(a), of_ints(b))
  if divisor.is_zero() { return }
  division = p.divide(divisor)
  expect division.quotient.mul(divisor).add(division.remainder) == p
  expect division.remainder.degree() < divisor.degree()
}

test "a square's root is found" (a: Coefficients) {
  p = of_ints(a)
  expect p.mul(p).sqrt() == if p.leading().sign() < 0 { p.neg() } else { p }
}

expect of_ints([1, 0, 1]).sqrt() is none
expect of_ints([0, 0, -1]).sqrt() is none
expect of_ints([-2, 0, 2]).gcd(of_ints([3, -6, 3])) == of_ints([-1, 1])
expect of_ints([7, 5, 0, 2]).derivative() == of_ints([5, 0, 6])
expect of_ints([1, 0, 1]).exact_quotient(of_ints([1, 1])) is none
