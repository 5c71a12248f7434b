fn numeral(n: Int) -> Expr { :literal(ratio.of(n)) }

fn reciprocal() -> Expr { :quotient(numeral(1), :unknown) }

test "a number is put in for the unknown" {
  // |x - 5| * x^-2
  expr = Expr.product(:absolute(:sum([:unknown, :negative(numeral(5))])), :power(:unknown, -2))
  expect expr.value(number.of(2)) == number.of(3).div(number.of(4))
  expect expr.value(number.of(0)) is none
  expect expr.denominators() == [Expr.unknown]
  expect Expr.square_root(:unknown).value(number.of(-1)) is none
}

test "a comparison with an undefined side is false" (relation: Relation) {
  expect not compare(reciprocal(), relation, numeral(1)).is_true_for(number.of(0))
}

test "one true case is enough, even if another is undefined" {
  cases = any_of([compare(reciprocal(), :equal, numeral(1)), compare(:unknown, :equal, numeral(0))])
  expect cases.is_true_for(number.of(0))
  expect not cases.is_true_for(number.of(2))
}

type Small = Int where -6 <= it <= 6

test "a polynomial keeps its value when it's written out" (pairs: [(Small, Small); 3], x: Small) {
  root = number.of(12).sqrt() else panic("it isn't negative")
  sample =
    polynomial.of(pairs.map(((a, b)) => number.of(a).add(root.mul(number.of(b))).div(number.of(4))))
  expect of_polynomial(sample).value(number.of(x)) == sample.at(number.of(x))
}
