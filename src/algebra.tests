import ./samples { Recipe }

fn numeral(n: Int) -> Expr { :literal(ratio.of(n)) }

fn reciprocal() -> Expr { :quotient(numeral(1), :unknown) }

test "a number is put in for the unknown" {
  // |x - 5| * x^-2
  expr = Expr.product(:absolute(:sum([:unknown, :negative(numeral(5))])), :power(:unknown, -2))
  expect expr.value(number.of(2)) == number.of(3).div(number.of(4))
  expect expr.value(number.of(0)) is none
  expect expr.denominators() == [Expr.unknown]
  expect Expr.square_root(:unknown).value(number.of(-1)) is none
}

test "a comparison with an undefined side is false" (relation: Relation) {
  expect not compare(reciprocal(), relation, numeral(1)).is_true_for(number.of(0))
}

test "one true case is enough, even if another is undefined" {
  cases = any_of([compare(reciprocal(), :equal, numeral(1)), compare(:unknown, :equal, numeral(0))])
  expect cases.is_true_for(number.of(0))
  expect not cases.is_true_for(number.of(2))
}

type Small = Int where -6 <= it <= 6

test "a polynomial keeps its value when it's written out" (pairs: [(Small, Small); 3], x: Small) {
  root = number.of(12).sqrt() else panic("it isn't negative")
  sample =
    polynomial.of(pairs.map(((a, b)) => number.of(a).add(root.mul(number.of(b))).div(number.of(4))))
  expect of_polynomial(sample).value(number.of(x)) == sample.at(number.of(x))
}

fn float(value: Ratio) -> F64 {
  (top, bottom) = ("{value.top}".to_float(), "{value.bottom}".to_float())
  (top else panic("it's a whole number")) / (bottom else panic("it's a whole number"))
}

// Substitution in floats, which shares no arithmetic with `value`. NaN stands for no value.
fn estimate(expr: Expr, x: F64) -> F64 {
  result = match expr {
    :literal(value) => float(value)
    :unknown => x
    :sum(terms) => terms.sum(term => estimate(term, x))
    :negative(inner) => -estimate(inner, x)
    :product(a, b) => estimate(a, x) * estimate(b, x)
    :quotient(top, bottom) => estimate(top, x) / estimate(bottom, x)
    :power(base, 0) => 0.0 * estimate(base, x) + 1.0
    :power(base, exponent) => estimate(base, x).pow(F64(exponent))
    :absolute(inner) => estimate(inner, x).abs()
    :square_root(inner) => estimate(inner, x).sqrt()
  }

  // Terms that cancel can leave a rounding error, which would hide a division by zero.
  if expr is :sum(terms) and result.abs() < 1e-13 * estimate(terms[0], x).abs() { return 0.0 }
  if result.is_finite() { result } else { F64.nan() }
}

test "substitution agrees with floats" (recipe: Recipe, halves: Small) {
  expr = samples.expr(recipe)
  expected = estimate(expr, F64(halves) / 2.0)
  exact = expr.value(number.of(halves).div(number.of(2)))
  expect (exact is none) == expected.is_nan()
  if exact is some(value) {
    expect (estimate(of_number(value), 0.0) - expected).abs() <= 1e-6 * (1.0 + expected.abs())
  }
}
