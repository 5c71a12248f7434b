fn root(n: Number) -> Number { n.sqrt() else panic("it isn't negative") }

fn equal(a: Number, b: Number) -> Bool { a.compare(b) == 0 }

type Small = Int where -6 <= it <= 6
type Radicand = Int where 0 <= it <= 12

// The number a + b * sqrt(c + sqrt(d)).
data Sample { a: Small, b: Small, c: Radicand, d: Radicand }

fn Sample.exact(self) -> Number { of(@a).add(of(@b).mul(root(of(@c).add(root(of(@d)))))) }

fn Sample.float(self) -> F64 { F64(@a) + F64(@b) * (F64(@c) + F64(@d).sqrt()).sqrt() }

test "signs agree with floats, wherever floats can tell" (x: Sample, y: Sample, z: Sample) {
  estimate = x.float() * y.float() - z.float()
  sign = x.exact().mul(y.exact()).sub(z.exact()).sign()
  if estimate > 1e-9 { expect sign == 1 }
  if estimate < -1e-9 { expect sign == -1 }
}

test "dividing undoes multiplying" (x: Sample, y: Sample) {
  if not y.exact().is_zero() {
    expect equal(x.exact().mul(y.exact()).div(y.exact()), x.exact())
  }
}

test "the root of a square is the absolute value" (x: Sample) {
  expect equal(root(x.exact().pow(2)), x.exact().abs())
}

test "a number's terms add up to it" (x: Sample, y: Sample) {
  product = x.exact().mul(y.exact())
  var total = of(0)
  for term in product.terms() {
    total = total.add(root(term.radicand).mul(:rational(term.multiple)))
  }

  expect equal(total, product)
}

test "familiar roots have one form" {
  expect root(of(12)) == of(2).mul(root(of(3)))
  expect root(of(2)).mul(root(of(3))) == root(of(6))
  expect root(of(1009 * 1009)) == of(1009)
  expect root(of(3).sub(root(of(8)))) == root(of(2)).sub(of(1))
  expect of(-1).sqrt() is none
}

test "a square in disguise is still exact" {
  whole = root(of(1009 * 1013))
  parts = root(of(1009)).mul(root(of(1013)))
  expect whole != parts and equal(whole, parts)
  expect equal(whole.add(parts).inverse().mul(whole), of(1).div(of(2)))
}

test "numbers that floats can't tell apart are told apart" {
  large = of(10).pow(30)
  expect root(large.mul(large).add(of(1))).compare(large) == 1
}
