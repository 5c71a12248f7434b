// Exact numbers, points and polynomials for tests to use.
import ./number { Number }
import ./point { Point }
import ./polynomial { Polynomial }

pub fn over(top: Int, bottom: Int) -> Point { :exact(number.of(top).div(number.of(bottom))) }

pub fn sqrt(n: Int) -> Number { number.of(n).sqrt() else panic("it isn't negative") }

pub fn of_ints(coefficients: [Int]) -> Polynomial {
  polynomial.of(coefficients.map(n => number.of(n)))
}
