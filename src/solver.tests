import ./samples { Line, read }
import ./writing

fn solved(line: Str) -> Text { writing.solutions(solve(read(line)), "x") }

test "linear lines" {
  expect solved("x/3 + 0.5 = 2(x - 1)") == "x = 3/2"
  expect solved("3 - 2x >= 7") == "x <= -2"
  expect solved("-1 < 2x + 3 <= 7") == "-2 < x <= 2"
  expect solved("2(x + 1) = 2x + 2") == "all real numbers"
  expect solved("x = x + 1") == "no solution"
}

test "quadratics" {
  expect solved("x^2 = x + 1") == "x = (1 - sqrt(5))/2 or x = (1 + sqrt(5))/2"
  expect solved("x^2 > 12") == "x < -2sqrt(3) or x > 2sqrt(3)"
  expect solved("(x - 3)^2 <= 0") == "x = 3"
  expect solved("(x - 3)^2 > 0") == "all real numbers except x = 3"
  expect solved(each("x^2 = -4", "x = ±sqrt(-4)")) == "no solution"
  expect solved("x^2 - (1 + sqrt(2))x + sqrt(2) = 0") == "x = 1 or x = sqrt(2)"
}

test "a value that makes a denominator zero is never a solution" {
  expect solved("x^2/(x - 1) = 1/(x - 1)") == "x = -1"
  expect solved("(x + 2)/(x - 1) >= 0") == "x <= -2 or x > 1"
  expect solved(each("x/x = 1", "1/(1/x) = x", "0x^-1 = 0", "(1/x)^0 = 1"))
    == "all real numbers except x = 0"
  expect solved("1/(|x| - x) > 0") == "x < 0"
  expect solved("x = 0/0") == "no solution"
}

test "absolute values" {
  expect solved("|x - 1| = 2x") == "x = 1/3"
  expect solved("||x| - 2| = 1") == "x = -3 or x = -1 or x = 1 or x = 3"
  expect solved("|x - 1| + |x + 1| = 2") == "-1 <= x <= 1"
  expect solved("|x^2 - 4| < 1") == "-sqrt(5) < x < -sqrt(3) or sqrt(3) < x < sqrt(5)"
}

test "the square root of a square is an absolute value, and other radicals are refused" {
  expect solved("sqrt((x - 1)^2) = sqrt(9)") == "x = -2 or x = 4"
  expect solved("sqrt(2/x^2) = 1") == "x = -sqrt(2) or x = sqrt(2)"
  expect solved("sqrt(-x^2) = 0") == "x = 0"
  expect solved("sqrt(x + 2) = x") fails HasRadical {}
}

test "higher degrees" {
  expect solved("(x^2 + 1)x^3 = 8(x^2 + 1)") == "x = 2"
  expect solved("x^3 = -2") == "x ≈ -1.259921"
  expect solved("x^5 - x > 1") == "x > about 1.167304"
  expect solved("|x^3 - 2|/(x^6 - 4) > 0") == "x < about -1.259921 or x > about 1.259921"
}

fn expect_same_truth(line: Statement, solutions: RealSet) {
  sixths = List.filled_by(61, n => number.of(n - 30).div(number.of(6)))
  for x in sixths + samples.values() { expect solutions.has(:exact(x)) == line.is_true_for(x) }
  for piece in solutions.pieces() {
    match piece {
      :single(x) => expect is_true_at(line, x)
      :interval(low, high) => for end in [low, high] {
        if end is some(bound) { expect is_true_at(line, bound.at) == bound.is_included }
      }
    }
  }
}

test "the solutions are the values that make the line true" (
  first: Line,
  second: Line,
  is_both: Bool,
) {
  parts: List<Statement> = [first.statement(), second.statement()]
  line: Statement = if is_both { :all(parts) } else { :any(parts) }
  expect_same_truth(line, solve(line))
}

test "a line with any root is solved truly, or else refused" (
  sample: Line,
  other: Line,
  is_both: Bool,
) {
  root = Expr.square_root(samples.expr(sample.left))
  parts = [other.statement(), algebra.compare(root, sample.relation, samples.expr(sample.right))]
  line = if is_both { algebra.all_of(parts) } else { algebra.any_of(parts) }
  solutions = solve(line) catch HasRadical(_) {
    expect not root.is_constant()
    return
  }

  expect_same_truth(line, solutions)
}
