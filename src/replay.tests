import ./samples { Build, Line, read }

fn same(a: Str, b: Str) -> Bool { is_same_line(read(a), read(b)) }

test "sides are compared after simplifying, in either order" {
  expect same("2(x + 1) = 7 + 3", "2x + 2 = 10")
  expect same("x < 3", "3 > x")
  expect same("|2x| = 4", "2|-x| = 4")
  expect same("x = ±2", "x = -2 or x = 2")
  expect same("x = 2 ± 0", "x = 2")
}

test "the same solutions aren't enough" {
  expect not same("2x = 10", "x = 5")
  expect not same("x - 5 = 0", "x = 5")
  expect not same("x^2/x = 5", "x = 5")
  expect not same("|x| = 5 and x > 0", "x = 5")
}

test "lines that differ aren't the same" {
  expect not same("|x| = 5", "x = 5")
  expect not same("x < 3", each("3 < x", "x <= 3"))
  expect not same("x > 1 or x < 3", "x > 1 and x < 3")
  expect not same("x = ±2", "x = 2")
  expect not same("no solution", each("all real numbers", "x = 1"))
}

test "lines that are the same have the same solutions" (a: Line, b: Line) {
  expect is_same_line(a.statement(), a.statement())
  if is_same_line(a.statement(), b.statement()) {
    expect solver.solve(a.statement()).equals(solver.solve(b.statement()))
  }
}

test "a line is the same once it's rearranged, but not after a step that keeps its solutions" (
  sample: Line,
) {
  (left, right) = (samples.expr(sample.left), samples.expr(sample.right))
  (line, relation) = (sample.statement(), sample.relation)
  padded = Expr.sum([:unknown, left, :negative(:unknown)])
  expect is_same_line(line, algebra.compare(right, relation.reversed(), padded))

  stepped = algebra.compare(:sum([left, :unknown]), relation, :sum([right, :unknown]))
  expect is_same_line(line, stepped) == samples.look_alike(line, stepped)
}

test "a line with one part changed is the same only if it looks alike" (
  sample: Line,
  position: u8,
  replacement: Build,
) {
  var parts: List<Build> = sample.left
  if parts.is_empty() {
    parts.push(replacement)
  } else {
    parts[Int(position) % parts.size] = replacement
  }

  (line, other) = (sample.statement(), Line { ..sample, left: parts }.statement())
  if is_same_line(line, other) { expect samples.look_alike(line, other) }
  expect is_same_line(line, other) == is_same_line(other, line)
}
