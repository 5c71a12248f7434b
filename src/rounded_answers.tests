import ./headlines { after_remark, fraction, gains, headline, keeps, loses, only_mark, so_far }

const misplaced = "a rounded answer has to be a last line such as `x ≈ 1.41`"

const needs_line =
  "a rounded answer needs a line above with finitely many solutions, outside any case"

test "only a value after a sign of rounding is rounded" {
  expect headline("3x = 1; x ≈ 0.33") == "1: right: x = 1/3"
  expect headline("3x = 1; x = 0.33").starts_with("2: {loses} and gains")
  expect headline("9x^2 = 1; x ≈ 0.33 or x = -0.33").starts_with("2: {loses} and gains")
}

test "the report has the least missing solution to the most places, and the least value as typed" {
  expect only_mark("t^3 = 2t; t ≈ 7.0, 1.414 or t = -.50000").details[2..] == [
    "Try t = -sqrt(2): it solves line 1 and rounds to -1.414, but line 2 doesn't give it",
    "Try t = -.50000: line 2 gives it, but it matches no solution of line 1",
    "Solutions: t = -sqrt(2) or t = 0 or t = sqrt(2)",
  ]
}

test "a rounded answer needs right work above it, with finitely many solutions" {
  expect headline("x ≈ 1.41") == "1: not checked: {needs_line}"
  expect headline("x ≈ 1.41; x = sqrt(2)") == "1: not checked: {misplaced}"
  expect headline("3x = 1; x ≈ 0.333; x ≈ 0.33") == "2: not checked: {misplaced}"
  expect headline(each("x = x", "x != 1", "x < 0 or x = 1") + "; x ≈ 1")
    == "2: not checked: {needs_line}"
  expect headline("x^2 = -2; x ≈ ±1.41") == "2: {gains}"
  expect headline("x^2 = 2; x = sqrt(2); " + each("x ≈ 1.41", "x ≈ ±1.41")) == "2: {loses}"
  expect headline("x = 4; sqrt(x) = 2; x ≈ 4")
    == "2: not checked: the unknown is under a square root"
}

test "remarks keep their rules above a rounded answer" {
  expect headline("3x = 2; Round:; x ≈ 0.67") == "1: right: x = 2/3"
  expect headline("3x = 2; Round:; x ≈ 0.66") == "3: not checked: {after_remark}"
  expect headline("{fraction}; x = ±1; Reject 1:; x ≈ -1.0") == "1: right: x = -1"
  expect headline("{fraction}; x = ±1; Check:; x^2 = 1; x ≈ -1.0") == "4: {so_far}: {after_remark}"
}

test "a zero of an original denominator is never needed, and never passes" {
  expect headline("{fraction}; x = ±1; x ≈ -1.0") == "1: right: x = -1"
  expect headline("{fraction}; x = -1; x ≈ ±1.0") == "3: {gains}"
  expect headline("{fraction}; x^2 = 1; " + each("x ≈ ±1.0", "x = 1 or x ≈ -1")) == "3: {keeps}"
  expect headline("{fraction}; x^2 = 1; Round:; x ≈ ±1.0") == "4: {keeps}"
  expect headline("{fraction}; x^2 = 1; x ≈ 1.0") == "3: {loses}"
  expect headline("(x + 1)/(|x| - x) = 0; x = -1 or x >= 0; x ≈ -1, 2") == "3: {keeps}"
  expect only_mark("(x^3 - 2x)/(x^2 - 2) = 0; x^3 = 2x; x ≈ 0, ±1.4").details
    .has("Try x = -sqrt(2): it makes the denominator x^2 - 2 on line 1 zero")
}

test "a solution may round to a zero of a denominator" {
  expect headline("1/x = 1000; x ≈ 0.0") == "1: right: x = 1/1000"
}
