import ./number

fn read(line: Str) -> Statement {
  var unknown: Text? = none
  parse(line, edit unknown)
}

// The whole numbers from -3 to 3 that the line is true for.
fn true_for(line: Str) -> List<Int> {
  parsed = read(line)
  [-3, -2, -1, 0, 1, 2, 3].filter(n => parsed.is_true_for(number.of(n)))
}

fn refusal(line: Str) -> Text {
  _ = read(line) catch e { return e.reason }
  "it was read"
}

test "comparisons, chains and words" {
  expect true_for("2x + 1 = 5") == [2]
  expect true_for("-2 < x ≤ 1") == [-1, 0, 1]
  expect true_for("x = 6/2 = 3") == [3]
  expect true_for("x > -1 and x < 1 or x = 3") == [0, 3]
  expect true_for("x > -1 and (x < 1 or x = 3 or x = -3)") == [0, 3]
  expect true_for("No solution") == []
  expect true_for("all real numbers").size == 7
}

test "the ways to list solutions" {
  expect true_for(each("x = 1 or x = 2", "x = 1, x = 2", "x=1 and x=2", "x = 1, 2", "x = 1 or 2"))
    == [1, 2]
  expect true_for("(x - 1) = 0 and (x - 2) = 0") == [1, 2]
}

test "the ways to rule values out" {
  expect true_for("x = 1 or x = 2, x != 1") == [2]
  expect true_for(each("x != 1, -1", "x ≠ 1 or -1", "x != ±1", "all reals, x != 1, x <> -1"))
    == [-3, -2, 0, 2, 3]
  expect true_for("x > 0, x != 2") == [1, 3]
}

test "each ± takes both signs" {
  expect true_for(each("x = ±2", "x = +-2", "x = +/-2", "±x = ±2")) == [-2, 2]
  expect true_for("x = (2 +- 4)/2 = 1 ± 2") == [-1, 3]
  expect true_for(each("x = (2+-sqrt(16))/2", "x = 1+-√4")) == [-1, 3]
  expect true_for("x = ±2 ± 1") == [-3, -1, 1, 3]
}

test "intervals and sets" {
  expect true_for(each("x in (-1, 2]", "(-1,2]", "x ∈ [0, 1] ∪ \{2}")) == [0, 1, 2]
  expect true_for("x in (-inf, -2) U [2, +∞)") == [-3, 2, 3]
  expect true_for(each("x = \{1, -1}", "\{±1}", "x in \{-1,1}")) == [-1, 1]
  expect true_for(each("\{}", "x = ∅", "x in \{ }")) == []
  expect true_for(each("x ∈ ℝ", "(-oo, infinity)")).size == 7
  expect refusal(each("x = (1, 2)", "x in (1, 2, 3)", "x in 2", "(inf, 2)", "\{1, 2)"))
    != "it was read"
}

test "a line that could mean two things, or nothing, is refused" {
  expect refusal("x > 1, x < 3") == "a comma beside an inequality needs to be `and` or `or`"
  expect refusal("x = 1,500")
    == "a comma between digits could be part of a number, so it needs a space"
  expect refusal(each("2.x = 4", "2.(x + 1) = 4")) == "`2.` could be a label or a number"
  expect refusal("2x+-3 = 5") == "`+-` could mean two things, so it needs to be `+/-` or `+ -`"
  expect refusal(each("2x + 3", "x < 1 or 2")) == "it isn't an equation or an inequality"
  expect refusal(each("2(x + 3 = 4", "x + 3) = 4")) == "its brackets don't match"
  expect refusal(each("x =", "x = 1 or")) == "a number or the unknown is missing"
  expect refusal("x = " + "-".repeat(1000) + "1") == "it's nested too deeply"
}

table Piece   | text: Str {
  x           | "x"
  two         | "2"
  minus       | "-"
  either_sign | "±"
  over        | "/"
  caret       | "^"
  open        | "("
  close       | ")"
  bar         | "|"
  root        | "√"
  equal       | "="
  unequal     | "≠"
  less        | "<"
  comma       | ","
  either      | " or "
  member      | " in "
  brace       | "\{"
  end_brace   | "}"
  union       | "∪"
  nothing     | "∅"
}

type Pieces = List<Piece> where it.size <= 12

test "any jumble is read or refused, without a panic" (pieces: Pieces, junk: Text) {
  _ = refusal(pieces.map(piece => piece.text).join(""))
  _ = refusal(junk)
}
