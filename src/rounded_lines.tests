// Each value, and its places if it's rounded. Or else why the line is refused.
fn listing(line: Str) -> Text {
  var unknown: Text? = "x"
  list = parse_rounded(line, edit unknown) catch e { return e.reason }
  list.values()
    .map(value => value.text + (value.rounded.map(each => " to {each.places}") else ""))
    .join(", ")
}

test listing {
  "x ≈ 1.40"                   => "1.40 to 2"
  "X~−.5"                      => "-.5 to 1"
  "x ~ +-3"                    => "3 to 0, -3 to 0"
  "x ≈ 2.41, -0.414"           => "2.41 to 2, -0.414 to 3"
  "x ≈ 0.3 or x = 0.50 or 2/4" => "0.3 to 1, 0.50, 2/4"
  "2 = x and x ≈ 0.3; 4"       => "2, 0.3 to 1, 4 to 0"
  "(x ≈ 1.4) or (x = 0)"       => "1.4 to 1, 0"
  "x = \{0, 1} or x ≈ 1.4"     => "0, 1, 1.4 to 1"
  "x = 1 ± √2 ≈ 2.4, -0.4"     => "1 + sqrt(2), 1 - sqrt(2), 2.4 to 1, -0.4 to 1"
  "x = 1/0, sqrt(-4), x ≈ 1"   => "1 to 0"
  "y ≈ 1.4"                    => "there are two unknowns, x and y"
  "x ≈ 1,414"                  => comma_in_number
}

test "a line with a sign of rounding is refused unless it only lists values" {
  for line in [
    "2x ≈ 1.41",
    "1.41 ≈ x",
    "≈ 1.41",
    "x ≈",
    "x ≈ 1/3",
    "x ≈ 1 ± 1.41",
    "x ≈ +1",
    "x ≈ (1)",
    "x ≈ x",
    "x = ~1.4",
    "x ~= 1.4",
    "x ≈ \{1, 2}",
    "x ≈ 1.4, 1/2",
    "x ≈ 1.4   -1.4",
    "x ≈ 1.4,",
    "x = 2 x ≈ 3",
    "x = 2   -3 or x ≈ 1",
    "x ≈ 1.4, x != 1",
    "x ≈ 1.4 or x > 2",
    "x > √2 ≈ 1.4",
    "x ≈ 1.4 or x + 1 = 0",
    "x ≈ 1.4 or 1/3 ≈ 0.3",
    "x ≈ 1 or 2 = x or 3",
    "x ≈ 1 or no solution",
    "x ≈ 1 or x in (2, 3)",
    "x ≈ 1 or x = x",
    "(x ≈ 1,414)",
    "(x ≈ 1",
    "or x ≈ 1",
  ] {
    expect (line, listing(line)) == (line, rounded_form)
  }

  expect listing("(".repeat(300) + "x ≈ 1" + ")".repeat(300)) == rounded_form
}
