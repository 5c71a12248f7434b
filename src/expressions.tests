import ./number

fn side(text: Str) -> Expr {
  var unknown: Text? = none
  parse(tokens.read(text, edit unknown))
}

// Whether the text has the value top/bottom when its unknown is 3.
fn is_worth(text: Str, top: Int, bottom: Int = 1) -> Bool {
  side(text).value(number.of(3)) == number.of(top).div(number.of(bottom))
}

fn refusal(text: Str) -> Text {
  _ = side(text) catch Unreadable(e) { return e.reason }
  "it was read"
}

test "operators bind as they do on paper" {
  expect is_worth("2x^2 - 4(x - 1) + 1", 11)
  expect is_worth("-x^2", -9)
  expect is_worth("12/x/2", 2)
  expect is_worth("1 - -x * -2", -5)
  expect is_worth("2[x - (1 - x)](x + 1)", 40)
  expect is_worth("x^-2 + x^(2)", 82, 9)
  expect is_worth("x^2/3 + x^(1)/3 + x^-1/2 + x^1", 43, 6)
  expect is_worth("0.1x", 3, 10)
}

test "a fraction of two numerals is a coefficient" {
  expect is_worth("1/2x", 3, 2)
  expect is_worth("-2/3(x + 3)", -4)
}

test "bars and roots" {
  expect is_worth("2|1 - x||x - 7|", 16)
  expect is_worth("||x - 8| - 9|", 4)
  expect is_worth("|2*|x| - 7| + abs(-x)", 4)
  expect is_worth("sqrt(x + 1)√4x", 12)
}

test "a word processor's symbols and capitals" { expect is_worth("2·Y²\u{a0}−\u{a0}6 ÷ y", 16) }

test "what could be read two ways is refused" {
  expect refusal(each("6x/2x", "1/(x - 1)(x + 1)", "(4 + 2)/2(3)"))
    == "it's unclear where a denominator ends, so it needs brackets"
  expect refusal("|2|x| - 1|") == "it's unclear how the bars pair up, so it needs abs(…) or a *"
  expect refusal(each("x^1/2", "9^1/x")) == "a power like ^1/2 could be read two ways"
  expect refusal("2 1/2") == "expected an operator before `1`"
  expect refusal("x2") == "expected an operator before `2`"
  expect refusal("x^2^3") == "expected an operator before `^`"
}

test "a refusal says what's wrong" {
  expect refusal("2(x + 1") == "`)` is missing"
  expect refusal("(x]") == "expected `)` before `]`"
  expect refusal("x +") == "a number or the unknown is missing"
  expect refusal("x + y") == "there are two unknowns, x and y"
  expect refusal("sin(x)") == "`sin` isn't a known word"
  expect refusal("5%") == "`%` isn't a known symbol"
  expect refusal("1.2.3") == "`1.2.3` isn't a number"
  expect refusal(each("2^x", "x^0.5", "x^(1/2)")) == "a power has to be a whole number"
  expect refusal(each("x^99999999999999999999", "x^92233720368547758")) == "a power is too large"
}

expect side("(".repeat(1000)) fails TooDeep {}
