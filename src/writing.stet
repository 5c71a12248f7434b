// Writes algebra in the notation that the command reads.
import big { Integer }
import ./algebra { Expr, Statement }
import ./number { Number }
import ./point { Point }
import ./ratio { Ratio }
import ./sets { Bound, Piece, RealSet }

pub fn statement(line: Statement, letter: Str) -> Text {
  match line {
    :compare(each) => "{expr(each.left, letter)} {each.relation.symbol} {expr(each.right, letter)}"
    :all([]) => "all real numbers"
    :any([]) => "no solution"
    :all([:compare(first), :compare(second)])
      if first.right == second.left and first.relation.has_direction() =>
        "{expr(first.left, letter)} {first.relation.symbol} {statement(:compare(second), letter)}"
    :all(parts) => parts
      .map(part => {
        if part is :any([_, ..]) { "({statement(part, letter)})" } else { statement(part, letter) }
      })
      .join(" and ")
    :any(parts) => parts.map(part => statement(part, letter)).join(" or ")
  }
}

pub fn expr(value: Expr, letter: Str) -> Text {
  match value {
    :literal(numeral) => decimal(numeral)
    :unknown => letter
    :sum(terms) => {
      var text = expr(terms[0], letter)
      for term in terms[1..] {
        text += if term is :negative(size) {
          " - {factors(size, letter)}"
        } else {
          " + {factors(term, letter)}"
        }
      }

      text
    }
    :negative(size) => "-{factors(size, letter)}"
    :product(a, b) => {
      first = if a is :quotient(_, _) { operand(a, letter) } else { factors(a, letter) }
      second = factor(b, letter)
      is_clear = second.starts_with("(")
        or (first[first.size - 1] is '0'..='9' | ')' and second[0].is_letter())
      if is_clear { first + second } else { "{first} * {second}" }
    }
    :quotient(top, bottom) => "{factors(top, letter)}/{factor(bottom, letter)}"
    :power(base, exponent) => "{operand(base, letter)}^{exponent}"
    :absolute(inner) => {
      text = expr(inner, letter)
      if text.has('|') { "abs({text})" } else { "|{text}|" }
    }
    :square_root(inner) => "sqrt({expr(inner, letter)})"
  }
}

// These three add brackets where the place needs them: after a sign, after * or /, and before ^.
fn factors(value: Expr, letter: Str) -> Text {
  if value is :product(_, _) | :quotient(_, _) {
    expr(value, letter)
  } else {
    factor(value, letter)
  }
}

fn factor(value: Expr, letter: Str) -> Text {
  if value is :power(_, _) { expr(value, letter) } else { operand(value, letter) }
}

fn operand(value: Expr, letter: Str) -> Text {
  text = expr(value, letter)
  if value is :literal(_) | :unknown | :absolute(_) | :square_root(_) { text } else { "({text})" }
}

// The value has to be a decimal that ends.
pub fn decimal(value: Ratio) -> Text {
  if value.sign() < 0 { return "-{decimal(value.neg())}" }
  var scaled = copy value, places = 0
  while not scaled.is_whole() {
    scaled = scaled.mul(ratio.of(10))
    places += 1
  }

  digits = "{scaled}".pad_start(places + 1, '0')
  if places == 0 {
    digits
  } else {
    "{digits[..digits.size - places]}.{digits[digits.size - places..]}"
  }
}

// Writes a value as "x = 3/2", or as "x ≈ 1.259921" if it has no form with square roots.
pub fn assignment(x: Point, letter: Str) -> Text {
  if x is :exact(exact) { "{letter} = {of_number(exact)}" } else { "{letter} ≈ {rounded(x)}" }
}

pub fn of_number(exact: Number) -> Text { expr(algebra.of_number(exact), "") }

fn rounded(x: Point) -> Text {
  million = Integer.from_int(1_000_000)
  decimal(ratio.fraction(x.round_times(million), million))
}

pub fn solutions(set: RealSet, letter: Str) -> Text {
  if set.is_empty() { return "no solution" }
  gaps = sets.of(true, []).without(set).pieces()
  if not gaps.is_empty() and gaps.all(gap => gap is :single(_)) {
    return "all real numbers except " + gaps.map(gap => piece(gap, letter)).join(", ")
  }

  set.pieces().map(each => piece(each, letter)).join(" or ")
}

fn piece(part: Piece, letter: Str) -> Text {
  match part {
    :single(x) => assignment(x, letter)
    :interval(none, none) => "all real numbers"
    :interval(none, some(high)) => "{letter} <{or_equal(high)} {end(high)}"
    :interval(some(low), none) => "{letter} >{or_equal(low)} {end(low)}"
    :interval(some(low), some(high)) =>
      "{end(low)} <{or_equal(low)} {letter} <{or_equal(high)} {end(high)}"
  }
}

fn or_equal(bound: Bound) -> Str {
  if bound.is_included { "=" } else { "" }
}

fn end(bound: Bound) -> Text {
  if bound.at is :exact(exact) { of_number(exact) } else { "about {rounded(bound.at)}" }
}
