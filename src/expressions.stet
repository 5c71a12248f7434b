// Reads one side of an equation or an inequality.
//
// Where typed algebra can be read two ways, it's refused, since a guess could mark a good step
// wrong.
import ./algebra { Expr }
import ./ratio { Ratio }
import ./tokens { Kind, Token, Unreadable }

// This is far beyond any homework, and keeps every later walk of the tree within the stack.
pub const max_nesting = 200

type Reader { rest: [Token], is_inside_bars: Bool = false }

pub fn parse(side: [Token]) -> Expr {
  var reader = Reader { rest: side }
  expr = reader.sum()
  if not reader.rest.is_empty() { fail reader.expected("an operator") }
  expr
}

fn Reader.expected(self, wanted: Str) -> Unreadable {
  token = @rest.first() else return Unreadable { reason: "{wanted} is missing" }
  Unreadable { reason: "expected {wanted} before `{token.text}`" }
}

fn Reader.next(edit self) -> Token? {
  token = copy try @rest.first()
  @rest = @rest[1..]
  token
}

fn Reader.eat(edit self, kind: Kind) -> Bool {
  if @rest.first()?.kind != kind { return false }
  @rest = @rest[1..]
  true
}

fn Reader.sum(edit self) -> Expr {
  var terms = List<Expr>()
  while terms.is_empty() or @rest.first()?.kind is some(:plus | :minus) {
    var is_negative = @eat(:minus)
    if not is_negative { _ = @eat(:plus) }
    first = @factor()
    term = @term_from(first)
    terms.push(if is_negative { :negative(term) } else { term })
  }

  algebra.sum_of(terms)
}

// Reads the products and quotients that follow `left`.
fn Reader.term_from(edit self, take left: Expr) -> Expr {
  max_depth max_nesting

  is_wide = @eat(:wide_over)
  if is_wide or @eat(:over) {
    var bottom = @factor()

    // 2/3x is two thirds of x, as in a textbook. But 6x/2x and 1/(x - 1)(x + 1) are anyone's guess.
    if @is_at_implied_factor() and not (left is :literal(_) and bottom is :literal(_)) {
      fail Unreadable { reason: "it's unclear where a denominator ends, so it needs brackets" }
    }

    while is_wide and @is_at_implied_factor() { bottom = :product(bottom, @factor()) }
    return @term_from(:quotient(left, bottom))
  }

  if not @eat(:times) and not @is_at_implied_factor() { return left }
  right = @factor()
  @term_from(:product(left, right))
}

// A numeral doesn't count, since x2 may be a lost power, and 2 1/2 a mixed number.
fn Reader.is_at_implied_factor(self) -> Bool {
  match @rest.first()?.kind {
    some(:unknown | :open | :sqrt | :wide_sqrt | :abs) => true
    some(:bar) => not @is_inside_bars
    else => false
  }
}

fn Reader.factor(edit self) -> Expr {
  max_depth max_nesting

  if @eat(:minus) { return :negative(@factor()) }
  if @eat(:plus) { return @factor() }
  if @eat(:sqrt) { return @raised(:square_root(@operand())) }
  if @eat(:wide_sqrt) { return @raised(:square_root(@fraction_or_operand())) }
  if @eat(:abs) { return @raised(:absolute(@operand())) }
  @raised(@operand())
}

fn Reader.fraction_or_operand(edit self) -> Expr {
  is_fraction = @rest.first_items(3).map(token => token.kind) is [:numeral(_), :over, :numeral(_)]
  top = @operand()
  if is_fraction and @eat(:over) { :quotient(top, @factor()) } else { top }
}

fn Reader.raised(edit self, take base: Expr) -> Expr {
  if @rest.first()?.kind is some(:superscript(exponent)) {
    _ = @next()
    return :power(base, exponent)
  }

  if not @eat(:caret) { return base }
  has_brackets = @eat(:open)
  sign = if @eat(:minus) { -1 } else { 1 }
  if @next()?.kind is some(:numeral(size))
      and size.is_whole()
      and (not has_brackets or @eat(:close)) {
    exponent = as_size(size) else fail Unreadable { reason: "a power is too large" }
    if sign * exponent == 1
        and not has_brackets
        and @rest.first()?.kind is some(:over | :wide_over) {
      fail Unreadable { reason: "a power like ^1/2 could be read two ways" }
    }

    return :power(base, sign * exponent)
  }

  fail Unreadable { reason: "a power has to be a whole number" }
}

fn as_size(whole: Ratio) -> Size? { Size.of(try whole.top.to_int()) }

fn Reader.operand(edit self) -> Expr {
  if @rest.first()?.kind is not some(:numeral(_) | :unknown | :open | :bar) {
    fail @expected("a number or the unknown")
  }

  token = @next() else panic("there's a token")
  match token.kind {
    :numeral(value) => :literal(value)
    :open => @enclosed(match token.text {
      "(" => ")"
      "[" => "]"
      else => "}"
    })
    :bar => {
      inner = @enclosed("|")

      // In |2|x| - 1|, the second bar could close the first or open another.
      if @rest.first()?.kind is some(:unknown | :numeral(_)) {
        fail Unreadable { reason: "it's unclear how the bars pair up, so it needs abs(…) or a *" }
      }

      :absolute(inner)
    }
    else => :unknown
  }
}

fn Reader.enclosed(edit self, closer: Str) -> Expr {
  was_inside_bars = replace(edit @is_inside_bars, closer == "|")
  inner = @sum()
  @is_inside_bars = was_inside_bars
  if @rest.first()?.text != closer { fail @expected("`{closer}`") }
  _ = @next()
  inner
}
