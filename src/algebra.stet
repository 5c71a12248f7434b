// What a line of algebra says, and what happens when a number is put into it.
import ./number { Number }
import ./polynomial { Polynomial }
import ./ratio { Ratio }

// It keeps the shape that the student wrote, since slips are replayed on that shape.
pub type Expr =
  | literal(Ratio)  // a decimal numeral, which is never negative
  | unknown
  | sum(List<Expr>)
  | negative(Expr)
  | product(Expr, Expr)
  | quotient(Expr, Expr)
  | power(Expr, Int)
  | absolute(Expr)
  | square_root(Expr)

pub table Relation | symbol: Str | if_less: Bool | if_equal: Bool | if_greater: Bool {
  equal            | "="         | false         | true           | false
  unequal          | "!="        | true          | false          | true
  less             | "<"         | true          | false          | false
  at_most          | "<="        | true          | true           | false
  greater          | ">"         | false         | false          | true
  at_least         | ">="        | false         | true           | true
}

// Whether it holds when the left side minus the right has this sign.
pub fn Relation.accepts(self, sign: Int) -> Bool {
  claim result == match self {
    :equal => sign == 0
    :unequal => sign != 0
    :less => sign < 0
    :at_most => sign <= 0
    :greater => sign > 0
    :at_least => sign >= 0
  }

  if sign < 0 { @if_less } else if sign == 0 { @if_equal } else { @if_greater }
}

// The relation that says the same with the sides swapped.
pub fn Relation.reversed(self) -> Relation {
  claim every sign in -1..=1 { result.accepts(-sign) == @accepts(sign) }

  match self {
    :equal | :unequal => self
    :less => :greater
    :at_most => :at_least
    :greater => :less
    :at_least => :at_most
  }
}

// Turns < into <=, and <= into <. It leaves = and != alone.
pub fn Relation.with_other_strictness(self) -> Relation {
  match self {
    :equal | :unequal => self
    :less => :at_most
    :at_most => :less
    :greater => :at_least
    :at_least => :greater
  }
}

pub fn Relation.has_direction(self) -> Bool { @if_less != @if_greater }

pub data Comparison { left: Expr, relation: Relation, right: Expr }

pub fn Comparison.mirrored(self) -> Comparison {
  Comparison { left: @right, relation: @relation.reversed(), right: @left }
}

// An empty `all` is "all real numbers", and an empty `any` is "no solution".
pub type Statement = compare(Comparison) | all(List<Statement>) | any(List<Statement>)

pub fn compare(take left: Expr, relation: Relation, take right: Expr) -> Statement {
  :compare(Comparison { left, relation, right })
}

pub fn all_of(take parts: List<Statement>) -> Statement {
  if parts is [only] { only } else { :all(parts) }
}

pub fn any_of(take parts: List<Statement>) -> Statement {
  if parts is [only] { only } else { :any(parts) }
}

pub fn sum_of(take terms: List<Expr>) -> Expr {
  match terms {
    [] => :literal(ratio.of(0))
    [only] => only
    else => :sum(terms)
  }
}

// What's added up at the top level. A lone 0 has no terms.
pub fn Expr.terms(self) -> List<Expr> {
  match self {
    :sum(terms) => copy terms
    :literal(value) if value.sign() == 0 => []
    else => [copy self]
  }
}

pub fn Expr.negated(self) -> Expr {
  if self is :negative(inner) { inner } else { :negative(self) }
}

// The value for the unknown x. It's none if that divides by zero or takes a negative's square root.
pub fn Expr.value(self, x: Number) -> Number? {
  match self {
    :literal(r) => Number.rational(r)
    :unknown => copy x
    :sum(terms) => {
      var total = number.of(0)
      for term in terms { total = total.add(try term.value(x)) }
      total
    }
    :negative(inner) => (try inner.value(x)).neg()
    :product(a, b) => (try a.value(x)).mul(try b.value(x))
    :quotient(top, bottom) => divide(try top.value(x), try bottom.value(x))
    :power(base, exponent) => {
      raised = (try base.value(x)).pow(exponent.abs())
      if exponent < 0 { divide(number.of(1), raised) } else { raised }
    }
    :absolute(inner) => (try inner.value(x)).abs()
    :square_root(inner) => (try inner.value(x)).sqrt()
  }
}

fn divide(top: Number, bottom: Number) -> Number? {
  if bottom.is_zero() { none } else { top.div(bottom) }
}

// A comparison is false if either side has no value.
pub fn Statement.is_true_for(self, x: Number) -> Bool {
  match self {
    :compare(Comparison { left, relation, right }) =>
      left.value(x) is some(a) and right.value(x) is some(b) and relation.accepts(a.compare(b))
    :all(parts) => parts.all(part => part.is_true_for(x))
    :any(parts) => parts.any(part => part.is_true_for(x))
  }
}

pub fn Expr.children(self) -> List<Expr> {
  match self {
    :literal(_) | :unknown => []
    :sum(terms) => copy terms
    :negative(a) | :power(a, _) | :absolute(a) | :square_root(a) => [copy a]
    :product(a, b) | :quotient(a, b) => [copy a, copy b]
  }
}

// The same operation on other operands, of which there have to be as many.
pub fn Expr.with_children(self, take children: List<Expr>) -> Expr {
  match self {
    :literal(_) | :unknown => self
    :sum(_) => :sum(children)
    :negative(_) => :negative(children[0])
    :product(_, _) => :product(children[0], children[1])
    :quotient(_, _) => :quotient(children[0], children[1])
    :power(_, exponent) => :power(children[0], exponent)
    :absolute(_) => :absolute(children[0])
    :square_root(_) => :square_root(children[0])
  }
}

pub fn Expr.is_constant(self) -> Bool {
  self is not :unknown and @children().all(child => child.is_constant())
}

// Whether `bottom` is under a fraction bar or raised to a negative power, at any depth.
pub spec fn Expr.divides_by(self, bottom: Expr) -> Bool {
  match self {
    :literal(_) | :unknown => false
    :sum(terms) => any term in terms { term.divides_by(bottom) }
    :negative(a) | :absolute(a) | :square_root(a) => a.divides_by(bottom)
    :product(a, b) => a.divides_by(bottom) or b.divides_by(bottom)
    :quotient(a, b) => b == bottom or a.divides_by(bottom) or b.divides_by(bottom)
    :power(base, exponent) => (exponent < 0 and base == bottom) or base.divides_by(bottom)
  }
}

pub fn Expr.denominators(self) -> List<Expr> {
  claim every bottom: Expr { result.has(bottom) == @divides_by(bottom) }

  children = @children()
  var found = children.flat_map(child => child.denominators())
  prove every child in children {
    every bottom: Expr {
      if child.divides_by(bottom) { found.has(bottom) }
    }
  }

  if self is :quotient(_, bottom) { found.push(copy bottom) }
  if self is :power(base, exponent) and exponent < 0 { found.push(copy base) }
  found
}

// The cases of an `or`, or the conditions of an `and`, however they're nested. A comparison is its
// own only part.
pub fn Statement.parts(self) -> List<Statement> {
  match self {
    :compare(_) => [copy self]
    :all(parts) => parts.flat_map(part => if part is :all(_) { part.parts() } else { [copy part] })
    :any(parts) => parts.flat_map(part => if part is :any(_) { part.parts() } else { [copy part] })
  }
}

// Whether the comparison is one of the line's cases or conditions, at any depth.
pub spec fn Statement.makes(self, comparison: Comparison) -> Bool {
  match self {
    :compare(only) => only == comparison
    :all(parts) | :any(parts) => any part in parts { part.makes(comparison) }
  }
}

pub fn Statement.comparisons(self) -> List<Comparison> {
  claim every comparison: Comparison { result.has(comparison) == @makes(comparison) }

  match self {
    :compare(comparison) => [copy comparison]
    :all(parts) | :any(parts) => parts.flat_map(part => part.comparisons())
  }
}

pub spec fn Statement.divides_by(self, bottom: Expr) -> Bool {
  any each: Comparison {
    @makes(each) and (each.left.divides_by(bottom) or each.right.divides_by(bottom))
  }
}

pub fn Statement.denominators(self) -> List<Expr> {
  claim every bottom: Expr { result.has(bottom) == @divides_by(bottom) }

  @comparisons().flat_map(each => each.left.denominators() + each.right.denominators())
}

// Writes a number over one denominator, as in (1 + sqrt(5))/2.
pub fn of_number(value: Number) -> Expr {
  terms = value.terms()
  var denominator = ratio.of(1)
  for term in terms {
    denominator = denominator.mul(ratio.whole(term.multiple.mul(denominator).bottom))
  }

  top = sum_of(terms.map(term => of_term(term.multiple.mul(denominator), term.radicand)))
  if denominator == ratio.of(1) { return top }
  if top is :negative(size) { return :negative(:quotient(size, :literal(denominator))) }
  :quotient(top, :literal(denominator))
}

fn of_term(multiple: Ratio, radicand: Number) -> Expr {
  if multiple.sign() < 0 { return :negative(of_term(multiple.neg(), radicand)) }
  if radicand == number.of(1) { return :literal(multiple) }
  root = Expr.square_root(of_number(radicand))
  if multiple == ratio.of(1) { root } else { :product(:literal(multiple), root) }
}

// Writes a polynomial with its highest power first.
pub fn of_polynomial(value: Polynomial) -> Expr {
  var terms = List<Expr>()
  for power, coefficient in reverse value.coefficients {
    if coefficient.is_zero() { continue }
    var term = of_number(coefficient.abs())
    if power > 0 {
      raised: Expr = if power == 1 { :unknown } else { :power(:unknown, power) }
      term = if coefficient.abs() == number.of(1) { raised } else { :product(term, raised) }
    }

    terms.push(if coefficient.sign() < 0 { :negative(term) } else { term })
  }

  sum_of(terms)
}
