// Lines for tests to use, typed or generated.
import ./algebra { Comparison, Expr, Relation, Statement }
import ./exact
import ./number { Number }
import ./ratio
import ./statements

// It fails if the line is refused.
pub fn read(line: Str) -> Statement {
  var unknown: Text? = none
  statements.parse(line, edit unknown).0
}

pub type Digit = Int where 0 <= it <= 4

const decimals: List<Text> = ["0.5", "1.5", "2.5", "0.25", "0.1"]

// A step of a stack machine that builds an expression.
pub type Build =
  | x
  | digit(Digit)
  | decimal(Digit)
  | add
  | subtract
  | multiply
  | divide
  | square
  | inverse
  | inverse_square
  | zero_power
  | negate
  | bars
  | surd(Digit)
  | root

pub type Recipe = List<Build> where it.size <= 8

// The unknown is under a root only in a square, so the solver has to handle all of these.
pub fn expr(recipe: Recipe) -> Expr {
  var stack = List<Expr>()
  for step in recipe {
    built: Expr = match step {
      :x => :unknown
      :digit(n) => :literal(ratio.of(n))
      :decimal(n) => :literal(ratio.parse(decimals[n]) else panic("it's a decimal"))
      :add => :sum([pop(edit stack), pop(edit stack)])
      :subtract => :sum([pop(edit stack), :negative(pop(edit stack))])
      :multiply => :product(pop(edit stack), pop(edit stack))
      :divide => :quotient(pop(edit stack), pop(edit stack))
      :square => squared(edit stack, 2)
      :inverse => :power(pop(edit stack), -1)
      :inverse_square => squared(edit stack, -2)
      :zero_power => :power(pop(edit stack), 0)
      :negate => :negative(pop(edit stack))
      :bars => :absolute(pop(edit stack))
      :surd(n) => :square_root(:literal(ratio.of(n + 2)))
      :root => {
        inner = pop(edit stack)
        :square_root(if inner.is_constant() { inner } else { :power(inner, 2) })
      }
    }

    stack.push(built)
  }

  algebra.sum_of(stack)
}

// A power isn't squared again, which keeps the degree low.
fn squared(edit stack: List<Expr>, exponent: Int) -> Expr {
  if stack.last() is some(:power(_, 2 | -2)) { :unknown } else { :power(pop(edit stack), exponent) }
}

// An empty stack gives the unknown, so that every recipe makes an expression.
fn pop(edit stack: List<Expr>) -> Expr { stack.pop() else :unknown }

pub data Line { left: Recipe, relation: Relation, right: Recipe }

pub fn Line.statement(self) -> Statement { algebra.compare(expr(@left), @relation, expr(@right)) }

// The halves from -6 to 6, and the surds that a recipe can have, with either sign.
pub fn values() -> List<Number> {
  surds = [2, 3, 5, 6].map(n => exact.sqrt(n))
  List.filled_by(25, n => number.of(n - 12).div(number.of(2))) + surds + surds.map(x => x.neg())
}

// Puts x in, and sees whether any part divides by zero. It doesn't use `denominators` or
// `children`, so it can't miss one along with the code.
pub fn divides_by_zero(line: Statement, x: Number) -> Bool {
  match line {
    :compare(each) => has_zero_below(each.left, x) or has_zero_below(each.right, x)
    :all(parts) | :any(parts) => parts.any(part => divides_by_zero(part, x))
  }
}

fn has_zero_below(part: Expr, x: Number) -> Bool {
  match part {
    :literal(_) | :unknown => false
    :sum(terms) => terms.any(term => has_zero_below(term, x))
    :negative(a) | :absolute(a) | :square_root(a) => has_zero_below(a, x)
    :product(a, b) => has_zero_below(a, x) or has_zero_below(b, x)
    :quotient(a, b) => b.value(x)?.sign() == 0 or has_zero_below(a, x) or has_zero_below(b, x)
    :power(a, exponent) => (exponent < 0 and a.value(x)?.sign() == 0) or has_zero_below(a, x)
  }
}

// Whether the lines are alike, judging only by putting values in. Each comparison needs a twin in
// the other line, whose sides have the same values.
pub fn look_alike(a: Statement, b: Statement) -> Bool {
  (ours, theirs) = (a.comparisons(), b.comparisons())
  values().all(x => a.is_true_for(x) == b.is_true_for(x))
    and ours.all(each => theirs.any(other => are_twins(each, other)))
    and theirs.all(each => ours.any(other => are_twins(each, other)))
}

fn are_twins(a: Comparison, b: Comparison) -> Bool {
  (a.relation == b.relation and agree(a.left, b.left) and agree(a.right, b.right))
    or (a.relation == b.relation.reversed() and agree(a.left, b.right) and agree(a.right, b.left))
}

fn agree(a: Expr, b: Expr) -> Bool {
  values().all(x => match (a.value(x), b.value(x)) {
    (some(first), some(second)) => first.compare(second) == 0
    (none, none) => true
    else => false
  })
}
