// Lines for tests to use, typed or generated.
import ./algebra { Expr, Relation, Statement }
import ./ratio
import ./statements

pub fn read(line: Str) -> Statement {
  var unknown: Text? = none
  statements.parse(line, edit unknown) catch e { panic("{line}: {e.reason}") }
}

pub type Digit = Int where 0 <= it <= 4

// A step of a stack machine that builds an expression.
pub type Build = x | digit(Digit) | add | subtract | multiply | divide | square | negate | bars

pub type Recipe = List<Build> where it.size <= 8

pub fn expr(recipe: Recipe) -> Expr {
  var stack = List<Expr>()
  for step in recipe {
    built: Expr = match step {
      :x => :unknown
      :digit(n) => :literal(ratio.of(n))
      :add => :sum([pop(edit stack), pop(edit stack)])
      :subtract => :sum([pop(edit stack), :negative(pop(edit stack))])
      :multiply => :product(pop(edit stack), pop(edit stack))
      :divide => :quotient(pop(edit stack), pop(edit stack))
      :square => if stack.last() is some(:power(_, _)) {
        :unknown
      } else {
        :power(pop(edit stack), 2)
      }
      :negate => :negative(pop(edit stack))
      :bars => :absolute(pop(edit stack))
    }

    stack.push(built)
  }

  algebra.sum_of(stack)
}

// An empty stack gives the unknown, so that every recipe makes an expression.
fn pop(edit stack: List<Expr>) -> Expr { stack.pop() else :unknown }

pub data Line { left: Recipe, relation: Relation, right: Recipe }

pub fn Line.statement(self) -> Statement { algebra.compare(expr(@left), @relation, expr(@right)) }
