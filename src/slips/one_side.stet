// Slips in copying or simplifying one side of a line.
import ../algebra { Comparison, Expr }
import ../replay { Replay, Slip }

data Rewrite { slip: Slip, subject: Expr, result: Expr }

pub fn replays(line: Comparison) -> List<Replay> {
  on_right = of_side(line.right).map(each => each.replay(Comparison { ..line, right: each.result }))
  on_left = of_side(line.left).map(each => each.replay(Comparison { ..line, left: each.result }))
  on_right + on_left
}

fn Rewrite.replay(self, take line: Comparison) -> Replay {
  Replay { slip: @slip, subject: @subject, line: :compare(line) }
}

fn of_side(side: Expr) -> List<Rewrite> {
  var found = anywhere_in(side)
  if side is not :sum(_) {
    found.push(Rewrite { slip: :changed_sign, subject: side, result: side.negated() })
  }

  found
}

// Each way to make one slip at any depth.
fn anywhere_in(expr: Expr) -> List<Rewrite> {
  var found = at_top_of(expr)
  children = expr.children()
  for at, child in children {
    for rewrite in anywhere_in(child) {
      found.push(Rewrite {
        ..rewrite,
        result: expr.with_children(replaced(children, at, rewrite.result)),
      })
    }
  }

  found
}

fn replaced(exprs: [Expr], at: Size, take replacement: Expr) -> List<Expr> {
  var changed = copy exprs
  changed[at] = replacement
  changed
}

fn at_top_of(expr: Expr) -> List<Rewrite> {
  match expr {
    :negative(inner) => [Rewrite { slip: :dropped_sign, subject: expr, result: inner }]
    :sum(terms) => in_sum(terms)
    else => []
  }
}

fn in_sum(terms: [Expr]) -> List<Rewrite> {
  var found = List<Rewrite>()
  for at, term in terms {
    others = algebra.sum_of(terms[..at] + terms[at + 1..])
    found.push(Rewrite { slip: :dropped_term, subject: copy term, result: others })
    flipped = Expr.sum(replaced(terms, at, term.negated()))
    found.push(Rewrite { slip: :changed_sign, subject: copy term, result: flipped })
  }

  found
}
