// Slips in copying or simplifying one side of a line.
import ../algebra { Comparison, Expr, Statement }
import ../replay { Replay, Slip }

data Rewrite { slip: Slip, subject: Expr, result: Expr }

pub fn replays(line: Comparison) -> List<Replay> {
  on_right = of_side(line.right).map(each => each.replay(Comparison { ..line, right: each.result }))
  on_left = of_side(line.left).map(each => each.replay(Comparison { ..line, left: each.result }))
  on_right + on_left
}

// Adds a term that the student wrote to just one side, as in completing a square.
pub fn additions(line: Comparison, student: Statement) -> List<Replay> {
  :compare(written) = student else return []
  (written.left.terms() + written.right.terms()).flat_map(term => {
    on_left = algebra.compare(:sum(line.left.terms() + [term]), line.relation, line.right)
    on_right = algebra.compare(line.left, line.relation, :sum(line.right.terms() + [term]))
    [on_left, on_right].map(each => Replay { slip: :added_to_one_side, subject: term, line: each })
  })
}

fn Rewrite.replay(self, take line: Comparison) -> Replay {
  Replay { slip: @slip, subject: @subject, line: :compare(line) }
}

fn of_side(side: Expr) -> List<Rewrite> {
  var found = anywhere_in(side)
  if side is not :sum(_) {
    found.push(Rewrite { slip: :changed_sign, subject: side, result: side.negated() })
  }

  found
}

// Each way to make one slip at any depth.
fn anywhere_in(expr: Expr) -> List<Rewrite> {
  var found = at_top_of(expr)
  children = expr.children()
  for at, child in children {
    for rewrite in anywhere_in(child) {
      found.push(Rewrite {
        ..rewrite,
        result: expr.with_children(replaced(children, at, rewrite.result)),
      })
    }
  }

  found
}

fn replaced(exprs: [Expr], at: Size, take replacement: Expr) -> List<Expr> {
  var changed = copy exprs
  changed[at] = replacement
  changed
}

fn at_top_of(expr: Expr) -> List<Rewrite> {
  var found = in_brackets(expr).map(((slip, result)) => Rewrite { slip, subject: expr, result })
  if expr is :negative(inner) {
    found.push(Rewrite { slip: :dropped_sign, subject: expr, result: inner })
  }

  if expr is :sum(terms) { found.append(in_sum(terms)) }
  found
}

fn in_brackets(expr: Expr) -> List<(Slip, Expr)> {
  match expr {
    :negative(:sum(terms)) => [(:minus_on_first_term, first_negated(terms))]
    :negative(:quotient(:sum(terms), bottom)) => [
      (:minus_on_first_term, :quotient(first_negated(terms), bottom)),
    ]
    :negative(:product(factor, :sum(terms))) => [
      (:minus_on_first_term, :product(factor, first_negated(terms))),
      (:multiplied_first_term, first_multiplied(terms, :negative(factor))),
    ]
    :product(:sum([a, b]), :sum([c, d])) => [
      (:missed_cross_terms, :sum([times(a, c), times(b, d)])),
    ]
    :product(factor, :sum(terms)) | :product(:sum(terms), factor) => [
      (:multiplied_first_term, first_multiplied(terms, factor)),
    ]
    :quotient(:sum(terms), bottom) => List.filled_by(terms.size, at => {
      (Slip.divided_top_term, Expr.sum(replaced(terms, at, :quotient(terms[at], bottom))))
    })

    :absolute(inner) | :square_root(:power(inner, 2)) => [(:dropped_bars, inner)]

    // (x - 3)^2 may become x^2 + 9, or x^2 - 9.
    :power(:sum(terms), 2) => [
      (:squared_each_term, :sum(terms.map(term => Expr.power(term, 2)))),
      (:squared_each_term, :sum(terms.map(term => squared_under_sign(term)))),
    ]
    else => []
  }
}

fn first_negated(terms: [Expr]) -> Expr { :sum(replaced(terms, 0, terms[0].negated())) }

fn first_multiplied(terms: [Expr], factor: Expr) -> Expr {
  :sum(replaced(terms, 0, times(factor, terms[0])))
}

// A product with its sign in front.
fn times(a: Expr, b: Expr) -> Expr {
  if a is :negative(size) { return times(size, b).negated() }
  if b is :negative(size) { return times(a, size).negated() }
  :product(copy a, copy b)
}

fn squared_under_sign(term: Expr) -> Expr {
  if term is :negative(size) { :negative(:power(size, 2)) } else { :power(term, 2) }
}

fn in_sum(terms: [Expr]) -> List<Rewrite> {
  var found = List<Rewrite>()
  for at, term in terms {
    others = algebra.sum_of(terms[..at] + terms[at + 1..])
    found.push(Rewrite { slip: :dropped_term, subject: copy term, result: others })
    flipped = Expr.sum(replaced(terms, at, term.negated()))
    found.push(Rewrite { slip: :changed_sign, subject: copy term, result: flipped })
    if terms.get(at + 1) is some(next) and (term, next) is (:quotient(a, b), :quotient(c, d)) {
      merged = Expr.quotient(:sum([copy a, copy c]), :sum([copy b, copy d]))
      result = algebra.sum_of(terms[..at] + [merged] + terms[at + 2..])
      found.push(Rewrite {
        slip: :added_denominators,
        subject: :sum(copy terms[at..at + 2]),
        result,
      })
    }
  }

  found
}
