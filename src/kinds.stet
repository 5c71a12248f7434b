// Tells what kind of line a statement is, from its shape alone. The line reader and the checker
// both ask here.
import ./algebra { Comparison, Statement }
import ./number

// Whether it has no comparison, like "no solution" or "all real numbers".
pub fn is_words(line: Statement) -> Bool {
  match line {
    :compare(_) => false
    :all(parts) | :any(parts) => parts.all(is_words)
  }
}

// "infinitely many solutions" is read as this too.
pub fn is_all_reals(line: Statement) -> Bool { is_words(line) and line.is_true_for(number.of(0)) }

pub fn says_no_solution(line: Statement) -> Bool {
  line == :any([]) or (line is :all(parts) and parts.any(says_no_solution))
}

// Whether it has no working and gives no value, as in "all real numbers, x != 1".
pub fn is_words_or_restriction(line: Statement) -> Bool {
  line.comparisons().all(each => each.relation is :unequal)
}

// Whether it compares only by !=. Words alone don't count, since they're an answer.
pub fn is_restriction(line: Statement) -> Bool {
  is_words_or_restriction(line) and not is_words(line)
}

pub fn is_equation(line: Statement) -> Bool {
  comparisons = line.comparisons()
  not comparisons.is_empty() and comparisons.all(each => each.relation is :equal)
}

// Whether it has an equation that isn't just arithmetic.
pub fn has_equation(line: Statement) -> Bool {
  line.comparisons().any(each => each.relation is :equal and not is_arithmetic(each))
}

// Whether the line gives the unknown's values, and isn't just more working. The unknown has to
// stand alone, opposite a number, wherever it appears. So x = 6/2 = 3 is an answer, but 3 = 3
// isn't.
pub fn is_answer(line: Statement) -> Bool {
  comparisons = line.comparisons()
  if comparisons.is_empty() { return true }
  comparisons.any(each => gives_value(each))
    and comparisons.all(each => gives_value(each) or is_arithmetic(each))
}

// Whether it's an answer, apart from any restrictions on it.
pub fn is_restricted_answer(line: Statement) -> Bool {
  is_answer(line) or match line {
    :compare(_) => false
    :any(cases) => cases.all(is_restricted_answer)
    :all(parts) => {
      unsolved = parts.filter(part => not is_restricted_answer(part))
      unsolved.size < parts.size and unsolved.all(is_restriction)
    }
  }
}

fn is_arithmetic(each: Comparison) -> Bool { each.left.is_constant() and each.right.is_constant() }

fn gives_value(each: Comparison) -> Bool {
  (each.left is :unknown and each.right.is_constant())
    or (each.right is :unknown and each.left.is_constant())
}
