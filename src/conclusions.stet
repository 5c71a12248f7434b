// Judges the words or the set that conclude a line, such as "no solution" in "2 = 3, no solution".
//
// Steps are compared as if a conclusion were one more condition. That alone would let it be untrue,
// or hide a zero of a denominator.
import ./algebra { Statement }
import ./kinds { is_all_reals, is_words }
import ./statements { Wording }
import ./steps
import ./sets

// The values that count. They meet any case's condition, and make no original denominator zero.
pub data Scope { original: Statement, condition: Statement }

// It's none if the line can't be solved.
fn Scope.answers(self, line: Statement) -> sets.RealSet? {
  steps.answers(:all([@condition, line]), @original)
}

// What `and` and commas join, however they're nested. Unlike `Statement.parts`, it keeps any words,
// and leaves a set whole.
fn joined_parts(line: Statement, wording: Wording) -> List<Statement> {
  if line is :all(parts) and not parts.is_empty() and not wording.intervals.has(line) {
    parts.flat_map(part => joined_parts(part, wording))
  } else {
    [copy line]
  }
}

// Whether all the words on the line are true of what they're joined to. It's none if that can't be
// solved by itself.
pub fn are_true(line: Statement, wording: Wording, scope: Scope) -> Bool? {
  parts = joined_parts(line, wording)
  if parts.size > 1 and parts.any(is_words) and not (try agree(parts, wording, scope)) {
    return false
  }

  for part in parts {
    :any(cases) = part else continue
    for case in cases {
      if not (try are_true(case, wording, scope)) { return false }
    }
  }

  true
}

fn agree(parts: [Statement], wording: Wording, scope: Scope) -> Bool? {
  working = parts.filter(part => not kinds.is_words_or_restriction(part))
  found = try scope.answers(:all(working))
  says_none = parts.any(part => is_words(part) and not is_all_reals(part))
  if says_none and not working.is_empty() and not found.is_empty() { return false }
  if not parts.any(is_all_reals) { return true }

  // A restriction may take some values from "all real numbers", but 0 != 0 leaves none.
  if not (try steps.answers(:all(copy parts), scope.original)).is_infinite() { return false }
  if wording.intervals.any(is_all_reals) {
    found.equals(try scope.answers(:all([])))
  } else {
    found.is_infinite()
  }
}

// The line without any working that only leads to the conclusion beside it.
pub fn without_working(line: Statement, wording: Wording, scope: Scope) -> Statement {
  match line {
    :compare(_) => copy line
    :any(cases) => :any(cases.map(case => without_working(case, wording, scope)))
    :all(parts) => conclusion_of(line, wording, scope)
      else :all(parts.map(part => without_working(part, wording, scope)))
  }
}

// It's none if the working narrows the conclusion, which is then only a condition, as the set is in
// "x - 1 = 0 and x in [0, inf)".
fn conclusion_of(line: Statement, wording: Wording, scope: Scope) -> Statement? {
  parts = joined_parts(line, wording)
  if not parts.any(part => is_all_reals(part) or wording.intervals.has(part)) { return none }

  // Beside a count or a set, x > 0 is part of the answer. But "all real numbers" overrules it.
  overrules = parts.any(is_all_reals) and wording.intervals.any(is_all_reals)
  kept = parts.filter(part => {
    kinds.is_words_or_restriction(part) or (kinds.is_answer(part) and not overrules)
  })

  if kept.size == parts.size { return none }
  found = algebra.all_of(kept)
  if (try scope.answers(found)).equals(try scope.answers(line)) { found } else { none }
}
