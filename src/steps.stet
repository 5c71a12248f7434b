// Compares each line of a problem with the one before.
import ./algebra { Expr, Statement }
import ./answer_parts { answer_in }
import ./kinds
import ./point { Point }
import ./ratio
import ./sets { RealSet }
import ./solver

// A line is right if `before` and `after` have the same answers. Outside cases, those are the line
// above and the line itself.
pub data Step { line: Statement, before: Statement, after: Statement }

// The step to the line at `at`. Each value is one example.
pub data WrongStep { at: Size, before: RealSet, after: RealSet, lost: Point?, gained: Point? }

// An unsolved line has a radical that the solver doesn't handle.
pub type Finding = right(RealSet) | wrong(WrongStep) | unsolved(Size)

fn is_zero(take expr: Expr) -> Statement { algebra.compare(expr, :equal, :literal(ratio.of(0))) }

// True for just the values that make one of the original line's denominators zero.
fn ban_of(original: Statement) -> Statement {
  claim result is :any(cases) and every case: Statement {
    cases.has(case) == any bottom: Expr { original.divides_by(bottom) and case == is_zero(bottom) }
  }

  :any(original.denominators().map(denominator => is_zero(denominator)))
}

// Whether the solver finds that x makes an original denominator zero, and x compares with the
// line's solutions as points on a line do.
spec fn is_banned(x: Point, line: Statement, original: Statement) -> Bool {
  solver.solve(line) returns solutions
    and solver.solve(ban_of(original)) returns zeros
    and solutions.lines_up(zeros, x)
    and zeros.contains(x)
}

// A line's solutions, apart from those that the original denominators rule out, if it can be
// solved.
pub fn answers(line: Statement, original: Statement) -> RealSet? {
  claim if result is some(found) {
    every x: Point {
      if solver.solve(line) returns solutions
          and solver.solve(ban_of(original)) returns zeros
          and solutions.lines_up(zeros, x) {
        found.contains(x) == (solutions.contains(x) and not zeros.contains(x))
      }
    }
  }

  solver.solve(line).without(solver.solve(ban_of(original))) catch _ { return none }
}

// Whether the line was solved, and so was all that it's compared by.
pub spec fn Step.is_solved(self, original: Statement) -> Bool {
  answers(@line, original) is not none
    and answers(@before, original) is not none
    and answers(@after, original) is not none
}

// Whether a step is solved, and has the same answers after as before.
pub spec fn keeps_answers(chain: [Step], at: Int) -> Bool {
  answers(chain[at].line, chain[0].line) is not none
    and answers(chain[at].before, chain[0].line) is some(before)
    and answers(chain[at].after, chain[0].line) is some(after)
    and before.equals(after)
}

// Whether this is the first step that changes the answers.
pub spec fn WrongStep.is_first_in(self, chain: [Step]) -> Bool {
  1 <= @at < chain.size
    and answers(chain[@at].line, chain[0].line) is not none
    and answers(chain[@at].before, chain[0].line) == @before
    and answers(chain[@at].after, chain[0].line) == @after
    and not @before.equals(@after)
    and every at in 1..@at { keeps_answers(chain, at) }
}

// Whether these are the last line's answers, and none of them makes an original denominator zero.
pub spec fn is_final(found: RealSet, last: Statement, original: Statement) -> Bool {
  answers(last, original) == found and every x: Point {
    if is_banned(x, last, original) { not found.contains(x) }
  }
}

// Puts the value into the lines, so that a mistake in solving them can't blame a good step.
fn exposes(x: Point, original: Statement, true_line: Statement, false_line: Statement) -> Bool {
  {
    solver.is_true_at(true_line, x)
      and not solver.is_true_at(false_line, x)
      and not solver.is_true_at(ban_of(original), x)
  } catch _ {
    panic("a line that was solved can be tried at any value")
  }
}

pub fn WrongStep.is_exposed(self, chain: [Step]) -> Bool {
  (original, step) = (chain[0].line, chain[@at])
  if @lost is some(x) and not exposes(x, original, step.before, step.after) { return false }
  if @gained is some(x) and not exposes(x, original, step.after, step.before) { return false }
  @lost is not none or @gained is not none
}

// There's a step for each line, though the first line has nothing to be compared with. Lines after
// a wrong step aren't solved, so one that's too hard can't hide it.
pub fn compare(chain: [Step]) -> Finding {
  require not chain.is_empty() and chain[0].after == chain[0].line
  claim if result is not :unsolved(0) { answers(chain[0].line, chain[0].line) is not none }
  claim if result is :right(_) {
    every at in 1..chain.size { keeps_answers(chain, at) }
  }

  claim if result is :wrong(step) { step.is_first_in(chain) }
  claim if result is :unsolved(line) {
    line < chain.size
      and not chain[line].is_solved(chain[0].line)
      and every at in 1..line { keeps_answers(chain, at) }
  }

  // The harm: a value that makes an original denominator zero is never given as an answer.
  claim if result is :right(found) { is_final(found, chain[chain.size - 1].after, chain[0].line) }

  // The harm: no student is blamed without a value that shows it.
  claim if result is :wrong(step) { step.is_exposed(chain) }

  original = chain[0].line
  var latest = answers(original, original) else return :unsolved(0)
  for at in 1..chain.size {
    invariant answers(chain[at - 1].after, original) == latest

    step = chain[at]
    if step.line != step.after and answers(step.line, original) is none { return :unsolved(at) }
    before = if step.before == chain[at - 1].after {
      latest
    } else {
      answers(step.before, original) else return :unsolved(at)
    }

    after = answers(step.after, original) else return :unsolved(at)
    if not before.equals(after) {
      lost = before.without(after).example()
      gained = after.without(before).example()
      wrong = WrongStep { at, before, after, lost, gained }
      if not wrong.is_exposed(chain) { panic("the solver and substitution disagree") }
      return :wrong(wrong)
    }

    latest = after
  }

  :right(latest)
}

// Whether two of the equations share an answer without having the same ones, as x^2 = 4 and x = 2
// do. That can't be ruled out if one of them can't be solved by itself.
pub fn may_hide_wrong_step(equations: [Statement], original: Statement) -> Bool {
  var earlier = List<RealSet>()
  for equation in equations {
    found = answers(equation, original) else return true

    // The earlier sets don't overlap, so one that's equal to this is the only one that meets it.
    if earlier.find_where(other => not other.within(found).is_empty()) is some(at) {
      if not earlier[at].equals(found) { return true }
    } else {
      earlier.push(found)
    }
  }

  false
}

// Whether the line compares only by !=, and is false for one or more zeros of the original
// denominators and nothing else.
pub fn only_rules_out_zeros(line: Statement, original: Statement) -> Bool {
  if not kinds.is_restriction(line) { return false }
  {
    ruled_out = sets.of(true, []).without(solver.solve(line))
    not ruled_out.is_empty() and ruled_out.without(solver.solve(ban_of(original))).is_empty()
  } catch solver.HasRadical(_) {
    false
  }
}

// A value in the final answer that makes this denominator of the first line zero.
pub data BannedAnswer { value: Point, denominator: Expr }

// Whether putting the value in makes the last line and the answer in it true, and an original
// denominator zero.
pub spec fn BannedAnswer.is_shown(self, original: Statement, last: Statement) -> Bool {
  original.divides_by(@denominator)
    and solver.is_true_at(is_zero(@denominator), @value) returns true
    and solver.is_true_at(last, @value) returns true
    and answer_in(last) is some(answer)
    and solver.is_true_at(answer, @value) returns true
}

pub spec fn has_no_banned_value(line: Statement, original: Statement) -> Bool {
  solver.solve(line) returns solutions and every x: Point {
    if is_banned(x, line, original) { not solutions.contains(x) }
  }
}

// Clearing a denominator is a fair step, as long as the values that it lets in are dropped by the
// end. The first and last lines have to be ones that `answers` can solve.
pub fn banned_answer(original: Statement, last: Statement) -> BannedAnswer? {
  claim if result is some(banned) { banned.is_shown(original, last) }

  // The harm: an answer is never passed with a value that makes an original denominator zero.
  claim if result is none and kinds.is_answer(last) { has_no_banned_value(last, original) }
  claim if result is none and answer_in(last) is some(given) {
    has_no_banned_value(given, original)
  }

  answer = try answer_in(last)
  {
    value = try solver.solve(answer).within(solver.solve(ban_of(original))).example()
    for denominator in original.denominators() {
      if solver.is_true_at(is_zero(denominator), value)
          and solver.is_true_at(last, value)
          and solver.is_true_at(answer, value) {
        return BannedAnswer { value, denominator }
      }
    }
  } catch _ {
    panic("these lines were solved before")
  }

  panic("the solver and substitution disagree")
}

// The value has to be one that `answers` left out.
pub fn why_banned(value: Point, original: Statement) -> BannedAnswer {
  for denominator in original.denominators() {
    is_cause = solver.is_true_at(is_zero(denominator), value) catch _ {
      panic("the denominators were solved before")
    }

    if is_cause { return BannedAnswer { value, denominator } }
  }

  panic("the solver and substitution disagree")
}

// A value that a case's answer keeps, though it neither meets the condition nor solves the problem.
// The lines have to be ones that `answers` can solve.
pub fn unmet_answer(original: Statement, condition: Statement, last: Statement) -> Point? {
  claim if result is some(x) { is_unmet(x, original, condition, last) }

  answer = try answer_in(last)
  {
    allowed = Statement.any([condition, original])
    value = try solver.solve(answer).without(solver.solve(allowed)).example()
    if solver.is_true_at(last, value)
        and solver.is_true_at(answer, value)
        and not solver.is_true_at(condition, value)
        and not solver.is_true_at(original, value) {
      return value
    }
  } catch _ {
    panic("these lines were solved before")
  }

  panic("the solver and substitution disagree")
}

// Whether putting the value in makes the last line and the answer in it true, and both the
// condition and the original line false.
pub spec fn is_unmet(x: Point, original: Statement, condition: Statement, last: Statement) -> Bool {
  solver.is_true_at(last, x) returns true
    and answer_in(last) is some(answer)
    and solver.is_true_at(answer, x) returns true
    and solver.is_true_at(condition, x) returns false
    and solver.is_true_at(original, x) returns false
}
