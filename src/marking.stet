// Marks one problem, and words the result for the tutor.
import tasks
import ./algebra { Expr, Statement }
import ./answer_parts
import ./conclusions { Scope }
import ./homework { Line, Problem }
import ./kinds
import ./layout { Case, Flaw, Layout, Part, Split }
import ./number { Number }
import ./point { Point }
import ./rounding
import ./sets { RealSet }
import ./slips
import ./solver
import ./statements { Reading, Wording }
import ./steps { BannedAnswer, Step, WrongStep }
import ./tokens
import ./value_lists { ListedValue, Mismatch, ValueList }
import ./writing

// These read the work, and find what each line is compared with.
part work, notes, cases, chain

// These decide the verdict, and state the rules that it has to follow.
part verdict, rounded_answers, rules

// These find what a verdict rests on, besides the solutions.
part excuses, false_answers, readings, remarks, wording

// Homework takes milliseconds, but a line such as (x + 1)^99999 = 2 would hold up the whole pile.
// The searches for a slip and for unmarked cases have their own limits, so that giving one up
// doesn't lose the verdict.
const problem_limits = tasks.Limits { cpu: :total(10s), memory: 1 << 30 }
const search_limits = tasks.Limits { cpu: :total(2s), memory: 1 << 30 }

pub type Outcome = right | wrong | unchecked

pub data Mark { outcome: Outcome, line_number: Int, summary: Text, details: List<Text> = [] }

// Whether it has the verdict's outcome, and points at the line that the verdict is about.
spec fn Mark.follows(self, verdict: Verdict, typed: [Line]) -> Bool {
  (outcome, at) = match verdict {
    :right(_) | :right_rounding(_) => (Outcome.right, 0)
    :wrong_rounding(_, _) => (Outcome.wrong, typed.size - 1)
    :wrong_step(step) => (Outcome.wrong, Int(step.at))
    :wrong_answer(line, _, _) => (Outcome.wrong, Int(line))
    :unread_case(_, below) => (Outcome.unchecked, Int(below))
    :unchecked(line, _) => (Outcome.unchecked, Int(line))
  }

  // An `or` that opens no case may have a line to itself, above its step.
  line = typed.get(at) else return false
  is_on_or =
    outcome is :unchecked and line.marker is some(:leading_or(number, _)) and number == @line_number
  @outcome == outcome and (line.number == @line_number or is_on_or)
}

// A pass rests on all of the problem's lines, and a wrong mark on those down to its own.
spec fn Mark.is_on_solved_lines(self, work: Work) -> Bool {
  match @outcome {
    :right => work.is_solved_to(work.typed.size - 1)
    :wrong => any at, line in work.typed { line.number == @line_number and work.is_solved_to(at) }
    :unchecked => true
  }
}

pub fn mark(problem: Problem) -> Mark {
  // Only a problem that's stopped, at a limit or by a bug, goes without its mark, and it's
  // unchecked.
  claim (result.outcome is :unchecked and stopped called)
    or any read(typed, reading) returned work {
      typed == problem.lines
        and reading is none
        and any Work.mark(marked) returned found { marked == work and found == result }
    }

  tasks.isolated(
    limits: problem_limits,
    count_nested: false,
    () => read(problem.lines, none).mark(),
  ) catch tasks.StopReport(stop) {
    stopped(problem.lines, stop)
  }
}

fn stopped(typed: [Line], stop: tasks.StopReport) -> Mark {
  Mark { outcome: :unchecked, line_number: typed[0].number, summary: "not checked: {why(stop)}" }
}

fn why(stop: tasks.StopReport) -> Str {
  match stop.reason {
    :cpu | :memory => "it's too large to work through"
    :panic => "this program has a bug"
    :canceled | :shutdown => "it was interrupted"
  }
}

fn Work.mark(self) -> Mark {
  claim (result.outcome is :unchecked and stopped called)
    or any Work.verdict(work) returned verdict {
      work.typed == @typed and work.parsed == @parsed and result.follows(verdict, @typed)
    }

  // The harm: a line that can't be read or solved is never passed or marked wrong.
  claim result.is_on_solved_lines(self)

  // Most work has no cases, so they're only looked for where it stops as if it had.
  noted = @with_notes()
  plain = noted.verdict()
  if not may_start_cases(plain) { return noted.worded(plain) }
  layout = noted.search_for_cases() catch tasks.StopReport(stop) { return stopped(@typed, stop) }
  if layout.splits.is_empty() { return noted.worded(plain) }
  with_cases = Work { ..self, layout }
  with_cases.worded(with_cases.verdict())
}

fn may_start_cases(verdict: Verdict) -> Bool {
  match verdict {
    :wrong_step(step) => step.gained is none
    :unchecked(_, doubt) => doubt is :numbering | :remark | :two_readings(_)
    :right(_) | :wrong_answer(_, _, _) | :right_rounding(_) | :wrong_rounding(_, _) => false
    :unread_case(_, _) => false
  }
}

fn Work.worded(self, verdict: Verdict) -> Mark {
  claim result.follows(verdict, @typed)

  match verdict {
    :right(answers) | :right_rounding(answers) => @right(answers)
    :wrong_rounding(mismatch, answers) => @wrong_rounding(mismatch, answers)
    :wrong_step(step) => @wrong(step)
    :wrong_answer(at, kept, answers) => @wrong_answer(at, kept, answers)
    :unchecked(at, doubt) => @unchecked(at, doubt, is_right_above: true)
    :unread_case(_, below) =>
      @unchecked(below, @obstacle(below) else :radical, is_right_above: false)
  }
}

fn Work.right(self, answers: RealSet) -> Mark {
  summary = "right: {writing.solutions(answers, @letter)}"
  Mark { outcome: :right, line_number: @typed[0].number, summary }
}

fn Work.quote(self, positions: [Size]) -> List<Text> { positions.map(at => @quoted(@typed[at])) }

fn Work.quoted(self, line: Line) -> Text {
  width = "{@typed[@typed.size - 1].number}".size
  "  {"{line.number}".pad_start(width)} | {line.text}"
}

fn Work.name(self, at: Size) -> Text { "line {@typed[at].number}" }

fn Doubt.reason(self) -> Text {
  match self {
    :unread(why_not) | :stray_or(why_not) => why_not
    :radical => "the unknown is under a square root"
    :two_readings(reading) => "it's right only if {reading.condition}"
    :no_step => "it has only one line"
    :remark => "the solutions change after a remark, which may start new work"
    :comma => "the comma could join two cases or two steps"
    :untrue_words => "the conclusion doesn't agree with the working beside it"
    :count => "it doesn't say which numbers are the solutions"
    :numbering => "cases need a step above, a step each, and the numbers 1, 2, 3 in order"
    :flawed(:needs_and) =>
      "it's right only if the cases hold at once, so they need `and` on one line"
    :flawed(:needs_marking) => "these may be cases, so they need `Case 1:` or `or`"
    :other_case => "it drops a solution of its own case, though another case has it"
    :nested_case => "this may split its case again, and cases don't nest"
    :nothing_to_round =>
      "a rounded answer needs a line above with finitely many solutions, outside any case"
    :broken_chain => "the numbers in one chain stand for different solutions"
    :rounded_zero => "a rounded value here makes a denominator zero"
    :two_answers => "this may be the final answer, so it needs `Answer:`"
  }
}

fn Work.unchecked(self, at: Size, doubt: Doubt, is_right_above: Bool) -> Mark {
  line = if doubt is :stray_or(_) { @typed[at].with_or() } else { @typed[at] }
  is_right_so_far = is_right_above and at > @layout.first_step()
  summary = if is_right_so_far { "right so far, but not checked from here" } else { "not checked" }
  Mark {
    outcome: :unchecked,
    line_number: line.number,
    summary: "{summary}: {doubt.reason()}",
    details: [@quoted(line)],
  }
}

const loses_solution = "loses a solution"
const gains_solution = "gains a false solution"

fn Work.wrong(self, step: WrongStep) -> Mark {
  link = @layout.link(step.at)
  (before, after) = (link.before, link.after.map(at => Part { at }))
  var details = @quote(link.lines()), harms = List<Text>()
  details.append(@diagnosis(@either(before.map(part => part.at)), @either(link.after)))
  if step.lost is some(x) {
    harms.push(loses_solution)
    details.push(@trial(x, before, after))
  }

  if step.gained is some(x) {
    harms.push(gains_solution)
    details.push(@trial(x, after, before))
  }

  details.push("Solutions before: {writing.solutions(step.before, @letter)}")
  details.push("Solutions after: {writing.solutions(step.after, @letter)}")
  @blame(step.at, harms, details)
}

fn Work.blame(self, at: Size, harms: [Text], take details: List<Text>) -> Mark {
  Mark {
    outcome: :wrong,
    line_number: @typed[at].number,
    summary: "wrong: this step {harms.join(" and ")}",
    details,
  }
}

fn Work.diagnosis(self, before: Statement, after: Statement) -> List<Text> {
  search = tasks.isolated(
    limits: search_limits,
    () => slips.likely_slip(before, after),
  ) catch tasks.StopReport(stop) {
    return ["The search for a slip was given up: {why(stop)}"]
  }

  found = search else return ["No familiar slip gives this line"]
  [
    "Likely slip: {found.wording(@letter)}",
    "Replaying it gives: {writing.statement(found.line, @letter)}",
  ]
}

fn Work.trial(self, x: Point, true_at: [Part], false_at: [Part]) -> Text {
  holding: Text = if true_at is [only] { @name(only.at) } else { "a case" }
  failing: Text = if false_at is [only] { @name(only.at) } else { "every case" }
  truth = "{holding} is true{@substituted(@together(true_at), x)}"
  falsehood = "{failing} is false{@substituted(@together(false_at), x)}"
  "Try {writing.assignment(x, @letter)}: {truth}, but {falsehood}"
}

// The line with the value put in, such as " (4 = 10)", or nothing if the value can't be written.
fn Work.substituted(self, line: Statement, x: Point) -> Text {
  :exact(value) = x else return ""
  " ({writing.statement(with_value(line, value), @letter)})"
}

fn with_value(line: Statement, x: Number) -> Statement {
  match line {
    :compare(each) =>
      algebra.compare(worked_out(each.left, x), each.relation, worked_out(each.right, x))
    :all(parts) => :all(parts.map(part => with_value(part, x)))
    :any(parts) => :any(parts.map(part => with_value(part, x)))
  }
}

// What has no value is worked out as far as it goes, so that the reader sees 9/0 or sqrt(-4).
fn worked_out(expr: Expr, x: Number) -> Expr {
  if expr.value(x) is some(value) { return algebra.of_number(value) }
  expr.with_children(expr.children().map(child => worked_out(child, x)))
}

fn Work.wrong_answer(self, at: Size, kept: FalseAnswer, answers: RealSet) -> Mark {
  (value, source, harm) = match kept {
    :banned(banned) | :covered(banned) => {
      denominator = writing.expr(banned.denominator, @letter)
      (copy banned.value, Size(0), "it makes the denominator {denominator} on {@name(0)} zero")
    }
    :unmet(x, condition) =>
      (copy x, condition, "it doesn't meet the condition on {@name(condition)}")
  }

  Mark {
    outcome: :wrong,
    line_number: @typed[at].number,
    summary: "wrong: the answer keeps a false solution",
    details: @quote([source, at]) + [
      "Try {writing.assignment(value, @letter)}: {harm}",
      "Solutions: {writing.solutions(answers, @letter)}",
    ],
  }
}
