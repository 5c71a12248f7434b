// Marks one problem, and words the result for the tutor.
import tasks
import ./algebra { Expr, Statement }
import ./homework { Line, Problem }
import ./number { Number }
import ./point { Point }
import ./sets { RealSet }
import ./slips
import ./statements { Reading, Wording }
import ./steps { BannedAnswer, Step, WrongStep }
import ./writing

part verdict

// Homework takes milliseconds, but a line such as (x + 1)^99999 = 2 would hold up the whole pile.
// The search for a slip has its own limits, so that giving it up doesn't lose the verdict.
const problem_limits = tasks.Limits { cpu: :total(10s), memory: 1 << 30 }
const slip_limits = tasks.Limits { cpu: :total(2s), memory: 1 << 30 }

pub type Outcome = right | wrong | unchecked

pub data Mark { outcome: Outcome, line_number: Int, summary: Text, details: List<Text> = [] }

// Whether it has the verdict's outcome, and points at the line that the verdict is about.
spec fn Mark.follows(self, verdict: Verdict, typed: [Line]) -> Bool {
  (outcome, at) = match verdict {
    :right(_) => (Outcome.right, 0)
    :wrong_step(step) => (Outcome.wrong, Int(step.at))
    :wrong_answer(_, _) => (Outcome.wrong, typed.size - 1)
    :unchecked(line, _) => (Outcome.unchecked, Int(line))
  }

  @outcome == outcome and typed.get(at)?.number == @line_number
}

// Whether the lines down to the one at `last` were all read and solved.
spec fn Work.is_solved_to(self, last: Int) -> Bool {
  0 < last < @parsed.size and every at in 0..=last {
    @parsed[at] is :understood(line, _) and steps.answers(line, @line(0)) is not none
  }
}

// A pass rests on all of the problem's lines, and a wrong mark on those down to its own.
spec fn Mark.is_on_solved_lines(self, work: Work) -> Bool {
  match @outcome {
    :right => work.is_solved_to(work.typed.size - 1)
    :wrong => any at, line in work.typed { line.number == @line_number and work.is_solved_to(at) }
    :unchecked => true
  }
}

pub fn mark(problem: Problem) -> Mark {
  // Only a problem that's stopped, at a limit or by a bug, goes without its mark, and it's
  // unchecked.
  claim (result.outcome is :unchecked and stopped called)
    or any read(typed, reading) returned work {
      typed == problem.lines
        and reading is none
        and any Work.mark(marked) returned found { marked == work and found == result }
    }

  tasks.isolated(
    limits: problem_limits,
    count_nested: false,
    () => read(problem.lines, none).mark(),
  ) catch tasks.StopReport(stop) {
    stopped(problem, stop)
  }
}

fn stopped(problem: Problem, stop: tasks.StopReport) -> Mark {
  Mark {
    outcome: :unchecked,
    line_number: problem.lines[0].number,
    summary: "not checked: {why(stop)}",
  }
}

fn why(stop: tasks.StopReport) -> Str {
  match stop.reason {
    :cpu | :memory => "it's too large to work through"
    :panic => "this program has a bug"
    :canceled | :shutdown => "it was interrupted"
  }
}

fn Work.mark(self) -> Mark {
  claim any Work.verdict(work) returned verdict { work == self and result.follows(verdict, @typed) }

  // The harm: a line that can't be read or solved is never passed or marked wrong.
  claim result.is_on_solved_lines(self)

  verdict = @verdict()
  prove if verdict is :wrong_step(step) { @is_solved_to(step.at) }
  match verdict {
    :right(answers) => @right(answers)
    :wrong_step(step) => @wrong(step)
    :wrong_answer(banned, answers) => @banned(banned, answers)
    :unchecked(at, doubt) => @unchecked(at, doubt)
  }
}

fn Work.right(self, answers: RealSet) -> Mark {
  summary = "right: {writing.solutions(answers, @letter)}"
  Mark { outcome: :right, line_number: @typed[0].number, summary }
}

fn Work.quote(self, positions: [Size]) -> List<Text> {
  width = "{@typed[@typed.size - 1].number}".size
  positions.map(at => "  {"{@typed[at].number}".pad_start(width)} | {@typed[at].text}")
}

fn Work.name(self, at: Size) -> Text { "line {@typed[at].number}" }

fn Work.unchecked(self, at: Size, doubt: Doubt) -> Mark {
  reason: Text = match doubt {
    :unread(why_not) => why_not
    :radical => "the unknown is under a square root"
    :two_readings(reading) => "it's right only if {reading.condition}"
    :no_step => "it has only one line"
    :remark => "the solutions change after a remark, which may start new work"
    :comma => "the comma could join two cases or two steps"
    :count => "it doesn't say which numbers are the solutions"
    :numbering => "cases need a step above, a step each, and the numbers 1, 2, 3 in order"
  }

  summary = if at > 1 { "right so far, but not checked from here" } else { "not checked" }
  Mark {
    outcome: :unchecked,
    line_number: @typed[at].number,
    summary: "{summary}: {reason}",
    details: @quote([at]),
  }
}

fn Work.wrong(self, step: WrongStep) -> Mark {
  (before, after) = (step.at - 1, step.at)
  var details = @quote([before, after]), harms = List<Text>()
  details.append(@diagnosis(@line(before), @line(after)))
  if step.lost is some(x) {
    harms.push("loses a solution")
    details.push(@trial(x, before, after))
  }

  if step.gained is some(x) {
    harms.push("gains a false solution")
    details.push(@trial(x, after, before))
  }

  details.push("Solutions before: {writing.solutions(step.before, @letter)}")
  details.push("Solutions after: {writing.solutions(step.after, @letter)}")
  Mark {
    outcome: :wrong,
    line_number: @typed[after].number,
    summary: "wrong: this step {harms.join(" and ")}",
    details,
  }
}

fn Work.diagnosis(self, before: Statement, after: Statement) -> List<Text> {
  search = tasks.isolated(
    limits: slip_limits,
    () => slips.likely_slip(before, after),
  ) catch tasks.StopReport(stop) {
    return ["The search for a slip was given up: {why(stop)}"]
  }

  found = search else return ["No familiar slip gives this line"]
  [
    "Likely slip: {found.wording(@letter)}",
    "Replaying it gives: {writing.statement(found.line, @letter)}",
  ]
}

fn Work.trial(self, x: Point, true_at: Size, false_at: Size) -> Text {
  truth = "{@name(true_at)} is true{@substituted(true_at, x)}"
  falsehood = "{@name(false_at)} is false{@substituted(false_at, x)}"
  "Try {writing.assignment(x, @letter)}: {truth}, but {falsehood}"
}

// The line with the value put in, such as " (4 = 10)", or nothing if the value can't be written.
fn Work.substituted(self, at: Size, x: Point) -> Text {
  :exact(value) = x else return ""
  " ({writing.statement(with_value(@line(at), value), @letter)})"
}

fn with_value(line: Statement, x: Number) -> Statement {
  match line {
    :compare(each) =>
      algebra.compare(worked_out(each.left, x), each.relation, worked_out(each.right, x))
    :all(parts) => :all(parts.map(part => with_value(part, x)))
    :any(parts) => :any(parts.map(part => with_value(part, x)))
  }
}

// What has no value is worked out as far as it goes, so that the reader sees 9/0 or sqrt(-4).
fn worked_out(expr: Expr, x: Number) -> Expr {
  if expr.value(x) is some(value) { return algebra.of_number(value) }
  expr.with_children(expr.children().map(child => worked_out(child, x)))
}

fn Work.banned(self, banned: BannedAnswer, answers: RealSet) -> Mark {
  last = @typed.size - 1
  value = writing.assignment(banned.value, @letter)
  denominator = writing.expr(banned.denominator, @letter)
  Mark {
    outcome: :wrong,
    line_number: @typed[last].number,
    summary: "wrong: the answer keeps a false solution",
    details: @quote([0, last]) + [
      "Try {value}: it makes the denominator {denominator} on {@name(0)} zero",
      "Solutions: {writing.solutions(answers, @letter)}",
    ],
  }
}
