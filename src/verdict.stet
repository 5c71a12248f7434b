// Decides whether a problem is right, wrong or not checked.
part of marking

// The lines of a problem, as far as they could be read. `refusal` says why the next one couldn't.
type Work {
  typed: List<Line>,
  lines: List<Statement>,
  wordings: List<Wording>,
  letter: Text,
  refusal: Text?,
}
  claim @lines.size <= @typed.size and @typed.size > 0
  claim @wordings.size == @lines.size
  claim (@refusal is none) == (@lines.size == @typed.size)

fn read(typed: [Line], reading: Reading?) -> Work {
  require not typed.is_empty()
  claim result.typed == typed

  // No line is skipped, and reading stops only at one that's refused.
  claim every at, line in result.lines {
    any statements.parse(text, _, used) returned found {
      text == typed[at].text and used == reading and found == (line, result.wordings[at])
    }
  }

  claim if typed.get(result.lines.size) is some(next) { statements.parse(next.text, _, _) failed _ }

  var lines = List<Statement>(), wordings = List<Wording>()
  var unknown: Text? = none
  var refusal: Text? = none
  for line in typed {
    (statement, wording) = statements.parse(line.text, edit unknown, reading) catch e {
      refusal = e.reason
      break
    }

    lines.push(statement)
    wordings.push(wording)
  }

  Work { typed, lines, wordings, letter: unknown else "x", refusal }
}

// Why a line isn't checked.
type Doubt = unread(Text) | radical | two_readings(Reading) | no_step | remark | comma | count

type Verdict =
  | right(RealSet)
  | wrong_step(WrongStep)
  | wrong_answer(BannedAnswer, RealSet)
  | unchecked(at: Size, doubt: Doubt)

// Whether the first `count` lines were read, and each has the answers of the one before.
spec fn Work.is_right_for(self, count: Int) -> Bool {
  count <= @lines.size and every at in 1..count { steps.keeps_answers(@lines, at) }
}

spec fn Work.is_right_throughout(self) -> Bool { @typed.size > 1 and @is_right_for(@typed.size) }

spec fn Work.has_cause(self, at: Size, doubt: Doubt) -> Bool {
  match doubt {
    :unread(reason) => at == @lines.size and @refusal == reason
    :radical => at < @lines.size and steps.answers(@lines[at], @lines[0]) is none
    :two_readings(reading) =>
      at < @lines.size and (@is_right_if_reread(at, reading) or @is_answer_right_if_reread(reading))
    :no_step => @typed.size == 1
    :remark => 0 < at < @lines.size
      and @typed[at].follows_remark
      and (not steps.keeps_answers(@lines, at) or @has_banned_answer(at - 1))
    :comma => at < @lines.size and @has_unclear_comma(at)
    :count => 0 < at < @lines.size and @is_true_count(at)
  }
}

fn Work.verdict(self) -> Verdict {
  claim if result is :right(answers) { @is_right_throughout() and steps.is_final(answers, @lines) }

  claim if result is :right(_) and steps.is_answer(@lines[@lines.size - 1]) {
    steps.has_no_banned_value(@lines[@lines.size - 1], @lines[0])
  }

  claim if result is :right(_) and steps.answer_in(@lines[@lines.size - 1]) is some(answer) {
    steps.has_no_banned_value(answer, @lines[0])
  }

  claim if result is :wrong_step(step) {
    step.is_first_in(@lines)
      and step.is_exposed(@lines)
      and not @is_true_count(step.at)
      and every reading: Reading { not @is_right_if_reread(step.at, reading) }
  }

  claim if result is :wrong_answer(banned, answers) {
    @is_right_throughout()
      and steps.is_final(answers, @lines)
      and banned.is_shown(@lines[0], @lines[@lines.size - 1])
      and not @is_true_count(@lines.size - 1)
      and every reading: Reading { not @is_answer_right_if_reread(reading) }
  }

  // The harm: a student is never blamed for the step to a case, a check or another's work.
  claim if result is :wrong_step(step) { not @typed[step.at].follows_remark }

  // A line is left unchecked only for a reason, and no wrong step above it is passed over.
  claim if result is :unchecked(at, doubt) {
    at < @typed.size and @is_right_for(at) and @has_cause(at, doubt)
  }

  // The harm: no line passes, whatever comes below it, if its comma may hide a wrong step.
  claim every at in 0..@count_passed(result) { not @has_unclear_comma(at) }

  verdict = @verdict_with_commas_as_cases()
  for at in 0..@count_passed(verdict) {
    if @has_unclear_comma(at) { return :unchecked(at, :comma) }
  }

  verdict
}

// How many lines, from the top, the verdict passes.
fn Work.count_passed(self, verdict: Verdict) -> Int {
  match verdict {
    :right(_) => @lines.size
    :wrong_step(step) => step.at
    :wrong_answer(_, _) => @lines.size - 1
    :unchecked(at, _) => at
  }
}

fn Work.has_unclear_comma(self, at: Size) -> Bool {
  @wordings[at].comma_lists.any(equations => steps.may_hide_wrong_step(equations, @lines[0]))
}

fn Work.verdict_with_commas_as_cases(self) -> Verdict {
  if @lines.is_empty() {
    return :unchecked(0, :unread(@refusal else panic("a line was refused")))
  }

  match steps.compare(@lines) {
    :wrong(step) => {
      if @typed[step.at].follows_remark { return :unchecked(step.at, :remark) }
      if @is_true_count(step.at) { return :unchecked(step.at, :count) }
      for reading in Reading.all {
        if @is_right_if_reread(step.at, reading) {
          return :unchecked(step.at, :two_readings(reading))
        }
      }

      :wrong_step(step)
    }
    :unsolved(at) => :unchecked(at, :radical)
    :right(answers) => {
      if @refusal is some(reason) { return :unchecked(@lines.size, :unread(reason)) }
      if @lines.size == 1 { return :unchecked(0, :no_step) }
      banned = steps.banned_answer(@lines[0], @lines[@lines.size - 1]) else {
        at = @remark_after_banned_answer() else return :right(answers)
        return :unchecked(at, :remark)
      }

      if @is_true_count(@lines.size - 1) { return :unchecked(@lines.size - 1, :count) }
      for reading in Reading.all {
        if @is_answer_right_if_reread(reading) {
          return :unchecked(@lines.size - 1, :two_readings(reading))
        }
      }

      :wrong_answer(banned, answers)
    }
  }
}

// Whether the line rightly says that the one above has infinitely many solutions, and rules out
// none of them.
fn Work.is_true_count(self, at: Size) -> Bool {
  @wordings[at].is_count
    and steps.answers(@lines[at - 1], @lines[0]) is some(before)
    and steps.answers(@lines[at], @lines[0]) is some(after)
    and before.is_infinite()
    and before.without(after).is_empty()
}

fn Work.has_banned_answer(self, at: Size) -> Bool {
  steps.banned_answer(@lines[0], @lines[at]) is not none
}

// The answer above a remark may be the final one, as it is above "Check:". So this finds a step
// across a remark that leaves a banned value behind, where no answer straight below drops it.
fn Work.remark_after_banned_answer(self) -> Size? {
  claim if result is some(at) {
    0 < at < @lines.size and @typed[at].follows_remark and @has_banned_answer(at - 1)
  }

  var unsettled: Size? = none
  for at in 1..@lines.size {
    if unsettled is none and @typed[at].follows_remark and @has_banned_answer(at - 1) {
      unsettled = at
    }

    if unsettled is none or @has_banned_answer(at) { continue }
    if not steps.is_answer(@lines[at]) { return unsettled }
    unsettled = none
  }

  none
}

// Students use some notation in two ways, so a step isn't wrong unless it's wrong in every reading.
fn Work.is_right_if_reread(self, at: Size, reading: Reading) -> Bool {
  @reread(at, reading) is some(lines) and steps.compare(lines) is :right(_)
}

// Another reading can have other denominators, so the same goes for a final answer.
fn Work.is_answer_right_if_reread(self, reading: Reading) -> Bool {
  last = @lines.size - 1
  @reread(last, reading) is some(lines)
    and steps.compare(lines) is :right(_)
    and steps.banned_answer(lines[0], lines[last]) is none
}

// The lines down to the one at `last`, in another reading. It's none if that changes nothing.
fn Work.reread(self, last: Size, reading: Reading) -> List<Statement>? {
  lines = read(@typed[..last + 1], reading).lines
  if lines.size <= last or lines == @lines[..last + 1] { none } else { lines }
}
