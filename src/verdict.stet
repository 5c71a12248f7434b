// Decides whether a problem is right, wrong or not checked.
part of marking

type Parsed = understood(Statement, Wording) | refused(reason: Text)

// The lines of a problem, and what each was read as.
type Work { typed: List<Line>, parsed: List<Parsed>, letter: Text }
  claim @parsed.size == @typed.size and @typed.size > 0

fn read(typed: [Line], reading: Reading?) -> Work {
  require not typed.is_empty()
  claim result.typed == typed

  // No line is skipped, and none is given up on unless it's refused.
  claim every at, each in result.parsed {
    match each {
      :understood(line, wording) => any statements.parse(text, _, used) returned found {
        text == typed[at].text and used == reading and found == (line, wording)
      }
      :refused(_) => statements.parse(typed[at].text, _, _) failed _
    }
  }

  var parsed = List<Parsed>()
  var unknown: Text? = none
  for line in typed {
    (statement, wording) = statements.parse(line.text, edit unknown, reading) catch e {
      parsed.push(:refused(e.reason))
      continue
    }

    parsed.push(:understood(statement, wording))
  }

  Work { typed, parsed, letter: unknown else "x" }
}

fn Work.line(self, at: Size) -> read Statement {
  :understood(line, _) = @parsed[at] else panic("only lines that were read are used")
  line
}

fn Work.wording(self, at: Size) -> read Wording {
  :understood(_, wording) = @parsed[at] else panic("only lines that were read are used")
  wording
}

// Why a line can't be compared with anything.
fn Work.obstacle(self, at: Size) -> Doubt? {
  if @typed[at].is_numbered_case() { return :numbering }
  if @parsed[at] is :refused(reason) { :unread(reason) } else { none }
}

// A step for each line, down to the first obstacle.
fn Work.chain(self) -> List<Step> {
  var chain = List<Step>()
  for at in 0..@typed.size {
    if @obstacle(at) is not none { break }
    chain.push(Step { line: @line(at), before: @line(max(at - 1, 0)), after: @line(at) })
  }

  chain
}

// Why a line isn't checked.
type Doubt =
  | unread(Text)
  | radical
  | two_readings(Reading)
  | no_step
  | remark
  | comma
  | count
  | numbering

type Verdict =
  | right(RealSet)
  | wrong_step(WrongStep)
  | wrong_answer(BannedAnswer, RealSet)
  | unchecked(at: Size, doubt: Doubt)

// Whether the first `count` lines were read, and each step among them keeps the answers.
spec fn Work.is_right_for(self, count: Int) -> Bool {
  count <= @chain().size and every at in 1..count { steps.keeps_answers(@chain(), at) }
}

spec fn Work.is_right_throughout(self) -> Bool { @typed.size > 1 and @is_right_for(@typed.size) }

spec fn Work.has_cause(self, at: Size, doubt: Doubt) -> Bool {
  chain = @chain()
  match doubt {
    :unread(_) | :numbering => @obstacle(at) == doubt
    :radical => at < chain.size and not chain[at].is_solved(chain[0].line)
    :two_readings(reading) =>
      at < chain.size and (@is_right_if_reread(at, reading) or @is_answer_right_if_reread(reading))
    :no_step => @typed.size == 1
    :remark => 0 < at < chain.size
      and @typed[at].follows_remark
      and (not steps.keeps_answers(chain, at) or @has_banned_answer(at - 1))
    :comma => at < chain.size and @has_unclear_comma(at)
    :count => 0 < at < chain.size and @is_true_count(at, chain[at])
  }
}

fn Work.verdict(self) -> Verdict {
  spec chain = @chain()
  spec last = @typed.size - 1
  claim if result is :right(answers) {
    @is_right_throughout() and steps.is_final(answers, @line(last), @line(0))
  }

  claim if result is :right(_) and steps.is_answer(@line(last)) {
    steps.has_no_banned_value(@line(last), @line(0))
  }

  claim if result is :right(_) and steps.answer_in(@line(last)) is some(answer) {
    steps.has_no_banned_value(answer, @line(0))
  }

  claim if result is :wrong_step(step) {
    step.is_first_in(chain)
      and step.is_exposed(chain)
      and not @is_true_count(step.at, chain[step.at])
      and every reading: Reading { not @is_right_if_reread(step.at, reading) }
  }

  claim if result is :wrong_answer(banned, answers) {
    @is_right_throughout()
      and steps.is_final(answers, @line(last), @line(0))
      and banned.is_shown(@line(0), @line(last))
      and not @is_true_count(last, chain[last])
      and every reading: Reading { not @is_answer_right_if_reread(reading) }
  }

  // The harm: a student is never blamed for the step to a case, a check or another's work.
  claim if result is :wrong_step(step) { not @typed[step.at].follows_remark }

  // A line is left unchecked only for a reason, and no wrong step above it is passed over.
  claim if result is :unchecked(at, doubt) {
    at < @typed.size and @is_right_for(at) and @has_cause(at, doubt)
  }

  // The harm: no line passes, whatever comes below it, if its comma may hide a wrong step.
  claim every at in 0..@count_passed(result) { not @has_unclear_comma(at) }

  verdict = @verdict_with_commas_as_cases()
  for at in 0..@count_passed(verdict) {
    if @has_unclear_comma(at) { return :unchecked(at, :comma) }
  }

  verdict
}

// How many lines, from the top, the verdict passes.
fn Work.count_passed(self, verdict: Verdict) -> Int {
  match verdict {
    :right(_) => @typed.size
    :wrong_step(step) => step.at
    :wrong_answer(_, _) => @typed.size - 1
    :unchecked(at, _) => at
  }
}

fn Work.has_unclear_comma(self, at: Size) -> Bool {
  @wording(at).comma_lists.any(equations => steps.may_hide_wrong_step(equations, @line(0)))
}

fn Work.verdict_with_commas_as_cases(self) -> Verdict {
  if @obstacle(0) is some(doubt) { return :unchecked(0, doubt) }
  chain = @chain()
  match steps.compare(chain) {
    :wrong(step) => {
      if @typed[step.at].follows_remark { return :unchecked(step.at, :remark) }
      if @is_true_count(step.at, chain[step.at]) { return :unchecked(step.at, :count) }
      for reading in Reading.all {
        if @is_right_if_reread(step.at, reading) {
          return :unchecked(step.at, :two_readings(reading))
        }
      }

      :wrong_step(step)
    }
    :unsolved(at) => :unchecked(at, :radical)
    :right(answers) => {
      if chain.size < @typed.size {
        return :unchecked(chain.size, @obstacle(chain.size) else panic("the chain ends at one"))
      }

      last = @typed.size - 1
      if @typed.size == 1 { return :unchecked(0, :no_step) }
      banned = steps.banned_answer(@line(0), @line(last)) else {
        at = @remark_after_banned_answer() else return :right(answers)
        return :unchecked(at, :remark)
      }

      if @is_true_count(last, chain[last]) { return :unchecked(last, :count) }
      for reading in Reading.all {
        if @is_answer_right_if_reread(reading) { return :unchecked(last, :two_readings(reading)) }
      }

      :wrong_answer(banned, answers)
    }
  }
}

// Whether the line rightly says that the one above has infinitely many solutions, and rules out
// none of them.
fn Work.is_true_count(self, at: Size, step: Step) -> Bool {
  @wording(at).is_count
    and steps.answers(step.before, @line(0)) is some(before)
    and steps.answers(step.after, @line(0)) is some(after)
    and before.is_infinite()
    and before.without(after).is_empty()
}

fn Work.has_banned_answer(self, at: Size) -> Bool {
  steps.banned_answer(@line(0), @line(at)) is not none
}

// The answer above a remark may be the final one, as it is above "Check:". So this finds a step
// across a remark that leaves a banned value behind, where no answer straight below drops it.
fn Work.remark_after_banned_answer(self) -> Size? {
  claim if result is some(at) {
    0 < at < @typed.size and @typed[at].follows_remark and @has_banned_answer(at - 1)
  }

  var unsettled: Size? = none
  for at in 1..@typed.size {
    if unsettled is none and @typed[at].follows_remark and @has_banned_answer(at - 1) {
      unsettled = at
    }

    if unsettled is none or @has_banned_answer(at) { continue }
    if not steps.is_answer(@line(at)) { return unsettled }
    unsettled = none
  }

  none
}

// Students use some notation in two ways, so a step isn't wrong unless it's wrong in every reading.
fn Work.is_right_if_reread(self, at: Size, reading: Reading) -> Bool {
  @reread(reading) is some(other) and other.is_right_down_to(at)
}

// Another reading can have other denominators, so the same goes for a final answer.
fn Work.is_answer_right_if_reread(self, reading: Reading) -> Bool {
  last = @typed.size - 1
  @reread(reading) is some(other)
    and other.is_right_down_to(last)
    and not other.has_banned_answer(last)
}

fn Work.is_right_down_to(self, last: Size) -> Bool {
  chain = @chain()
  last < chain.size and steps.compare(chain[..last + 1]) is :right(_)
}

// It's none if the other reading changes nothing.
fn Work.reread(self, reading: Reading) -> Work? {
  other = read(@typed, reading)
  if other.parsed == @parsed { none } else { other }
}
