// Decides whether a problem is right, wrong or not checked.
part of marking

// Why a line isn't checked.
type Doubt =
  | unread(Text)
  | radical
  | two_readings(Reading)
  | no_step
  | remark
  | comma
  | untrue_words
  | count
  | numbering
  | stray_or
  | flawed(Flaw)
  | unread_case(below: Size)  // The step can't be blamed without a line below it.
  | other_case
  | nested_case
  | conclusion
  | nothing_to_round
  | broken_chain
  | rounded_zero

// A value that a final answer shouldn't have kept. A covered one is in the line's conclusion, once
// the working beside that is left out.
type FalseAnswer =
  | banned(BannedAnswer)
  | covered(BannedAnswer)
  | unmet(value: Point, condition: Size)

type Verdict =
  | right(RealSet)
  | wrong_step(WrongStep)
  | wrong_answer(at: Size, kept: FalseAnswer, solutions: RealSet)
  | right_rounding(solutions: RealSet)
  | wrong_rounding(RoundingFault, solutions: RealSet)
  | unchecked(at: Size, doubt: Doubt)

fn Work.verdict(self) -> Verdict {
  spec chain = @chain()
  claim if result is :right(answers) { @is_right_throughout() and @ends_with(answers) }

  // The harm: a zero of an original denominator never passes as an answer, in whichever case.
  claim if result is :right(_) {
    every ending in @endings() { @has_no_banned_answer(ending.at) }
  }

  claim if result is :wrong_step(step) {
    step.is_first_in(chain) and step.is_exposed(chain) and @is_to_blame(step, chain)
  }

  claim if result is :wrong_answer(at, kept, answers) {
    @is_right_throughout() and @ends_with(answers) and @is_answer_to_blame(at, kept, chain)
  }

  // The harm: a rounded answer never passes if it misses a solution, or has a value too many.
  claim if result is :right_rounding(answers) {
    @is_right_for(@typed.size - 1) and @rounds_off(answers) and @matches_up(answers)
  }

  // The harm: nor does it pass with a value that makes an original denominator zero.
  claim if result is :right_rounding(_) { @lists_no_zero() }

  claim if result is :wrong_rounding(fault, answers) {
    @is_right_for(@typed.size - 1)
      and @rounds_off(answers)
      and @is_rounding_to_blame(fault, answers)
  }

  // Nothing is passed or blamed without reading and solving the lines down to it.
  claim match result {
    :right(_) | :right_rounding(_) | :wrong_rounding(_, _) => @is_solved_to(@typed.size - 1)
    :wrong_step(step) => @is_solved_to(step.at)
    :wrong_answer(at, _, _) => @is_solved_to(at)
    :unchecked(_, _) => true
  }

  // The harm: a student is never blamed for the step to a case, a check or another's work.
  claim if result is :wrong_step(step) { not @follows_remark(step.at) }

  // A line is left unchecked only for a reason, and no wrong step above it is passed over.
  claim if result is :unchecked(at, doubt) {
    at < @typed.size and @is_right_for(at) and @has_cause(at, doubt)
  }

  // The harm: no line passes, whatever comes below it, if its comma may hide a wrong step.
  claim every at in 0..@count_passed(result) { not @has_unclear_comma(at) }

  // The harm: nor does a line whose words are untrue of its working.
  claim every at in 0..@count_passed(result) { @has_true_words(at) == true }

  verdict = @verdict_with_commas_as_cases()
  for at in 0..@count_passed(verdict) {
    if @has_unclear_comma(at) { return :unchecked(at, :comma) }
    is_true = @has_true_words(at) else return :unchecked(at, :radical)
    if not is_true { return :unchecked(at, :untrue_words) }
  }

  verdict
}

// How many lines, from the top, the verdict passes.
fn Work.count_passed(self, verdict: Verdict) -> Int {
  match verdict {
    :right(_) | :right_rounding(_) => @typed.size
    :wrong_rounding(_, _) => @typed.size - 1
    :wrong_step(step) => step.at
    :wrong_answer(at, _, _) => at
    :unchecked(at, _) => at
  }
}

fn Work.has_unclear_comma(self, at: Size) -> Bool {
  if @parsed[at] is :rounded(list) {
    return @answers(0)?.points() is some(points) and list.may_hide_wrong_step(points)
  }

  @wording(at).comma_lists.any(equations => steps.may_hide_wrong_step(equations, @line(0)))
}

// It's none if the working beside them can't be solved.
fn Work.has_true_words(self, at: Size) -> Bool? {
  :understood(line, wording) = @parsed[at] else return true
  conclusions.are_true(line, wording, @scope(at))
}

fn Work.scope(self, at: Size) -> Scope {
  condition = if @layout.split_at(at) is some(split) { split.case_at(at).condition() } else { none }
  Scope { original: @line(0), condition: @under(condition, :all([])) }
}

fn Work.verdict_with_commas_as_cases(self) -> Verdict {
  if @obstacle(0) is some(doubt) { return :unchecked(0, doubt) }
  chain = @chain()
  match steps.compare(chain) {
    :wrong(step) => @verdict_on_step(step, chain)
    :unsolved(at) => :unchecked(at, :radical)
    :right(answers) => {
      if chain.size < @typed.size {
        doubt = @obstacle(chain.size) else panic("the chain ends at one")
        if doubt is :nothing_to_round and @parsed[chain.size] is :rounded(list) {
          return @verdict_on_rounding(list)
        }

        return :unchecked(chain.size, doubt)
      }

      if @typed.size == 1 { return :unchecked(0, :no_step) }
      solutions = if @layout.splits.is_empty() { answers } else { @solutions_above(@typed.size) }
      @verdict_on_answers(solutions, chain)
    }
  }
}

// The step changes the solutions, so it's wrong unless there's a doubt.
fn Work.verdict_on_step(self, take step: WrongStep, chain: [Step]) -> Verdict {
  proved require chain == @chain() and step.is_first_in(chain)
  claim match result {
    :wrong_step(blamed) =>
      blamed == step and not @follows_remark(step.at) and @is_to_blame(step, chain)
    :unchecked(at, doubt) => at <= step.at and @has_cause(at, doubt)
    else => false
  }

  if @unread_case(step) is some(below) { return :unchecked(step.at, :unread_case(below)) }
  if @remark_crossed(step.at) is some(at) { return :unchecked(at, :remark) }
  if @is_true_count(step.at, chain[step.at]) { return :unchecked(step.at, :count) }
  for reading in Reading.all {
    if @is_right_if_reread(step.at, reading) { return :unchecked(step.at, :two_readings(reading)) }
  }

  if @is_left_to_other_cases(step) { return :unchecked(step.at, :other_case) }
  if @may_split_case(step) { :unchecked(step.at, :nested_case) } else { :wrong_step(step) }
}

// Whether a step within a case gains nothing, and only loses what the other cases end with.
fn Work.is_left_to_other_cases(self, step: WrongStep) -> Bool {
  split = @layout.split_at(step.at) else return false
  own = split.case_at(step.at)
  if step.gained is not none or step.at == own.start { return false }
  var lost = step.before.without(step.after)
  for case in split.cases {
    if case == own { continue }
    ending = @answers_under(case.last_step())
      else @answers_under(Part { ..case.last_step(), at: case.first_step() })
    if ending is some(kept) { lost = lost.without(kept) }
  }

  lost.is_empty()
}

// Whether a step in a case gains nothing, and only loses what later steps of that case have.
fn Work.may_split_case(self, step: WrongStep) -> Bool {
  split = @layout.split_at(step.at) else return false
  own = split.case_at(step.at)
  if step.gained is not none or step.at < own.first_step() { return false }
  var lost = step.before.without(step.after)
  for at in step.at + 1..own.end {
    if @supplied(at, step.before) is some(given) { lost = lost.without(given) }
    if lost.is_empty() { return true }
  }

  false
}

// Every step is right, but a final answer may keep a value that the steps were compared without.
fn Work.verdict_on_answers(self, take solutions: RealSet, chain: [Step]) -> Verdict {
  proved require chain == @chain() and chain.size == @typed.size and chain.size > 1
  claim match result {
    :right(found) => found == solutions
      and every ending in @endings() { @has_no_banned_answer(ending.at) }
    :wrong_answer(at, kept, found) => found == solutions and @is_answer_to_blame(at, kept, chain)
    :unchecked(at, doubt) => at < @typed.size and @has_cause(at, doubt)
    else => false
  }

  for ending in @endings() {
    kept = @false_answer(ending) else continue
    at = ending.at
    if @ends_in_two_answers() { return :unchecked(@typed.size - 1, :conclusion) }
    if @is_true_count(at, chain[at]) or @is_only_counted(at, kept) { return :unchecked(at, :count) }
    for reading in Reading.all {
      if @is_answer_right_if_reread(at, reading) { return :unchecked(at, :two_readings(reading)) }
    }

    return :wrong_answer(at, kept, solutions)
  }

  if @remark_after_false_answer() is some(at) { :unchecked(at, :remark) } else { :right(solutions) }
}

// A line that can't be read or solved, and that a step in cases can't be blamed without. That's the
// first line of any of them, or one that may be meant to open a case with what the step loses.
fn Work.unread_case(self, step: WrongStep) -> Size? {
  split = try @layout.split_at(step.at)
  if split.first_lines().first_where(at => @answers(at) is none) is some(at) { return at }
  if step.gained is not none { return none }
  for at in step.at + 1..split.case_at(step.at).end {
    if @typed[at].starts_with_or() or @typed[at].text.lower_ascii().starts_with("case") {
      return at
    }
  }

  none
}

// The first line below a remark that the step to this line crosses. The step from a split line
// crosses those above its own case and the earlier ones.
fn Work.remark_crossed(self, at: Size) -> Size? {
  claim if result is some(line) {
    (line == at or 0 < line < at) and @follows_remark(line)
  } else {
    not @follows_remark(at)
  }

  var crossed = List<Size>()
  if @layout.split_at(at) is some(split) and at <= split.case_at(at).first_step() {
    crossed = split.first_lines().filter(start => start < at)
  }

  crossed.push(at)
  crossed.first_where(line => @follows_remark(line))
}

// Whether the work ends in a case whose last two steps are both answers.
fn Work.ends_in_two_answers(self) -> Bool {
  last = @typed.size - 1
  @layout.split_at(last) is some(split)
    and split.case_at(last).first_step() < last
    and @is_answer(last - 1)
    and @is_answer(last)
}

// Whether the line rightly says that the one above has infinitely many solutions, and rules out
// none of them.
fn Work.is_true_count(self, at: Size, step: Step) -> Bool {
  @wording(at).is_count
    and steps.answers(step.before, @line(0)) is some(before)
    and steps.answers(step.after, @line(0)) is some(after)
    and before.is_infinite()
    and before.without(after).is_empty()
}

// Whether the conclusion that covers the value says "infinitely many solutions", and at most rules
// some out.
fn Work.is_only_counted(self, at: Size, kept: FalseAnswer) -> Bool {
  kept is :covered(_)
    and @wording(at).intervals.is_empty()
    and @conclusion(at) is some(concluded)
    and statements.only_restricts(concluded)
}

fn Work.false_answer(self, ending: Part) -> FalseAnswer? {
  claim if result is some(kept) {
    @is_shown(ending, kept)
  } else {
    @has_no_banned_answer(ending.at)
  }

  if steps.banned_answer(@line(0), @line(ending.at)) is some(banned) { return :banned(banned) }
  if ending.condition is some(condition)
      and steps.unmet_answer(@line(0), @line(condition), @line(ending.at)) is some(x) {
    return :unmet(x, condition)
  }

  :covered(try steps.banned_answer(@line(0), try @conclusion(ending.at)))
}

// The line without the working beside its conclusion, if it has both and that can be solved.
fn Work.conclusion(self, at: Size) -> Statement? {
  found = conclusions.without_working(@line(at), @wording(at), @scope(at))
  if found == @line(at) or steps.answers(found, @line(0)) is none { none } else { found }
}

// Whether the line would be wrong as a final answer. A note isn't one, and nor is a condition,
// which leaves a case's answer alone if a closing step follows.
fn Work.has_false_answer(self, at: Size) -> Bool {
  if 0 < at <= @layout.notes { return false }
  var ending = Part { at }
  if @layout.split_at(at) is some(split) {
    condition = split.case_at(at).condition()
    if condition == at { return false }
    if split.end() == @typed.size { ending.condition = condition }
  }

  @false_answer(ending) is not none
}

// The answer above a remark may be the final one, as it is above "Check:". So this finds a step
// across a remark that leaves a false value behind, where no answer straight below drops it.
fn Work.remark_after_false_answer(self) -> Size? {
  claim if result is some(at) {
    0 < at < @typed.size and @follows_remark(at) and @has_false_answer(at - 1)
  }

  claim if result is some(at) { @parsed[at] is not :rounded(_) }

  var unsettled: Size? = none
  for at in 1..@typed.size {
    // A rounded answer that gets this far is right, so it has dropped any false value.
    if @parsed[at] is :rounded(_) { break }

    // The case above ends here, and its answer is either final or left for a closing step to mend.
    if @layout.split_at(at) is some(split)
        and at > split.start()
        and split.case_at(at).start == at {
      unsettled = none
      continue
    }

    if unsettled is none and @follows_remark(at) and @has_false_answer(at - 1) { unsettled = at }

    if unsettled is none or @has_false_answer(at) { continue }
    if not steps.is_answer(@line(at)) { return unsettled }
    unsettled = none
  }

  none
}

// Students use some notation in two ways, so a step isn't wrong unless it's wrong in every reading.
fn Work.is_right_if_reread(self, at: Size, reading: Reading) -> Bool {
  @reread(reading) is some(other) and other.is_right_down_to(at)
}

// Another reading can have other denominators, so the same goes for a final answer.
fn Work.is_answer_right_if_reread(self, at: Size, reading: Reading) -> Bool {
  @reread(reading) is some(other)
    and other.is_right_down_to(@typed.size - 1)
    and not other.has_false_answer(at)
}

fn Work.is_right_down_to(self, last: Size) -> Bool {
  chain = @chain()
  last < chain.size and steps.compare(chain[..last + 1]) is :right(_)
}

// It's none if the other reading changes nothing.
fn Work.reread(self, reading: Reading) -> Work? {
  other = read(@typed, reading)
  if other.parsed == @parsed { none } else { other.with_notes().with_cases() }
}
