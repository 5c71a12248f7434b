// Decides whether a problem is right, wrong or not checked.
part of marking

// Why a line isn't checked.
type Doubt =
  | unread(Text)
  | radical
  | two_readings(Reading)
  | no_step
  | remark
  | comma
  | untrue_words
  | count
  | numbering
  | stray_or(Text)  // The `or` opens no case, and this is why the line can't be read with it.
  | flawed(Flaw)
  | other_case
  | nested_case
  | two_answers  // The last case ends in two, and the second may be meant to close the cases.
  | nothing_to_round
  | broken_chain
  | rounded_zero

type Verdict =
  | right(RealSet)
  | wrong_step(WrongStep)
  | wrong_answer(at: Size, kept: FalseAnswer, solutions: RealSet)
  | right_rounding(solutions: RealSet)
  | wrong_rounding(Mismatch, solutions: RealSet)
  | unchecked(at: Size, doubt: Doubt)
  | unread_case(at: Size, below: Size)  // The step can't be blamed without a line below it.

fn Work.verdict(self) -> Verdict {
  spec chain = @chain()
  claim if result is :right(answers) { @is_right_throughout() and @ends_with(answers) }

  // The harm: a zero of an original denominator never passes as an answer, in whichever case.
  claim if result is :right(_) {
    every ending in @endings() { @has_no_banned_answer(ending.at) }
  }

  claim if result is :wrong_step(step) {
    step.is_first_in(chain) and step.is_exposed(chain) and @is_to_blame(step, chain)
  }

  claim if result is :wrong_answer(at, kept, answers) and @parsed[at] is not :rounded(_) {
    @is_right_throughout() and @ends_with(answers) and @is_answer_to_blame(at, kept, chain)
  }

  // The harm: a rounded answer never passes if it misses a solution, or has a value too many.
  claim if result is :right_rounding(answers) {
    @is_right_for(@typed.size - 1) and @rounds_off(answers) and @matches_up(answers)
  }

  // The harm: nor does it pass with a value that makes an original denominator zero.
  claim if result is :right_rounding(_) { @lists_no_zero() }

  claim if result is :wrong_rounding(mismatch, answers) {
    @is_right_for(@typed.size - 1)
      and @rounds_off(answers)
      and @is_mismatch_to_blame(mismatch, answers)
  }

  claim if result is :wrong_answer(at, kept, answers) and @parsed[at] is :rounded(_) {
    at == @typed.size - 1
      and kept is :banned(_)
      and @is_right_for(at)
      and @rounds_off(answers)
      and @is_rounded_zero_to_blame(answers)
  }

  // Nothing is passed or blamed without reading and solving the lines down to it.
  claim match result {
    :right(_) | :right_rounding(_) | :wrong_rounding(_, _) => @is_solved_to(@typed.size - 1)
    :wrong_step(step) => @is_solved_to(step.at)
    :wrong_answer(at, _, _) => @is_solved_to(at)
    :unchecked(_, _) | :unread_case(_, _) => true
  }

  // The harm: a student is never blamed for the step to a case, a check or another's work.
  claim if result is :wrong_step(step) { not @is_across_remark(step.at) }

  // A line is left unchecked only for a reason, and no wrong step above it is passed over.
  claim if result is :unchecked(at, doubt) {
    at < @typed.size and @is_right_for(at) and @has_cause(at, doubt)
  }

  claim if result is :unread_case(at, below) {
    at < @typed.size and @is_right_for(at) and @needs_line_below(at, below)
  }

  // The harm: no line passes, whatever comes below it, if its comma may hide a wrong step.
  claim every at in 0..@count_passed(result) { not @has_unclear_comma(at) }

  // The harm: nor does a line whose words are untrue of its working.
  claim every at in 0..@count_passed(result) { @has_true_words(at) == true }

  verdict = @verdict_at_face_value()
  for at in 0..@count_passed(verdict) {
    if @has_unclear_comma(at) { return :unchecked(at, :comma) }
    is_true = @has_true_words(at) else return :unchecked(at, :radical)
    if not is_true { return :unchecked(at, :untrue_words) }
  }

  verdict
}

// How many lines, from the top, the verdict passes.
fn Work.count_passed(self, verdict: Verdict) -> Int {
  match verdict {
    :right(_) | :right_rounding(_) => @typed.size
    :wrong_rounding(_, _) => @typed.size - 1
    :wrong_step(step) => step.at
    :wrong_answer(at, _, _) => at
    :unchecked(at, _) | :unread_case(at, _) => at
  }
}

// Takes each comma to join cases, and each conclusion to be true of its working. `verdict` then
// checks both, on just the lines that this passes, so that a wrong line stays wrong.
fn Work.verdict_at_face_value(self) -> Verdict {
  if @obstacle(0) is some(doubt) { return :unchecked(0, doubt) }
  chain = @chain()
  match steps.compare(chain) {
    :wrong(step) => @verdict_on_step(step, chain)
    :unsolved(at) => :unchecked(at, :radical)
    :right(answers) => {
      if chain.size < @typed.size {
        doubt = @obstacle(chain.size) else panic("the chain ends at one")
        if doubt is :nothing_to_round and @parsed[chain.size] is :rounded(list) {
          return @verdict_on_rounding(list)
        }

        return :unchecked(chain.size, doubt)
      }

      if @typed.size == 1 { return :unchecked(0, :no_step) }
      solutions = if @layout.splits.is_empty() { answers } else { @solutions_above(@typed.size) }
      @verdict_on_answers(solutions, chain)
    }
  }
}

// The step changes the solutions, so it's wrong unless there's a doubt.
fn Work.verdict_on_step(self, take step: WrongStep, chain: [Step]) -> Verdict {
  proved require chain == @chain() and step.is_first_in(chain)
  claim match result {
    :wrong_step(blamed) =>
      blamed == step and not @is_across_remark(step.at) and @is_to_blame(step, chain)
    :unchecked(at, doubt) => at <= step.at and @has_cause(at, doubt)
    :unread_case(at, below) => at == step.at and @needs_line_below(at, below)
    else => false
  }

  if @unread_case(step) is some(below) { return :unread_case(step.at, below) }
  if @remark_crossed(step.at) is some(at) { return :unchecked(at, :remark) }
  if @is_true_count(step.at, chain[step.at]) { return :unchecked(step.at, :count) }
  for reading in Reading.all {
    if @is_right_if_reread(step.at, reading) { return :unchecked(step.at, :two_readings(reading)) }
  }

  if @is_left_to_other_cases(step) { return :unchecked(step.at, :other_case) }
  if @may_split_case(step) { :unchecked(step.at, :nested_case) } else { :wrong_step(step) }
}

// Every step is right, but a final answer may keep a value that the steps were compared without.
fn Work.verdict_on_answers(self, take solutions: RealSet, chain: [Step]) -> Verdict {
  proved require chain == @chain() and chain.size == @typed.size and chain.size > 1
  claim match result {
    :right(found) => found == solutions
      and every ending in @endings() { @has_no_banned_answer(ending.at) }
    :wrong_answer(at, kept, found) => found == solutions and @is_answer_to_blame(at, kept, chain)
    :unchecked(at, doubt) => at < @typed.size and @has_cause(at, doubt)
    else => false
  }

  for ending in @endings() {
    kept = @false_answer(ending) else continue
    at = ending.at
    if @ends_in_two_answers() { return :unchecked(@typed.size - 1, :two_answers) }
    if @is_true_count(at, chain[at]) or @is_only_counted(at, kept) { return :unchecked(at, :count) }
    for reading in Reading.all {
      if @is_answer_right_if_reread(at, reading) { return :unchecked(at, :two_readings(reading)) }
    }

    return :wrong_answer(at, kept, solutions)
  }

  if @remark_after_false_answer() is some(at) { :unchecked(at, :remark) } else { :right(solutions) }
}
