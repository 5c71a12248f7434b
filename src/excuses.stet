// Finds the reasons not to blame a line that would otherwise be wrong. Remarks and other readings
// are two more, and have their own files.
part of marking

// A line that can't be read or solved, and that a step in cases can't be blamed without. That's the
// first line of any of them, or one that may be meant to open a case with what the step loses.
fn Work.unread_case(self, step: WrongStep) -> Size? {
  split = try @layout.split_at(step.at)
  if split.first_lines().first_where(at => @answers(at) is none) is some(at) { return at }
  if step.gained is not none { return none }
  for at in step.at + 1..split.case_at(step.at).end {
    if @typed[at].starts_with_or() or @typed[at].text.lower_ascii().starts_with("case") {
      return at
    }
  }

  none
}

// Whether a step within a case gains nothing, and only loses what the other cases end with.
fn Work.is_left_to_other_cases(self, step: WrongStep) -> Bool {
  split = @layout.split_at(step.at) else return false
  own = split.case_at(step.at)
  if step.gained is not none or step.at == own.start { return false }
  var lost = step.before.without(step.after)
  for case in split.cases {
    if case == own { continue }
    ending = @answers_under(case.last_step())
      else @answers_under(Part { ..case.last_step(), at: case.first_step() })
    if ending is some(kept) { lost = lost.without(kept) }
  }

  lost.is_empty()
}

// Whether a step in a case gains nothing, and only loses what later steps of that case have.
fn Work.may_split_case(self, step: WrongStep) -> Bool {
  split = @layout.split_at(step.at) else return false
  own = split.case_at(step.at)
  if step.gained is not none or step.at < own.first_step() { return false }
  var lost = step.before.without(step.after)
  for at in step.at + 1..own.end {
    if @supplied(at, step.before) is some(given) { lost = lost.without(given) }
    if lost.is_empty() { return true }
  }

  false
}

// Whether the work ends in a case whose last two steps are both answers.
fn Work.ends_in_two_answers(self) -> Bool {
  last = @typed.size - 1
  @layout.split_at(last) is some(split)
    and split.case_at(last).first_step() < last
    and @is_answer(last - 1)
    and @is_answer(last)
}

// Whether the line rightly says that the one above has infinitely many solutions, and rules out
// none of them.
fn Work.is_true_count(self, at: Size, step: Step) -> Bool {
  @wording(at).is_count
    and steps.answers(step.before, @line(0)) is some(before)
    and steps.answers(step.after, @line(0)) is some(after)
    and before.is_infinite()
    and before.without(after).is_empty()
}

// Whether the conclusion that covers the value says "infinitely many solutions", and at most rules
// some out.
fn Work.is_only_counted(self, at: Size, kept: FalseAnswer) -> Bool {
  kept is :covered(_)
    and @wording(at).intervals.is_empty()
    and @conclusion(at) is some(concluded)
    and kinds.is_words_or_restriction(concluded)
}
