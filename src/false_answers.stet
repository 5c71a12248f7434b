// Finds a value that a final answer keeps, though the steps were compared without it.
part of marking

// A value that a final answer shouldn't have kept. A covered one is in the line's conclusion, once
// the working beside that is left out.
type FalseAnswer =
  | banned(BannedAnswer)
  | covered(BannedAnswer)
  | unmet(value: Point, condition: Size)

fn Work.false_answer(self, ending: Part) -> FalseAnswer? {
  claim if result is some(kept) {
    @is_shown(ending, kept)
  } else {
    @has_no_banned_answer(ending.at)
  }

  if steps.banned_answer(@line(0), @line(ending.at)) is some(banned) { return :banned(banned) }
  if ending.condition is some(condition)
      and steps.unmet_answer(@line(0), @line(condition), @line(ending.at)) is some(x) {
    return :unmet(x, condition)
  }

  :covered(try steps.banned_answer(@line(0), try @conclusion(ending.at)))
}

// The line without the working beside its conclusion, if it has both and that can be solved.
fn Work.conclusion(self, at: Size) -> Statement? {
  found = conclusions.without_working(@line(at), @wording(at), @scope(at))
  if found == @line(at) or steps.answers(found, @line(0)) is none { none } else { found }
}

// Whether the line would be wrong as a final answer. A note isn't one, and nor is a condition,
// which leaves a case's answer alone if a closing step follows.
fn Work.has_false_answer(self, at: Size) -> Bool {
  if @layout.is_note(at) { return false }
  var ending = Part { at }
  if @layout.split_at(at) is some(split) {
    condition = split.case_at(at).condition()
    if condition == at { return false }
    if split.end() == @typed.size { ending.condition = condition }
  }

  @false_answer(ending) is not none
}
