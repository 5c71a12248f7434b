// Finds the commas and conclusions that keep a line with the right solutions from passing.
part of marking

fn Work.has_unclear_comma(self, at: Size) -> Bool {
  if @parsed[at] is :rounded(list) {
    return @answers(0)?.points() is some(points) and list.may_hide_wrong_step(points)
  }

  @wording(at).comma_lists.any(equations => steps.may_hide_wrong_step(equations, @line(0)))
}

// It's none if the working beside them can't be solved.
fn Work.has_true_words(self, at: Size) -> Bool? {
  :understood(line, wording) = @parsed[at] else return true
  conclusions.are_true(line, wording, @scope(at))
}

fn Work.scope(self, at: Size) -> Scope {
  condition = if @layout.split_at(at) is some(split) { split.case_at(at).condition() } else { none }
  Scope { original: @line(0), condition: @under(condition, :all([])) }
}
