// How a problem's lines are divided into cases, and so what each is compared with. A line is named
// by its position in the problem.

// A line, and the condition that it's under.
pub data Part { at: Size, condition: Size? = none }

// The lines from `start` up to `end`. If it has a condition, that's the first of them.
pub data Case { start: Size, end: Size, has_condition: Bool = false } where start > 0

pub fn Case.condition(self) -> Size? {
  if @has_condition { @start } else { none }
}

pub fn Case.first_step(self) -> Size {
  if @has_condition { @start + 1 } else { @start }
}

pub fn Case.last_step(self) -> Part {
  require @start < @end
  claim result.at > 0

  Part { at: @end - 1, condition: @condition() }
}

// Why none of a split's cases is checked.
pub type Flaw = needs_and | needs_marking

// Cases that follow one another. `blamed` is the line that answers for all their first lines.
pub data Split {
  cases: List<Case>,
  blamed: Size? = none,
  flaw: Flaw? = none,
  has_ors: Bool = false,
} where not cases.is_empty()

pub fn Split.start(self) -> Size { @cases[0].start }

pub fn Split.end(self) -> Size { @cases[@cases.size - 1].end }

pub fn Split.first_lines(self) -> List<Size> { @cases.map(case => case.start) }

pub fn Split.last_steps(self) -> List<Part> { @cases.map(case => case.last_step()) }

pub fn Split.case_at(self, at: Size) -> Case {
  @cases[@cases.partition_point(case => case.end <= at)]
}

// A line is right if `before` and `after` have the same solutions, each with `or` between its
// lines. Only values that make the line `within` true count.
pub data Link { before: List<Part>, after: List<Size>, within: Size? = none }

pub fn Link.lines(self) -> List<Size> {
  var found = @before.map(part => part.at) + @before.filter_map(part => part.condition) + @after
  if @within is some(at) { found.push_unique(at) }
  found.sorted()
}

// `notes` is how many lines below the first only state its restrictions. The splits are in order.
pub data Layout { notes: Size = 0, splits: List<Split> = [] }

// The first line that's compared with another.
pub fn Layout.first_step(self) -> Size { @notes + 1 }

pub fn Layout.is_note(self, at: Size) -> Bool { 0 < at < @first_step() }

// The nearest line above that isn't a note. The line itself has to be a step.
fn Layout.step_above(self, at: Size) -> Size {
  if at == @first_step() { 0 } else { at - 1 }
}

pub fn Layout.split_at(self, at: Size) -> read Split? {
  split = try @splits.get(@splits.partition_point(each => each.end() <= at))
  if split.start() <= at { split } else { none }
}

// The lines that hold the solutions once the work above `at` is done.
pub fn Layout.above(self, at: Size) -> List<Part> {
  if @split_at(at - 1) is some(split) { split.last_steps() } else { [Part { at: @step_above(at) }] }
}

pub fn Layout.link(self, at: Size) -> Link {
  to_itself = Link { before: [Part { at }], after: [at] }
  if at < @first_step() { return to_itself }
  split = @split_at(at) else return Link { before: @above(at), after: [at] }
  case = split.case_at(at)
  if at > case.first_step() {
    return Link { before: [Part { at: at - 1 }], after: [at], within: case.condition() }
  }

  before = @above(split.start())
  if split.blamed == at {
    // Conditions have to take in the split line's solutions, but other values don't matter.
    within: Size? = if case.has_condition { @step_above(split.start()) } else { none }
    return Link { before, after: split.first_lines(), within }
  }

  if at < case.first_step() { return to_itself }

  // With no condition, a case's first step only has to gain nothing, so it serves as its own.
  Link { before, after: [at], within: case.start }
}
