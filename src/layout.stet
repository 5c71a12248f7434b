// How a problem's lines are divided into cases, and so what each is compared with. A line is named
// by its position in the problem.

// The lines from `start` up to `end`.
pub data Case { start: Size, end: Size }

pub fn Case.last_step(self) -> Size { @end - 1 }

// Why none of a split's cases is checked.
pub type Flaw = needs_and

// Cases that follow one another. `blamed` is the line that answers for all their first lines.
pub data Split { cases: List<Case>, blamed: Size? = none, flaw: Flaw? = none }
  where not cases.is_empty()

pub fn Split.start(self) -> Size { @cases[0].start }

pub fn Split.end(self) -> Size { @cases[@cases.size - 1].end }

pub fn Split.first_lines(self) -> List<Size> { @cases.map(case => case.start) }

pub fn Split.last_steps(self) -> List<Size> { @cases.map(case => case.last_step()) }

pub fn Split.case_at(self, at: Size) -> Case {
  @cases[@cases.partition_point(case => case.end <= at)]
}

// A line is right if `before` and `after` have the same solutions, each with `or` between its
// lines. Only values that make the line `within` true count.
pub data Link { before: List<Size>, after: List<Size>, within: Size? = none }

pub fn Link.lines(self) -> List<Size> {
  var found = @before + @after
  if @within is some(at) { found.push_unique(at) }
  found.sorted()
}

// The splits are in order.
pub data Layout { splits: List<Split> = [] }

pub fn Layout.split_at(self, at: Size) -> read Split? {
  split = try @splits.get(@splits.partition_point(each => each.end() <= at))
  if split.start() <= at { split } else { none }
}

// The lines that hold the solutions once the work above `at` is done.
pub fn Layout.above(self, at: Size) -> List<Size> {
  if @split_at(at - 1) is some(split) { split.last_steps() } else { [at - 1] }
}

pub fn Layout.link(self, at: Size) -> Link {
  if at == 0 { return Link { before: [0], after: [0] } }
  split = @split_at(at) else return Link { before: @above(at), after: [at] }
  if at > split.case_at(at).start { return Link { before: [at - 1], after: [at] } }
  before = @above(split.start())
  if split.blamed == at { return Link { before, after: split.first_lines() } }

  // By itself, a case's first step only has to gain nothing.
  Link { before, after: [at], within: at }
}
