// Finds the cases that are worked one after another. This only proposes a layout, and the verdict
// then checks each step in it.
part of marking

fn Work.with_cases(self) -> Work { Work { ..self, layout: @find_cases() } }

// Every right step keeps the problem's solutions, so they're also those of any split line.
fn Work.find_cases(self) -> Layout {
  var found = Layout {}
  if @typed[0].marker is not none { return found }
  solutions = @answers(0) else return found
  for at in 1..@typed.size {
    if @typed[at].is_numbered_case() {
      if @numbered_cases(at, solutions) is some(split) { found.splits.push(split) }
      break
    }

    if @answers(at) is not some(after) or not after.equals(solutions) { break }
  }

  found
}

// It's none if the line can't be read or solved.
fn Work.answers(self, at: Size) -> RealSet? {
  if @parsed[at] is :understood(line, _) { steps.answers(line, @line(0)) } else { none }
}

// It's none if the cases are misnumbered, or one has no step.
fn Work.numbered_cases(self, start: Size, solutions: RealSet) -> Split? {
  var starts = List<Size>()
  for at in start..@typed.size {
    if not @typed[at].is_numbered_case() { continue }
    if @typed[at].marker != :case(starts.size + 1) { return none }
    starts.push(at)
  }

  @split(cases_from(starts, @typed.size), solutions)
}

fn cases_from(starts: [Size], end: Size) -> List<Case> {
  List.filled_by(starts.size, at => Case { start: starts[at], end: starts.get(at + 1) else end })
}

// Settles which line is to blame if the cases' first lines don't have the solutions between them.
fn Work.split(self, take cases: List<Case>, solutions: RealSet) -> Split {
  firsts = cases.filter_map(case => @answers(case.start))
  if firsts.size < cases.size { return Split { cases } }
  gaining = firsts.find_where(first => not first.without(solutions).is_empty())
  var shared = copy firsts[0]
  for first in firsts { shared = shared.within(first) }
  Split {
    blamed: cases[gaining else cases.size - 1].start,
    flaw: if gaining is not none and shared.equals(solutions) { :needs_and } else { none },
    cases,
  }
}
