// Finds the cases that are worked one after another. This only proposes a layout, and the verdict
// then checks each step in it.
part of marking

// Unmarked cases are only a guess, so a line that's too hard to solve ends the search for them, and
// doesn't hide a wrong step above it. Marked cases have only the problem's own limits.
fn Work.search_for_cases(self) -> Layout {
  if @typed.any(line => line.marker is not none) { return @find_cases() }
  tasks.isolated(limits: search_limits, () => @find_cases()) catch tasks.StopReport(stop) {
    if stop.reason is not (:cpu | :memory) { fail stop }
    copy @layout
  }
}

// Every right step keeps the problem's solutions, so they're also those of any split line.
fn Work.find_cases(self) -> Layout {
  claim result.notes == @layout.notes

  var found = Layout { notes: @layout.notes }
  if @typed[0].marker is not none { return found }
  solutions = @answers(0) else return found
  var at = found.first_step()
  while at < @typed.size {
    split = if @typed[at].is_numbered_case() {
      @numbered_cases(at, solutions) else break
    } else {
      if @typed[at].starts_with_or() { break }
      after = @answers(at) else break
      if after.equals(solutions) {
        at += 1
        continue
      }

      if not after.without(solutions).is_empty() { break }
      @unnumbered_cases(at, solutions) else break
    }

    at = split.end()
    found.splits.push(split)

    // The last of several cases isn't a split line.
    if @typed.get(at) is some(next) and next.is_numbered_case() { break }
  }

  found
}

// A line with rounded values isn't checked in a case, but it still shows which of the solutions the
// student has, so that no step is blamed for lacking them.
fn Work.supplied(self, at: Size, solutions: RealSet) -> RealSet? {
  if @parsed[at] is :rounded(list) { list.chosen_from(solutions) } else { @answers(at) }
}

// It's none if the cases are misnumbered, or one has no step.
fn Work.numbered_cases(self, start: Size, solutions: RealSet) -> Split? {
  var starts = List<Size>(), end = @typed.size
  for at in start..@typed.size {
    if not @typed[at].is_numbered_case() { continue }
    if starts.size > 1 and @typed[at].marker == :case(1) {
      end = at
      break
    }

    if @typed[at].marker != :case(starts.size + 1) { return none }
    starts.push(at)
  }

  has_conditions = @are_conditions(starts)
  cases =
    @closed(cases_from(starts, end).map(case => Case { ..case, has_condition: has_conditions }))
  if cases.any(case => case.end <= case.first_step()) { return none }

  // The numbers can only start again below a closing step.
  if cases[cases.size - 1].end == end and end < @typed.size { return none }
  if has_conditions { Split { cases, blamed: starts.last() } } else { @split(cases, solutions) }
}

// Whether the lines divide the number line between them, give or take single points.
fn Work.are_conditions(self, lines: [Size]) -> Bool {
  var uncovered = sets.of(true, [])
  for at in lines {
    :understood(line, _) = @parsed[at] else return false
    values = solver.solve(line) catch solver.HasRadical(_) { return false }
    if values.without(uncovered).is_infinite() { return false }
    uncovered = uncovered.without(values)
  }

  lines.size > 1 and not uncovered.is_infinite()
}

// The cases that start with a step that only loses solutions, if there are any.
fn Work.unnumbered_cases(self, start: Size, solutions: RealSet) -> Split? {
  var starts: List<Size> = [start], end = start + 1
  while end < @typed.size and not @typed[end].is_numbered_case() {
    if @typed[end].starts_with_or() { starts.push(end) }
    end += 1
  }

  if starts.size == 1 { return @unmarked_cases(start, end, solutions) }
  Split { ..@split(@closed(cases_from(starts, end)), solutions), has_ors: true }
}

// It's none unless later steps, each with nothing else, supply all that the step at `start` lacks.
fn Work.unmarked_cases(self, start: Size, end: Size, solutions: RealSet) -> Split? {
  if start + 1 == end { return none }
  first = solver.solve(@line(start)) catch solver.HasRadical(_) { panic("it was solved before") }
  if first.is_empty() { return none }
  var starts: List<Size> = [start], missing = solutions.without(first)
  for at in start + 1..end {
    if missing.is_empty() { break }
    given = @supplied(at, solutions) else continue
    if given.is_empty() or not given.without(missing).is_empty() { continue }
    starts.push(at)
    missing = missing.without(given)
  }

  if not missing.is_empty() { return none }
  split = Split { cases: @closed(cases_from(starts, end)), blamed: starts.last() }
  is_clear = split.cases.all(case => @may_end_in_answer(case))
    and not @typed[start + 1..split.end()].any(line => line.follows_remark)
  if is_clear { split } else { Split { ..split, flaw: :needs_marking } }
}

// A last line that's rounded, or can't be read, is left to be reported as that.
fn Work.may_end_in_answer(self, case: Case) -> Bool {
  case.start < case.end
    and (@is_answer(case.end - 1) or @parsed[case.end - 1] is not :understood(_, _))
}

// Ends the last case above the closing step, if there is one.
fn Work.closed(self, take cases: List<Case>) -> List<Case> {
  if @closing_step(cases) is some(at) { cases[cases.size - 1].end = at }
  cases
}

// The first line in the last case that joins the cases again, is announced as their answer, or
// gathers their answers.
fn Work.closing_step(self, cases: [Case]) -> Size? {
  last = cases[cases.size - 1]
  earlier = cases[..cases.size - 1].filter_map(case => @answers(case.last_step().at))
  (joining, announced) = (@joining_step(cases), @announced_answer(cases))
  for at in last.start..last.end {
    if @typed[at].starts_with_or() { continue }
    if at == joining or at == announced or @gathers_answers(cases, earlier, at) { return at }
  }

  none
}

// The first line of the last case that has "Answer:". If an earlier case has that too, each is only
// giving its own.
fn Work.announced_answer(self, cases: [Case]) -> Size? {
  last = cases[cases.size - 1]
  if @typed[cases[0].start..last.start].any(line => line.says_answer) { return none }
  for at in last.start..last.end {
    if @typed[at].says_answer and not @typed[at].starts_with_or() { return at }
  }

  none
}

// Whether a later step of the last case brings in what an earlier one ended with.
fn Work.gathers_answers(self, cases: [Case], earlier: [RealSet], at: Size) -> Bool {
  at > cases[cases.size - 1].first_step()
    and @draws_on(earlier, at)
    and not @only_cuts_down(cases, at)
}

// The step of the last case that would be blamed, though it has just the solutions of all the
// cases. Under a condition, such a step is right as it stands. Nothing below a wrong step is
// solved, so a line that's too hard can't hide one.
fn Work.joining_step(self, cases: [Case]) -> Size? {
  last = cases[cases.size - 1]
  if last.has_condition or last.end == last.start + 1 { return none }
  solutions = try @answers(0)
  var missing = copy solutions
  for case in cases {
    first = try @answers(case.start)
    if not first.without(solutions).is_empty() { return none }
    missing = missing.without(first)
  }

  if not missing.is_empty() { return none }
  for case in cases {
    at = @first_change(case) else continue
    is_joined = case == last and not @is_across_remark(at) and (try @answers(at)).equals(solutions)
    return if is_joined { at } else { none }
  }

  none
}

// The first line of a case that doesn't have the solutions of its first, or can't be solved.
fn Work.first_change(self, case: Case) -> Size? {
  first = @answers(case.start) else return case.start
  for at in case.start + 1..case.end {
    if @answers(at)?.equals(first) != true { return at }
  }

  none
}

// Whether the line is an answer that changes the solutions, and shares one with an earlier case.
fn Work.draws_on(self, earlier: [RealSet], at: Size) -> Bool {
  @is_answer(at)
    and @answers(at) is some(given)
    and earlier.any(case => not case.within(given).is_empty())
    and @answers(at - 1) is some(above)
    and not above.equals(given)
}

// Whether the answer is just what the last case has under its condition, as -2 < x < 1 is after
// x > -2 under x < 1, and would be blamed as a closing step for lacking the other cases' solutions.
// It still closes them if it's the last line, and an earlier case has a false solution to drop.
fn Work.only_cuts_down(self, cases: [Case], at: Size) -> Bool {
  condition = cases[cases.size - 1].condition() else return false
  solutions = @answers(0) else return false
  given = @answers(at) else return false
  own = @answers_under(Part { at: at - 1, condition }) else return false
  if not given.equals(own) or given.equals(solutions) { return false }
  at + 1 < @typed.size or cases[..cases.size - 1].all(case => {
    @answers(case.end - 1) is some(ending) and ending.without(solutions).is_empty()
  })
}

fn cases_from(starts: [Size], end: Size) -> List<Case> {
  List.filled_by(starts.size, at => Case { start: starts[at], end: starts.get(at + 1) else end })
}

// Settles which line is to blame if the cases' first lines don't have the solutions between them.
fn Work.split(self, take cases: List<Case>, solutions: RealSet) -> Split {
  firsts = cases.filter_map(case => @answers(case.start))
  if firsts.size < cases.size { return Split { cases } }
  gaining = firsts.find_where(first => not first.without(solutions).is_empty())
  var shared = copy firsts[0]
  for first in firsts { shared = shared.within(first) }
  Split {
    blamed: cases[gaining else cases.size - 1].start,
    flaw: if gaining is not none and shared.equals(solutions) { :needs_and } else { none },
    cases,
  }
}
