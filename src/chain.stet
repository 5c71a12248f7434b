// Builds the chain of steps, which says what each line is compared with.
part of marking

// Why a line can't be compared as a step. A rounded answer may still be marked in its own way.
fn Work.obstacle(self, at: Size) -> Doubt? {
  split = @layout.split_at(at)
  if split?.flaw is some(flaw) { return :flawed(flaw) }
  if split is none and @typed[at].is_numbered_case() { return :numbering }
  if @has_stray_or(at) { return :stray_or(@refusal_with_or(at)) }
  match @parsed[at] {
    :understood(_, _) => none
    :rounded(_) if at == @typed.size - 1 => :nothing_to_round
    :rounded(_) => :unread(statements.rounded_form)
    :refused(reason) => :unread(reason)
  }
}

fn Work.has_stray_or(self, at: Size) -> Bool {
  @typed[at].starts_with_or() and @layout.split_at(at)?.has_ors != true
}

// A step for each line, down to the first obstacle.
fn Work.chain(self) -> List<Step> {
  claim result.size <= @typed.size
  claim result.size == @typed.size
    or @has_stray_or(result.size)
    or @obstacle(result.size) is not none
  claim every at, step in result { @parsed[at] is :understood(line, _) and step.line == line }
  claim if result.first() is some(first) { first.after == first.line }

  // With no cases, the first step is compared with the first line, and any other with the one
  // above.
  claim every at in 1..result.size {
    if @layout.splits.is_empty() {
      result[at].after == @line(at)
        and (at != @layout.notes + 1 or result[at].before == @line(0))
        and (at <= @layout.notes + 1 or result[at].before == @line(at - 1))
    }
  }

  var chain = List<Step>()
  for at in 0..@typed.size {
    // Asking about an `or` first saves working out a reason that isn't needed here.
    if @has_stray_or(at) or @obstacle(at) is not none { break }
    link = @layout.link(at)
    chain.push(Step {
      line: @line(at),
      before: @under(link.within, @together(link.before)),
      after: @under(link.within, @either(link.after)),
    })
  }

  chain
}

fn Work.either(self, lines: [Size]) -> Statement { algebra.any_of(lines.map(at => copy @line(at))) }

fn Work.together(self, parts: [Part]) -> Statement {
  algebra.any_of(parts.map(part => @under(part.condition, @line(part.at))))
}

fn Work.under(self, condition: Size?, take line: Statement) -> Statement {
  if condition is some(at) { :all([@line(at), line]) } else { line }
}

fn Work.answers_under(self, part: Part) -> RealSet? {
  if @answers(part.at) is none { none } else { steps.answers(@together([part]), @line(0)) }
}

// The last line, or each case's last step if nothing closes them.
fn Work.endings(self) -> List<Part> {
  claim if @layout.splits.is_empty() { result.size == 1 and result[0].at == @typed.size - 1 }
  claim every ending in result { ending.at > 0 or @typed.size == 1 }

  @layout.above(@typed.size)
}

// What the right work above a line ends with. Comparing it with the problem keeps a faulty layout
// from passing.
fn Work.solutions_above(self, at: Size) -> RealSet {
  claim steps.is_final(result, @together(@layout.above(at)), @line(0))
  claim @answers(0) is some(wanted) and result.equals(wanted)

  found = steps.answers(@together(@layout.above(at)), @line(0)) else panic("each line was solved")
  if @answers(0) is some(wanted) and found.equals(wanted) { return found }
  panic("the cases don't have the problem's solutions")
}
