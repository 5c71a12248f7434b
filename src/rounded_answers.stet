// Marks a last line such as x ≈ 1.41, once the steps above it are found to be right.
part of marking

type RoundingFault = mismatch(Mismatch) | banned(BannedAnswer)

// Whether the last line is a rounded answer outside any case, and these are the solutions both of
// the work above it and of the problem.
spec fn Work.rounds_off(self, solutions: RealSet) -> Bool {
  @typed.size > 1
    and @parsed[@typed.size - 1] is :rounded(_)
    and @layout.split_at(@typed.size - 1) is none
    and steps.is_final(solutions, @line_above_last(), @line(0))
    and @answers(0) is some(wanted)
    and solutions.equals(wanted)
}

spec fn Work.matches_up(self, solutions: RealSet) -> Bool {
  @parsed[@typed.size - 1] is :rounded(list)
    and solutions.points() is some(points)
    and value_lists.match_up(list.values(), points)
}

// Whether each value, taken exactly as it was typed, leaves every original denominator nonzero.
spec fn Work.lists_no_zero(self) -> Bool {
  @parsed[@typed.size - 1] is :rounded(list) and every value in list.values() {
    every bottom: Expr {
      if @line(0).divides_by(bottom) { bottom.value(value.number)?.is_zero() != true }
    }
  }
}

spec fn Work.is_rounding_to_blame(self, fault: RoundingFault, solutions: RealSet) -> Bool {
  @parsed[@typed.size - 1] is :rounded(list)
    and solutions.points() is some(points)
    and (not value_lists.match_up(list.values(), points)
      or (fault is :banned(_) and @kept_zero(list) is not none))
    and (fault is not :mismatch(found)
      or (found.is_real(list.values(), points) and not @follows_remark(@typed.size - 1)))
    and every reading: Reading { not @is_rounding_right_if_reread(reading) }
}

// Every step above the last line is right.
fn Work.verdict_on_rounding(self, list: ValueList) -> Verdict {
  proved require @typed.size > 1 and @chain().size == @typed.size - 1
  proved require @parsed[@typed.size - 1] == :rounded(list)
  claim match result {
    :right_rounding(found) => @rounds_off(found) and @matches_up(found) and @lists_no_zero()
    :wrong_rounding(fault, found) => @rounds_off(found) and @is_rounding_to_blame(fault, found)
    :unchecked(line, doubt) => line < @typed.size and @has_cause(line, doubt)
    else => false
  }

  at = @typed.size - 1
  if @layout.split_at(at) is not none { return :unchecked(at, :nothing_to_round) }
  solutions = @solutions_above(at)
  points = solutions.points() else return :unchecked(at, :nothing_to_round)
  fault = @rounding_fault(list.values(), points) else {
    if @remark_after_false_answer() is some(line) { return :unchecked(line, :remark) }
    if list.has_broken_chain(points) { return :unchecked(at, :broken_chain) }
    if @zeros_in(list).is_empty() { return :right_rounding(solutions) }
    if @has_unclear_comma(at) { return :unchecked(at, :comma) }

    // Unless the line above has the zero, it may be a sound rounding of a solution.
    kept = @kept_zero(list) else return :unchecked(at, :rounded_zero)
    :banned(steps.why_banned(:exact(kept), @line(0)))
  }

  prove not value_lists.match_up(list.values(), points)
    or (fault is :banned(_) and @kept_zero(list) is not none)

  if fault is :mismatch(_) and @follows_remark(at) { return :unchecked(at, :remark) }
  for reading in Reading.all {
    if @is_rounding_right_if_reread(reading) { return :unchecked(at, :two_readings(reading)) }
  }

  prove every reading: Reading { not @is_rounding_right_if_reread(reading) }
  prove fault is not :mismatch(found) or found.is_real(list.values(), points)
  :wrong_rounding(fault, solutions)
}

fn Work.is_rounding_right_if_reread(self, reading: Reading) -> Bool {
  at = @typed.size - 1
  @reread(reading) is some(other)
    and other.parsed[at] is :rounded(list)
    and other.layout.split_at(at) is none
    and other.is_right_down_to(at - 1)
    and other.solutions_above(at).points() is some(points)
    and value_lists.mismatch(list.values(), points, []) is none
    and other.kept_zero(list) is none
}

// The values that make an original denominator zero, if they're taken exactly as they were typed.
fn Work.zeros_in(self, list: ValueList) -> List<Number> {
  bottoms = @line(0).denominators()
  numbers = list.values().map(value => copy value.number)
  numbers.filter(x => bottoms.any(bottom => bottom.value(x)?.is_zero() == true))
}

// The first of those that the line above is true for.
fn Work.kept_zero(self, list: ValueList) -> Number? {
  copy @zeros_in(list).first_where(x => @solves_line_above(:exact(x)))
}

// The line above may still be true for a zero of an original denominator. A value that keeps one is
// blamed as an exact answer would be, since it doesn't show the two lines to differ.
fn Work.rounding_fault(self, values: [ListedValue], solutions: [Point]) -> RoundingFault? {
  claim (result is none) == value_lists.match_up(values, solutions)
  claim if result is some(:mismatch(found)) { found.is_real(values, solutions) }

  plain = try value_lists.mismatch(values, solutions, [])
  let_in = @true_above(values)
  if value_lists.mismatch(values, solutions, let_in) is some(mismatch) {
    if mismatch.missing is some(x) and not @solves_line_above(x) {
      panic("the solver and substitution disagree")
    }

    return :mismatch(mismatch)
  }

  kept = let_in.first_where(x => plain.unmatched is some(value) and value.matches(x))
    else panic("that's all that the two searches differ by")
  :banned(steps.why_banned(kept, @line(0)))
}

fn Work.line_above_last(self) -> Statement { @together(@layout.above(@typed.size - 1)) }

fn Work.solves_line_above(self, x: Point) -> Bool {
  solver.is_true_at(@line_above_last(), x) catch _ { panic("it was solved before") }
}

// The separate numbers that the line above is true for, whatever the original denominators rule
// out, and any of the listed numbers that it's true for.
fn Work.true_above(self, values: [ListedValue]) -> List<Point> {
  found = solver.solve(@line_above_last()) catch _ { panic("it was solved before") }
  listed = values.map(value => Point.exact(value.number)).filter(x => @solves_line_above(x))
  found.pieces().filter_map(piece => if piece is :single(x) { some(x) } else { none }) + listed
}

fn Work.wrong_rounding(self, mismatch: Mismatch, solutions: RealSet) -> Mark {
  at = @typed.size - 1
  link = @layout.link(at)
  above: Text? = if link.before is [only] { @name(only.at) } else { none }
  var details = @quote(link.lines()), harms = List<Text>()
  if mismatch.missing is some(x) {
    harms.push(loses_solution)
    truth = "it solves {above else "a case"} and rounds to {rounding.of(x, mismatch.places)}"
    details.push("Try {writing.assignment(x, @letter)}: {truth}, but {@name(at)} doesn't give it")
  }

  if mismatch.unmatched is some(value) {
    harms.push(gains_solution)
    falsehood = "it matches no solution of {above else "any case"}"
    details.push("Try {@letter} = {value.text}: {@name(at)} gives it, but {falsehood}")
  }

  details.push("Solutions: {writing.solutions(solutions, @letter)}")
  @blame(at, harms, details)
}
