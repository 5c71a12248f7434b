// Marks a last line such as x ≈ 1.41, once the steps above it are found to be right.
part of marking

// Every step above the last line is right.
fn Work.verdict_on_rounding(self, list: ValueList) -> Verdict {
  proved require @typed.size > 1 and @chain().size == @typed.size - 1
  proved require @parsed[@typed.size - 1] == :rounded(list)
  claim match result {
    :right_rounding(found) => @rounds_off(found) and @matches_up(found) and @lists_no_zero()
    :wrong_rounding(mismatch, found) =>
      @rounds_off(found) and @is_mismatch_to_blame(mismatch, found)
    :wrong_answer(line, kept, found) => line == @typed.size - 1
      and kept is :banned(_)
      and @rounds_off(found)
      and @is_rounded_zero_to_blame(found)
    :unchecked(line, doubt) => line < @typed.size and @has_cause(line, doubt)
    else => false
  }

  at = @typed.size - 1
  if @layout.split_at(at) is not none { return :unchecked(at, :nothing_to_round) }
  solutions = @solutions_above(at)
  points = solutions.points() else return :unchecked(at, :nothing_to_round)
  values = list.values()
  verdict = match value_lists.mismatch(values, points, []) {
    none => @verdict_on_match(list, values, points, solutions)
    some(found) => @verdict_on_mismatch(values, found.unmatched, points, solutions)
  }

  if verdict is not (:wrong_rounding(_, _) | :wrong_answer(_, _, _)) { return verdict }
  for reading in Reading.all {
    if @is_rounding_right_if_reread(reading) { return :unchecked(at, :two_readings(reading)) }
  }

  prove every reading: Reading { not @is_rounding_right_if_reread(reading) }
  verdict
}

// Every solution is matched, and each value matches one.
fn Work.verdict_on_match(
  self,
  list: ValueList,
  values: [ListedValue],
  points: [Point],
  solutions: RealSet,
) -> Verdict {
  proved require @typed.size > 1 and @parsed[@typed.size - 1] == :rounded(list)
  proved require values == list.values() and @solutions_above(@typed.size - 1).points() == points
  proved require @chain().size == @typed.size - 1 and value_lists.match_up(values, points)
  claim match result {
    :right_rounding(found) => found == solutions and @lists_no_zero()
    :wrong_answer(line, kept, found) => line == @typed.size - 1
      and kept is :banned(_)
      and found == solutions
      and @kept_zero(@zeros_in(values)) is not none
    :unchecked(line, doubt) => line < @typed.size and @has_cause(line, doubt)
    else => false
  }

  at = @typed.size - 1
  if @remark_after_false_answer() is some(line) { return :unchecked(line, :remark) }
  if list.has_broken_chain(points) { return :unchecked(at, :broken_chain) }
  zeros = @zeros_in(values)
  if zeros.is_empty() { return :right_rounding(solutions) }

  // A zero only counts against a line that would otherwise have passed. `verdict` won't check this
  // line's commas, since it only checks the lines that do pass.
  if @has_unclear_comma(at) { return :unchecked(at, :comma) }

  // Unless the line above has the zero, it may be a sound rounding of a solution.
  kept = @kept_zero(zeros) else return :unchecked(at, :rounded_zero)
  :wrong_answer(at, :banned(kept), solutions)
}

// The line above may still be true for a zero of an original denominator. A value that keeps one is
// blamed as an exact answer would be, since it doesn't show the two lines to differ.
fn Work.verdict_on_mismatch(
  self,
  values: [ListedValue],
  unmatched: ListedValue?,
  points: [Point],
  solutions: RealSet,
) -> Verdict {
  proved require not value_lists.match_up(values, points)
  claim match result {
    :wrong_rounding(mismatch, found) => found == solutions
      and mismatch.is_real(values, points)
      and not @is_across_remark(@typed.size - 1)
    :wrong_answer(line, kept, found) =>
      line == @typed.size - 1 and kept is :banned(_) and found == solutions
    :unchecked(line, doubt) =>
      line == @typed.size - 1 and doubt is :remark and @is_across_remark(line)
    else => false
  }

  at = @typed.size - 1
  let_in = @true_above(values)
  if value_lists.mismatch(values, points, let_in) is some(mismatch) {
    if mismatch.missing is some(x) and not @solves_line_above(x) {
      panic("the solver and substitution disagree")
    }

    if @is_across_remark(at) { return :unchecked(at, :remark) }
    return :wrong_rounding(mismatch, solutions)
  }

  // These are true of the line above and aren't solutions, so a denominator rules them out.
  zeros = let_in.filter(x => unmatched is some(value) and value.matches(x))
  kept = @kept_zero(zeros) else panic("that's all that the two searches differ by")
  :wrong_answer(at, :banned(kept), solutions)
}

fn Work.is_rounding_right_if_reread(self, reading: Reading) -> Bool {
  at = @typed.size - 1
  @reread(reading) is some(other)
    and other.parsed[at] is :rounded(list)
    and other.layout.split_at(at) is none
    and other.is_right_down_to(at - 1)
    and other.solutions_above(at).points() is some(points)
    and value_lists.mismatch(list.values(), points, []) is none
    and other.kept_zero(other.zeros_in(list.values())) is none
}

// The values that make an original denominator zero, if they're taken exactly as they were typed.
fn Work.zeros_in(self, values: [ListedValue]) -> List<Point> {
  bottoms = @line(0).denominators()
  zeros =
    values.filter(value => bottoms.any(bottom => bottom.value(value.number)?.is_zero() == true))
  zeros.map(value => Point.exact(value.number))
}

// Of the zeros that the answer's values stand for, the first that it keeps from the line above.
fn Work.kept_zero(self, zeros: [Point]) -> BannedAnswer? {
  steps.why_banned(try zeros.first_where(x => @solves_line_above(x)), @line(0))
}

fn Work.line_above_last(self) -> Statement { @together(@layout.above(@typed.size - 1)) }

fn Work.solves_line_above(self, x: Point) -> Bool {
  solver.is_true_at(@line_above_last(), x) catch _ { panic("it was solved before") }
}

// The separate numbers that the line above is true for, whatever the original denominators rule
// out, and any of the listed numbers that it's true for.
fn Work.true_above(self, values: [ListedValue]) -> List<Point> {
  found = solver.solve(@line_above_last()) catch _ { panic("it was solved before") }
  listed = values.map(value => Point.exact(value.number)).filter(x => @solves_line_above(x))
  found.pieces().filter_map(piece => if piece is :single(x) { some(x) } else { none }) + listed
}

fn Work.wrong_rounding(self, mismatch: Mismatch, solutions: RealSet) -> Mark {
  at = @typed.size - 1
  link = @layout.link(at)
  above: Text? = if link.before is [only] { @name(only.at) } else { none }
  var details = @quote(link.lines()), harms = List<Text>()
  if mismatch.missing is some(x) {
    harms.push(loses_solution)
    truth = "it solves {above else "a case"} and rounds to {rounding.of(x, mismatch.places)}"
    details.push("Try {writing.assignment(x, @letter)}: {truth}, but {@name(at)} doesn't give it")
  }

  if mismatch.unmatched is some(value) {
    harms.push(gains_solution)
    falsehood = "it matches no solution of {above else "any case"}"
    details.push("Try {@letter} = {value.text}: {@name(at)} gives it, but {falsehood}")
  }

  details.push("Solutions: {writing.solutions(solutions, @letter)}")
  @blame(at, harms, details)
}
