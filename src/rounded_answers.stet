// Marks a last line such as x ≈ 1.41, once the steps above it are found to be right.
part of marking

// Every step above the last line is right.
fn Work.verdict_on_rounding(self, list: ValueList) -> Verdict {
  at = @typed.size - 1
  if @layout.split_at(at) is not none { return :unchecked(at, :nothing_to_round) }
  solutions = @solutions_above(at)
  points = solutions.points() else return :unchecked(at, :nothing_to_round)
  mismatch = value_lists.mismatch(list.values(), points) else {
    if @remark_after_false_answer() is some(line) { return :unchecked(line, :remark) }
    return :right_rounding(solutions)
  }

  if @typed[at].follows_remark { return :unchecked(at, :remark) }
  :wrong_rounding(mismatch, solutions)
}

fn Work.wrong_rounding(self, mismatch: Mismatch, solutions: RealSet) -> Mark {
  at = @typed.size - 1
  link = @layout.link(at)
  above: Text? = if link.before is [only] { @name(only.at) } else { none }
  var details = @quote(link.lines()), harms = List<Text>()
  if mismatch.missing is some(x) {
    harms.push(loses_solution)
    truth = "it solves {above else "a case"} and rounds to {rounding.of(x, mismatch.places)}"
    details.push("Try {writing.assignment(x, @letter)}: {truth}, but {@name(at)} doesn't give it")
  }

  if mismatch.unmatched is some(value) {
    harms.push(gains_solution)
    falsehood = "it matches no solution of {above else "any case"}"
    details.push("Try {@letter} = {value.text}: {@name(at)} gives it, but {falsehood}")
  }

  details.push("Solutions: {writing.solutions(solutions, @letter)}")
  @blame(at, harms, details)
}
