// Finds the remarks, such as "Check:", that may start new work and so stop the checking.
part of marking

// Whether there's a remark between the line and the step above it. Unlike `Line.follows_remark`,
// this looks past any notes.
fn Work.is_across_remark(self, at: Size) -> Bool {
  @typed[at].follows_remark
    or (at == @layout.first_step() and @typed[1..at].any(note => note.follows_remark))
}

// The first line below a remark that the step to this line crosses. The step from a split line
// crosses those above its own case and the earlier ones.
fn Work.remark_crossed(self, at: Size) -> Size? {
  claim if result is some(line) {
    (line == at or 0 < line < at) and @is_across_remark(line)
  } else {
    not @is_across_remark(at)
  }

  var crossed = List<Size>()
  if @layout.split_at(at) is some(split) and at <= split.case_at(at).first_step() {
    crossed = split.first_lines().filter(start => start < at)
  }

  crossed.push(at)
  crossed.first_where(line => @is_across_remark(line))
}

// The answer above a remark may be the final one, as it is above "Check:". So this finds a step
// across a remark that leaves a false value behind, where no answer straight below drops it.
fn Work.remark_after_false_answer(self) -> Size? {
  claim if result is some(at) {
    0 < at < @typed.size and @is_across_remark(at) and @has_false_answer(at - 1)
  }

  claim if result is some(at) { @parsed[at] is not :rounded(_) }

  var unsettled: Size? = none
  for at in 1..@typed.size {
    // A rounded answer that gets this far is right, so it has dropped any false value.
    if @parsed[at] is :rounded(_) { break }

    // The case above ends here, and its answer is either final or left for a closing step to mend.
    if @layout.split_at(at) is some(split)
        and at > split.start()
        and split.case_at(at).start == at {
      unsettled = none
      continue
    }

    if unsettled is none and @is_across_remark(at) and @has_false_answer(at - 1) { unsettled = at }

    if unsettled is none or @has_false_answer(at) { continue }
    if not kinds.is_answer(@line(at)) { return unsettled }
    unsettled = none
  }

  none
}
