// Finds the restrictions that are stated below a problem's first line, and aren't steps.
part of marking

// A note needs a step below it, so the last line is never one.
fn Work.with_notes(self) -> Work {
  claim result.typed == @typed and result.parsed == @parsed and result.layout.splits.is_empty()
  claim every at in 1..=result.layout.notes { @may_be_note(at) }

  var notes = 0
  while notes + 2 < @typed.size and @may_be_note(notes + 1) { notes += 1 }
  Work { ..self, layout: Layout { notes } }
}

// Whether the line only rules out zeros of the original denominators. One that opens a case or
// counts the solutions says more than that.
fn Work.may_be_note(self, at: Size) -> Bool {
  @parsed[0] is :understood(original, _)
    and @parsed[at] is :understood(line, wording)
    and @typed[at].marker is none
    and not wording.is_count
    and steps.only_rules_out_zeros(line, original)
}
