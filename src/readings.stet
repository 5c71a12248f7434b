// Tries the work again under another reading of its notation, such as 1/(2x) for 1/2x.
part of marking

// Students use some notation in two ways, so a step isn't wrong unless it's wrong in every reading.
fn Work.is_right_if_reread(self, at: Size, reading: Reading) -> Bool {
  @reread(reading) is some(other) and other.is_right_down_to(at)
}

// Another reading can have other denominators, so the same goes for a final answer.
fn Work.is_answer_right_if_reread(self, at: Size, reading: Reading) -> Bool {
  @reread(reading) is some(other)
    and other.is_right_down_to(@typed.size - 1)
    and not other.has_false_answer(at)
}

fn Work.is_right_down_to(self, last: Size) -> Bool {
  chain = @chain()
  last < chain.size and steps.compare(chain[..last + 1]) is :right(_)
}

// It's none if the other reading changes nothing.
fn Work.reread(self, reading: Reading) -> Work? {
  other = read(@typed, reading)
  if other.parsed == @parsed { return none }
  Work { ..other, layout: other.with_notes().find_cases() }
}
