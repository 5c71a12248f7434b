import ./hand_worked { Sample, model }
import ./marks { only_mark }

fn expect_as_model(samples: [Sample]) {
  texts = samples.map(sample => sample.text())

  // Comments keep each line's number apart from its position.
  found = only_mark("#; ".repeat(9) + texts.join("; #; "))
  (outcome, at) = model(samples)
  expect (texts, found.outcome, found.line_number) == (texts, outcome, 10 + 2 * at)
  expect found.summary.starts_with(match outcome {
    :right => "right: "
    :wrong => "wrong: "
    :unchecked if at > 1 => "right so far, but not checked from here: "
    :unchecked => "not checked: "
  })
}

test "every pair of lines is marked as the model says" {
  for first in Sample.all {
    expect_as_model([first])
    for second in Sample.all { expect_as_model([first, second]) }
  }
}

type Samples = List<Sample> where 1 <= it.size <= 6

test "a longer problem is marked as the model says, and so is what's left without its wrong steps" (
  samples: Samples,
) {
  var rest: List<Sample> = samples
  loop {
    expect_as_model(rest)
    (outcome, at) = model(rest)
    if outcome is :right or rest.size == 1 { break }
    rest.remove(at)
  }
}
