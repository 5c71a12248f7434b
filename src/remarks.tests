import server/scenarios { CommandResult, run_command }
import ./hand_worked { Sample, model, model_one_way }
import ./main { with_tool }
import ./marks { expect_outcome }

test "a remark gets nothing wrong passed, and the step across it is never blamed" {
  first = each(Sample.linear, Sample.square, Sample.fraction)
  for second in Sample.all {
    for third in Sample.all {
      for below in [1, 2] { expect_with_remark([first, second, third], below) }
    }
  }
}

// `below` is the position of the step that the remark is put above.
fn expect_with_remark(samples: [Sample], below: Size) {
  var (outcome, at) = model(samples)
  changes_across = model_one_way(samples, false, false) == (:wrong, below)

  // The work may end at the remark, so a false answer above it needs a true one below.
  hides_answer = outcome is :right
    and model(samples[..below]).0 is :wrong
    and samples[below] is not (:two | :nothing)
  if changes_across or hides_answer { (outcome, at) = (:unchecked, below) }

  var typed = samples.map(sample => sample.text())
  typed.insert(below, "Next:")
  number = at + if at < below { 2 } else { 3 }
  expect_outcome("Ann:; 1) " + typed.join("; "), outcome, number, title: "Ann 1")
}

test "a check doesn't hide a false answer above it, but a corrected answer passes" {
  start = "x^2/(x - 1) = 1/(x - 1); x = ±1"
  expect_outcome("{start}; Check:; x = 1, -1; x^2 = 1", :unchecked, 4)
  expect_outcome("{start}; Reject 1:; " + each("x = -1", "x = 1, -1; x = -1"), :right, 1)
}

test "a step that changes the solutions across a remark isn't checked" with scenarios {
  with_tool(() => {
    input = """
      Ann:
      1) 2x + 3 = 7
      2x = 4
      Divide by 2:
      x = 6/2
      x = 3
      2) 3x = 9
      x = 3

      """
    expect run_command("", input: input) == CommandResult {
      exit_code: 2,
      stdout: """
        stdin:5: Ann 1: right so far, but not checked from here: the solutions change after a remark, which may start new work
            5 | x = 6/2
        stdin:7: Ann 2: right: x = 3
        2 problems: 1 right, 0 wrong, 1 not checked

        """,
    }
  })
}

test "checking goes on past a remark, under the student's name" with scenarios {
  with_tool(() => {
    input = """
      Ann:
      1) Solve for x:
      x^2 - 5x = 0
      Add 5x:
      x^2 = 5x
      x = 5
      Bob:
      1) 3x = 9
      Divide by 3:
      x = 3

      """
    expect run_command("", input: input) == CommandResult {
      exit_code: 1,
      stdout: """
        stdin:6: Ann 1: wrong: this step loses a solution
            5 | x^2 = 5x
            6 | x = 5
          Likely slip: divided by x, which can be zero
          Replaying it gives: x = 5
          Try x = 0: line 5 is true (0 = 0), but line 6 is false (0 = 5)
          Solutions before: x = 0 or x = 5
          Solutions after: x = 5
        stdin:8: Bob 1: right: x = 3
        2 problems: 1 right, 1 wrong, 0 not checked

        """,
    }
  })
}
