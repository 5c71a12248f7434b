fn outline(text: Str) -> List<Text> {
  problems(text).map(problem => {
    "[{problem.title}] " + problem.lines.map(line => "{line.number}: {line.text}").join(", ")
  })
}

test "blank lines separate problems, and comments don't" {
  expect outline("2x = 4  # halve\n# a note\r\nx = 2.\n \n\nx < 1\n")
    == ["[] 1: 2x = 4, 3: x = 2", "[] 6: x < 1"]
  expect outline(each("", "\n\n", "# nothing\n", "Ann:\n")).is_empty()
}

test "headings and labels name the problems" {
  expect outline("Ann:\n\n1) 2x = 4\nx = 2\n2b.\nx = 1\n\nx = 5\nBen Lee:\na) 1.5x = 3") == [
    "[Ann 1] 3: 2x = 4, 4: x = 2",
    "[Ann 2b] 6: x = 1",
    "[Ann] 8: x = 5",
    "[Ben Lee a] 10: 1.5x = 3",
  ]
}

test "words that open a step are dropped" {
  expect outline("2x = 4\n=> x = 2\nSo x = 2\nAnswer: x = 2\nAnswer:\nx = 2")
    == ["[] 1: 2x = 4, 2: x = 2, 3: x = 2, 4: x = 2, 6: x = 2"]
}

test "any text can be split" (text: Text) {
  expect problems(text).sum(problem => problem.lines.size) <= text.lines().size
}
