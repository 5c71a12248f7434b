import server/scenarios { CommandResult, run_command }
import ./main { printed, with_tool }

test "an answer that makes a denominator zero is reported with that denominator" with scenarios {
  with_tool(() => {
    expect printed("x^2/(x - 1) = 1/(x - 1)\nx^2 = 1\nx = ±1") == """
      stdin:3: wrong: the answer keeps a false solution
          1 | x^2/(x - 1) = 1/(x - 1)
          3 | x = ±1
        Try x = 1: it makes the denominator x - 1 on line 1 zero
        Solutions: x = -1
      1 problem: 0 right, 1 wrong, 0 not checked

      """
  })
}

test "an answer is checked though working shares its line" with scenarios {
  with_tool(() => {
    input = """
      1) x^2/(x - 1) = 1/(x - 1)
      x = 1 or x + 1 = 0
      2) x^2/(x - 1) = 1/(x - 1)
      x^2 = 1, x = ±1
      3) x^2/(x - 1) = 1/(x - 1)
      x - 1 = 0 or x = -1
      4) x^2/(x - 1) = 1/(x - 1)
      x = 1 or x + 1 = 0, x != 1

      """
    expect run_command("", input: input) == CommandResult {
      exit_code: 1,
      stdout: """
        stdin:2: 1: wrong: the answer keeps a false solution
            1 | x^2/(x - 1) = 1/(x - 1)
            2 | x = 1 or x + 1 = 0
          Try x = 1: it makes the denominator x - 1 on line 1 zero
          Solutions: x = -1
        stdin:4: 2: wrong: the answer keeps a false solution
            3 | x^2/(x - 1) = 1/(x - 1)
            4 | x^2 = 1, x = ±1
          Try x = 1: it makes the denominator x - 1 on line 3 zero
          Solutions: x = -1
        stdin:5: 3: right: x = -1
        stdin:7: 4: right: x = -1
        4 problems: 2 right, 2 wrong, 0 not checked

        """,
    }
  })
}
