// These tests run the real main on a simulated machine, for its files, counts and exit codes. A
// test of one subject's reports stands with that subject, and imports the two helpers below.
import server/scenarios { CommandResult, run_command, start_command }

pub fn with_tool(scene: fn()) {
  files = [("ann", "1) 2x = 4\nx = 2\n"), ("ben", "x < 1\nx < 7\n")]
  scenarios.run(main, autostart: false, files: files.map(x => (x.0, x.1.bytes)), scene)
}

pub fn printed(input: Str) -> Text { run_command("", input: input).stdout }

test "right work, or none at all, exits with 0" with scenarios {
  with_tool(() => {
    stdout = "ann:1: 1: right: x = 2\n1 problem: 1 right, 0 wrong, 0 not checked\n"
    expect run_command("ann") == CommandResult { stdout }
    expect run_command("")
      == CommandResult { stdout: "0 problems: 0 right, 0 wrong, 0 not checked\n" }
  })
}

test "a wrong step is reported with its slip and the values that expose it" with scenarios {
  with_tool(() => {
    expect run_command("", input: "Ann:\n4t + 6 = 14\n2t + 3 = 7\n2t = 10\nt = 5\n")
      == CommandResult {
        exit_code: 1,
        stdout: """
          stdin:4: Ann: wrong: this step loses a solution and gains a false solution
              3 | 2t + 3 = 7
              4 | 2t = 10
            Likely slip: moved 3 to the other side without changing its sign
            Replaying it gives: 2t = 7 + 3
            Try t = 2: line 3 is true (7 = 7), but line 4 is false (4 = 10)
            Try t = 5: line 4 is true (10 = 10), but line 3 is false (13 = 7)
            Solutions before: t = 2
            Solutions after: t = 5
          1 problem: 0 right, 1 wrong, 0 not checked

          """,
      }

    expect printed("x^2 = 3x\nx^2/x = 3").contains("line 2 is false (0/0 = 3)")
    expect printed("x^3 = 2\nx^6 = 4")
      .contains("Try x ≈ -1.259921: line 2 is true, but line 1 is false\n")
  })
}

test "an answer that makes a denominator zero is reported with that denominator" with scenarios {
  with_tool(() => {
    expect printed("x^2/(x - 1) = 1/(x - 1)\nx^2 = 1\nx = ±1") == """
      stdin:3: wrong: the answer keeps a false solution
          1 | x^2/(x - 1) = 1/(x - 1)
          3 | x = ±1
        Try x = 1: it makes the denominator x - 1 on line 1 zero
        Solutions: x = -1
      1 problem: 0 right, 1 wrong, 0 not checked

      """
  })
}

test "what can't be checked is said, and the rest is still marked" with scenarios {
  with_tool(() => {
    input = "2x = 4\nx = 2\nx = y\n\nsqrt(x) = 2\nx = 4\n\nx = 1\n\nx = \u{1b}\n\n3x = 3\nx = 1"
    expect run_command("", input: input) == CommandResult {
      exit_code: 2,
      stdout: """
        stdin:3: right so far, but not checked from here: there are two unknowns, x and y
            3 | x = y
        stdin:5: not checked: the unknown is under a square root
            5 | sqrt(x) = 2
        stdin:8: not checked: it has only one line
            8 | x = 1
        stdin:10: not checked: `\u{fffd}` isn't a known symbol
            10 | x = \u{fffd}
        stdin:12: right: x = 1
        5 problems: 1 right, 0 wrong, 4 not checked

        """,
    }

    expect printed("x = 1\nx = 2\n???").starts_with("stdin:2: wrong:")
  })
}

test "a step that's right under another reading of 1/2x isn't marked wrong" with scenarios {
  with_tool(() => {
    expect printed("1/2x + 1 = 3\nx = 4").starts_with("stdin:1: right: x = 4\n")
    expect printed("1/2x + 1 = 3\n1/2x = 4").starts_with("stdin:2: wrong:")
    expect printed("1/x + 1/2x = 3\n2 + 1 = 6x")
      .starts_with("stdin:2: not checked: it's right only if")
  })
}

test "a label with no space after it starts a problem" with scenarios {
  with_tool(() => {
    stdout = printed("1) x^2 = 4\nx = 2\n2)2x = 4\nx = 3")
    expect stdout.starts_with("stdin:2: 1: wrong:") and stdout.contains("\nstdin:4: 2: wrong:")
    expect stdout.ends_with("2 problems: 0 right, 2 wrong, 0 not checked\n")
  })
}

// Two typed lines, the one that the report points at, and how the report starts.
table Work   | lines: Str           | at: Int | start: Str {
  right      | "2x = 4\nx = 2"      | 1       | "right"
  wrong      | "2x = 4\nx = 3"      | 2       | "wrong"
  banned     | "x/x = x + 1\nx = 0" | 2       | "wrong"
  unread     | "2x = 4\nx = 2?"     | 2       | "not checked"
  unread_top | "2x = \nx = 2"       | 1       | "not checked"
  radical    | "x = 4\nsqrt(x) = 2" | 2       | "not checked"
  ambiguous  | "4/1x = 2\nx = 2"    | 2       | "not checked"
}

type Pile = List<Work> where it.size <= 5

test "each problem in a pile is reported and counted, whatever comes before it" (pile: Pile)
    with scenarios {
  with_tool(() => {
    result = run_command("", input: pile.map(work => "1){work.lines}\n").join(""))
    reports = result.stdout.lines().filter(line => line.starts_with("stdin:"))
    expect reports.size == pile.size
    for index, work in pile {
      expect reports[index].starts_with("stdin:{2 * index + work.at}: 1: {work.start}: ")
    }

    [right, wrong, unchecked] = ["right", "wrong", "not checked"].map(
      start => pile.count(work => work.start == start)
    ) else panic("there are three")
    expect result.stdout.ends_with(": {right} right, {wrong} wrong, {unchecked} not checked\n")
    expect result.exit_code == if unchecked > 0 { 2 } else if wrong > 0 { 1 } else { 0 }
  })
}

test "a missing file doesn't stop the others" with scenarios {
  with_tool(() => {
    result = run_command("ann missing ben")
    expect result.exit_code == 2
    expect result.stderr == "wrongline: \"missing\": no such file or folder\n"
    expect result.stdout.ends_with("2 problems: 1 right, 1 wrong, 0 not checked\n")
  })
}

test "output that's lost is an error" with scenarios {
  with_tool(() => {
    process = start_command("ann")
    process.close_output()
    expect process.wait_for_exit(1m) == 3
  })
}

// Ways to number a problem, whether or not the command knows them. N stands for the number.
table Label    | form: Str {
  bracket      | "N) "
  full_stop    | "N. "
  lettered     | "Nb) "
  round        | "(N) "
  square       | "[N] "
  closed       | "(N). "
  hash         | "#N "
  hash_stop    | "#N. "
  hash_colon   | "#Nb: "
  hash_bracket | "#N) "
  colon        | "N: "
  question     | "QN "
  word         | "Problem N "
}

// Each has the one solution x = 2, and starts in its own way.
const first_lines: List<Text> = [
  "x + 3 = 5",
  "3x = 6",
  "-x = -2",
  "- 3 + x = -1",
  "(x + 1)/3 = 1",
  "|x - 2| + 1 = 1",
  "abs(x - 2) + 1 = 1",
  "√4 + x = 4",
]

test "a right problem isn't marked wrong, however it's numbered" (label: Label, number: u8)
    with scenarios {
  prefix = label.form.replace("N", "{number}")
  with_tool(() => {
    stdout = printed(first_lines.map(line => "{prefix}{line}\nx = 2\n").join("\n"))
    expect stdout.contains("\n{first_lines.size} problems: ") and stdout.contains(" 0 wrong, ")
  })
}

test "a wrong first step doesn't pass, however its problem is numbered" (label: Label, number: u8)
    with scenarios {
  prefix = label.form.replace("N", "{number}")
  with_tool(() => {
    stdout = printed(first_lines.map(line => "{prefix}{line}\n2x = 10\nx = 5\n").join("\n"))
    expect stdout.contains("\n{first_lines.size} problems: 0 right, ")
  })
}

test "a step that changes the solutions across a remark isn't checked" with scenarios {
  with_tool(() => {
    input = """
      Ann:
      1) 2x + 3 = 7
      2x = 4
      Divide by 2:
      x = 6/2
      x = 3
      2) 3x = 9
      x = 3

      """
    expect run_command("", input: input) == CommandResult {
      exit_code: 2,
      stdout: """
        stdin:5: Ann 1: right so far, but not checked from here: the solutions change after a remark, which may start new work
            5 | x = 6/2
        stdin:7: Ann 2: right: x = 3
        2 problems: 1 right, 0 wrong, 1 not checked

        """,
    }
  })
}

test "checking goes on past a remark, under the student's name" with scenarios {
  with_tool(() => {
    input = """
      Ann:
      1) Solve for x:
      x^2 - 5x = 0
      Add 5x:
      x^2 = 5x
      x = 5
      Bob:
      1) 3x = 9
      Divide by 3:
      x = 3

      """
    expect run_command("", input: input) == CommandResult {
      exit_code: 1,
      stdout: """
        stdin:6: Ann 1: wrong: this step loses a solution
            5 | x^2 = 5x
            6 | x = 5
          Likely slip: divided by x, which can be zero
          Replaying it gives: x = 5
          Try x = 0: line 5 is true (0 = 0), but line 6 is false (0 = 5)
          Solutions before: x = 0 or x = 5
          Solutions after: x = 5
        stdin:8: Bob 1: right: x = 3
        2 problems: 1 right, 1 wrong, 0 not checked

        """,
    }
  })
}

test "#2 and (a) are labels" with scenarios {
  with_tool(() => {
    input = """
      #1 2x + 1 = 5
      2x = 6
      x = 3
      #2
      3x = 9
      # 3 goes into 9
      x = 3
      (a) 2x = 4
      x = 2
      (b) x^2 = 5x
      x = 5
      (c)
      x^2 - 2x = 0
      (x) (x - 2) = 0

      """
    expect run_command("", input: input) == CommandResult {
      exit_code: 1,
      stdout: """
        stdin:2: 1: wrong: this step loses a solution and gains a false solution
            1 | 2x + 1 = 5
            2 | 2x = 6
          Likely slip: moved 1 to the other side without changing its sign
          Replaying it gives: 2x = 5 + 1
          Try x = 2: line 1 is true (5 = 5), but line 2 is false (4 = 6)
          Try x = 3: line 2 is true (6 = 6), but line 1 is false (7 = 5)
          Solutions before: x = 2
          Solutions after: x = 3
        stdin:5: 2: right: x = 3
        stdin:8: a: right: x = 2
        stdin:11: b: wrong: this step loses a solution
            10 | x^2 = 5x
            11 | x = 5
          Likely slip: divided by x, which can be zero
          Replaying it gives: x = 5
          Try x = 0: line 10 is true (0 = 0), but line 11 is false (0 = 5)
          Solutions before: x = 0 or x = 5
          Solutions after: x = 5
        stdin:13: c: right: x = 0 or x = 2
        5 problems: 3 right, 2 wrong, 0 not checked

        """,
    }
  })
}

test "an answer is checked though working shares its line" with scenarios {
  with_tool(() => {
    input = """
      1) x^2/(x - 1) = 1/(x - 1)
      x = 1 or x + 1 = 0
      2) x^2/(x - 1) = 1/(x - 1)
      x^2 = 1, x = ±1
      3) x^2/(x - 1) = 1/(x - 1)
      x - 1 = 0 or x = -1
      4) x^2/(x - 1) = 1/(x - 1)
      x = 1 or x + 1 = 0, x != 1

      """
    expect run_command("", input: input) == CommandResult {
      exit_code: 1,
      stdout: """
        stdin:2: 1: wrong: the answer keeps a false solution
            1 | x^2/(x - 1) = 1/(x - 1)
            2 | x = 1 or x + 1 = 0
          Try x = 1: it makes the denominator x - 1 on line 1 zero
          Solutions: x = -1
        stdin:4: 2: wrong: the answer keeps a false solution
            3 | x^2/(x - 1) = 1/(x - 1)
            4 | x^2 = 1, x = ±1
          Try x = 1: it makes the denominator x - 1 on line 3 zero
          Solutions: x = -1
        stdin:5: 3: right: x = -1
        stdin:7: 4: right: x = -1
        4 problems: 2 right, 2 wrong, 0 not checked

        """,
    }
  })
}

test "a comma that could join two steps isn't passed" with scenarios {
  with_tool(() => {
    input = """
      1) x^2 - 4 = 0
      x^2 = 4, x = 2
      2) 2x + 1 = 5
      2x = 4, x = 2
      3) x^2 = 5x
      x = 0, x - 5 = 0

      """
    expect run_command("", input: input) == CommandResult {
      exit_code: 2,
      stdout: """
        stdin:2: 1: not checked: the comma could join two cases or two steps
            2 | x^2 = 4, x = 2
        stdin:3: 2: right: x = 2
        stdin:5: 3: right: x = 0 or x = 5
        3 problems: 2 right, 0 wrong, 1 not checked

        """,
    }
  })
}

test "missing brackets and a chain of != aren't blamed" with scenarios {
  with_tool(() => {
    input = """
      1) x^2 = 9/4
      x = ±√9/4
      2) x^2 = 9/16
      x = ±√9/4
      3) x^2 = 9
      x = ±9^1/2
      4) x^2 != 4
      x != 2 != -2

      """
    expect run_command("", input: input) == CommandResult {
      exit_code: 2,
      stdout: """
        stdin:2: 1: not checked: it's right only if a root covers the whole fraction, so that needs brackets
            2 | x = ±√9/4
        stdin:3: 2: right: x = -3/4 or x = 3/4
        stdin:6: 3: not checked: a power like ^1/2 could be read two ways
            6 | x = ±9^1/2
        stdin:8: 4: not checked: a chain of != could be read two ways
            8 | x != 2 != -2
        4 problems: 1 right, 0 wrong, 3 not checked

        """,
    }
  })
}

test "`infinitely many solutions` is wrong only if there are finitely many" with scenarios {
  with_tool(() => {
    input = """
      1) 2x > 4
      x > 2
      infinitely many solutions
      2) x + 1 = x + 1
      infinitely many solutions
      3) 2x = 4
      infinitely many solutions

      """
    expect run_command("", input: input) == CommandResult {
      exit_code: 2,
      stdout: """
        stdin:3: 1: right so far, but not checked from here: it doesn't say which numbers are the solutions
            3 | infinitely many solutions
        stdin:4: 2: right: all real numbers
        stdin:7: 3: wrong: this step gains a false solution
            6 | 2x = 4
            7 | infinitely many solutions
          No familiar slip gives this line
          Try x = 0: line 7 is true (all real numbers), but line 6 is false (0 = 4)
          Solutions before: x = 2
          Solutions after: all real numbers
        3 problems: 1 right, 1 wrong, 1 not checked

        """,
    }
  })
}

test "CR, LF and CRLF each end one line" with scenarios {
  with_tool(() => {
    input = "# Monday\r1) 2x = 4\r\nx = 2\r\rx^2 = 5x\rx = 5\r"
    expect run_command("", input: input) == CommandResult {
      exit_code: 1,
      stdout: """
        stdin:2: 1: right: x = 2
        stdin:6: wrong: this step loses a solution
            5 | x^2 = 5x
            6 | x = 5
          Likely slip: divided by x, which can be zero
          Replaying it gives: x = 5
          Try x = 0: line 5 is true (0 = 0), but line 6 is false (0 = 5)
          Solutions before: x = 0 or x = 5
          Solutions after: x = 5
        2 problems: 1 right, 1 wrong, 0 not checked

        """,
    }
  })
}

test "a mark after #1 doesn't make its line a comment" with scenarios {
  with_tool(() => {
    input = """
      #1. 2x + 3 = 7
      2x = 10
      x = 5
      #2: 3x = 9
      x = 3
      #3b)
      2x = 4
      #2nd try
      # 4. is next
      #2.5 was my guess
      x = 2

      """
    expect run_command("", input: input) == CommandResult {
      exit_code: 1,
      stdout: """
        stdin:2: 1: wrong: this step loses a solution and gains a false solution
            1 | 2x + 3 = 7
            2 | 2x = 10
          Likely slip: moved 3 to the other side without changing its sign
          Replaying it gives: 2x = 7 + 3
          Try x = 2: line 1 is true (7 = 7), but line 2 is false (4 = 10)
          Try x = 5: line 2 is true (10 = 10), but line 1 is false (13 = 7)
          Solutions before: x = 2
          Solutions after: x = 5
        stdin:4: 2: right: x = 3
        stdin:7: 3b: right: x = 2
        3 problems: 2 right, 1 wrong, 0 not checked

        """,
    }
  })
}

test "each report names its file, and one count covers all the files" with scenarios {
  files = [
    ("ann.txt", "Ann:\n1) 3(x - 2) = 9\n3x - 2 = 9\n2) 2x + 5 = 11\n2x = 6\nx = 3\n"),
    ("bob.txt", "Bob:\n1) (x + 3)^2 = 25\nx^2 + 9 = 25\n"),
  ]
  scenarios.run(main, autostart: false, files: files.map(x => (x.0, x.1.bytes)), () => {
    expect run_command("ann.txt gone.txt bob.txt") == CommandResult {
      exit_code: 2,
      stderr: "wrongline: \"gone.txt\": no such file or folder\n",
      stdout: """
        ann.txt:3: Ann 1: wrong: this step loses a solution and gains a false solution
            2 | 3(x - 2) = 9
            3 | 3x - 2 = 9
          Likely slip: multiplied only the first term in the brackets of 3(x - 2)
          Replaying it gives: 3x - 2 = 9
          Try x = 5: line 2 is true (9 = 9), but line 3 is false (13 = 9)
          Try x = 11/3: line 3 is true (9 = 9), but line 2 is false (5 = 9)
          Solutions before: x = 5
          Solutions after: x = 11/3
        ann.txt:4: Ann 2: right: x = 3
        bob.txt:3: Bob 1: wrong: this step loses a solution and gains a false solution
            2 | (x + 3)^2 = 25
            3 | x^2 + 9 = 25
          Likely slip: squared (x + 3)^2 term by term
          Replaying it gives: x^2 + 3^2 = 25
          Try x = 2: line 2 is true (25 = 25), but line 3 is false (13 = 25)
          Try x = 4: line 3 is true (25 = 25), but line 2 is false (49 = 25)
          Solutions before: x = -8 or x = 2
          Solutions after: x = -4 or x = 4
        3 problems: 1 right, 2 wrong, 0 not checked

        """,
    }
  })
}

test "intervals, sets and a word processor's symbols are read as answers" with scenarios {
  with_tool(() => {
    input = """
      1) t² − t − 6 ≥ 0
      (t − 3)(t + 2) ≥ 0
      t ∈ (−∞, −2] ∪ [3, ∞)
      2) |2x - 1| < 5
      -5 < 2x - 1 < 5
      x in (-2, 3]
      3) x^2 = x
      x in \{0, 1}

      """
    expect run_command("", input: input) == CommandResult {
      exit_code: 1,
      stdout: """
        stdin:1: 1: right: t <= -2 or t >= 3
        stdin:6: 2: wrong: this step gains a false solution
            5 | -5 < 2x - 1 < 5
            6 | x in (-2, 3]
          No familiar slip gives this line
          Try x = 3: line 6 is true (-2 < 3 <= 3), but line 5 is false (-5 < 5 < 5)
          Solutions before: -2 < x < 3
          Solutions after: -2 < x <= 3
        stdin:7: 3: right: x = 0 or x = 1
        3 problems: 2 right, 1 wrong, 0 not checked

        """,
    }
  })
}

test "a line that could mean two things, or is beyond the command, is given its reason"
    with scenarios {
  with_tool(() => {
    input = """
      1) 1/2x = 4
      1 = 8x
      2) 2x + y = 4
      2x = 4 - y
      3) sqrt(x) = 3
      x = 9
      4) 2x = 4
      5) 4x = 10
      x = 2 1/2

      """
    expect run_command("", input: input) == CommandResult {
      exit_code: 2,
      stdout: """
        stdin:2: 1: not checked: it's right only if a term like 1/2x means 1/(2x), so that needs brackets
            2 | 1 = 8x
        stdin:3: 2: not checked: there are two unknowns, x and y
            3 | 2x + y = 4
        stdin:5: 3: not checked: the unknown is under a square root
            5 | sqrt(x) = 3
        stdin:7: 4: not checked: it has only one line
            7 | 2x = 4
        stdin:9: 5: not checked: expected an operator before `1`
            9 | x = 2 1/2
        5 problems: 0 right, 0 wrong, 5 not checked

        """,
    }
  })
}
