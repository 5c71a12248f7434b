// These tests run the real main on a simulated machine, for its files, counts and exit codes. A
// test of one subject's reports stands with that subject, and imports the two helpers below.
import server/scenarios { CommandResult, run_command, start_command }

pub fn with_tool(scene: fn()) {
  files = [("ann", "1) 2x = 4\nx = 2\n"), ("ben", "x < 1\nx < 7\n")]
  scenarios.run(main, autostart: false, files: files.map(x => (x.0, x.1.bytes)), scene)
}

pub fn printed(input: Str) -> Text { run_command("", input: input).stdout }

test "right work, or none at all, exits with 0" with scenarios {
  with_tool(() => {
    stdout = "ann:1: 1: right: x = 2\n1 problem: 1 right, 0 wrong, 0 not checked\n"
    expect run_command("ann") == CommandResult { stdout }
    expect run_command("")
      == CommandResult { stdout: "0 problems: 0 right, 0 wrong, 0 not checked\n" }
  })
}

test "a wrong step is reported with its slip and the values that expose it" with scenarios {
  with_tool(() => {
    expect run_command("", input: "Ann:\n4t + 6 = 14\n2t + 3 = 7\n2t = 10\nt = 5\n")
      == CommandResult {
        exit_code: 1,
        stdout: """
          stdin:4: Ann: wrong: this step loses a solution and gains a false solution
              3 | 2t + 3 = 7
              4 | 2t = 10
            Likely slip: moved 3 to the other side without changing its sign
            Replaying it gives: 2t = 7 + 3
            Try t = 2: line 3 is true (7 = 7), but line 4 is false (4 = 10)
            Try t = 5: line 4 is true (10 = 10), but line 3 is false (13 = 7)
            Solutions before: t = 2
            Solutions after: t = 5
          1 problem: 0 right, 1 wrong, 0 not checked

          """,
      }

    expect printed("x^2 = 3x\nx^2/x = 3").contains("line 2 is false (0/0 = 3)")
    expect printed("x^3 = 2\nx^6 = 4")
      .contains("Try x ≈ -1.259921: line 2 is true, but line 1 is false\n")
  })
}

test "what can't be checked is said, and the rest is still marked" with scenarios {
  with_tool(() => {
    input = "2x = 4\nx = 2\nx = y\n\nsqrt(x) = 2\nx = 4\n\nx = 1\n\nx = \u{1b}\n\n3x = 3\nx = 1"
    expect run_command("", input: input) == CommandResult {
      exit_code: 2,
      stdout: """
        stdin:3: right so far, but not checked from here: there are two unknowns, x and y
            3 | x = y
        stdin:5: not checked: the unknown is under a square root
            5 | sqrt(x) = 2
        stdin:8: not checked: it has only one line
            8 | x = 1
        stdin:10: not checked: `\u{fffd}` isn't a known symbol
            10 | x = \u{fffd}
        stdin:12: right: x = 1
        5 problems: 1 right, 0 wrong, 4 not checked

        """,
    }

    expect printed("x = 1\nx = 2\n???").starts_with("stdin:2: wrong:")
  })
}

// Two typed lines, the one that the report points at, and how the report starts.
table Work   | lines: Str           | at: Int | start: Str {
  right      | "2x = 4\nx = 2"      | 1       | "right"
  wrong      | "2x = 4\nx = 3"      | 2       | "wrong"
  banned     | "x/x = x + 1\nx = 0" | 2       | "wrong"
  unread     | "2x = 4\nx = 2?"     | 2       | "not checked"
  unread_top | "2x = \nx = 2"       | 1       | "not checked"
  radical    | "x = 4\nsqrt(x) = 2" | 2       | "not checked"
  ambiguous  | "4/1x = 2\nx = 2"    | 2       | "not checked"
}

type Pile = List<Work> where it.size <= 5

test "each problem in a pile is reported and counted, whatever comes before it" (pile: Pile)
    with scenarios {
  with_tool(() => {
    result = run_command("", input: pile.map(work => "1){work.lines}\n").join(""))
    reports = result.stdout.lines().filter(line => line.starts_with("stdin:"))
    expect reports.size == pile.size
    for index, work in pile {
      expect reports[index].starts_with("stdin:{2 * index + work.at}: 1: {work.start}: ")
    }

    [right, wrong, unchecked] = ["right", "wrong", "not checked"].map(
      start => pile.count(work => work.start == start)
    ) else panic("there are three")
    expect result.stdout.ends_with(": {right} right, {wrong} wrong, {unchecked} not checked\n")
    expect result.exit_code == if unchecked > 0 { 2 } else if wrong > 0 { 1 } else { 0 }
  })
}

test "a missing file doesn't stop the others" with scenarios {
  with_tool(() => {
    result = run_command("ann missing ben")
    expect result.exit_code == 2
    expect result.stderr == "wrongline: \"missing\": no such file or folder\n"
    expect result.stdout.ends_with("2 problems: 1 right, 1 wrong, 0 not checked\n")
  })
}

test "each report names its file, and one count covers all the files" with scenarios {
  files = [
    ("ann.txt", "Ann:\n1) 3(x - 2) = 9\n3x - 2 = 9\n2) 2x + 5 = 11\n2x = 6\nx = 3\n"),
    ("bob.txt", "Bob:\n1) (x + 3)^2 = 25\nx^2 + 9 = 25\n"),
  ]
  scenarios.run(main, autostart: false, files: files.map(x => (x.0, x.1.bytes)), () => {
    expect run_command("ann.txt gone.txt bob.txt") == CommandResult {
      exit_code: 2,
      stderr: "wrongline: \"gone.txt\": no such file or folder\n",
      stdout: """
        ann.txt:3: Ann 1: wrong: this step loses a solution and gains a false solution
            2 | 3(x - 2) = 9
            3 | 3x - 2 = 9
          Likely slip: multiplied only the first term in the brackets of 3(x - 2)
          Replaying it gives: 3x - 2 = 9
          Try x = 5: line 2 is true (9 = 9), but line 3 is false (13 = 9)
          Try x = 11/3: line 3 is true (9 = 9), but line 2 is false (5 = 9)
          Solutions before: x = 5
          Solutions after: x = 11/3
        ann.txt:4: Ann 2: right: x = 3
        bob.txt:3: Bob 1: wrong: this step loses a solution and gains a false solution
            2 | (x + 3)^2 = 25
            3 | x^2 + 9 = 25
          Likely slip: squared (x + 3)^2 term by term
          Replaying it gives: x^2 + 3^2 = 25
          Try x = 2: line 2 is true (25 = 25), but line 3 is false (13 = 25)
          Try x = 4: line 3 is true (25 = 25), but line 2 is false (49 = 25)
          Solutions before: x = -8 or x = 2
          Solutions after: x = -4 or x = 4
        3 problems: 1 right, 2 wrong, 0 not checked

        """,
    }
  })
}

test "output that's lost is an error" with scenarios {
  with_tool(() => {
    process = start_command("ann")
    process.close_output()
    expect process.wait_for_exit(1m) == 3
  })
}
