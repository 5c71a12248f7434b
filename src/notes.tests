import server/scenarios { CommandResult, run_command }
import ./main { with_tool }
import ./marks { after_remark, gains, headline, keeps, only_mark }

// Each has the zeros 0 and 1, and the solutions -2 and 2.
const problem = "(x^2 - 4)/(x^2 - x) = 0"

table Note | text: Str {
  one      | "x != 0"
  mirrored | "1 ≠ x"
  both     | "x != 0, 1"
  with_and | "x != 1 and x - 0 != 0"
  unsolved | "x(x - 1) != 0"
  domain   | "x ∈ ℝ, x != 1"
}

type Notes = List<Note> where 1 <= it.size <= 3

// Work below the problem, both right and wrong, in each layout.
const works: List<Text> = [
  "x^2 = 4; x = ±2",
  "x^2 = -4",
  "x^2 = 4; x = 2",
  "x = 0, ±2",
  "x^3 = 4x; x = 0, ±2",
  "x ≈ ±2.0",
  "x ≈ 2.0",
  "x ≈ 1.0, ±2.0",
  "Multiply:; x^2 = 4",
  "Multiply:; x^2 = 9",
  "x^2 = 4?",
  "x^2 = 4; x != 0; x = ±2",
  "x != 3; x = ±2",
  "x = 2; x = -2",
  "x = 2; or x = -3",
  "Case 1: x = 2; Case 2: x = -2; x = ±2",
  "Case 1: x = 2; Case 2: x = -3",
  "Case 1: x != 0; x = 2; Case 2: x = -2",
  "Case 1: x > 0; x = 2; Case 2: x < 0; x = -2",
  "Case 1: x > 2; no solution; Case 2: x < 2; x = -2",
]

fn expect_as_if_comments(above: Str, notes: [Note], work: Str) {
  with_notes = "{above}; {notes.map(note => note.text).join("; ")}; {work}"
  with_comments = "{above}; {notes.map(note => "# {note.text}").join("; ")}; {work}"
  expect (with_notes, only_mark(with_notes)) == (with_notes, only_mark(with_comments))
}

test "work below a note gets just the report that it would below a comment" {
  note = each(Note.all)
  for work in works { expect_as_if_comments(problem, [note], work) }
}

test "work below several notes gets the report that it would below comments" (
  notes: Notes,
  which: u8,
) {
  expect_as_if_comments(problem, notes, works[which % works.size])
}

test "a remark above a note is above the next step too" {
  for work in works {
    expect_as_if_comments("{problem}; Restrictions:", [:one], work)
  }

  expect headline("1/x = 2; Note:; x != 0; 1 = 3x") == "4: not checked: {after_remark}"
}

test "a restriction is a step if it rules out no zero, or anything else, or says more" {
  line = each(
    "x != 3",
    "x != 0, 3",
    "x^2 != -1",
    "x < 0 or x > 0",
    "x != 0, infinitely many solutions",
    "Case 1: x != 0",
  )
  expect headline("1/x = 2; {line}; x = 1/2") == "2: {gains}"
}

test "a restriction on the last line is a step, and not a note" {
  expect headline("1/x = 2; x != 0") == "2: {gains}"
  expect headline("{problem}; x != 0; x != 1") == "3: {gains}"
  expect headline("(x^2 - x)/(x^2 - x) = 1; x != 0; x != 1") == "3: {keeps}"
}

test "a line isn't blamed if it's a note under another reading" {
  expect headline("1/2x = 3; x != 0; x = 1/6").starts_with("2: not checked: it's right only if")
}

test "restrictions that are stated first are notes, and not steps" with scenarios {
  with_tool(() => {
    input = """
      1) 1/x = 2
      x != 0
      1 = 2x
      x = 1/2
      2) 1/(x - 2) = 3/x
      x - 2 != 0
      x != 0, x != 2
      x = 3x - 6
      x = 3
      3) (x^2 - 1)/(x - 1) = x + 1
      x != 1

      """
    expect run_command("", input: input) == CommandResult {
      stdout: """
        stdin:1: 1: right: x = 1/2
        stdin:5: 2: right: x = 3
        stdin:10: 3: right: all real numbers except x = 1
        3 problems: 3 right, 0 wrong, 0 not checked

        """,
    }
  })
}

test "a note excuses no wrong step or answer, and any other restriction is a step" with scenarios {
  with_tool(() => {
    input = """
      1) x^2/(x - 1) = 1/(x - 1)
      x != 1
      x^2 = 1
      x = ±1
      2) 1/(x - 2) = 3/x
      x != 0, x != 2
      x = 3x - 2
      3) 1/x = 2
      x != 3
      1 = 2x

      """
    expect run_command("", input: input) == CommandResult {
      exit_code: 1,
      stdout: """
        stdin:4: 1: wrong: the answer keeps a false solution
            1 | x^2/(x - 1) = 1/(x - 1)
            4 | x = ±1
          Try x = 1: it makes the denominator x - 1 on line 1 zero
          Solutions: x = -1
        stdin:7: 2: wrong: this step loses a solution and gains a false solution
            5 | 1/(x - 2) = 3/x
            7 | x = 3x - 2
          No familiar slip gives this line
          Try x = 3: line 5 is true (1 = 1), but line 7 is false (3 = 7)
          Try x = 1: line 7 is true (1 = 1), but line 5 is false (-1 = 3)
          Solutions before: x = 3
          Solutions after: x = 1
        stdin:9: 3: wrong: this step gains a false solution
             8 | 1/x = 2
             9 | x != 3
          No familiar slip gives this line
          Try x = 1: line 9 is true (1 != 3), but line 8 is false (1 = 2)
          Solutions before: x = 1/2
          Solutions after: all real numbers except x = 0, x = 3
        3 problems: 0 right, 3 wrong, 0 not checked

        """,
    }
  })
}

test "notes don't count as steps that are right so far" with scenarios {
  with_tool(() => {
    input = """
      1) 1/x = 2
      Restrictions:
      x != 0
      1 = 3x
      2) 4/x = x
      x != 0
      Case 1: x = 2
      Case 2: x = -2
      3) 1/x = 2
      x != 0
      1 = 2x +
      4) 1/x = 2
      x != 0
      1 = 2x
      x = 1/

      """
    expect run_command("", input: input) == CommandResult {
      exit_code: 2,
      stdout: """
        stdin:4: 1: not checked: the solutions change after a remark, which may start new work
            4 | 1 = 3x
        stdin:5: 2: right: x = -2 or x = 2
        stdin:11: 3: not checked: a number or the unknown is missing
            11 | 1 = 2x +
        stdin:15: 4: right so far, but not checked from here: a number or the unknown is missing
            15 | x = 1/
        4 problems: 1 right, 0 wrong, 3 not checked

        """,
    }
  })
}
