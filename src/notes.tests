import ./marks { after_remark, gains, headline, keeps, only_mark }

// Each has the zeros 0 and 1, and the solutions -2 and 2.
const problem = "(x^2 - 4)/(x^2 - x) = 0"

table Note | text: Str {
  one      | "x != 0"
  mirrored | "1 ≠ x"
  both     | "x != 0, 1"
  with_and | "x != 1 and x - 0 != 0"
  unsolved | "x(x - 1) != 0"
  domain   | "x ∈ ℝ, x != 1"
}

type Notes = List<Note> where 1 <= it.size <= 3

// Work below the problem, both right and wrong, in each layout.
const works: List<Text> = [
  "x^2 = 4; x = ±2",
  "x^2 = -4",
  "x^2 = 4; x = 2",
  "x = 0, ±2",
  "x^3 = 4x; x = 0, ±2",
  "x ≈ ±2.0",
  "x ≈ 2.0",
  "x ≈ 1.0, ±2.0",
  "Multiply:; x^2 = 4",
  "Multiply:; x^2 = 9",
  "x^2 = 4?",
  "x^2 = 4; x != 0; x = ±2",
  "x != 3; x = ±2",
  "x = 2; x = -2",
  "x = 2; or x = -3",
  "Case 1: x = 2; Case 2: x = -2; x = ±2",
  "Case 1: x = 2; Case 2: x = -3",
  "Case 1: x != 0; x = 2; Case 2: x = -2",
  "Case 1: x > 0; x = 2; Case 2: x < 0; x = -2",
  "Case 1: x > 2; no solution; Case 2: x < 2; x = -2",
]

fn expect_as_if_comments(above: Str, notes: [Note], work: Str) {
  with_notes = "{above}; {notes.map(note => note.text).join("; ")}; {work}"
  with_comments = "{above}; {notes.map(note => "# {note.text}").join("; ")}; {work}"
  expect (with_notes, only_mark(with_notes)) == (with_notes, only_mark(with_comments))
}

test "work below a note gets just the report that it would below a comment" {
  note = each(Note.all)
  for work in works { expect_as_if_comments(problem, [note], work) }
}

test "work below several notes gets the report that it would below comments" (
  notes: Notes,
  which: u8,
) {
  expect_as_if_comments(problem, notes, works[which % works.size])
}

test "a remark above a note is above the next step too" {
  for work in works {
    expect_as_if_comments("{problem}; Restrictions:", [:one], work)
  }

  expect headline("1/x = 2; Note:; x != 0; 1 = 3x") == "4: not checked: {after_remark}"
}

test "a restriction is a step if it rules out no zero, or anything else, or says more" {
  line = each(
    "x != 3",
    "x != 0, 3",
    "x^2 != -1",
    "x < 0 or x > 0",
    "x != 0, infinitely many solutions",
    "Case 1: x != 0",
  )
  expect headline("1/x = 2; {line}; x = 1/2") == "2: {gains}"
}

test "a restriction on the last line is a step, and not a note" {
  expect headline("1/x = 2; x != 0") == "2: {gains}"
  expect headline("{problem}; x != 0; x != 1") == "3: {gains}"
  expect headline("(x^2 - x)/(x^2 - x) = 1; x != 0; x != 1") == "3: {keeps}"
}

test "a line isn't blamed if it's a note under another reading" {
  expect headline("1/2x = 3; x != 0; x = 1/6").starts_with("2: not checked: it's right only if")
}
