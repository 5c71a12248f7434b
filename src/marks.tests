// Marks work that a test types on one line, where a semicolon stands for the end of a line.
import ./homework { Problem }
import ./marking { Mark, Outcome }

fn only_problem(work: Str) -> Problem {
  [problem] = homework.problems(work.replace("; ", "\n")) else panic("it isn't one problem")
  problem
}

pub fn only_mark(work: Str) -> Mark { marking.mark(only_problem(work)) }

pub fn headline(work: Str) -> Text {
  found = only_mark(work)
  "{found.line_number}: {found.summary}"
}

// For a model, which says where a report points but not how it's worded.
pub fn expect_outcome(work: Str, outcome: Outcome, line_number: Int, title: Str = "") {
  problem = only_problem(work)
  found = marking.mark(problem)
  expect (work, problem.title, found.outcome, found.line_number)
    == (work, title, outcome, line_number)
}

pub const loses = "wrong: this step loses a solution"
pub const gains = "wrong: this step gains a false solution"
pub const keeps = "wrong: the answer keeps a false solution"
pub const so_far = "right so far, but not checked from here"
pub const after_remark = "the solutions change after a remark, which may start new work"

// Its only solution is -1, but clearing the denominator lets in 1.
pub const fraction = "x^2/(x - 1) = 1/(x - 1)"
