// Marks work that a test types on one line.
import ./homework
import ./marking { Mark }

// A semicolon stands for the end of a line.
pub fn only_mark(work: Str) -> Mark {
  [problem] = homework.problems(work.replace("; ", "\n")) else panic("it isn't one problem")
  marking.mark(problem)
}

pub fn headline(work: Str) -> Text {
  found = only_mark(work)
  "{found.line_number}: {found.summary}"
}

pub const loses = "wrong: this step loses a solution"
pub const gains = "wrong: this step gains a false solution"
pub const keeps = "wrong: the answer keeps a false solution"
pub const so_far = "right so far, but not checked from here"
pub const after_remark = "the solutions change after a remark, which may start new work"

// Its only solution is -1, but clearing the denominator lets in 1.
pub const fraction = "x^2/(x - 1) = 1/(x - 1)"
