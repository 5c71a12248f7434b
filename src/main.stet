// wrongline [FILE...]
//
// Marks each problem in the files, or in standard input if there are none.
import cli
import io
import printf
import ./homework
import ./marking { Mark, Outcome }

// Finds the first step in each algebra problem that loses a solution or gains a false one.
// Type one equation or inequality on each line, and leave a blank line between problems.
data Options { files: List<cli.File> }

Options is cli.Cli { files as "FILE" }

// A report starts with FILE:LINE, as editors expect.
fn report(source: Str, title: Str, mark: Mark) -> Text {
  place = "{source}:{mark.line_number}: " + if title.is_empty() { "" } else { "{title}: " }
  lines = [place + mark.summary] + mark.details.map(detail => "  {detail}")

  // Students wrote much of this, so it mustn't control the terminal.
  lines.map(line => printf.replace_control_chars(line.replace("\t", " ")) + "\n").join("")
}

fn tally(outcomes: [Outcome]) -> Text {
  right = outcomes.count(each => each is :right).with_commas()
  wrong = outcomes.count(each => each is :wrong).with_commas()
  unchecked = outcomes.count(each => each is :unchecked).with_commas()
  "{outcomes.size.with_noun("problem", "problems")}: {right} right, {wrong} wrong, {unchecked} not checked\n"
}

// Returns the exit code.
fn mark_files(files: [cli.File?]) -> u8 {
  var outcomes = List<Outcome>(), is_file_missed = false
  for file in files {
    bytes = io.reader_or_stdin(file?.path()).read_all() catch e {
      io.print_error("wrongline: {e}")
      is_file_missed = true
      continue
    }

    source = if file is some(named) { "{named}" } else { "stdin" }
    for problem in homework.problems(bytes.utf8_lossy()) {
      mark = marking.mark(problem)
      io.write_stdout(report(source, problem.title, mark))
      outcomes.push(mark.outcome)
    }
  }

  io.write_stdout(tally(outcomes))
  if is_file_missed or outcomes.has(:unchecked) { 2 } else if outcomes.has(:wrong) { 1 } else { 0 }
}

fn main() -> u8 {
  options = cli.read<Options>("wrongline") catch e { return cli.report(e) }
  var files = options.files.map(file => some(file))
  if files.is_empty() { files.push(none) }
  mark_files(files) catch e { io.report(3, "wrongline: the output is incomplete: {e}") }
}
