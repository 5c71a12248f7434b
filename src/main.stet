// wrongline [FILE...]
//
// Marks each problem in the files, or in standard input if there are none.
import cli
import io
import printf
import ./homework { Problem }
import ./marking { Mark, Outcome }

// Finds the first step in each algebra problem that loses a solution or gains a false one.
// Type one equation or inequality on each line, and leave a blank line between problems.
data Options { files: List<cli.File> }

Options is cli.Cli { files as "FILE" }

// A report starts with FILE:LINE, as editors expect.
fn report(source: Str, title: Str, mark: Mark) -> Text {
  place = "{source}:{mark.line_number}: " + if title.is_empty() { "" } else { "{title}: " }
  lines = [place + mark.summary] + mark.details.map(detail => "  {detail}")

  // Students wrote much of this, so it mustn't control the terminal.
  lines.map(line => printf.replace_control_chars(line.replace("\t", " ")) + "\n").join("")
}

fn tally(outcomes: [Outcome]) -> Text {
  right = outcomes.count(each => each is :right).with_commas()
  wrong = outcomes.count(each => each is :wrong).with_commas()
  unchecked = outcomes.count(each => each is :unchecked).with_commas()
  "{outcomes.size.with_noun("problem", "problems")}: {right} right, {wrong} wrong, {unchecked} not checked\n"
}

fn exit_code(outcomes: [Outcome], is_file_missed: Bool) -> u8 {
  spec is_all_checked = not is_file_missed and every each in outcomes { each is not :unchecked }
  claim (result == 0) == (not is_file_missed and every each in outcomes { each is :right })
  claim (result == 1) == (is_all_checked and any each in outcomes { each is :wrong })
  claim (result == 2) == not is_all_checked

  if is_file_missed or outcomes.has(:unchecked) { 2 } else if outcomes.has(:wrong) { 1 } else { 0 }
}

// Marks each problem, and reports it before it starts on the next.
fn mark_pile(source: Str, problems: [Problem]) -> List<Outcome> {
  claim if succeeds {
    result.size == problems.size and io.write_stdout.calls.size == problems.size
  }

  claim if succeeds {
    every at, problem in problems {
      any marking.mark(asked) returned mark { asked == problem and mark.outcome == result[at] }
    }
  }

  var outcomes = List<Outcome>()
  for problem in problems {
    mark = marking.mark(problem)
    io.write_stdout(report(source, problem.title, mark))
    outcomes.push(mark.outcome)
  }

  outcomes
}

// Returns the exit code.
fn mark_files(files: [cli.File?]) -> u8 {
  var outcomes = List<Outcome>(), is_file_missed = false
  for file in files {
    bytes = io.reader_or_stdin(file?.path()).read_all() catch e {
      io.print_error("wrongline: {e}")
      is_file_missed = true
      continue
    }

    source = if file is some(named) { "{named}" } else { "stdin" }
    outcomes.append(mark_pile(source, homework.problems(bytes.utf8_lossy())))
  }

  io.write_stdout(tally(outcomes))
  exit_code(outcomes, is_file_missed)
}

fn main() -> u8 {
  options = cli.read<Options>("wrongline") catch e { return cli.report(e) }
  var files = options.files.map(file => some(file))
  if files.is_empty() { files.push(none) }
  mark_files(files) catch e { io.report(3, "wrongline: the output is incomplete: {e}") }
}
