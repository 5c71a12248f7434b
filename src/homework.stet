// Splits a file of homework into problems.
import unicode
import ./tokens

// What may open a case. One that no step follows is kept as a line, so that it's reported.
pub type Marker =
  | case(number: Int)
  | empty_case(number: Int)
  | leading_or(line_number: Int, typed: Text)  // It's reported like this if it opens no case.

// `number` is the line's number in its file. A remark is a heading between two steps of a problem.
pub data Line {
  number: Int,
  text: Text,
  follows_remark: Bool = false,
  marker: Marker? = none,
  says_answer: Bool = false,  // "Answer:" comes before it.
}

pub fn Line.is_numbered_case(self) -> Bool { @marker is some(:case(_) | :empty_case(_)) }

pub data Problem { title: Text, lines: List<Line> } where not lines.is_empty()

pub fn Line.starts_with_or(self) -> Bool { @marker is some(:leading_or(_, _)) }

// The typed line that has this step's leading `or`, which may be a line above the step.
pub fn Line.with_or(self) -> Line {
  if @marker is some(:leading_or(number, text)) { Line { number, text } } else { self }
}

// A step may open with one of these, which isn't part of it.
const openers: List<Text> = ["<=>", "=>", "->", "⇔", "⇒", "→", "∴", "so ", "therefore ", "answer:"]

// A blank line or a label ("3)", "3.", "#3" or "(c)") starts a new problem.
type Divider = blank | label(Text)

// What one typed line holds. A heading ("Ann:") has a line to itself, and a comment has no part.
data Entry {
  divider: Divider? = none,
  heading: Text? = none,
  step: Text? = none,
  marker: Marker? = none,
  says_answer: Bool = false,
}

// The numbers of the lines that hold a step.
spec fn step_numbers(entries: [Entry]) -> [Int] {
  last = entries.last() else return []
  step_numbers(entries[..entries.size - 1]) + if last.step is none { [] } else { [entries.size] }
}

spec fn line_numbers(found: [Problem]) -> [Int] {
  last = found.last() else return []
  line_numbers(found[..found.size - 1]) + last.lines.map(line => line.number)
}

// Whether there's a divider after the line numbered `above`, and no later than `below`.
spec fn is_divided(entries: [Entry], above: Int, below: Int) -> Bool {
  any index, entry in entries { above <= index < below and entry.divider is not none }
}

spec fn has_heading(entries: [Entry], above: Int, below: Int) -> Bool {
  any index, entry in entries { above <= index < below and entry.heading is not none }
}

spec fn Problem.start(self) -> Int { @lines[0].number }

spec fn Problem.end(self) -> Int { @lines[@lines.size - 1].number }

spec fn Problem.is_quoted_from(self, entries: [Entry]) -> Bool {
  every line in @lines {
    1 <= line.number <= entries.size and entries[line.number - 1].step == line.text
  }
}

spec fn Problem.has_remarks_of(self, entries: [Entry]) -> Bool {
  every at in 1..@lines.size {
    @lines[at].follows_remark == has_heading(entries, @lines[at - 1].number, @lines[at].number)
  }
}

pub fn problems(text: Str) -> List<Problem> {
  with_line_feeds = text.replace("\r\n", "\n").replace("\r", "\n")
  var entries = List<Entry>()
  for index, typed in with_line_feeds.lines() { entries.push(entry_of(typed, index + 1)) }
  close_gaps_in_cases(edit entries)
  attach_markers(edit entries)
  grouped(entries)
}

// Where a problem's numbered cases have had their first "Answer:". If that's in the last of them,
// it closes them.
type Answered = no_cases | not_yet | in_this_case | in_earlier_case

// Blank lines don't split a problem above a case, or above an "Answer:" that may close the cases.
fn close_gaps_in_cases(edit entries: [Entry]) {
  var gap = List<Size>(), answered = Answered.no_cases
  for at in 0..entries.size {
    entry = entries[at]
    if entry.divider is some(:blank) { gap.push(at) }
    if entry.divider is some(:blank) or entry == Entry {} { continue }

    is_case = entry.marker is some(:case(_) | :empty_case(_))
    may_close = entry.says_answer and answered is :not_yet | :in_earlier_case
    if entry.divider is none and (is_case or may_close) {
      for blank in gap { entries[blank].divider = none }
    } else if entry.divider is not none or not gap.is_empty() {
      answered = :no_cases
    }

    gap.clear()
    if entry.marker is some(:case(1) | :empty_case(1)) { answered = :not_yet }
    if is_case and answered is :in_this_case { answered = :in_earlier_case }
    if entry.says_answer and answered is :not_yet { answered = :in_this_case }
  }
}

// A marker or an "Answer:" that has a line to itself belongs to the next step.
fn attach_markers(edit entries: [Entry]) {
  var waiting: Size? = none
  var is_answer_waiting = false
  for at in 0..entries.size {
    if entries[at].divider is not none or entries[at].marker is not none {
      (waiting, is_answer_waiting) = (none, false)
    }

    if entries[at].says_answer { is_answer_waiting = true }
    if entries[at].is_bare_marker() { waiting = at }
    if entries[at].step is none or waiting == at { continue }

    entries[at].says_answer = replace(edit is_answer_waiting, false)
    above = waiting.take() else continue
    marker = entries[above].marker.take()
    entries[at].marker = if marker is some(:empty_case(number)) { :case(number) } else { marker }
    entries[above].step = none
  }
}

fn Entry.is_bare_marker(self) -> Bool {
  @marker is some(:empty_case(_)) or (@marker is some(:leading_or(_, typed)) and @step == typed)
}

fn grouped(entries: [Entry]) -> List<Problem> {
  // Each step is in exactly one problem, in order and as it was typed.
  claim line_numbers(result) == step_numbers(entries)
  claim every problem in result { problem.is_quoted_from(entries) }
  claim every problem in result { problem.has_remarks_of(entries) }

  // Two problems are never joined, and one is never cut in two.
  claim every problem in result { not is_divided(entries, problem.start(), problem.end()) }
  claim every at in 1..result.size {
    is_divided(entries, result[at - 1].end(), result[at].start())
  }

  var found = List<Problem>(), heading = "", label = "", is_open = false

  // The latest heading since the last step. The next step shows whether it's a remark.
  var pending: Text? = none
  for index, entry in entries {
    invariant line_numbers(found) == step_numbers(entries[..index])
    invariant if found.last() is some(last) { last.end() <= index }
    invariant is_open == (found.last() is some(last) and not is_divided(entries, last.end(), index))
    invariant if found.last() is some(last) {
      (pending is not none) == has_heading(entries, last.end(), index)
    }

    if entry.divider is not none { is_open = false }
    if entry.divider is some(:label(name)) { label = copy name }
    if entry.heading is some(name) { (pending, label) = (copy name, "") }

    text = entry.step else continue
    above = pending.take()
    follows_remark = is_open and above is not none
    line = Line {
      number: index + 1,
      text,
      follows_remark,
      marker: entry.marker,
      says_answer: entry.says_answer,
    }

    if is_open {
      found[found.size - 1].lines.push(line)
    } else {
      if above is some(name) { heading = name }
      found.push(Problem { title: "{heading} {label}".trim(), lines: [line] })
      (label, is_open) = ("", true)
    }
  }

  found
}

fn entry_of(typed: Str, line_number: Int) -> Entry {
  whole = unicode.trim(typed)
  if whole.is_empty() { return Entry { divider: :blank } }
  line = without_comment(whole)
  if (hash_label(whole) else closed_label(line) else bracketed_label(line)) is some(label) {
    rest = content_of(without_comment(label.rest), line_number)
    return Entry { ..rest, divider: :label(label.name), heading: none }
  }

  content_of(line, line_number)
}

fn content_of(line: Str, line_number: Int) -> Entry {
  if numbered_case(without_opener(line)) is some((number, rest)) {
    step = step_of(rest)
    marker: Marker = if step is none { :empty_case(number) } else { :case(number) }
    return Entry { step: step else line, marker, says_answer: says_answer(rest) }
  }

  step = step_of(line)
  if step is some(typed) and after_or(typed) is some(rest) {
    marker = Marker.leading_or(line_number, typed)
    return Entry { step: step_of(rest) else typed, marker, says_answer: says_answer(rest) }
  }

  Entry { heading: heading_of(line), step, says_answer: says_answer(line) }
}

fn after_or(step: Str) -> Str? {
  if not step.lower_ascii().starts_with("or") { return none }
  rest = step["or".size..]
  if rest.get(0) is some(byte) and byte.is_letter() { none } else { unicode.trim(rest) }
}

fn says_answer(line: Str) -> Bool { line.lower_ascii().starts_with("answer:") }

// Splits "Case 2: x = 1" into its number and the rest.
fn numbered_case(line: Str) -> (Int, Str)? {
  if not line.lower_ascii().starts_with("case") { return none }
  (name, rest) = line["case".size..].cut(':')
  number = unicode.trim(name)
  if number.is_empty() or number.skip(0, digits) < number.size { return none }

  // A number that's too large for an Int is out of order, as this one is.
  (number.to_int() else Int.max_value(), unicode.trim(try rest))
}

fn without_comment(line: Str) -> Str { unicode.trim(line.cut('#').0) }

fn step_of(line: Str) -> Text? {
  rest = without_opener(line)
  if rest.is_empty() or heading_of(line) is not none { none } else { rest.trim_suffix(".") }
}

fn without_opener(line: Str) -> Str {
  opener = openers.first_where(each => line.lower_ascii().starts_with(each)) else return line
  unicode.trim(line[opener.size..])
}

// "Solve 2x = 6:" isn't a heading, or the step from it would be skipped without a word.
fn heading_of(line: Str) -> Str? {
  name = try without_opener(line).strip_suffix(":")
  if tokens.has_comparison_sign(name) { none } else { name }
}

// `rest` is what follows it on its line.
data Label { name: Str, rest: Str }

// Finds the 2 in "#2" or "#2:", and the 2b in "#2b. x = 1". Any other # opens a comment.
fn hash_label(line: Str) -> Label? {
  Label { name, rest } = leading_name(try line.strip_prefix("#"))
  after = if rest.get(0) is some('.' | ':' | ')') { rest[1..] } else { rest }
  if name.get(0) is some('0'..='9') and is_apart(after) {
    Label { name, rest: after }
  } else {
    none
  }
}

// Finds the 12 in "12) x = 1" or "12. x = 1", and the b or 3b in "b)x = 1" or "3b. x = 1". A full
// stop needs a space after it, since 2.5x starts with a number.
fn closed_label(line: Str) -> Label? {
  Label { name, rest } = leading_name(line)
  is_closed = rest.starts_with(")") or (rest.strip_prefix(".") is some(after) and is_apart(after))
  if name.is_empty() or not is_closed or is_name_with_initial(line) { return none }
  Label { name, rest: rest[1..] }
}

// If the J in "J. Smith:" were a label, Smith's work would get the name of the student above.
fn is_name_with_initial(line: Str) -> Bool {
  line.bytes is ['A'..='Z', '.', ..] and heading_of(line) is not none
}

// Finds the a in "(a)" or "(a) 2x = 4". The x in "(x) (x - 2) = 0" is a factor.
fn bracketed_label(line: Str) -> Label? {
  if line.bytes is not (['(', _, ')', ..] | ['[', _, ']', ..]) or not line[1].is_letter() {
    return none
  }

  (name, rest) = (line[1..2], unicode.trim(line[3..]))
  may_be_unknown = step_of(rest) is some(step) and not tokens.has_other_unknown(step, name)
  if may_be_unknown { none } else { Label { name, rest } }
}

// Splits off any digits, and then one letter if there is one.
fn leading_name(line: Str) -> Label {
  var size = line.skip(0, digits)
  if line.get(size) is some(byte) and byte.is_letter() { size += 1 }
  Label { name: line[..size], rest: line[size..] }
}

// Whether it's empty or starts with a space, which may be a word processor's.
fn is_apart(rest: Str) -> Bool {
  rest.decode_char(0) is not some((first, _)) or first.is_space()
}

const digits = ascii_set("0123456789")
