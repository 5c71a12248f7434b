// Splits a file of homework into problems.
import unicode

// `number` is the line's number in its file.
pub data Line { number: Int, text: Text }

pub data Problem { title: Text, lines: List<Line> } where not lines.is_empty()

// A step may open with one of these, which says nothing more.
const openers: List<Text> = ["<=>", "=>", "->", "⇔", "⇒", "→", "∴", "so ", "therefore ", "answer:"]

// A blank line, a heading ("Ann:") or a label ("3)" or "3.") starts a new problem.
pub fn problems(text: Str) -> List<Problem> {
  var found = List<Problem>(), heading = "", label = "", is_open = false
  for index, typed in text.lines() {
    if unicode.trim(typed).is_empty() { is_open = false }
    var rest = unicode.trim(typed.cut('#').0)
    if heading_of(rest) is some(name) {
      (heading, label, is_open) = (copy name, "", false)
      continue
    }

    if label_of(rest) is some(name) {
      (label, is_open) = (copy name, false)
      rest = unicode.trim(rest[name.size + 1..])
    }

    rest = without_opener(rest)
    if rest.is_empty() { continue }
    line = Line { number: index + 1, text: rest.trim_suffix(".") }
    if is_open {
      found[found.size - 1].lines.push(line)
    } else {
      found.push(Problem { title: "{heading} {label}".trim(), lines: [line] })
      (label, is_open) = ("", true)
    }
  }

  found
}

fn without_opener(line: Str) -> Str {
  opener = openers.first_where(each => line.lower_ascii().starts_with(each)) else return line
  unicode.trim(line[opener.size..])
}

// "Solve 2x = 6:" isn't a heading, or the step from it would be skipped without a word.
fn heading_of(line: Str) -> Str? {
  name = try without_opener(line).strip_suffix(":")
  has_comparison = name.chars.any(char => char is '=' | '<' | '>' | '≠' | '≤' | '≥' | '≈' | '∈')
  if has_comparison { none } else { name }
}

// Finds the 12 in "12) x = 1" or "12. x = 1", and the b or 3b in "b)x = 1" or "3b. x = 1". A full
// stop needs a space after it, since 2.5x starts with a number.
fn label_of(line: Str) -> Str? {
  var size = line.skip(0, digits)
  if line.get(size) is some(byte) and byte.is_letter() { size += 1 }
  rest = line[size..]
  is_closed = rest.starts_with(")") or (rest.strip_prefix(".") is some(after) and is_apart(after))
  if size > 0 and is_closed { line[..size] } else { none }
}

// Whether it's empty or starts with a space, which may be a word processor's.
fn is_apart(rest: Str) -> Bool {
  rest.decode_char(0) is not some((first, _)) or first.is_space()
}

const digits = ascii_set("0123456789")
