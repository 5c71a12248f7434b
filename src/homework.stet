// Splits a file of homework into problems.
import unicode

// `number` is the line's number in its file.
pub data Line { number: Int, text: Text }

pub data Problem { title: Text, lines: List<Line> } where not lines.is_empty()

// A step may open with one of these, which says nothing more.
const openers: List<Text> = ["<=>", "=>", "->", "⇔", "⇒", "→", "∴", "so ", "therefore ", "answer:"]

// A blank line, a heading ("Ann:") or a label ("3)" or "3.") starts a new problem.
pub fn problems(text: Str) -> List<Problem> {
  var found = List<Problem>(), heading = "", label = "", is_open = false
  for index, typed in text.lines() {
    if unicode.trim(typed).is_empty() { is_open = false }
    var rest = without_opener(unicode.trim(typed.cut('#').0))
    if rest.strip_suffix(":") is some(name) {
      (heading, label, is_open) = (copy name, "", false)
      continue
    }

    if label_of(rest) is some(name) {
      (label, is_open) = (copy name, false)
      rest = unicode.trim(rest[name.size + 1..])
    }

    if rest.is_empty() { continue }
    line = Line { number: index + 1, text: rest.trim_suffix(".") }
    if is_open {
      found[found.size - 1].lines.push(line)
    } else {
      found.push(Problem { title: "{heading} {label}".trim(), lines: [line] })
      (label, is_open) = ("", true)
    }
  }

  found
}

fn without_opener(line: Str) -> Str {
  opener = openers.first_where(each => line.lower_ascii().starts_with(each)) else return line
  unicode.trim(line[opener.size..])
}

// Finds the 12 in "12) x = 1" or "12. x = 1", and the b or 3b in "b) x = 1" or "3b. x = 1".
fn label_of(line: Str) -> Str? {
  word = line.words().first() else return none
  name = try (word.strip_suffix(")") else word.strip_suffix("."))
  after_digits = name[name.skip(0, digits)..]
  is_label = after_digits.is_empty() or (after_digits.size == 1 and after_digits[0].is_letter())
  if is_label and not name.is_empty() { name } else { none }
}

const digits = ascii_set("0123456789")
