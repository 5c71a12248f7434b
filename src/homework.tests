import server/scenarios { CommandResult, run_command }
import ./main { printed, with_tool }

fn outline(text: Str) -> List<Text> {
  problems(text).map(problem => {
    "[{problem.title}] " + problem.lines.map(line => "{line.number}: {line.text}").join(", ")
  })
}

test "blank lines separate problems, and comments don't" {
  expect outline("2x = 4  # halve\n# a note\r\nx = 2.\n \n\nx < 1\n")
    == ["[] 1: 2x = 4, 3: x = 2", "[] 6: x < 1"]
  expect outline(each("", "\n\n", "# nothing\n", "Ann:\n")).is_empty()
}

test "headings and labels name the problems" {
  expect outline("Ann:\n\n1) 2x = 4\nx = 2\n2b.\nx = 1\n\nx = 5\nBen Lee:\na) 1.5x = 3") == [
    "[Ann 1] 3: 2x = 4, 4: x = 2",
    "[Ann 2b] 6: x = 1",
    "[Ann] 8: x = 5",
    "[Ben Lee a] 10: 1.5x = 3",
  ]
}

test "words that open a step are dropped" {
  expect outline("2x = 4\n=> x = 2\nSo x = 2\nAnswer: x = 2\nAnswer:\nx = 2")
    == ["[] 1: 2x = 4, 2: x = 2, 3: x = 2, 4: x = 2, 6: x = 2"]
}

test "a bracket ends a label even with no space after it, but a decimal point doesn't" {
  expect outline("1) x^2 = 4\nx = 2\n2)2x = 4\nx = 3")
    == ["[1] 1: x^2 = 4, 2: x = 2", "[2] 3: 2x = 4, 4: x = 3"]
  expect outline("1. 4.4x = 8\n2.2x = 4\n2.\u{a0}x = 1")
    == ["[1] 1: 4.4x = 8, 2: 2.2x = 4", "[2] 3: x = 1"]
}

test "a step isn't taken for a label or a heading" {
  expect outline("2x = 6\nx = 3\nAnswer: 4.") == ["[] 1: 2x = 6, 2: x = 3, 3: 4"]
  expect outline("3x = 1\nx ~ 0.4:") == ["[] 1: 3x = 1, 2: x ~ 0.4:"]
  expect outline("Solve 2x + 3 = 7:\n2x = 10") == ["[] 1: Solve 2x + 3 = 7:, 2: 2x = 10"]
}

test "a line that ends with a colon is a heading unless it has a comparison sign" {
  sign = each("=", "!=", "<", "<=", ">", ">=", "<>", "=/=", "≠", "≤", "≥", "≈", "~", "∈")
  expect heading_of("Solve x {sign} 2:") is none
  expect heading_of("Put in x + 1/2!:") == "Put in x + 1/2!"
}

// Several of these start much as a label does.
table Step     | text: Str {
  plain        | "x = 2"
  coefficient  | "2x = 4"
  decimal      | "2.5x = 5"
  bare_decimal | ".5 < x"
  bracket      | "(2)x = 4"
  interval     | "[1, 2)"
  words        | "no solution"
  unreadable   | "2 ? é"
  colon        | "x ≥ 1:"
}

table Dressing | before: Str | after: Str     | lines_below: List<Text> {
  bare         | ""          | ""             | []
  indented     | " \t"       | "\u{a0}"       | []
  arrow        | "=> "       | ""             | []
  sentence     | "So "       | "."            | []
  answer       | "Answer: "  | ""             | []
  comment      | ""          | " # 2) check:" | []
  note_below   | ""          | ""             | ["  # x = 9"]
  answer_below | ""          | ""             | ["Answer:"]
}

// What comes before a problem's first step: whole lines, and then the start of its own line.
table Opening            | lines: List<Text>       | prefix: Str | heading: Str | label: Str {
  blank                  | [""]                    | ""          | ""           | ""
  blanks                 | [" \t", "# next", ""]   | ""          | ""           | ""
  name                   | ["", "Ann:"]            | ""          | "Ann"        | ""
  heading_and_label      | ["Ben Lee: # late", ""] | "1) "       | "Ben Lee"    | "1"
  tight_number           | []                      | "2)"        | ""           | "2"
  tight_letter           | []                      | " b)"       | ""           | "b"
  full_stop              | []                      | "13a. "     | ""           | "13a"
  own_line               | ["4."]                  | ""          | ""           | "4"
  after_skipped          | ["5)", "6)", ""]        | ""          | ""           | "6"
  instruction            | ["8) Solve for x:"]     | ""          | ""           | "8"
  lettered_instruction   | ["c. Simplify:"]        | ""          | ""           | "c"
  name_with_initial      | ["J. Smith:"]           | "9) "       | "J. Smith"   | "9"
  skipped_before_heading | ["7)", "Cy:"]           | ""          | "Cy"         | ""
}

// What may come between two steps of one problem.
table Aside | lines: List<Text> {
  nothing   | []
  remark    | ["Divide by 2:"]
  remarks   | ["So then: # why?", "# a note", "  Case by case:"]
}

type Steps = List<(Aside, Step, Dressing)> where 1 <= it.size <= 4

test "problems that are typed out are split into the same problems" (
  pile: List<(Opening, Steps)>,
  is_crlf: Bool,
) {
  var typed = List<Text>(), expected = List<Problem>(), heading = ""
  for (opening, steps) in pile {
    typed.extend(opening.lines)
    if not opening.heading.is_empty() { heading = opening.heading }
    var lines = List<Line>()
    for at, (aside, step, dressing) in steps {
      if at > 0 { typed.extend(aside.lines) }
      prefix = if at == 0 { opening.prefix } else { "" }
      typed.push("{prefix}{dressing.before}{step.text}{dressing.after}")
      follows_remark = at > 0 and aside is not :nothing
      says_answer = dressing is :answer or (at > 0 and steps[at - 1].2 is :answer_below)
      lines.push(Line { number: typed.size, text: step.text, follows_remark, says_answer })
      typed.extend(dressing.lines_below)
    }

    expected.push(Problem { title: "{heading} {opening.label}".trim(), lines })
  }

  expect problems(typed.join(if is_crlf { "\r\n" } else { "\n" })) == expected
}

test "any text can be split" (text: Text) {
  lone_returns = text.count("\r") - text.count("\r\n")
  expect problems(text).sum(problem => problem.lines.size) <= text.lines().size + lone_returns
}

// Each way to label a problem. N stands for a number, and L for a letter.
table Style     | form: Str | title: Str {
  bracket       | "N)"      | "N"
  full_stop     | "NL."     | "NL"
  hash          | "#N"      | "N"
  lettered_hash | "#NL"     | "NL"
  hash_stop     | "#N."     | "N"
  hash_colon    | "#NL:"    | "NL"
  hash_bracket  | "#N)"     | "N"
  round         | "(L)"     | "L"
  square        | "[L]"     | "L"
}

// What comes between a label and its first step.
table Gap     | text: Str {
  space       | " "
  tab         | "\t"
  unbroken    | "\u{a0}"
  own_line    | "\n"
  comment     | " # hard\n"
  instruction | " Solve for x:\n"
}

table Letter | text: Str {
  first      | "a"
  capital    | "B"
  union      | "u"
}

// Each has the unknown x, whether or not it can be read.
table Start  | text: Str {
  plain      | "2x = 4"
  capital    | "X = 2"
  product    | "(x)(x - 2) = 0"
  named      | "abs(x) = 2"
  unreadable | "5% of x ≈ 2"
}

// None of these starts a problem, though each starts much as a label does.
table Lookalike  | text: Str                | is_step: Bool {
  spaced_hash    | "# 3 goes into 9"        | false
  ordinal        | "#2nd try"               | false
  hash_letter    | "#b is next"             | false
  hash_equation  | "#2x=4"                  | false
  spaced_number  | "# 2. x = 1"             | false
  hash_decimal   | "#2.5 was my guess"      | false
  tight_bracket  | "#2)x = 1"               | false
  two_marks      | "#2.) x = 1"             | false
  factor         | "(x) (x - 2) = 0"        | true
  capital_factor | "(X) (x - 2) = 0"        | true
  side           | "(x) = sqrt(4) or 3"     | true
  member         | "(x) in (0, 1) U [2, 3]" | true
  number         | "(2) x = 4"              | true
}

test "each label starts a problem with that title, and nothing that's like one does" (
  pile: List<(Style, u8, Letter, Gap, Start, Lookalike)>,
) {
  var typed = "Ann:\n", expected = List<(Text, List<Text>)>()
  for (style, number, letter, gap, start, next) in pile {
    label = style.form.replace("N", "{number}").replace("L", letter.text)
    title = style.title.replace("N", "{number}").replace("L", letter.text)
    typed += "{label}{gap.text}{start.text}\n{next.text}\n"
    expected.push(
      ("Ann {title}", if next.is_step { [start.text, next.text] } else { [start.text] })
    )
  }

  expect problems(typed).map(each => (copy each.title, each.lines.map(line => copy line.text)))
    == expected
}

test "a label with no space after it starts a problem" with scenarios {
  with_tool(() => {
    stdout = printed("1) x^2 = 4\nx = 2\n2)2x = 4\nx = 3")
    expect stdout.starts_with("stdin:2: 1: wrong:") and stdout.contains("\nstdin:4: 2: wrong:")
    expect stdout.ends_with("2 problems: 0 right, 2 wrong, 0 not checked\n")
  })
}

test "#2 and (a) are labels" with scenarios {
  with_tool(() => {
    input = """
      #1 2x + 1 = 5
      2x = 6
      x = 3
      #2
      3x = 9
      # 3 goes into 9
      x = 3
      (a) 2x = 4
      x = 2
      (b) x^2 = 5x
      x = 5
      (c)
      x^2 - 2x = 0
      (x) (x - 2) = 0

      """
    expect run_command("", input: input) == CommandResult {
      exit_code: 1,
      stdout: """
        stdin:2: 1: wrong: this step loses a solution and gains a false solution
            1 | 2x + 1 = 5
            2 | 2x = 6
          Likely slip: moved 1 to the other side without changing its sign
          Replaying it gives: 2x = 5 + 1
          Try x = 2: line 1 is true (5 = 5), but line 2 is false (4 = 6)
          Try x = 3: line 2 is true (6 = 6), but line 1 is false (7 = 5)
          Solutions before: x = 2
          Solutions after: x = 3
        stdin:5: 2: right: x = 3
        stdin:8: a: right: x = 2
        stdin:11: b: wrong: this step loses a solution
            10 | x^2 = 5x
            11 | x = 5
          Likely slip: divided by x, which can be zero
          Replaying it gives: x = 5
          Try x = 0: line 10 is true (0 = 0), but line 11 is false (0 = 5)
          Solutions before: x = 0 or x = 5
          Solutions after: x = 5
        stdin:13: c: right: x = 0 or x = 2
        5 problems: 3 right, 2 wrong, 0 not checked

        """,
    }
  })
}

test "a mark after #1 doesn't make its line a comment" with scenarios {
  with_tool(() => {
    input = """
      #1. 2x + 3 = 7
      2x = 10
      x = 5
      #2: 3x = 9
      x = 3
      #3b)
      2x = 4
      #2nd try
      # 4. is next
      #2.5 was my guess
      x = 2

      """
    expect run_command("", input: input) == CommandResult {
      exit_code: 1,
      stdout: """
        stdin:2: 1: wrong: this step loses a solution and gains a false solution
            1 | 2x + 3 = 7
            2 | 2x = 10
          Likely slip: moved 3 to the other side without changing its sign
          Replaying it gives: 2x = 7 + 3
          Try x = 2: line 1 is true (7 = 7), but line 2 is false (4 = 10)
          Try x = 5: line 2 is true (10 = 10), but line 1 is false (13 = 7)
          Solutions before: x = 2
          Solutions after: x = 5
        stdin:4: 2: right: x = 3
        stdin:7: 3b: right: x = 2
        3 problems: 2 right, 1 wrong, 0 not checked

        """,
    }
  })
}

// Ways to number a problem, whether or not the command knows them. N stands for the number.
table Numbering | form: Str {
  bracket       | "N) "
  full_stop     | "N. "
  lettered      | "Nb) "
  round         | "(N) "
  square        | "[N] "
  closed        | "(N). "
  hash          | "#N "
  hash_stop     | "#N. "
  hash_colon    | "#Nb: "
  hash_bracket  | "#N) "
  colon         | "N: "
  question      | "QN "
  word          | "Problem N "
}

// Each has the one solution x = 2, and starts in its own way.
const first_lines: List<Text> = [
  "x + 3 = 5",
  "3x = 6",
  "-x = -2",
  "- 3 + x = -1",
  "(x + 1)/3 = 1",
  "|x - 2| + 1 = 1",
  "abs(x - 2) + 1 = 1",
  "√4 + x = 4",
]

test "a right problem isn't marked wrong, however it's numbered" (label: Numbering, number: u8)
    with scenarios {
  prefix = label.form.replace("N", "{number}")
  with_tool(() => {
    stdout = printed(first_lines.map(line => "{prefix}{line}\nx = 2\n").join("\n"))
    expect stdout.contains("\n{first_lines.size} problems: ") and stdout.contains(" 0 wrong, ")
  })
}

test "a wrong first step doesn't pass, however its problem is numbered" (
  label: Numbering,
  number: u8,
) with scenarios {
  prefix = label.form.replace("N", "{number}")
  with_tool(() => {
    stdout = printed(first_lines.map(line => "{prefix}{line}\n2x = 10\nx = 5\n").join("\n"))
    expect stdout.contains("\n{first_lines.size} problems: 0 right, ")
  })
}

table LineEnd | text: Str {
  cr          | "\r"
  lf          | "\n"
  crlf        | "\r\n"
}

table Content | text: Str {
  empty       | ""
  comment     | "# a note"
  heading     | "Ann:"
  label       | "1)"
  step        | "x = 2"
}

test "a pile is split alike, whatever ends each line" (lines: List<(Content, LineEnd)>) {
  var typed = "\u{feff}"
  for (content, end) in lines {
    // With nothing between them, a CR and an LF would be one CRLF.
    if typed.ends_with("\r") and content is :empty and end is :lf { typed += " " }
    typed += content.text + end.text
  }

  expect problems(typed) == problems(lines.map(line => line.0.text).join("\n"))
}

test "CR, LF and CRLF each end one line" with scenarios {
  with_tool(() => {
    input = "# Monday\r1) 2x = 4\r\nx = 2\r\rx^2 = 5x\rx = 5\r"
    expect run_command("", input: input) == CommandResult {
      exit_code: 1,
      stdout: """
        stdin:2: 1: right: x = 2
        stdin:6: wrong: this step loses a solution
            5 | x^2 = 5x
            6 | x = 5
          Likely slip: divided by x, which can be zero
          Replaying it gives: x = 5
          Try x = 0: line 5 is true (0 = 0), but line 6 is false (0 = 5)
          Solutions before: x = 0 or x = 5
          Solutions after: x = 5
        2 problems: 1 right, 1 wrong, 0 not checked

        """,
    }
  })
}

// Each problem's lines, with what opens a case before its step.
fn markers(text: Str) -> List<Text> {
  problems(text).map(problem => {
    lines = problem.lines.map(line => {
      marker = match line.marker {
        some(:case(number)) => "<{number}> "
        some(:empty_case(number)) => "<{number}, empty> "
        some(:leading_or(number, typed)) => "<{number}: {typed}> "
        none => ""
      }

      "{line.number}: {if line.follows_remark { "<remark> " } else { "" }}{marker}{line.text}"
    })

    "[{problem.title}] " + lines.join(", ")
  })
}

test "a case starts on the line of its number or on the next" {
  number = each("Case 12:", "case 12 :", "CASE12:", "So case\u{a0}12:")
  expect markers("a\n{number} => b.") == ["[] 1: a, 2: <12> b"]
  expect markers("a\n{number} positive: # why?\nb") == ["[] 1: a, 3: <12> b"]
  expect markers("a\n{number}\nPositive:\nb") == ["[] 1: a, 4: <remark> <12> b"]
}

test "a case is never a name, and isn't lost for having no step" {
  expect markers("Ann:\nCase 1:\na\n2) Case 1:\nb") == ["[Ann] 3: <1> a", "[Ann 2] 5: <1> b"]
  expect markers("a\nCase 1:\nCase 2: b\nCase 3:\n\nc")
    == ["[] 1: a, 2: <1, empty> Case 1:, 3: <2> b, 4: <3, empty> Case 3:", "[] 6: c"]
}

test "blank lines above a case don't split its problem, but a label or a name below them does" {
  expect markers("a\n\nCase 1: b\n\n# a note\n\nCase 2:\nc") == ["[] 1: a, 3: <1> b, 8: <2> c"]
  expect markers("a\n\n2) Case 1: b") == ["[] 1: a", "[2] 3: <1> b"]
  expect markers("a\n\nBen:\nCase 1: b") == ["[] 1: a", "[Ben] 4: <1> b"]
}

test "a blank line above `Answer:` splits a problem unless numbered cases are open" {
  answer = each("\n\nAnswer: z", "\n\n# done\nANSWER:\nz")
  for (work, count) in [
    ("a\nCase 1: b\nCase 2: c", 1),
    ("a\nCase 1: b\nAnswer: b\nCase 2: c\nAnswer: c", 1),
    ("a\nCase 1: b\nCase 2: c\nAnswer: d\nCase 1: e", 1),
    ("a\nb", 2),
    ("a\nCase 1: b\nCase 2: c\nAnswer: d", 2),
    ("a\nCase 1: b\n\nc", 3),
    ("a\nCase 1: b\n2) c", 3),
  ] {
    expect (work, problems(work + answer).size) == (work, count)
  }
}

test "a leading `or` is taken off its step, and is remembered as it was typed" {
  expect markers("a\nOR so b\nor\n# a note\nc\norder\nor")
    == ["[] 1: a, 2: <2: OR so b> b, 5: <3: or> c, 6: order, 7: <7: or> or"]
  expect markers("a\n\nor b") == ["[] 1: a", "[] 3: <3: or b> b"]
}
