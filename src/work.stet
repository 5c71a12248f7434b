// Reads the typed lines of one problem.
part of marking

type Parsed = understood(Statement, Wording) | rounded(ValueList) | refused(reason: Text)

// The lines of a problem, and what each was read as. `layout` has the notes and cases that were
// found.
type Work { typed: List<Line>, parsed: List<Parsed>, letter: Text, layout: Layout = Layout {} }
  claim @parsed.size == @typed.size and @typed.size > 0
  claim @layout.notes == 0 or @layout.notes < @typed.size - 1

// Whether it's the line at `at`, apart from any words that only name the domain there.
spec fn is_text_of(text: Str, typed: [Line], at: Int) -> Bool {
  any letter: Text? {
    text == statements.without_domain(typed[at].text, letter, at == 0)
  }
}

fn read(typed: [Line], reading: Reading?) -> Work {
  require not typed.is_empty()
  claim result.typed == typed

  // No line is skipped, and none is given up on unless it's refused.
  claim every at, each in result.parsed {
    match each {
      :understood(line, wording) => any statements.parse(text, _, used) returned found {
        is_text_of(text, typed, at) and used == reading and found == (line, wording)
      }
      :rounded(list) => any statements.parse_rounded(text, _, used) returned found {
        is_text_of(text, typed, at) and used == reading and found == list
      }
      :refused(_) => (any statements.parse(text, _, _) failed _ { is_text_of(text, typed, at) })
        or any statements.parse_rounded(text, _, _) failed _ { is_text_of(text, typed, at) }
    }
  }

  var parsed = List<Parsed>()
  var unknown: Text? = none
  for at, line in typed {
    text = statements.without_domain(line.text, unknown, is_first: at == 0)
    parsed.push(read_line(text, edit unknown, reading) catch e { :refused(e.reason) })
  }

  Work { typed, parsed, letter: unknown else "x" }
}

fn read_line(text: Str, edit unknown: Text?, reading: Reading?) -> Parsed {
  if tokens.has_rounding_sign(text) {
    return :rounded(statements.parse_rounded(text, edit unknown, reading))
  }

  (statement, wording) = statements.parse(text, edit unknown, reading)
  :understood(statement, wording)
}

// A leading `or` is taken off its line before that's read. If it turns out to open no case, it's
// part of the line after all, and this is why that can't be read.
fn Work.refusal_with_or(self, at: Size) -> Text {
  var unknown: Text? = @letter
  _ = statements.parse(@typed[at].with_or().text, edit unknown) catch e { return e.reason }
  panic("no statement starts with `or`")
}

fn Work.line(self, at: Size) -> read Statement {
  :understood(line, _) = @parsed[at] else panic("only lines that were read are used")
  line
}

fn Work.wording(self, at: Size) -> read Wording {
  :understood(_, wording) = @parsed[at] else panic("only lines that were read are used")
  wording
}

// It's none if the line can't be read or solved.
fn Work.answers(self, at: Size) -> RealSet? {
  if @parsed[at] is :understood(line, _) { steps.answers(line, @line(0)) } else { none }
}

fn Work.is_answer(self, at: Size) -> Bool {
  @parsed[at] is :understood(line, _) and kinds.is_answer(line)
}
