// Compares the marks for work in cases with a slow model, which shares nothing with the code.
import ./marking { Outcome }
import ./marks { expect_outcome, only_mark }

// Each line's values are worked out by hand. They're in halves, and an odd one stands for all the
// numbers between its neighbors, or beyond them.
table Content | text: Str               | values: List<Int> | is_answer: Bool {
  cubic       | "x^3 = x"               | [-2, 0, 2]        | false
  square      | "x^2 = 1"               | [-2, 2]           | false
  product     | "x(x - 1) = 0"          | [0, 2]            | false
  factor      | "x + 1 = 0"             | [-2]              | false
  all_three   | "x = -1, 0, 1"          | [-2, 0, 2]        | true
  both_ones   | "x = ±1"                | [-2, 2]           | true
  low_two     | "x = -1 or x = 0"       | [-2, 0]           | true
  minus_one   | "x = -1"                | [-2]              | true
  zero        | "x = 0"                 | [0]               | true
  one         | "x = 1"                 | [2]               | true
  nothing     | "no solution"           | []                | true
  negative    | "x < 0"                 | [-3, -2, -1]      | true
  at_most     | "x <= 0"                | [-3, -2, -1, 0]   | true
  at_least    | "2x >= 0"               | [0, 1, 2, 3]      | false
  positive    | "x > 0"                 | [1, 2, 3]         | true
  fraction    | "(x^3 - x)/(x - 1) = 0" | [-2, 0]           | false
}

const everything: List<Int> = [-3, -2, -1, 0, 1, 2, 3]

type Lead = bare | case | either | answer
data Row { lead: Lead, content: Content }

// `rows` are the positions of its steps, and `allowed` the values that meet its condition.
data Branch { start: Int, rows: List<Int>, allowed: List<Int> }

data Sheet { rows: List<Row> }

fn common(a: [Int], b: [Int]) -> List<Int> { a.filter(x => b.has(x)) }

fn apart(a: [Int], b: [Int]) -> List<Int> { a.filter(x => not b.has(x)) }

fn union(parts: [List<Int>]) -> List<Int> { everything.filter(x => parts.any(part => part.has(x))) }

fn positions(start: Int, end: Int) -> List<Int> {
  List.filled_by(max(end - start, 0), n => start + n)
}

fn Sheet.zeros(self) -> List<Int> {
  if @rows[0].content is :fraction { [2] } else { [] }
}

fn Sheet.values(self, at: Int) -> List<Int> { apart(@rows[at].content.values, @zeros()) }

fn Sheet.ending(self, branch: Branch) -> List<Int> {
  common(@values(branch.rows[branch.rows.size - 1]), branch.allowed)
}

fn Sheet.keeps_false(self, at: Int) -> Bool {
  @rows[at].content.is_answer and not apart(@rows[at].content.values, @values(0)).is_empty()
}

// The outcome and its line's position, if all is right above `start`.
fn Sheet.model(self, start: Int) -> (Outcome, Int) {
  for at in start..@rows.size {
    numbered = positions(at, @rows.size).filter(n => @rows[n].lead is :case)
    if @rows[at].lead is :case { return @cases(numbered, @rows.size, :case) }
    if @rows[at].lead is :either { return (:unchecked, at) }
    if @values(at) == @values(0) { continue }
    if not apart(@values(at), @values(0)).is_empty() { return (:wrong, at) }

    end = numbered.first() else @rows.size
    ors = positions(at, end).filter(n => @rows[n].lead is :either)
    if not ors.is_empty() { return @cases([at] + ors, end, :either) }
    var starts: List<Int> = [at], missing = apart(@values(0), @values(at))
    for later in at + 1..end {
      if @values(later).is_empty() or not apart(@values(later), missing).is_empty() { continue }
      starts.push(later)
      missing = apart(missing, @values(later))
    }

    if @rows[at].content is :nothing or not missing.is_empty() { return (:wrong, at) }
    return @cases(starts, end, :bare)
  }

  if @keeps_false(@rows.size - 1) { (:wrong, @rows.size - 1) } else { (:right, 0) }
}

fn Sheet.cases(self, starts: [Int], limit: Int, lead: Lead) -> (Outcome, Int) {
  (first, last, solutions) = (starts[0], starts[starts.size - 1], @values(0))
  has_conditions = lead is :case and starts.size > 1 and [-3, -1, 1, 3].all(stretch => {
    starts.count(at => @rows[at].content.values.has(stretch)) == 1
  })

  var branches = List.filled_by(starts.size, n => Branch {
    start: starts[n],
    rows: positions(starts[n] + if has_conditions { 1 } else { 0 }, starts.get(n + 1) else limit),
    allowed: if has_conditions { @rows[starts[n]].content.values } else { everything },
  })

  if branches.any(branch => branch.rows.is_empty()) { return (:unchecked, first) }
  end = positions(last, limit).first_where(at => @closes(branches, at, has_conditions)) else limit
  branches[starts.size - 1].rows.retain(at => at < end)
  if branches[starts.size - 1].rows.is_empty() { return (:unchecked, first) }
  endings = branches.map(branch => branch.rows[branch.rows.size - 1])
  if lead is :bare and not endings.all(at => @rows[at].content.is_answer) {
    return (:unchecked, first)
  }

  joined = union(starts.map(at => @values(at)))
  at_once = everything.filter(x => starts.all(at => @values(at).has(x)))
  if not has_conditions and joined != solutions and at_once == solutions {
    return (:unchecked, first)
  }

  gaining =
    starts.first_where(at => not has_conditions and not apart(@values(at), solutions).is_empty())
  blamed = gaining else (if apart(solutions, joined).is_empty() { -1 } else { last })
  for branch in branches {
    if @fault(branch, branches, blamed, gaining is none, lead) is some(found) { return found }
  }

  if end < limit { return @model(end) }
  if limit < @rows.size { return (:unchecked, limit) }
  false_answer = endings.first_where(at => @keeps_false(at)) else return (:right, 0)
  final_steps = branches[starts.size - 1].rows.last_items(2)
  if final_steps.count(at => @rows[at].content.is_answer) == 2 { return (:unchecked, limit - 1) }
  (:wrong, false_answer)
}

fn Sheet.closes(self, branches: [Branch], at: Int, has_conditions: Bool) -> Bool {
  (earlier, own) = (branches[..branches.size - 1], branches[branches.size - 1])
  if @rows[at].lead is :either { return false }
  if @rows[at].lead is :answer
      and not @rows[branches[0].start..own.start].any(row => row.lead is :answer) {
    return true
  }

  if @joins_again(branches, at) { return true }
  lasts = earlier.map(branch => @values(branch.rows[branch.rows.size - 1]))
  only_cuts_down = has_conditions
    and @values(at) == common(@values(at - 1), own.allowed)
    and @values(at) != @values(0)
    and (at + 1 < @rows.size or apart(union(lasts), @values(0)).is_empty())
  at > own.rows[0]
    and @rows[at].content.is_answer
    and @values(at) != @values(at - 1)
    and not common(@values(at), union(lasts)).is_empty()
    and not only_cuts_down
}

// Whether it would be the first step to be blamed, but has just what the cases have together.
fn Sheet.joins_again(self, branches: [Branch], at: Int) -> Bool {
  above = branches.map(branch => Branch { ..branch, rows: branch.rows.filter(n => n < at) })
  own = above[above.size - 1]
  if own.rows.is_empty() { return false }
  together = union(above.map(branch => @ending(branch)))
  is_right_above = together == @values(0) and above.all(branch => {
    branch.rows.all(n => common(@values(n), branch.allowed) == @ending(branch))
  })

  is_right_above and common(@values(at), own.allowed) != @ending(own) and @values(at) == together
}

// The first line of one case that doesn't pass.
fn Sheet.fault(
  self,
  own: Branch,
  all: [Branch],
  blamed: Int,
  only_loses: Bool,
  lead: Lead,
) -> (Outcome, Int)? {
  stray = own.rows.first_where(at => @rows[at].lead is :either and lead is :case)
  if own.start == blamed {
    if only_loses and stray is some(at) { return (:unchecked, at) }
    given = union((all.map(branch => branch.start) + own.rows).map(n => @values(n)))
    is_made_up = only_loses and own.rows.has(blamed) and apart(@values(0), given).is_empty()
    return (if is_made_up { :unchecked } else { :wrong }, blamed)
  }

  elsewhere = union(all.filter(branch => branch != own).map(branch => @ending(branch)))
  for at in own.rows.filter(n => n > own.start) {
    if stray == at { return (:unchecked, at) }
    before = common(@values(if at == own.rows[0] { 0 } else { at - 1 }), own.allowed)
    after = common(@values(at), own.allowed)
    if before == after { continue }
    if not apart(after, before).is_empty() { return (:wrong, at) }
    if stray is some(below) { return (:unchecked, below) }
    later = union(own.rows.filter(n => n > at).map(n => @values(n)))
    is_excused = [elsewhere, later].any(kept => apart(apart(before, after), kept).is_empty())
    return (if is_excused { :unchecked } else { :wrong }, at)
  }

  none
}

fn typed(rows: [Row]) -> Text {
  var text = "", number = 0
  for row in rows {
    if row.lead is :case { number += 1 }
    text += match row.lead {
      :bare => ""
      :case => "Case {number}: "
      :either => "or "
      :answer => "Answer: "
    }

    text += "{row.content.text}\n"
  }

  text
}

// Right work in each layout.
table Sample   | rows: Str {
  numbered     | "cubic, case factor, minus_one, case product, all_three"
  own_answers  | "cubic, case zero, answer zero, case square, answer both_ones"
  with_ors     | "cubic, zero, either factor, minus_one, either one, answer all_three"
  unmarked     | "cubic, cubic, zero, factor, minus_one, one"
  banned       | "fraction, cubic, one, zero, minus_one, answer low_two"
  dropped      | "fraction, case product, zero, case factor, minus_one"
  conditions   | "cubic, case at_least, cubic, all_three, case negative, square, minus_one"
  overlapping  | "fraction, case at_least, product, zero, case at_most, cubic, answer low_two"
  rejoined     | "cubic, case factor, case product, product, cubic, all_three"
  ors_rejoined | "fraction, factor, either zero, cubic, low_two"
  split_twice  | "cubic, zero, both_ones, cubic, case product, case factor, cubic"
}

fn Sample.work(self) -> List<Row> {
  @rows.split_text(", ").map(row => {
    (lead, content) = if row.cut(' ') is (word, some(rest)) { (word, rest) } else { ("bare", row) }
    Row {
      lead: Lead.from_name(lead) else panic("it names a lead"),
      content: Content.from_name(content) else panic("it names a line"),
    }
  })
}

fn expect_as_model(rows: [Row]) {
  (outcome, at) = Sheet { rows }.model(1)
  expect_outcome(typed(rows), outcome, at + 1)
}

test "right work passes in each layout" {
  expect only_mark(typed(each(Sample.all).work())).outcome is :right
}

test "a last line that has just the solutions, and no false one, is never blamed below right work" {
  work = each(Sample.all).work()
  sheet = Sheet { rows: work }
  for content in Content.all.filter(each => each.values == sheet.values(0)) {
    text = typed(work + [Row { lead: :bare, content }])
    expect (text, only_mark(text).outcome is :wrong) == (text, false)
  }
}

test "work with any one line changed is marked as the model says" {
  work = each(Sample.all).work()
  for at in 1..work.size {
    for content in Content.all {
      expect_as_model(work[..at] + [Row { ..work[at], content }] + work[at + 1..])
    }

    for lead in Lead.all {
      expect_as_model(work[..at] + [Row { ..work[at], lead }] + work[at + 1..])
    }
  }
}

test "a case that's split again is marked as the model says, whatever its last line is" {
  start = [(Lead.bare, Content.cubic), (:case, :zero), (:case, :square), (:bare, :one)]
  work = start.map(((lead, content)) => Row { lead, content })
  expect_as_model(work + [Row { lead: each(Lead.all), content: each(Content.all) }])
}

type Edit = insert(Row) | add_line(Content) | change(Content) | lead(Lead) | repeat | remove
type Edits = List<(u8, Edit)> where it.size <= 6

test "work in cases is marked as the model says after each of several edits" (
  sample: Sample,
  edits: Edits,
) {
  var work = sample.work()
  for (place, change) in edits {
    at = 1 + place % (work.size - 1)
    match change {
      :insert(row) => work.insert(at + 1, row)
      :add_line(content) => work.insert(at + 1, Row { lead: :bare, content })
      :change(content) => work[at].content = content
      :lead(lead) => work[at].lead = lead
      :repeat => work.push(work[at])
      :remove => if work.size > 2 { work.remove(at) }
    }

    expect_as_model(work)
  }
}
