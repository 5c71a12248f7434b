// Reads a whole line: comparisons, and the words and commas that join them.
import ./algebra { Statement }
import ./expressions
import ./kinds
import ./rounding
import ./tokens { Kind, Token, Unreadable }
import ./value_lists { Joint, ListedValue, ValueList }

part domain, rounded_lines

// Each of these departs from the usual reading in one way that a student may well mean.
pub table Reading | condition: Str {
  wide_slash      | "a term like 1/2x means 1/(2x), so that needs brackets"
  linked_signs    | "each ± takes the same sign, so the cases need writing out"
  both_signs      | "it has to hold for both signs of ±, so the cases need writing out"
  simultaneous    | "`and` means that both equations hold at once"
  worked_out_case | "a case like 4/2 = 2 is a value of the unknown, so it needs to say so"
  wide_root       | "a root covers the whole fraction, so that needs brackets"
}

// What a line's wording leaves open, though its Statement has to settle on one meaning.
pub data Wording {
  comma_lists: List<List<Statement>> = [],  // equations that commas join, which are read as cases

  // It says "infinitely many solutions", which is read as all real numbers, and at most rules some
  // out.
  is_count: Bool = false,

  // The sets on it that have an interval. "all real numbers" is one, but a count isn't.
  intervals: List<Statement> = [],
}

// `unknown` is the letter that the problem uses. The first letter that's read sets it.
pub fn parse(line: Str, edit unknown: Text?, reading: Reading? = none) -> (Statement, Wording) {
  words = words_of(line, edit unknown, reading)
  if words.any(word => word.kind is :about) { fail Unreadable { reason: rounded_form } }

  var wording = Wording {}
  found = statement(words, reading, edit wording) catch TooDeep(_) {
    fail Unreadable { reason: "it's nested too deeply" }
  }

  wording.is_count =
    words.any(word => word.kind is :infinitely_many) and kinds.is_words_or_restriction(found)
  (found, wording)
}

fn words_of(line: Str, edit unknown: Text?, reading: Reading?) -> List<Token> {
  var words = tokens.read(line, edit unknown)
  if bracketed_number(words) is some(label) {
    fail Unreadable { reason: "`{label}` could be a label or a number" }
  }

  for edit word in words {
    if reading is some(:wide_slash) and word.kind is :over { word.kind = :wide_over }
    if reading is some(:wide_root) and word.kind is :sqrt { word.kind = :wide_sqrt }
  }

  words
}

// The (2) in "(2) x + 3 = 7", which may number the problem or multiply the x.
fn bracketed_number(line: [Token]) -> Text? {
  [open, number, close, next, ..] = line else return none
  is_label = open.kind is :open
    and number.kind is :numeral(value)
    and value.is_whole()
    and close.kind is :close
    and next.gap > 0
    and next.kind is :numeral(_) | :unknown | :open | :bar | :sqrt | :abs | :minus | :plus_or_minus
  if is_label { "{open.text}{number.text}{close.text}" } else { none }
}

// Splits at the separators that are outside all brackets.
fn split(line: [Token], is_separator: fn(Kind) -> Bool) -> (List<[Token]>, List<Token>) {
  var parts = List<[Token]>(), separators = List<Token>(), depth = 0, start = 0
  for at, token in line {
    if token.kind is :open { depth += 1 }
    if token.kind is :close { depth -= 1 }
    if depth == 0 and is_separator(token.kind) {
      parts.push(line[start..at])
      separators.push(copy token)
      start = at + 1
    }
  }

  parts.push(line[start..])
  (parts, separators)
}

// The digits that come straight after a number and a comma, outside all brackets.
fn digits_after_commas(line: [Token]) -> List<Text> {
  (parts, commas) = split(line, kind => kind is :comma)
  var found = List<Text>()
  for at, comma in commas {
    next = parts[at + 1].first() else continue
    is_after_number = comma.text == "," and parts[at].last()?.kind is some(:numeral(_))
    if is_after_number and next.gap == 0 and next.text[0].is_digit() {
      found.push(next.text.cut('.').0)
    }
  }

  found
}

const comma_in_number = "a comma between digits could be part of a number, so it needs a space"

fn joins_clauses(kind: Kind) -> Bool { kind is :comma | :either | :both }

// A comma binds most loosely, then `or`, and then `and`.
fn statement(line: [Token], reading: Reading?, edit wording: Wording) -> Statement {
  max_depth expressions.max_nesting

  if not digits_after_commas(line).is_empty() { fail Unreadable { reason: comma_in_number } }
  (clauses, separators) = split(line, joins_clauses)
  var items = List<Statement>(), cases = List<Statement>(), conditions = List<Statement>()
  var lead = List<Token>()
  for at, words in clauses {
    // In "x = 2 or 3", the 3 borrows "x =" from the clause before it.
    borrows = is_value(words) or (reading is some(:worked_out_case) and is_worked_out_value(words))
    if not borrows { lead = lead_of(words) }
    whole = if borrows { with_lead(lead, words) } else { copy words }
    conditions.push(clause(whole, reading, edit wording))

    // "x != 1 or 2" rules out both values.
    separator = separators.get(at)?.kind
    is_neither = separator is some(:either)
      and lead.last()?.kind is some(:relation(:unequal))
      and is_value(clauses[at + 1])
    if separator is some(:both) or is_neither { continue }
    joined = replace(edit conditions, [])
    cases.push(if reading is some(:simultaneous) { algebra.all_of(joined) } else { listed(joined) })
    if separator is not some(:either) { items.push(algebra.any_of(replace(edit cases, []))) }
  }

  unrestricted = items.filter(item => not kinds.is_words_or_restriction(item))
  if unrestricted.size > 1 and not unrestricted.all(item => kinds.is_equation(item)) {
    fail Unreadable { reason: "a comma beside an inequality needs to be `and` or `or`" }
  }

  if unrestricted.size > 1 { wording.comma_lists.push(unrestricted) }
  listed(items)
}

fn is_value(words: [Token]) -> Bool {
  not words.any(token => {
    token.kind is :relation(_)
      | :about
      | :member
      | :comma
      | :nothing
      | :everything
      | :infinitely_many
  })
}

fn only_compares_numbers(words: [Token]) -> Bool {
  not has_unknown(words) and words.any(token => token.kind is :relation(_))
}

// It needs an `=`, since 4/2 = 2 may be a value that's worked out, but 2 < 3 can't be.
fn is_worked_out_value(words: [Token]) -> Bool {
  only_compares_numbers(words) and words.any(token => token.kind is :relation(:equal))
}

// The "x =" or "x !=" that a clause begins with, if any.
fn lead_of(words: [Token]) -> List<Token> {
  at = words.find_where(token => token.kind is :relation(_)) else return []
  if words[at].kind is :relation(:equal | :unequal) and words[0].kind is not :open {
    copy words[..at + 1]
  } else {
    []
  }
}

// Nothing is borrowed in "2 = x or 3", since the student can't have meant 2 = 3.
fn with_lead(lead: [Token], words: [Token]) -> List<Token> {
  whole = lead + words
  if has_unknown(whole) { whole } else { copy words }
}

// Joins by `and` or by commas. A student who writes "x = 2 and x = 3" is listing solutions.
fn listed(parts: [Statement]) -> Statement {
  equations = parts.filter(part => kinds.is_equation(part))
  var conditions = parts.filter(part => not kinds.is_equation(part))
  if not equations.is_empty() { conditions.insert(0, algebra.any_of(equations)) }
  algebra.all_of(conditions)
}

// Reads a set, a chain, or a whole statement in brackets.
fn clause(words: [Token], reading: Reading?, edit wording: Wording) -> Statement {
  if set_notation(words, reading) is some(set) {
    is_count = words.any(word => word.kind is :infinitely_many)
    if not is_count and not kinds.is_equation(set) and set != :any([]) {
      wording.intervals.push(set)
    }

    return set
  }

  if not compares_only_in_brackets(words) { return comparisons(words, reading) }
  inside = unbracketed(words) else fail Unreadable { reason: "its brackets don't match" }
  statement(inside, reading, edit wording)
}

fn compares_only_in_brackets(words: [Token]) -> Bool {
  relations = split(words, kind => kind is :relation(_)).1
  relations.is_empty() and words.any(token => token.kind is :relation(_))
}

fn unbracketed(words: [Token]) -> [Token]? {
  is_bracketed = words is [first, .., last] and first.kind is :open and last.kind is :close
  if is_bracketed { words[1..words.size - 1] } else { none }
}

// Reads a chain such as 1 < x <= 3.
fn comparisons(words: [Token], reading: Reading?) -> Statement {
  (sides, relations) = split(words, kind => kind is :relation(_))
  if words.find_where(token => token.kind is :plus_or_minus) is some(at) {
    return each_sign(words, at, reading)
  }

  values = sides.map(side => expressions.parse(side))
  if relations.is_empty() {
    fail Unreadable { reason: "it isn't an equation or an inequality" }
  }

  if has_cases_side_by_side(sides) {
    fail Unreadable { reason: "a space may separate two cases, so it needs `or`, or closing up" }
  }

  var links = List<Statement>()
  for at, token in relations {
    :relation(relation) = token.kind else panic("it was split at relations")
    if relation is :unequal and relations.get(at + 1)?.kind == token.kind {
      fail Unreadable { reason: "a chain of != could be read two ways" }
    }

    links.push(algebra.compare(values[at], relation, values[at + 1]))
  }

  algebra.all_of(links)
}

// One or two spaces may be a typist's habit, but more than that sets things apart.
const wide_gap = 3

// Whether a space may be all that separates two cases, as in "x = 2 x = 3" or "x = 2    -3".
// Each side has to be one that can be read.
fn has_cases_side_by_side(sides: [[Token]]) -> Bool {
  for index, side in sides {
    for at in 1..side.size {
      // A sign that joins two terms has as much space after it as before.
      is_sign = side[at].kind is :plus | :minus
      gap_after = if is_sign { side[at + 1].gap } else { 0 }
      if side[at].gap <= gap_after { continue }

      (before, after) = (side[..at], side[at..])
      is_wide = side[at].gap >= wide_gap and gap_after == 0
      makes_two_comparisons = 0 < index < sides.size - 1
        and (has_unknown(sides[index - 1]) or has_unknown(before))
        and (has_unknown(after) or has_unknown(sides[index + 1]))
      if (is_wide or makes_two_comparisons) and is_side(after) and is_side(before) { return true }
    }
  }

  false
}

fn has_unknown(words: [Token]) -> Bool { words.any(token => token.kind is :unknown) }

fn is_side(words: [Token]) -> Bool {
  _ = expressions.parse(words) catch _ { return false }
  true
}

// Reads the clause once for each sign of the ± at this position.
fn each_sign(words: [Token], at: Size, reading: Reading?) -> Statement {
  max_depth expressions.max_nesting

  are_linked = reading is some(:linked_signs | :both_signs)
  cases = [Kind.plus, Kind.minus].map(kind => {
    var signed = copy words
    for index, word in words {
      if index == at or (are_linked and word.kind is :plus_or_minus) { signed[index].kind = kind }
    }

    comparisons(signed, reading)
  })

  has_direction = words.any(word => word.kind is :relation(relation) and relation.has_direction())
  needs_both = rules_out_both(words, at) or (reading is some(:both_signs) and has_direction)
  if needs_both { :all(cases) } else { :any(cases) }
}

// The ± at this position rules out two values in 0 < x != ±1, and offers two in 0 != x = ±1.
fn rules_out_both(words: [Token], at: Size) -> Bool {
  before = words[..at].last_where(token => token.kind is :relation(_))?.kind
  after = words[at..].first_where(token => token.kind is :relation(_))?.kind
  neighbors = [before, after].filter_map(kind => kind)
  if not neighbors.has(:relation(:unequal)) { return false }
  if neighbors.all(kind => kind is :relation(:unequal)) { return true }
  fail Unreadable {
    reason: "a ± between `!=` and another sign is unclear, so the chain needs splitting",
  }
}

// Reads "x in (1, 2] U {5, 6}", with or without the "x in", and "x = {1, 2}".
fn set_notation(words: [Token], reading: Reading?) -> Statement? {
  var rest = words
  if words is [first, second, third, ..] and first.kind is :unknown {
    is_set = third.text == "\{" or third.kind is :nothing
    if second.kind is :member or (second.kind is :relation(:equal) and is_set) { rest = words[2..] }
  }

  var members = List<Statement>()
  for piece in split(rest, kind => kind is :union).0 { members.push(try set_piece(piece, reading)) }
  algebra.any_of(members)
}

// Reads a value as if "x =" came before it.
fn equal_to(value: [Token], reading: Reading?) -> Statement {
  lead = [Token { kind: :unknown, text: "" }, Token { kind: :relation(:equal), text: "=" }]
  comparisons(lead + value, reading)
}

fn set_piece(words: [Token], reading: Reading?) -> Statement? {
  if words is [only] and only.kind is :nothing { return Statement.any([]) }
  if words is [only] and only.kind is :everything | :infinitely_many { return Statement.all([]) }
  if words.size < 3 or words.any(token => token.kind is :relation(_)) { return none }
  (open, close) = (words[0], words[words.size - 1])
  if open.kind is not :open or close.kind is not :close { return none }
  inside = words[1..words.size - 1]
  items = split(inside, kind => kind is :comma).0
  if open.text == "\{" and close.text == "}" {
    // {1,5} is surely a list, but {1,500} may be one number.
    if digits_after_commas(inside).any(digits => digits.size == 3) {
      fail Unreadable { reason: comma_in_number }
    }

    return algebra.any_of(items.map(item => equal_to(item, reading)))
  }

  [low, high] = items else return none
  if open.text == "\{" or close.text == "}" { return none }
  var limits = List<Statement>()
  if low.map(token => token.kind) != [:minus, :infinity] {
    limits.push(
      algebra.compare(
        expressions.parse(low),
        if open.text == "[" { :at_most } else { :less },
        :unknown,
      )
    )
  }

  if high.map(token => token.kind) is not ([:infinity] | [:plus, :infinity]) {
    limits.push(
      algebra.compare(
        :unknown,
        if close.text == "]" { :at_most } else { :less },
        expressions.parse(high),
      )
    )
  }

  algebra.all_of(limits)
}
