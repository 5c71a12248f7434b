// Reads a line that has ≈ or ~, which has to list values, as x = 0 or x ≈ ±1.41 does.
part of statements

pub const rounded_form = "a rounded answer has to be a last line such as `x ≈ 1.41`"

// `unknown` is the letter that the problem uses. The first letter that's read sets it.
pub fn parse_rounded(line: Str, edit unknown: Text?, reading: Reading? = none) -> ValueList {
  words = words_of(line, edit unknown, reading)
  if not digits_after_commas(words).is_empty() { fail Unreadable { reason: comma_in_number } }
  var lead = List<Token>()
  found = value_list(words, reading, edit lead) catch _ { none }
  found else fail Unreadable { reason: rounded_form }
}

// `lead` is the "x =" or "x ≈" that a bare value borrows from the clause before it.
fn value_list(words: [Token], reading: Reading?, edit lead: List<Token>) -> ValueList? {
  max_depth expressions.max_nesting

  if not digits_after_commas(words).is_empty() { return none }
  both: Joint = if reading is some(:simultaneous) { :at_once } else { :either }
  for (separator, joint) in [(Kind.comma, Joint.comma), (:either, :either), (Kind.both, both)] {
    clauses = split(words, kind => kind == separator).0
    if clauses.size == 1 { continue }
    var parts = List<ValueList>()
    for each in clauses { parts.push(try value_list(each, reading, edit lead)) }
    return :joined(joint, parts)
  }

  if is_value(words) { return value_chain(lead + words, reading, edit lead) }
  is_bracketed = words is [first, .., last]
    and first.kind is :open
    and last.kind is :close
    and split(words, is_equals_sign).1.is_empty()
  if is_bracketed {
    return value_list(words[1..words.size - 1], reading, edit lead)
  }

  if set_notation(words, reading) is some(set) {
    lead.clear()
    return exact_values(set)
  }

  value_chain(words, reading, edit lead)
}

fn is_equals_sign(kind: Kind) -> Bool { kind is :about | :relation(:equal) }

fn is_unknown(side: [Token]) -> Bool { side is [only] and only.kind is :unknown }

fn value_chain(words: [Token], reading: Reading?, edit lead: List<Token>) -> ValueList? {
  (sides, signs) = split(words, is_equals_sign)
  if signs.is_empty() or sides.count(is_unknown) != 1 { return none }
  lead = if is_unknown(sides[0]) { [words[0], signs[signs.size - 1]] } else { [] }

  var links = List<ValueList>()
  for at, side in sides {
    if at > 0 and signs[at - 1].kind is :about {
      links.push(try decimals(side, is_rounded: true))
    } else if not is_unknown(side) {
      exact = decimals(side, is_rounded: false) else exact_values(equal_to(side, reading))
      links.push(try exact)
    }
  }

  :joined(:chain, links)
}

// Reads a numeral, which may have - or ±.
fn decimals(side: [Token], is_rounded: Bool) -> ValueList? {
  some(Token { kind: :numeral(size), text: digits, .. }) = side.last() else return none
  signs: List<Str> = match side[..side.size - 1].map(token => token.kind) {
    [] => [""]
    [:minus] => ["-"]
    [:plus_or_minus] => ["", "-"]
    else => return none
  }

  :joined(:either, signs.map(sign => {
    text = "{sign}{digits}"
    ValueList.decimal(ListedValue {
      number: :rational(if sign == "-" { size.neg() } else { copy size }),
      rounded: if is_rounded { rounding.as_typed(text) } else { none },
      text,
    })
  }))
}

// It's none unless each comparison is the unknown, `=` and a number.
fn exact_values(line: Statement) -> ValueList? {
  given = line.comparisons()
  if kinds.is_equation(line)
      and given.all(each => each.left is :unknown and each.right.is_constant()) {
    :joined(:either, given.map(each => ValueList.expression(each.right)))
  } else {
    none
  }
}
