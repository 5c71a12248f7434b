// Splits a typed line into tokens.
import scan
import ./algebra { Relation }
import ./ratio { Ratio }

pub type Unreadable { pub reason: Text }

pub type Kind =
  | numeral(Ratio)
  | unknown
  | relation(Relation)
  | about
  | superscript(Int)
  | plus
  | minus
  | plus_or_minus
  | times
  | over
  | wide_over  // a slash that makes 1/2x mean 1/(2x)
  | caret
  | open
  | close
  | bar
  | sqrt
  | wide_sqrt  // a root that makes √9/4 mean √(9/4)
  | abs
  | either
  | both
  | comma
  | member
  | union
  | infinity
  | nothing
  | everything
  | infinitely_many

// `gap` is the width of the space before it.
pub data Token { kind: Kind, text: Text, gap: Int = 0 }

const rounding_signs: List<Text> = ["≈", "~"]

pub fn has_rounding_sign(line: Str) -> Bool { rounding_signs.any(sign => line.contains(sign)) }

// The first spelling that matches wins, so a longer one comes before any that it begins with.
const spellings: List<(Kind, List<Text>)> = [
  (:relation(:unequal), ["!=", "<>", "=/=", "≠"]),
  (:relation(:at_most), ["<=", "≤"]),
  (:relation(:at_least), [">=", "≥"]),
  (:relation(:equal), ["="]),
  (:relation(:less), ["<"]),
  (:relation(:greater), [">"]),
  (:about, rounding_signs),
  (:superscript(2), ["²"]),
  (:superscript(3), ["³"]),
  (:superscript(4), ["⁴"]),
  (:plus_or_minus, ["±", "+/-", "+-"]),
  (:plus, ["+"]),
  (:minus, ["-"]),
  (:caret, ["^", "**"]),
  (:times, ["*", "×", "·", "⋅"]),
  (:over, ["/", "÷"]),
  (:nothing, ["\{}", "\{ }"]),
  (:open, ["(", "[", "\{"]),
  (:close, [")", "]", "}"]),
  (:bar, ["|"]),
  (:sqrt, ["sqrt", "√"]),
  (:abs, ["abs"]),
  (:either, ["or"]),
  (:both, ["and"]),
  (:comma, [",", ";"]),
  (:member, ["in", "∈"]),
  (:union, ["∪"]),
  (:infinity, ["infinity", "inf", "oo", "∞"]),
  (:nothing, ["no solutions", "no solution", "no real solutions", "no real solution", "none", "∅"]),
  (:everything, ["all real numbers", "all reals", "ℝ"]),
  (:infinitely_many, ["infinitely many solutions"]),
]

const letters = ascii_set("abcdefghijklmnopqrstuvwxyz")
const numeral_bytes = ascii_set("0123456789.")

// A longer sign, such as <=, has one of these in it. The word `in` doesn't, and suits a heading.
const comparison_signs: List<Char> = spellings
  .filter(((kind, _)) => kind is :relation(_) | :about | :member)
  .flat_map(((_, texts)) => texts.filter(text => text.char_count() == 1))
  .flat_map(sign => sign.char_list())

// The line needn't be one that can be read.
pub fn has_comparison_sign(line: Str) -> Bool { line.chars.any(char => comparison_signs.has(char)) }

// `unknown` is the letter that the problem uses. The first letter that's read sets it.
pub fn read(line: Str, edit unknown: Text?) -> List<Token> {
  text = plainly_typed(line)
  var input = scan.new(text), found = List<Token>(), end = 0
  while input.skip_to_token() is not none {
    start = input.offset()

    // A U after a bracket is a union, unless it's the unknown.
    may_be_union = found.last()?.kind is some(:close) and unknown is some(letter) and letter != "u"
    kind: Kind = if may_be_union and input.eat_keyword("u", letters) {
      :union
    } else {
      read_kind(edit input, edit unknown)
    }

    token = Token { kind, text: input.text_since(start), gap: start - end }
    end = input.offset()
    if found.last() is some(previous) {
      refuse_if_ambiguous(previous, token, input.rest)
    } else if token.text.ends_with(".") {
      fail Unreadable { reason: "`{token.text}` could be a label or a number" }
    }

    found.push(token)
  }

  found
}

// Whether a letter other than this one stands alone. The line needn't be one that can be read.
pub fn has_other_unknown(line: Str, letter: Str) -> Bool {
  text = plainly_typed(line)
  var start = 0
  while text[start..].find_in(letters) is some(skipped) {
    at = start + skipped
    start = text.skip(at, letters)
    word = text[at..start]
    if word.size > 1 or word == letter.lower_ascii() { continue }
    is_union = word == "u"
      and text[..at].trim_end().bytes is [.., ')' | ']' | '}']
      and text[start..].trim_start().bytes is ['(' | '[' | '{', ..]
    if not is_union { return true }
  }

  false
}

// A word processor may type a space that doesn't break, lengthen a minus or capitalize a letter.
fn plainly_typed(line: Str) -> Text {
  spaced = line.replace("\u{a0}", " ").replace("\t", "    ")
  spaced.replace("−", "-").replace("–", "-").lower_ascii()
}

// In -b+-sqrt(d) it's surely ±, but 2x+-3 may add a negative.
fn refuse_if_ambiguous(previous: Token, token: Token, rest: Str) {
  byte = rest.get(0) else return
  is_clear = byte.is_space() or rest.starts_with("sqrt") or rest.starts_with("√")
  follows_term = previous.kind is :numeral(_) | :unknown | :superscript(_) | :close | :bar
  if token.text == "+-" and follows_term and not is_clear {
    fail Unreadable { reason: "`+-` could mean two things, so it needs to be `+/-` or `+ -`" }
  }
}

fn read_kind(edit input: scan.Scanner, edit unknown: Text?) -> Kind {
  for (kind, texts) in spellings {
    for text in texts {
      is_eaten = if letters.has(text[0]) {
        input.eat_keyword(text, letters)
      } else {
        input.eat(text)
      }

      if is_eaten { return kind }
    }
  }

  digits = input.eat_while(numeral_bytes)
  if not digits.is_empty() {
    return :numeral(ratio.parse(digits)
      else fail Unreadable { reason: "`{digits}` isn't a number" })
  }

  word = input.eat_while(letters)
  if word.is_empty() {
    symbol = input.peek() else panic("the line hasn't ended")
    fail Unreadable { reason: "`{symbol}` isn't a known symbol" }
  }

  if word.size > 1 { fail Unreadable { reason: "`{word}` isn't a known word" } }
  if unknown is some(letter) and letter != word {
    fail Unreadable { reason: "there are two unknowns, {letter} and {word}" }
  }

  unknown = word
  :unknown
}
