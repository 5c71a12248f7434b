import server/scenarios { CommandResult, run_command }
import ./main { with_tool }
import ./marks { only_mark }
import ./number
import ./samples { read }

// The whole numbers from -3 to 3 that the line is true for.
fn true_for(line: Str) -> List<Int> {
  parsed = read(line)
  [-3, -2, -1, 0, 1, 2, 3].filter(n => parsed.is_true_for(number.of(n)))
}

fn refusal(line: Str) -> Text {
  _ = read(line) catch e { return e.reason }
  "it was read"
}

test "comparisons, chains and words" {
  expect true_for("2x + 1 = 5") == [2]
  expect true_for("-2 < x ≤ 1") == [-1, 0, 1]
  expect true_for("x = 6/2 = 3") == [3]
  expect true_for("x > -1 and x < 1 or x = 3") == [0, 3]
  expect true_for("x > -1 and (x < 1 or x = 3 or x = -3)") == [0, 3]
  expect true_for("No solution") == []
  expect true_for("all real numbers").size == 7
}

test "the ways to list solutions" {
  expect true_for(each("x = 1 or x = 2", "x = 1, x = 2", "x=1 and x=2", "x = 1, 2", "x = 1 or 2"))
    == [1, 2]
  expect true_for("(x - 1) = 0 and (x - 2) = 0") == [1, 2]
}

test "the ways to rule values out" {
  expect true_for("x = 1 or x = 2, x != 1") == [2]
  expect true_for(each("x != 1, -1", "x ≠ 1 or -1", "x != ±1", "all reals, x != 1, x <> -1"))
    == [-3, -2, 0, 2, 3]
  expect true_for("x > 0, x != 2") == [1, 3]
}

test "each ± takes both signs" {
  expect true_for(each("x = ±2", "x = +-2", "x = +/-2", "±x = ±2")) == [-2, 2]
  expect true_for("x = (2 +- 4)/2 = 1 ± 2") == [-1, 3]
  expect true_for(each("x = (2+-sqrt(16))/2", "x = 1+-√4")) == [-1, 3]
  expect true_for("x = ±2 ± 1") == [-3, -1, 1, 3]
  expect true_for("0 != x = ±1") == [-1, 1]
  expect true_for("0 < x != ±1") == [2, 3]
}

test "intervals and sets" {
  expect true_for(each("x in (-1, 2]", "(-1,2]", "x ∈ [0, 1] ∪ \{2}")) == [0, 1, 2]
  expect true_for("x in (-inf, -2) U [2, +∞)") == [-3, 2, 3]
  expect true_for(each("x = \{1, -1}", "\{±1}", "x in \{-1,1}")) == [-1, 1]
  expect true_for(each("\{}", "x = ∅", "x in \{ }")) == []
  expect true_for(each("x ∈ ℝ", "(-oo, infinity)")).size == 7
  expect refusal(each("x = (1, 2)", "x in (1, 2, 3)", "x in 2", "(inf, 2)", "\{1, 2)"))
    != "it was read"
}

test "intervals, sets and a word processor's symbols are read as answers" with scenarios {
  with_tool(() => {
    input = """
      1) t² − t − 6 ≥ 0
      (t − 3)(t + 2) ≥ 0
      t ∈ (−∞, −2] ∪ [3, ∞)
      2) |2x - 1| < 5
      -5 < 2x - 1 < 5
      x in (-2, 3]
      3) x^2 = x
      x in \{0, 1}

      """
    expect run_command("", input: input) == CommandResult {
      exit_code: 1,
      stdout: """
        stdin:1: 1: right: t <= -2 or t >= 3
        stdin:6: 2: wrong: this step gains a false solution
            5 | -5 < 2x - 1 < 5
            6 | x in (-2, 3]
          No familiar slip gives this line
          Try x = 3: line 6 is true (-2 < 3 <= 3), but line 5 is false (-5 < 5 < 5)
          Solutions before: -2 < x < 3
          Solutions after: -2 < x <= 3
        stdin:7: 3: right: x = 0 or x = 1
        3 problems: 2 right, 1 wrong, 0 not checked

        """,
    }
  })
}

test "space that can't separate two cases is ignored" {
  expect true_for("-1 < 2 x + 1 < 5") == [0, 1]
  expect true_for(each("x = 5 -2 = 3", "x = 1.5 (2) = 3", "x     -  1   =   2", "2x  -6 = 0"))
    == [3]
  expect true_for("x < 2 - x < 3") == [0]
  expect true_for(each("(2)x = 6", "(2) * x = 6", "(0.5) x = 1.5", "(3) = x")) == [3]
  expect true_for("1 < | x | + | x - 1 | < 5") == [-1, 2]
}

test "a line that could mean two things, or nothing, is refused" {
  expect refusal("x > 1, x < 3") == "a comma beside an inequality needs to be `and` or `or`"
  expect refusal("x = 1,500")
    == "a comma between digits could be part of a number, so it needs a space"
  expect refusal(each("2.x = 4", "2.(x + 1) = 4")) == "`2.` could be a label or a number"
  expect refusal("2x+-3 = 5") == "`+-` could mean two things, so it needs to be `+/-` or `+ -`"
  expect refusal("x = ±1 != 0")
    == "a ± between `!=` and another sign is unclear, so the chain needs splitting"
  expect refusal(each("2x + 3", "x < 1 or 2", "2 = x or 3"))
    == "it isn't an equation or an inequality"
  expect refusal(each("2(x + 3 = 4", "x + 3) = 4")) == "its brackets don't match"
  expect refusal(each("x =", "x = 1 or")) == "a number or the unknown is missing"
  expect refusal("x = " + "-".repeat(1000) + "1") == "it's nested too deeply"
}

test "a line that could mean two things, or is beyond the command, is given its reason"
    with scenarios {
  with_tool(() => {
    input = """
      1) 1/2x = 4
      1 = 8x
      2) 2x + y = 4
      2x = 4 - y
      3) sqrt(x) = 3
      x = 9
      4) 2x = 4
      5) 4x = 10
      x = 2 1/2

      """
    expect run_command("", input: input) == CommandResult {
      exit_code: 2,
      stdout: """
        stdin:2: 1: not checked: it's right only if a term like 1/2x means 1/(2x), so that needs brackets
            2 | 1 = 8x
        stdin:3: 2: not checked: there are two unknowns, x and y
            3 | 2x + y = 4
        stdin:5: 3: not checked: the unknown is under a square root
            5 | sqrt(x) = 3
        stdin:7: 4: not checked: it has only one line
            7 | 2x = 4
        stdin:9: 5: not checked: expected an operator before `1`
            9 | x = 2 1/2
        5 problems: 0 right, 0 wrong, 5 not checked

        """,
    }
  })
}

test "cases that are typed side by side aren't marked wrong" {
  unclear = "not checked: a space may separate two cases, so it needs `or`, or closing up"
  expect only_mark("(x - 2)(x - 3) = 0; x - 2 = 0    x - 3 = 0").summary == unclear
  expect only_mark("|x| > 3; x < -3 x > 3").summary == unclear
  expect only_mark("|x + 1| = 3; x + 1 = 3   -x - 1 = 3").summary == unclear
  expect only_mark("x^2 + x = 6; x = 2\t-3").summary == unclear
}

test "a problem's number in brackets isn't multiplied into its first line" {
  expect only_mark("(2) x + 3 = 7; x = 4").summary
    == "not checked: `(2)` could be a label or a number"
}

test "+- is read the same with a word processor's symbols, and after bars" {
  unclear = "not checked: `+-` could mean two things, so it needs to be `+/-` or `+ -`"
  expect only_mark("x²+-5x+6 = 0; (x - 2)(x - 3) = 0").summary == unclear
  expect only_mark("|x|+-1 = 2; |x| = 3").summary == unclear
  expect only_mark("x^2 = 4; x = +−2").summary == "right: x = -2 or x = 2"
}

test "a number with a thousands comma isn't taken for two solutions" {
  expect only_mark("2x = 3000; " + each("x = \{1,500}", "(x = 1,500)")).summary
    == "not checked: a comma between digits could be part of a number, so it needs a space"
}

table Piece   | text: Str {
  x           | "x"
  two         | "2"
  minus       | "-"
  either_sign | "±"
  over        | "/"
  caret       | "^"
  open        | "("
  close       | ")"
  bar         | "|"
  root        | "√"
  equal       | "="
  unequal     | "≠"
  less        | "<"
  comma       | ","
  either      | " or "
  member      | " in "
  brace       | "\{"
  end_brace   | "}"
  union       | "∪"
  nothing     | "∅"
}

type Pieces = List<Piece> where it.size <= 12

test "any jumble is read or refused, without a panic" (pieces: Pieces, junk: Text) {
  _ = refusal(pieces.map(piece => piece.text).join(""))
  _ = refusal(junk)
}

// The tests below type a line out, and work out what it means in whole numbers of halves.
type Halves = Int where -6 <= it <= 6

fn expect_meaning(typed: Str, holds: fn(Int) -> Bool) {
  line = read(typed)
  for x in -13..=13 {
    expect (typed, x, line.is_true_for(number.of(x).div(number.of(2)))) == (typed, x, holds(x))
  }
}

type Numeral = decimal(Halves) | fraction(Halves) | root(Halves)

fn Numeral.halves(self) -> Int {
  match self {
    :decimal(n) | :fraction(n) | :root(n) => n
  }
}

fn Numeral.typed(self) -> Text {
  size = @halves().abs()
  sign = if @halves() < 0 { "-" } else { "" }
  match self {
    :decimal(_) => if size % 2 == 0 { "{sign}{size / 2}" } else { "{sign}{size / 2}.5" }
    :fraction(_) => "{sign}{size}/2"
    :root(_) => "{sign}sqrt({size * size}/4)"
  }
}

table BothSigns | text: Str {
  symbol        | "±"
  slashed       | "+/-"
  joined        | "+-"
}

type Value =
  | one(Numeral)
  | either(BothSigns, Numeral)
  | around(Numeral, BothSigns, Numeral)
  | twice(Numeral, Numeral)

fn Value.typed(self) -> Text {
  match self {
    :one(a) => a.typed()
    :either(sign, a) => "{sign.text}{a.typed()}"
    :around(a, sign, b) => "{a.typed()} {sign.text} {b.typed()}"
    :twice(a, b) => "±{a.typed()} ± {b.typed()}"
  }
}

fn Value.choices(self) -> List<Int> {
  match self {
    :one(a) => [a.halves()]
    :either(_, a) => [a.halves(), -a.halves()]
    :around(a, _, b) => [a.halves() + b.halves(), a.halves() - b.halves()]
    :twice(a, b) => [a.halves(), -a.halves()].flat_map(n => [n + b.halves(), n - b.halves()])
  }
}

// `signs` are those of the left side minus the right for which it holds.
table Comparer    | text: Str | signs: List<Int> {
  equal           | "="       | [0]
  unequal         | "!="      | [-1, 1]
  diamond         | "<>"      | [-1, 1]
  slashed         | "=/="     | [-1, 1]
  unequal_symbol  | "≠"       | [-1, 1]
  less            | "<"       | [-1]
  at_most         | "<="      | [-1, 0]
  at_most_symbol  | "≤"       | [-1, 0]
  greater         | ">"       | [1]
  at_least        | ">="      | [0, 1]
  at_least_symbol | "≥"       | [0, 1]
}

fn Comparer.is_unequal(self) -> Bool { @signs == [-1, 1] }

// One choice of signs is enough, but != rules out every choice.
fn Comparer.holds(self, gaps: [Int]) -> Bool {
  if @is_unequal() { not gaps.has(0) } else { gaps.any(gap => @signs.has(gap.sign())) }
}

const unequal_twice = "a chain of != could be read two ways"

// A side that's none is the unknown.
type Links = List<(Comparer, Numeral?)> where 1 <= it.size <= 3

test "a chain holds where all of its links do" (first: Numeral?, links: Links) {
  sides = [first] + links.map(link => link.1)
  rest = links.map(((comparer, side)) => " {comparer.text} {side?.typed() else "x"}")
  chain = (first?.typed() else "x") + rest.join("")
  for at in 1..links.size {
    if links[at - 1].0.is_unequal() and links[at].0.is_unequal() {
      expect refusal(chain) == unequal_twice
      return
    }
  }

  expect_meaning(chain, x => {
    values = sides.map(side => side?.halves() else x)
    List
      .filled_by(links.size, at => links[at].0.holds([values[at] - values[at + 1]]))
      .all(holds => holds)
  })
}

test "each end of a chain takes its own signs" (
  low: Value,
  below: Comparer,
  above: Comparer,
  high: Value,
) {
  chain = "{low.typed()} {below.text} x {above.text} {high.typed()}"
  if below.is_unequal() and above.is_unequal() {
    expect refusal(chain) == unequal_twice
    return
  }

  expect_meaning(chain, x => {
    below.holds(low.choices().map(n => n - x)) and above.holds(high.choices().map(n => x - n))
  })
}

table Joiner | text: Str {
  comma      | ", "
  semicolon  | ";"
  either     | " or "
  both       | " AND "
}

// "x = 1 or 2" if it doesn't repeat, and "x = 1 or x = 2" if it does.
data Listing { values: Values, joiner: Joiner, repeats: Bool }

type Values = List<Value> where 1 <= it.size <= 3

fn Listing.typed(self, lead: Str) -> Text {
  between = if @repeats { "{@joiner.text}{lead}" } else { "{@joiner.text}" }
  lead + @values.map(value => value.typed()).join(between)
}

fn Listing.has(self, x: Int) -> Bool { @values.any(value => value.choices().has(x)) }

test "a list gives its values, less those that a restriction rules out" (
  given: Listing,
  banned: Value,
) {
  expect_meaning(given.typed("x = "), x => given.has(x))
  expect_meaning("{given.typed("x = ")}, x != {banned.typed()}", x => {
    given.has(x) and not banned.choices().has(x)
  })
}

test "a list after != rules out all of its values, unless they're separate cases" (
  banned: Listing,
) {
  are_cases = banned.repeats and banned.joiner is :either
  expect_meaning(banned.typed("x ≠ "), x => {
    if are_cases {
      banned.values.any(value => not value.choices().has(x))
    } else {
      not banned.has(x)
    }
  })
}

// An end that's none is infinite.
data End { at: Numeral, is_included: Bool }

type Subset = members(Values) | interval(End?, End?)

fn Subset.typed(self) -> Text {
  match self {
    :members(values) => "\{{values.map(value => value.typed()).join(",")}}"
    :interval(low, high) => {
      open = if low?.is_included == true { "[" } else { "(" }
      close = if high?.is_included == true { "]" } else { ")" }
      "{open}{low?.at.typed() else "-inf"}, {high?.at.typed() else "∞"}{close}"
    }
  }
}

fn Subset.has(self, x: Int) -> Bool {
  match self {
    :members(values) => values.any(value => value.choices().has(x))
    :interval(low, high) => is_past(low, x, 1) and is_past(high, x, -1)
  }
}

fn is_past(limit: End?, x: Int, direction: Int) -> Bool {
  end = limit else return true
  (x - end.at.halves()).sign() == direction or (end.is_included and x == end.at.halves())
}

type Subsets = List<Subset> where 1 <= it.size <= 3

test "a union has the members of its sets and intervals" (subsets: Subsets, has_symbols: Bool) {
  (member, union) = if has_symbols { ("x ∈ ", "∪") } else { ("x in ", " U ") }
  expect_meaning(member + subsets.map(subset => subset.typed()).join(union), x => {
    subsets.any(subset => subset.has(x))
  })
}

type Conditions = List<(Comparer, Value)> where 1 <= it.size <= 3
type Cases = List<Conditions> where 1 <= it.size <= 3

// Equations that are joined by `and` list solutions, and the other conditions restrict them.
fn are_met(conditions: Conditions, x: Int) -> Bool {
  var equations = List<Bool>()
  for (comparer, value) in conditions {
    holds = comparer.holds(value.choices().map(n => x - n))
    if comparer is :equal { equations.push(holds) } else if not holds { return false }
  }

  equations.is_empty() or equations.has(true)
}

test "`and` binds more tightly than `or`" (cases: Cases, has_brackets: Bool) {
  typed = cases.map(conditions => {
    joined =
      conditions.map(((comparer, value)) => "x {comparer.text} {value.typed()}").join(" and ")
    if has_brackets { "({joined})" } else { joined }
  })

  expect_meaning(typed.join(" or "), x => cases.any(conditions => are_met(conditions, x)))
}

// For a line that could be read two ways. It may be refused, but not taken the other way.
fn expect_meaning_or_refusal(typed: Str, holds: fn(Int) -> Bool) {
  line: Statement? = read(typed) catch _ { none }
  for x in -13..=13 {
    truth = line?.is_true_for(number.of(x).div(number.of(2)))
    expect truth is none or (typed, x, truth) == (typed, x, holds(x))
  }
}

// A side with the unknown in it, for each way that one can start.
table Side  | text: Str {
  plain     | "x"
  doubled   | "2x"
  negated   | "-x"
  bracketed | "(x + 1)"
  barred    | "|x|"
  named     | "abs(x)"
  rooted    | "√(x²)"
}

fn Side.halves(self, x: Int) -> Int {
  match self {
    :plain => x
    :doubled => 2 * x
    :negated => -x
    :bracketed => x + 2
    :barred | :named | :rooted => x.abs()
  }
}

data Case { side: Side, comparer: Comparer, value: Numeral, is_mirrored: Bool }

fn Case.typed(self) -> Text {
  sides: List<Text> = [@side.text, @value.typed()]
  (if @is_mirrored { sides.reversed() } else { sides }).join(" {@comparer.text} ")
}

fn Case.holds(self, x: Int) -> Bool {
  gap = @side.halves(x) - @value.halves()
  @comparer.holds([if @is_mirrored { -gap } else { gap }])
}

table Space | text: Str {
  one       | " "
  two       | "  "
  unbroken  | "\u{a0}"
  many      | "     "
  tab       | "\t"
}

test "cases with only space between them are never run together" (
  first: Case,
  space: Space,
  second: Case,
) {
  expect_meaning_or_refusal("{first.typed()}{space.text}{second.typed()}", x => {
    first.holds(x) or second.holds(x)
  })
}

test "values with a wide space between them are never run together" (a: Numeral, b: Numeral) {
  for space in [Space.many, Space.tab] {
    expect_meaning_or_refusal("x = {a.typed()}{space.text}{b.typed()}", x => {
      x == a.halves() or x == b.halves()
    })
  }
}

// The same thing, as it's typed plainly and in another way.
table Spelling | plain: Str | other: Str {
  x            | "x"        | "X"
  two          | "2"        | "2.0"
  squared      | "x^2"      | "x²"
  cubed        | "x^3"      | "x**3"
  bars         | "abs(x)"   | "|x|"
  brackets     | "(x + 1)"  | "[x + 1]"
  root         | "sqrt(4)"  | "√(4)"
}

table Operator | plain: Str | other: Str {
  plus         | "+"        | "+"
  minus        | "-"        | "−"
  dash         | "-"        | "–"
  plus_minus   | "+-"       | "+−"
  plus_dash    | "+-"       | "+–"
  slashed      | "+/-"      | "+/−"
  either_sign  | "+/-"      | "±"
  times        | "*"        | "×"
  over         | "/"        | "÷"
}

test "how a line is spelled doesn't change its meaning, or whether it's refused" {
  for left in Spelling.all {
    for operator in Operator.all {
      for right in Spelling.all {
        for space in ["", " "] {
          plain = "{left.plain}{space}{operator.plain}{space}{right.plain} = 1"
          other = "{left.other}{space}{operator.other}{space}{right.other} = 1"
          expect (other, refusal(other)) == (other, refusal(plain))
          if refusal(plain) == "it was read" { expect read(other) == read(plain) }
        }
      }
    }
  }
}

type Thousands = Int where 1000 <= it <= 9_999_999

test "a number with thousands commas is never read as smaller ones" (n: Thousands) {
  for form in [
    "x = N",
    "x = 0 or N",
    "(x = N)",
    "x = 0 or (x > 0 and 2x = 2 * N)",
    "\{N}",
    "x in \{-N, N}",
    "x in [N, inf)",
    "x in (0,N]",
    "|x - N| = 0",
    "2(x - N) = 0",
  ] {
    typed = form.replace("N", n.with_commas())
    line: Statement? = read(typed) catch _ { none }
    expect line is none or (typed, line) == (typed, some(read(form.replace("N", "{n}"))))
  }
}

type Base = Int where 1 <= it <= 6

test "a root that's typed as a power is never read as a division" (base: Base) {
  for degree in 2..=4 {
    for power in ["^1/", "**1/", "^ 1 / ", "^1÷"] {
      expect_meaning_or_refusal("x = {base.pow(degree)}{power}{degree}", x => x == 2 * base)
    }
  }
}

test "values that are strung together by != are never read as letting one in" (
  a: Numeral,
  b: Numeral,
) {
  for sign in Comparer.all.filter(each => each.is_unequal()) {
    chain = "x {sign.text} {a.typed()} != {b.typed()}"
    expect_meaning_or_refusal(chain, x => x != a.halves() and x != b.halves())
    expect_meaning_or_refusal("0 < {chain}", x => x > 0 and x != a.halves() and x != b.halves())
  }
}
