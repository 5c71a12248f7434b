// Leaves `x ∈ ℝ` out of a line where it only names the domain. Anywhere else it's a conclusion, and
// is read as "all real numbers".
part of statements

const real_sign = "ℝ"

// The text to read for a line. `unknown` is the problem's letter, if a line above has it.
pub fn without_domain(line: Str, unknown: Text?, is_first: Bool) -> Text {
  if not line.contains(real_sign) { return line }
  var letter = copy unknown
  words = without_domain_clauses(tokens.read(line, edit letter)) catch _ { return line }
  rest = words.map(word => " ".repeat(word.gap) + word.text).join("")
  if is_first or is_exact_answer(rest, words, unknown) { rest } else { line }
}

// Whether the line, whose tokens these are, says "no solution" or only gives values, bounds or a
// set.
fn is_exact_answer(line: Str, words: [Token], take unknown: Text?) -> Bool {
  (found, wording) = parse(line, edit unknown) catch Unreadable(_) { return false }
  if kinds.says_no_solution(found) { return true }

  // A clause such as 0 = 0 is working, though the 6/2 = 3 in the chain x = 6/2 = 3 isn't.
  if words.split_where(word => joins_clauses(word.kind)).any(only_compares_numbers) { return false }

  // With only a restriction, as in "x ∈ ℝ, x != 1", the words themselves are the answer.
  kinds.is_restricted_answer(found)
    and not (kinds.is_restriction(found) and wording.intervals.is_empty())
    and not words.any(word => word.kind is :infinitely_many)
}

fn is_domain(words: [Token]) -> Bool {
  words is [letter, member, set]
    and letter.kind is :unknown
    and member.kind is :member
    and set.text == real_sign
}

// Drops each `x ∈ ℝ`, along with the comma or `and` that joins it.
fn without_domain_clauses(line: [Token]) -> List<Token> {
  max_depth expressions.max_nesting

  (clauses, separators) = split(line, joins_clauses)
  var kept = List<Token>()
  for at, words in clauses {
    after = separators.get(at)
    joined_to = if is_domain(words) {
      joining_neighbor(kept.last()?.kind, after?.kind)
    } else {
      none
    }

    match joined_to {
      some(:after) => continue
      some(:before) => _ = kept.pop()
      none => if unbracketed(words) is some(inside) and compares_only_in_brackets(words) {
        kept.append([words[0]] + without_domain_clauses(inside) + [words[words.size - 1]])
      } else {
        kept.extend(words)
      }
    }

    if after is some(separator) { kept.push(separator) }
  }

  kept
}

type Neighbor = before | after

// Which of the separators around a clause joins it. `and` binds more tightly than `or`, and that
// than a comma.
table joining_neighbor(before: Kind?, after: Kind?) -> Neighbor? {
  some(:both)   | _             => :before
  _             | some(:both)   => :after
  some(:either) | _             => none
  _             | some(:either) => none
  some(:comma)  | _             => :before
  _             | some(:comma)  => :after
  _             | _             => none
}
