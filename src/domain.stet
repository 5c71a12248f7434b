// Leaves `x ∈ ℝ` out of a line where it only names the domain. Anywhere else it's a conclusion, and
// is read as "all real numbers".
part of statements

// What a line says without `x ∈ ℝ`, if that's joined to an answer.
fn answer_beside_domain(line: [Token], reading: Reading?) -> (Statement, Wording)? {
  if not line.any(is_real_sign) { return none }
  rest = without_domain(line) catch TooDeep(_) { return none }
  (found, wording) = whole_line(rest, reading) catch Unreadable(_) { return none }
  if says_no_solution(found) { return (found, wording) }

  // With only a restriction, as in "x ∈ ℝ, x != 1", the words themselves are the answer.
  is_answer = only_gives_values(found)
    and not (steps.is_restriction(found) and wording.intervals.is_empty())
    and not rest.any(word => word.kind is :infinitely_many)
    and not rest.split_where(word => joins_clauses(word.kind)).any(only_compares_numbers)
  if is_answer { (found, wording) } else { none }
}

fn says_no_solution(line: Statement) -> Bool {
  line == :any([]) or (line is :all(parts) and parts.any(says_no_solution))
}

// Whether it's an answer, apart from any restrictions on it.
fn only_gives_values(line: Statement) -> Bool {
  steps.is_answer(line) or match line {
    :compare(_) => false
    :any(cases) => cases.all(only_gives_values)
    :all(parts) => {
      unsolved = parts.filter(part => not only_gives_values(part))
      unsolved.size < parts.size and unsolved.all(steps.is_restriction)
    }
  }
}

// A clause such as 0 = 0 is working, though the 6/2 = 3 in the chain x = 6/2 = 3 isn't.
fn only_compares_numbers(words: [Token]) -> Bool {
  not has_unknown(words) and words.any(word => word.kind is :relation(_))
}

fn is_real_sign(word: Token) -> Bool { word.text == "ℝ" }

fn is_domain(words: [Token]) -> Bool {
  words is [letter, member, set]
    and letter.kind is :unknown
    and member.kind is :member
    and is_real_sign(set)
}

// Drops each `x ∈ ℝ`, along with the comma or `and` that joins it.
fn without_domain(line: [Token]) -> List<Token> {
  max_depth expressions.max_nesting

  (clauses, separators) = split(line, joins_clauses)
  var kept = List<Token>()
  for at, words in clauses {
    after = separators.get(at)
    joined_to = if is_domain(words) {
      joining_neighbor(kept.last()?.kind, after?.kind)
    } else {
      none
    }

    match joined_to {
      some(:after) => continue
      some(:before) => _ = kept.pop()
      none => if unbracketed(words) is some(inside) and compares_only_in_brackets(words) {
        kept.append([words[0]] + without_domain(inside) + [words[words.size - 1]])
      } else {
        kept.extend(words)
      }
    }

    if after is some(separator) { kept.push(separator) }
  }

  kept
}

type Neighbor = before | after

// Which of the separators around a clause joins it. `and` binds more tightly than `or`, and that
// than a comma.
table joining_neighbor(before: Kind?, after: Kind?) -> Neighbor? {
  some(:both)   | _             => :before
  _             | some(:both)   => :after
  some(:either) | _             => none
  _             | some(:either) => none
  some(:comma)  | _             => :before
  _             | some(:comma)  => :after
  _             | _             => none
}
