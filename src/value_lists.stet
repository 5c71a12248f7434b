// The values that a rounded answer lists, and how they match a problem's solutions.
import ./algebra { Expr }
import ./number { Number }
import ./point { Point }
import ./rounding { Rounded }
import ./sets { Edge, RealSet }
import ./writing

// `text` has its digits as they were typed.
pub data ListedValue { number: Number, text: Text, rounded: Rounded? = none }

pub fn ListedValue.matches(self, x: Point) -> Bool {
  if @rounded is some(decimal) { decimal.matches(x) } else { x.compare(:exact(@number)) == 0 }
}

fn ListedValue.matches_any(self, points: [Point]) -> Bool { points.any(x => @matches(x)) }

// A chain is the numbers in x = 2/3 ≈ 0.67.
pub type Joint = comma | either | at_once | chain

// An expression isn't worked out until it's needed, so that a huge one can't hide a wrong step
// above it.
pub type ValueList = decimal(ListedValue) | expression(Expr) | joined(Joint, List<ValueList>)

pub fn ValueList.values(self) -> List<ListedValue> {
  match self {
    :decimal(value) => [copy value]
    :expression(constant) => {
      exact = constant.value(number.of(0)) else return []
      [ListedValue { number: exact, text: writing.expr(constant, "") }]
    }
    :joined(joint, parts) => {
      lists = parts.map(part => part.values())
      var found = lists.flat_map(list => copy list)
      if joint is :at_once {
        found.retain(value => lists.all(list => list.any(other => value.agrees_with(other))))
      }

      found
    }
  }
}

fn ListedValue.agrees_with(self, other: ListedValue) -> Bool {
  @matches(:exact(other.number)) or other.matches(:exact(@number))
}

// The positions of the solutions that it stands for. In a chain, each part has to match them.
fn ValueList.matched(self, solutions: [Point]) -> Set<Size> {
  var found = Set<Size>()
  if self is :joined(joint, parts) {
    for at, part in parts {
      own = part.matched(solutions)
      found = if joint is :chain and at > 0 { found.intersection(own) } else { found.union(own) }
    }

    return found
  }

  for value in @values() {
    for at, x in solutions {
      if value.matches(x) { found.add(at) }
    }
  }

  found
}

// The members that its values match. It's none if a value matches none, or the set is infinite.
pub fn ValueList.chosen_from(self, set: RealSet) -> RealSet? {
  (values, points) = (@values(), try set.points())
  if not values.all(value => value.matches_any(points)) { return none }
  chosen = points.filter(x => values.any(value => value.matches(x)))
  sets.of(false, chosen.map(at => Edge { at, has_point: true, has_above: false }))
}

// Whether a comma joins two parts that share a solution without having the same ones, as in
// x = ±sqrt(2), x ≈ 1.41.
pub fn ValueList.may_hide_wrong_step(self, solutions: [Point]) -> Bool {
  :joined(joint, parts) = self else return false
  if parts.any(part => part.may_hide_wrong_step(solutions)) { return true }
  if joint is not :comma { return false }
  var distinct = List<Set<Size>>()
  for part in parts { distinct.push_unique(part.matched(solutions)) }
  distinct.any(a => distinct.any(b => a != b and not a.intersection(b).is_empty()))
}

// Whether a chain's parts share no solution, or one is matched only by part of a chain, as in
// x = ±sqrt(2) ≈ 1.41. Every solution has to be matched by some value.
pub fn ValueList.has_broken_chain(self, solutions: [Point]) -> Bool {
  @matched(solutions).size < solutions.size or @has_empty_chain(solutions)
}

fn ValueList.has_empty_chain(self, solutions: [Point]) -> Bool {
  :joined(joint, parts) = self else return false
  if joint is not :chain { return parts.any(part => part.has_empty_chain(solutions)) }
  parts.size > 1 and @matched(solutions).is_empty()
}

// The least solution that no value matches, and the least value that matches no solution. `places`
// is the most that any value is rounded to.
pub data Mismatch { missing: Point?, unmatched: ListedValue?, places: Size }

// Whether every solution is matched, and each value matches one.
pub spec fn match_up(values: [ListedValue], solutions: [Point]) -> Bool {
  (every x in solutions {
    any value in values { value.matches(x) }
  })
    and every value in values {
      any x in solutions { value.matches(x) }
    }
}

// Whether it has a solution or a value to show, and whichever it has is really without a match.
pub spec fn Mismatch.is_real(self, values: [ListedValue], solutions: [Point]) -> Bool {
  (@missing is not none or @unmatched is not none)
    and (@missing is not some(x)
      or (solutions.has(x) and every value in values { not value.matches(x) }))
    and (@unmatched is not some(stray)
      or (values.has(stray) and every each in solutions { not stray.matches(each) }))
}

// The solutions have to be in order. A value may match one of `others` instead, though those
// needn't be matched.
pub fn mismatch(values: [ListedValue], solutions: [Point], others: [Point]) -> Mismatch? {
  claim if result is some(found) { found.is_real(values, solutions) }
  claim if result is none and others.is_empty() { match_up(values, solutions) }

  missing = copy solutions.first_where(x => not values.any(value => value.matches(x)))
  var unmatched =
    values.filter(value => not value.matches_any(solutions) and not value.matches_any(others))
  if missing is none and unmatched.is_empty() { return none }
  unmatched.sort_with((a, b) => a.number.compare(b.number) < 0)
  places = values.filter_map(value => value.rounded?.places).max() else 0
  Mismatch { missing, unmatched: unmatched.first(), places }
}
