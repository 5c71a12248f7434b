// The values that a rounded answer lists, and how they match a problem's solutions.
import ./algebra { Expr }
import ./number { Number }
import ./point { Point }
import ./rounding { Rounded }
import ./writing

// `text` has its digits as they were typed.
pub data ListedValue { number: Number, text: Text, rounded: Rounded? = none }

pub fn ListedValue.matches(self, x: Point) -> Bool {
  if @rounded is some(decimal) { decimal.matches(x) } else { x.compare(:exact(@number)) == 0 }
}

fn ListedValue.matches_any(self, points: [Point]) -> Bool { points.any(x => @matches(x)) }

// A chain is the numbers in x = 2/3 ≈ 0.67.
pub type Joint = comma | either | chain

// An expression isn't worked out until it's needed, so that a huge one can't hide a wrong step
// above it.
pub type ValueList = decimal(ListedValue) | expression(Expr) | joined(Joint, List<ValueList>)

pub fn ValueList.values(self) -> List<ListedValue> {
  match self {
    :decimal(value) => [copy value]
    :expression(constant) => {
      exact = constant.value(number.of(0)) else return []
      [ListedValue { number: exact, text: writing.expr(constant, "") }]
    }
    :joined(_, parts) => parts.flat_map(part => part.values())
  }
}

// The least solution that no value matches, and the least value that matches no solution. `places`
// is the most that any value is rounded to.
pub data Mismatch { missing: Point?, unmatched: ListedValue?, places: Size }

// The solutions have to be in order. A value may match one of `others` instead, though those
// needn't be matched.
pub fn mismatch(values: [ListedValue], solutions: [Point], others: [Point]) -> Mismatch? {
  missing = copy solutions.first_where(x => not values.any(value => value.matches(x)))
  var unmatched =
    values.filter(value => not value.matches_any(solutions) and not value.matches_any(others))
  if missing is none and unmatched.is_empty() { return none }
  unmatched.sort_with((a, b) => a.number.compare(b.number) < 0)
  places = values.filter_map(value => value.rounded?.places).max() else 0
  Mismatch { missing, unmatched: unmatched.first(), places }
}
