// The values that a rounded answer lists, and how they match a problem's solutions.
import ./algebra { Expr }
import ./number { Number }
import ./rounding { Rounded }
import ./writing

// `text` has its digits as they were typed.
pub data ListedValue { number: Number, text: Text, rounded: Rounded? = none }

// A chain is the numbers in x = 2/3 ≈ 0.67.
pub type Joint = comma | either | chain

// An expression isn't worked out until it's needed, so that a huge one can't hide a wrong step
// above it.
pub type ValueList = decimal(ListedValue) | expression(Expr) | joined(Joint, List<ValueList>)

pub fn ValueList.values(self) -> List<ListedValue> {
  match self {
    :decimal(value) => [copy value]
    :expression(constant) => {
      exact = constant.value(number.of(0)) else return []
      [ListedValue { number: exact, text: writing.expr(constant, "") }]
    }
    :joined(_, parts) => parts.flat_map(part => part.values())
  }
}
