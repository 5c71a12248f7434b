import server/scenarios { CommandResult, run_command }
import ./main { with_tool }
import ./marks { expect_outcome, only_mark }

table Equation | text: Str         | solutions: List<Int> {
  square       | "x^2 = 4"         | [-2, 2]
  both_signs   | "x = ±2"          | [-2, 2]
  cases        | "x = 2 or x = -2" | [-2, 2]
  product      | "x(x - 2) = 0"    | [0, 2]
  doubled      | "2x = 4"          | [2]
  two          | "x = 2"           | [2]
  zero         | "x = 0"           | [0]
  impossible   | "x^2 = -1"        | []
}

type Equations = List<Equation> where 2 <= it.size <= 4

// Where a list of equations, L, may be in a line.
table Place  | form: Str {
  alone      | "L"
  restricted | "L, x != 7"
  bracketed  | "x < 7 and (L)"
}

test "a list passes only if it's right whether its commas join cases or steps" (
  equations: Equations,
  place: Place,
) {
  line = place.form.replace("L", equations.map(each => each.text).join(", "))
  cases = equations.map(each => each.text).join(" or ")
  is_unclear = equations.any(a => {
    equations.any(b => a.solutions != b.solutions and a.solutions.any(x => b.solutions.has(x)))
  })

  for at in 0..3 {
    var typed = [cases, cases, cases]
    typed[at] = line
    work = typed.join("; ")
    if is_unclear {
      expect_outcome(work, :unchecked, at + 1)
    } else {
      expect_outcome(work, :right, 1)
    }
  }

  expect_outcome("x = 5; {line}", :wrong, 2)
  above_wrong = "{cases}; {line}; x = 5"
  if is_unclear {
    expect_outcome(above_wrong, :unchecked, 2)
  } else {
    expect_outcome(above_wrong, :wrong, 3)
  }
}

test "a list's equations are compared without the zeros of the original denominators" {
  expect only_mark("x^2/(x - 1) = 1/(x - 1); x^2 = 1, x = -1").summary == "right: x = -1"
  expect only_mark("(x^3 - x)/(x - 1) = 0; x^3 = x, x = 0").outcome is :unchecked
  expect only_mark("(x^3 - x)/(x - 1) = 0; x^3 = x, x = ±1").summary
    == "wrong: the answer keeps a false solution"
}

test "a list isn't passed with an equation that can't be solved by itself" {
  expect only_mark("x = x; x = x, sqrt(x) = 2").outcome is :unchecked
}

test "cases may overlap if no comma joins them as equations" {
  expect only_mark("x^2 = 4; " + each("x^2 = 4 or x = 2", "x in \{±2, 2}")).outcome is :right
}

test "a comma that could join two steps isn't passed" with scenarios {
  with_tool(() => {
    input = """
      1) x^2 - 4 = 0
      x^2 = 4, x = 2
      2) 2x + 1 = 5
      2x = 4, x = 2
      3) x^2 = 5x
      x = 0, x - 5 = 0

      """
    expect run_command("", input: input) == CommandResult {
      exit_code: 2,
      stdout: """
        stdin:2: 1: not checked: the comma could join two cases or two steps
            2 | x^2 = 4, x = 2
        stdin:3: 2: right: x = 2
        stdin:5: 3: right: x = 0 or x = 5
        3 problems: 2 right, 0 wrong, 1 not checked

        """,
    }
  })
}
