import server/scenarios { CommandResult, run_command }
import ./main { with_tool }
import ./marking { Outcome }
import ./marks { expect_outcome, gains, headline, keeps, only_mark, so_far }

// What a line is true for, apart from 1. That's a zero of each problem's denominator.
table Solutions | problem: Str          | report: Str {
  nothing       | "1/(x - 1) = 0"       | "no solution"
  two           | "1/(x - 1) = 1"       | "x = 2"
  ray           | "(x - 2)/|x - 1| > 0" | "x > 2"
  everything    | "(x - 1)/(x - 1) = 1" | "all real numbers except x = 1"
}

table Working | text: Str             | solutions: Solutions {
  false_sum   | "2 = 3"               | :nothing
  only_zero   | "x - 1 = 0"           | :nothing
  negative    | "x^2 < 0"             | :nothing
  value       | "x = 2"               | :two
  with_zero   | "x^2 + 2 = 3x"        | :two
  factors     | "x - 1 = 0 or 2x = 4" | :two
  bound       | "2x > 4"              | :ray
  true_sum    | "0 = 0"               | :everything
  identity    | "x = x"               | :everything
  square      | "x^2 >= 0"            | :everything
  fraction    | "(x - 1)/(x - 1) = 1" | :everything
}

table Words   | text: Str                   | true_of: List<Solutions> {
  no_solution | "no solution"               | [:nothing]
  no_real     | "No real solutions"         | [:nothing]
  empty_set   | "x = \{}"                   | [:nothing]
  all_reals   | "all real numbers"          | [:everything]
  symbol      | "x ∈ ℝ"                     | [:everything]
  interval    | "(-inf, inf)"               | [:everything]
  count       | "infinitely many solutions" | [:ray, :everything]
}

// Ways to join the working, K, to the words, W. Each rules out the zero.
table Joining | form: Str {
  comma       | "K, W, x != 1"
  words_first | "W, x != 1, K"
  with_and    | "(K) and W and x != 1"
  and_first   | "W and (K), x != 1"
  restricted  | "K, W and x != 1"
  bracketed   | "(K) and (x != 1, W)"
  in_a_case   | "x < x or (K) and W, x != 1"
}

const disagrees = "not checked: the conclusion doesn't agree with the working beside it"

test "words pass only if they're true of their working, and a wrong line stays wrong" {
  (words, joining) = (each(Words.all), each(Joining.all))
  for working in Working.all {
    line = joining.form.replace("W", words.text).replace("K", working.text)
    meant = if words.true_of == [:nothing] { Solutions.nothing } else { working.solutions }
    names_domain = words is :symbol and working is :value and joining is not :in_a_case
    for solutions in Solutions.all {
      work = "{solutions.problem}; {line}"
      expected = if solutions != meant {
        "2: wrong: this step"
      } else if names_domain or words.true_of.has(working.solutions) {
        "1: right: {solutions.report}"
      } else {
        "2: {disagrees}"
      }

      expect (work, headline(work).first_bytes(expected.size)) == (work, expected)
    }
  }
}

test "a conclusion that's untrue of the working beside it isn't checked" with scenarios {
  with_tool(() => {
    input = """
      1) 2(x + 1) = 2x + 3
      2x + 2 = 2x + 3
      2 = 3, all real numbers
      2) 2(x + 1) = 2x + 3
      2 = 2 and no solution
      3) 5x = 3x
      2x = 0
      x = 0, infinitely many solutions
      4) 2(x + 1) = 2x + 3
      2 = 3, no solution
      5) x/(x - 2) = 2/(x - 2)
      x = 2, no solution
      6) 2x > 4
      x > 2, infinitely many solutions

      """
    expect run_command("", input: input) == CommandResult {
      exit_code: 2,
      stdout: """
        stdin:3: 1: right so far, but not checked from here: the conclusion doesn't agree with the working beside it
            3 | 2 = 3, all real numbers
        stdin:5: 2: not checked: the conclusion doesn't agree with the working beside it
            5 | 2 = 2 and no solution
        stdin:8: 3: right so far, but not checked from here: the conclusion doesn't agree with the working beside it
            8 | x = 0, infinitely many solutions
        stdin:9: 4: right: no solution
        stdin:11: 5: right: no solution
        stdin:13: 6: right: x > 2
        6 problems: 3 right, 0 wrong, 3 not checked

        """,
    }
  })
}

test "checking stops at untrue words, even on a first line, but not above them" {
  expect headline("2 = 3, all real numbers; no solution") == "1: {disagrees}"
  expect headline("x = x + 1; 0 = 1, all reals; x = 5") == "2: {disagrees}"
  expect headline("x = x + 1; x = 5; 0 = 1, all reals") == "2: {gains}"
}

test "a comparison with != isn't working, but it can't leave all real numbers empty" {
  expect headline("x = x + 1; 0 != 1, no solution") == "1: right: no solution"
  expect headline("2x != 2; all real numbers, x != 1") == "1: right: all real numbers except x = 1"
  expect headline("x = x + 1; x = 2, x != 2, no solution") == "2: {disagrees}"
  expect headline("x != x; 0 != 0, " + each("all reals", "infinitely many solutions"))
    == "2: {disagrees}"
}

test "each conclusion on a line has to be true" {
  expect headline("x = x; 0 = 0, all reals, infinitely many solutions")
    == "1: right: all real numbers"
  expect headline("x > 2; 2x > 4, all reals, infinitely many solutions") == "2: {disagrees}"
  expect headline("x = x + 1; " + each("0 = 1, ", "") + "no solution, all reals")
    == "2: {disagrees}"
  expect headline("x = x + 1; 0 = 1, all reals or infinitely many solutions") == "2: {disagrees}"
}

test "words in a case are about that case, and the values that meet its condition" {
  expect headline("x^3 = -x; x = 0 or x^2 = -1 and no solution") == "1: right: x = 0"
  expect headline("x^3 = -x; Case 1: x = 0; Case 2: x^2 = -1, all reals")
    .starts_with("3: {so_far}: the conclusion")
  expect headline("|x - 1| = 2x; Case 1: x >= 1; x = -1, no solution; Case 2: x < 1; x = 1/3")
    == "1: right: x = 1/3"
}

test "words aren't passed beside working that can't be solved" {
  expect headline("x = x + 1; no solution and sqrt(x) > 1")
    == "2: not checked: the unknown is under a square root"
}

// Right conclusions for a problem, apart from its zero, and working that may stand beside each.
table Conclusion | text: Str                   | solutions: Solutions {
  all_reals      | "all real numbers"          | :everything
  symbol         | "x in ℝ"                    | :everything
  interval       | "x in (-inf, inf)"          | :everything
  union          | "(-inf, 1] U (1, inf)"      | :everything
  without_zero   | "(-inf, 1) U (1, inf)"      | :everything
  count          | "infinitely many solutions" | :everything
  ray            | "x in (2, inf)"             | :ray
  ray_and_zero   | "x in \{1} U (2, inf)"      | :ray
}

table Ending | text: Str {
  bare       | ""
  restricted | ", x != 1"
  unsolved   | ", x - 1 != 0"
  in_a_case  | " or x < x"
  checked    | "; Check:; 3 = 3"
}

test "a true conclusion is marked just as it would be without its working" {
  (conclusion, ending) = (each(Conclusion.all), each(Ending.all))
  problem = conclusion.solutions.problem
  alone = headline("{problem}; {conclusion.text}{ending.text}")
  for working in Working.all.filter(each => each.solutions == conclusion.solutions) {
    for line in ["{working.text} and {conclusion.text}", "{conclusion.text} and {working.text}"] {
      work = "{problem}; {line}{ending.text}"
      expect (work, headline(work)) == (work, alone)
    }
  }
}

test "working doesn't hide a zero of a denominator in the conclusion beside it" with scenarios {
  with_tool(() => {
    input = """
      1) (x^2 - 1)/(x - 1) = x + 1
      x + 1 = x + 1
      0 = 0, all real numbers
      2) (x^2 - 1)/(x - 1) = x + 1
      0 = 0, all real numbers, x != 1

      """
    expect run_command("", input: input) == CommandResult {
      exit_code: 1,
      stdout: """
        stdin:3: 1: wrong: the answer keeps a false solution
            1 | (x^2 - 1)/(x - 1) = x + 1
            3 | 0 = 0, all real numbers
          Try x = 1: it makes the denominator x - 1 on line 1 zero
          Solutions: all real numbers except x = 1
        stdin:4: 2: right: all real numbers except x = 1
        2 problems: 1 right, 1 wrong, 0 not checked

        """,
    }
  })
}

test "`all real numbers` covers a zero that its working leaves out, in any case" {
  expect headline("x/x = 1; " + each("x/x = 1", "x < 0 or x > 0") + ", all reals") == "2: {keeps}"
  expect headline("x = x, x in (-inf, inf); x = x") == "1: right: all real numbers"
  expect headline("x/x = 1; x = x, x in (-inf, inf)") == "2: {keeps}"
  expect headline("x/x = 1; Case 1: x > 0; x > 0; Case 2: x < 0; 1 = 1, all reals") == "5: {keeps}"
}

test "a set that its working narrows is only a condition, and an answer beside it still counts" {
  expect headline("(x - 1)/x = 0; x - 1 = 0 and x in [0, inf)") == "1: right: x = 1"
  expect headline("|x|/x = 1; x in [0, inf) and x > 0") == "1: right: x > 0"
  expect headline("|x|/x = 1; 2x >= 0 and x in [0, inf)") == "2: {keeps}"
  expect headline("x/x = 1; x < 0 or x > 0, infinitely many solutions").starts_with("1: right")
  expect headline("x/x = 1; x < 0 or x >= 0, infinitely many solutions") == "2: {keeps}"
}

// Work with each kind of solution set, and what "infinitely many solutions" gets below it. N stands
// for a positive number.
table Counted    | form: Str                                 | outcome: Outcome {
  everything     | "x + N = N + x"                           | :right
  ray            | "x > N"                                   | :unchecked
  bounded        | "|x| <= N"                                | :unchecked
  equation       | "|x - N| = x - N"                         | :unchecked
  point_and_ray  | "x^2(x - N) >= 0"                         | :unchecked
  all_but_one    | "x != N"                                  | :unchecked
  all_but_banned | "(x - N)/(x - N) = 1"                     | :unchecked
  cleared        | "(x - N)/(x - N) = 1\nx - N = x - N"      | :unchecked
  two            | "x^2 = N"                                 | :wrong
  touching       | "(x - N)^2 <= 0"                          | :wrong
  nothing        | "|x| < -N"                                | :wrong
  ray_is_banned  | "(x + N)/(|x| - x) = 0\nx = -N or x >= 0" | :wrong
}

type Positive = Int where 1 <= it <= 9

test "saying that there are infinitely many solutions is blamed just when it's false" (
  n: Positive,
) {
  for counted in Counted.all {
    typed = counted.form.replace("N", "{n}") + "\nInfinitely many solutions"
    at = if counted.outcome is :right { 1 } else { typed.lines().size }
    expect_outcome(typed, counted.outcome, at)

    // These words do say which numbers they are.
    everything = typed.replace("Infinitely many solutions", "all real numbers")
    expect_outcome(everything, if counted is :everything { :right } else { :wrong }, at)
  }
}

test "a true count of the solutions doesn't excuse the rest of its line, or stop what passes" {
  expect only_mark("|x|/x = 1; infinitely many solutions, x != 0").outcome is :unchecked
  expect only_mark("x > 2; infinitely many solutions, " + each("x != 3", "x > 1", "x > 3")).outcome
    is :wrong
  expect only_mark("2x > 4; x > 2, infinitely many solutions").outcome is :right
  expect only_mark("x/x = 1; infinitely many solutions; x != 0").outcome is :right
}

test "`infinitely many solutions` is wrong only if there are finitely many" with scenarios {
  with_tool(() => {
    input = """
      1) 2x > 4
      x > 2
      infinitely many solutions
      2) x + 1 = x + 1
      infinitely many solutions
      3) 2x = 4
      infinitely many solutions

      """
    expect run_command("", input: input) == CommandResult {
      exit_code: 2,
      stdout: """
        stdin:3: 1: right so far, but not checked from here: it doesn't say which numbers are the solutions
            3 | infinitely many solutions
        stdin:4: 2: right: all real numbers
        stdin:7: 3: wrong: this step gains a false solution
            6 | 2x = 4
            7 | infinitely many solutions
          No familiar slip gives this line
          Try x = 0: line 7 is true (all real numbers), but line 6 is false (0 = 4)
          Solutions before: x = 2
          Solutions after: all real numbers
        3 problems: 1 right, 1 wrong, 1 not checked

        """,
    }
  })
}
