import ./headlines { headline }

// What a line is true for, apart from 1. That's a zero of each problem's denominator.
table Solutions | problem: Str          | report: Str {
  nothing       | "1/(x - 1) = 0"       | "no solution"
  two           | "1/(x - 1) = 1"       | "x = 2"
  ray           | "(x - 2)/|x - 1| > 0" | "x > 2"
  everything    | "(x - 1)/(x - 1) = 1" | "all real numbers except x = 1"
}

table Working | text: Str             | solutions: Solutions {
  false_sum   | "2 = 3"               | :nothing
  only_zero   | "x - 1 = 0"           | :nothing
  negative    | "x^2 < 0"             | :nothing
  value       | "x = 2"               | :two
  with_zero   | "x^2 + 2 = 3x"        | :two
  factors     | "x - 1 = 0 or 2x = 4" | :two
  bound       | "2x > 4"              | :ray
  true_sum    | "0 = 0"               | :everything
  identity    | "x = x"               | :everything
  square      | "x^2 >= 0"            | :everything
  fraction    | "(x - 1)/(x - 1) = 1" | :everything
}

table Words   | text: Str                   | true_of: List<Solutions> {
  no_solution | "no solution"               | [:nothing]
  no_real     | "No real solutions"         | [:nothing]
  empty_set   | "x = \{}"                   | [:nothing]
  all_reals   | "all real numbers"          | [:everything]
  symbol      | "x ∈ ℝ"                     | [:everything]
  interval    | "(-inf, inf)"               | [:everything]
  count       | "infinitely many solutions" | [:ray, :everything]
}

// Ways to join the working, K, to the words, W. Each rules out the zero.
table Joining | form: Str {
  comma       | "K, W, x != 1"
  words_first | "W, x != 1, K"
  with_and    | "(K) and W and x != 1"
  and_first   | "W and (K), x != 1"
  restricted  | "K, W and x != 1"
  bracketed   | "(K) and (x != 1, W)"
  in_a_case   | "x < x or (K) and W, x != 1"
}

const disagrees = "not checked: the conclusion doesn't agree with the working beside it"

test "words pass only if they're true of their working, and a wrong line stays wrong" (
  words: Words,
  joining: Joining,
) {
  for working in Working.all {
    line = joining.form.replace("W", words.text).replace("K", working.text)
    meant = if words.true_of == [:nothing] { Solutions.nothing } else { working.solutions }
    for solutions in Solutions.all {
      work = "{solutions.problem}; {line}"
      expected = if solutions != meant {
        "2: wrong: this step"
      } else if words.true_of.has(working.solutions) {
        "1: right: {solutions.report}"
      } else {
        "2: {disagrees}"
      }

      expect (work, headline(work).first_bytes(expected.size)) == (work, expected)
    }
  }
}
