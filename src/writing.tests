import ./number
import ./samples { Recipe, read }

test "a tidy line is written as it was typed" {
  line = each(
    "2x^2 - 4(x - 1) + 0.05 = -x/2",
    "(1/2)x - (x - 3) >= (x + 1)/(2x)",
    "x = (1 - 2sqrt(5))/2 or -1 < x <= 2.5",
    "(x < 1 or x > 2) and x != 3",
    "abs(|x| - 1) = 2 * 3(-x)^2",
    "no solution",
    "all real numbers",
  )
  expect statement(read(line), "x") == line
}

test "what's written reads back with the same value" (recipe: Recipe) {
  original = samples.expr(recipe)
  :compare(again) = read("{expr(original, "t")} = 0") else panic("it's one equation")
  for n in -2..=3 {
    expect again.left.value(number.of(n)) == original.value(number.of(n))
  }
}
