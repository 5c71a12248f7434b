#!/bin/sh
# Runs a large pile, and lines that are too large to work through, through the built program.
set -eu

repeat() { awk -v count="$1" -v text="$2" 'BEGIN { while (count-- > 0) printf "%s", text }'; }

# Marks a file, and checks the exit code and one line of the report.
expect_report() {
  code=0
  "$PROGRAM" "$1" > out 2> err || code=$?
  if [ "$code" != "$2" ] || ! grep -qF -- "$3" out; then
    echo "$1: expected exit code $2 and '$3', but got $code: $(tail -n 9 out | cut -c -200; cat err)"
    exit 1
  fi
}

awk 'BEGIN {
  for (n = 1; n <= 1000; n++) {
    printf "|2x - %d| = 3\n2x - %d = ±3\nx = (%d ± 3)/2\n\n", n, n, n
    printf "x^2 = %dx\nx = %d\n\n", n, n
  }
}' > pile
expect_report pile 1 '2,000 problems: 1,000 right, 1,000 wrong, 0 not checked'

{ echo 'x^2/(x - 1) = 1/(x - 1)'; repeat 3000 'x = ±1\nAgain:\n'; echo 'x = -1'; } > remarks
expect_report remarks 0 'remarks:1: right: x = -1'

{ printf '|x| = 2\nCase 1: x >= 0\n'; repeat 1500 'x = 2\nAgain:\n'; printf 'Case 2: x < 0\n'
  repeat 1500 'x = -2\n'; } > long_cases
expect_report long_cases 0 'long_cases:1: right: x = -2 or x = 2'

{ echo 'x^2 = 4'; repeat 500 'x = 2\nx = -2\nx = ±2\nCase 1: x = 2\nCase 2: x = -2\nx = ±2\n'; } > splits
expect_report splits 0 'splits:1: right: x = -2 or x = 2'

{ echo 'x^2 = 4'; repeat 500 'Case 1: x = 2\nCase 2: x = -2\n|x| = 2\n'; } > rejoined
expect_report rejoined 0 'rejoined:1: right: x = -2 or x = 2'

{ echo '1/x = 2'; repeat 3000 'Note:\nx != 0\n'; echo 'x = 1/2'; } > notes
expect_report notes 0 'notes:1: right: x = 1/2'

printf 'x/x = 1\n%sall reals\n' "$(repeat 3000 'x = x, all reals, ')" > conclusions
expect_report conclusions 1 'conclusions:2: wrong: the answer keeps a false solution'

domains=$(repeat 20000 'x ∈ ℝ, ')
{ echo "${domains}1/x^2 > 0"; repeat 3000 'x < 0 or x > 0, x ∈ ℝ\n'; echo "${domains}x > 0 or x < 0"; } > domains
expect_report domains 0 'domains:1: right: all real numbers except x = 0'

printf '%sx > 2, x ∈ ℝ%s\nx > 2\n' "$(repeat 5000 '(')" "$(repeat 5000 ')')" > deep_domain
expect_report deep_domain 2 "deep_domain:1: not checked: it's nested too deeply"

awk 'BEGIN { print "0 <= x < 100"; for (n = 0; n < 100; n++) printf "%d <= x < %d\n", n, n + 1 }' > cases
expect_report cases 0 'cases:1: right: 0 <= x < 100'

printf 'x = 1%s/3\n3x = 1%s1\n' "$(repeat 2000 0)" "$(repeat 1999 0)" > digits
expect_report digits 1 'digits:2: wrong: this step loses a solution'

printf '3x = 2\nx ~ 0.%s7\n' "$(repeat 5000 6)" > places
expect_report places 0 'places:1: right: x = 2/3'

# Each report has a root rounded to 5,000 places.
printf 'x^2 = 2\nx ~ 1.%s\n\nx^3 = 2\nx ~ 1.%s\n' "$(repeat 5000 4)" "$(repeat 5000 2)" > roots
expect_report roots 1 'rounds to -1.4142135623730950488016887242096980785696'
grep -qF 'rounds to 1.2599210498948731647672106072782283505702' out

printf 'x^2 = 2\nx ~ %s1.4\n' "$(repeat 5000 '1.41, -1.41, ')" > values
expect_report values 0 'values:1: right: x = -sqrt(2) or x = sqrt(2)'

# The verdict stands, though there are too many slips to try.
printf '%s1 = 0\nx = 5\n' "$(repeat 5000 'x + ')" > terms
expect_report terms 1 'The search for a slip was given up'

printf '(x + 1)^999999999999 = 2\nx = 0\n\n2x = 2\nx = 1\n' > power
expect_report power 2 "power:1: not checked: it's too large to work through"
grep -qF 'power:4: right: x = 1' out

# The search for unmarked cases is given up, and the wrong step above the hard line still stands.
printf 'x^2 = 4\nx = 2\n(x + 1)^999999999999 = 2\n' > below
expect_report below 1 'below:2: wrong: this step loses a solution'

# Nor does the search for a step that joins the cases again get as far as the hard line.
printf 'x^2 = 4\nCase 1: x = 2\nx > 1\nCase 2: x = -2\n(x + 1)^999999999999 = 2\nx + 2 = 0\n' > in_case
expect_report in_case 1 'in_case:3: wrong: this step gains a false solution'
