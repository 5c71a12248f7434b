homework.txt:4: Ann 1: wrong: this step loses a solution and gains a false solution
    3 | -2x >= 6
    4 | x >= -3
  Likely slip: divided by -2, which is negative, without reversing the inequality
  Replaying it gives: x >= -3
  Try x = -4: line 3 is true (8 >= 6), but line 4 is false (-4 >= -3)
  Try x = 0: line 4 is true (0 >= -3), but line 3 is false (0 >= 6)
  Solutions before: x <= -3
  Solutions after: x >= -3
homework.txt:6: Ann 2: right: x = -3 - sqrt(7) or x = -3 + sqrt(7)
homework.txt:11: Ann 3: wrong: this step loses a solution
    10 | x^2 = 5x
    11 | x = 5
  Likely slip: divided by x, which can be zero
  Replaying it gives: x = 5
  Try x = 0: line 10 is true (0 = 0), but line 11 is false (0 = 5)
  Solutions before: x = 0 or x = 5
  Solutions after: x = 5
3 problems: 1 right, 2 wrong, 0 not checked
