Ann:
1) 5 - 2x >= 11
-2x >= 6
x >= -3

2) x^2 + 6x + 2 = 0
(x + 3)^2 = 7
x = -3 ± sqrt(7)

3) x^2 = 5x
x = 5
