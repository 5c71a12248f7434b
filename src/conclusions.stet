// Judges the words that conclude a line, such as "no solution" in "2 = 3, no solution".
