# Notes

## Open questions
- **Is it a wrong step to multiply out a denominator, if that lets in a value that makes it zero?**
  We say no. Such a value never counts as an answer, so every step is compared without it. But if
  the problem's last line is an answer that still has the value, that line is reported.
- **How closely does a replayed slip have to give the student's line?** We ask that each side is
  the same once it's simplified. Having the same solutions isn't enough, so a slip that's mixed with
  more work on the same line may go unnamed. The line is still reported.

## Rules that must always hold
1. A step that keeps the same solutions is never marked wrong, however unusual it is.
2. The first step that loses a solution or gains a false one is the one that's reported.
3. The value that I'm shown really exposes the step: one line is true for it, and the other isn't.
4. A value that makes an original denominator zero never counts as an answer.
5. A slip is named only if replaying it gives the student's line.
6. A line that can't be read or solved is never passed or marked wrong. I'm told that it wasn't
   checked, and the rest of the pile is still marked.
