// Finds the restrictions that are stated below a problem's first line, and aren't steps.
part of marking
