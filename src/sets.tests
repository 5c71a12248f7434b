// The set's choices for below 0, then 0, between 0 and 2, then 2, and so on to above 6. So the
// number n, from -1 to 7, is in it if choices[n + 1] is true.
fn of_choices(choices: [Bool; 9]) -> RealSet {
  edges = [0, 2, 4, 6].map(n => Edge {
    at: point.of(n),
    has_point: choices[n + 1],
    has_above: choices[n + 2],
  })

  of(choices[0], edges)
}

fn covers(piece: Piece, x: Point) -> Bool {
  match piece {
    :single(only) => only == x
    :interval(low, high) => is_past(low, x, 1) and is_past(high, x, -1)
  }
}

fn is_past(end: Bound?, x: Point, direction: Int) -> Bool {
  bound = end else return true
  x.compare(bound.at) == direction or (bound.is_included and x == bound.at)
}

test "sets combine as their members do" (a: [Bool; 9], b: [Bool; 9]) {
  (first, second) = (of_choices(a), of_choices(b))
  expect first.equals(second) == (a == b)
  expect first.equals(first)
  for n in -1..=7 {
    expect first.within(second).has(point.of(n)) == (a[n + 1] and b[n + 1])
    expect first.without(second).has(point.of(n)) == (a[n + 1] and not b[n + 1])
  }
}

test "each member is in just one piece" (choices: [Bool; 9]) {
  pieces = of_choices(choices).pieces()
  for n in -1..=7 {
    expect pieces.count(piece => covers(piece, point.of(n))) == if choices[n + 1] { 1 } else { 0 }
  }
}

test "an example is a member, and only an empty set has none" (choices: [Bool; 9]) {
  set = of_choices(choices)
  expect set.is_empty() == not choices.has(true)
  if set.example() is some(x) { expect set.has(x) } else { expect set.is_empty() }
}
