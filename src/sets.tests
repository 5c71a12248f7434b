import sim
import tasks
import ./exact { of_ints, over, sqrt }

// The set's choices for below 0, then 0, between 0 and 2, then 2, and so on to above 6. So the
// number n, from -1 to 7, is in it if choices[n + 1] is true.
fn of_choices(choices: [Bool; 9]) -> RealSet {
  edges = [0, 2, 4, 6].map(n => Edge {
    at: point.of(n),
    has_point: choices[n + 1],
    has_above: choices[n + 2],
  })

  of(choices[0], edges)
}

fn covers(piece: Piece, x: Point) -> Bool {
  match piece {
    :single(only) => only == x
    :interval(low, high) => is_past(low, x, 1) and is_past(high, x, -1)
  }
}

fn is_past(end: Bound?, x: Point, direction: Int) -> Bool {
  bound = end else return true
  x.compare(bound.at) == direction or (bound.is_included and x == bound.at)
}

test "sets combine as their members do" (a: [Bool; 9], b: [Bool; 9]) {
  (first, second) = (of_choices(a), of_choices(b))
  expect first.equals(second) == (a == b)
  expect first.equals(first)
  for n in -1..=7 {
    expect first.within(second).has(point.of(n)) == (a[n + 1] and b[n + 1])
    expect first.without(second).has(point.of(n)) == (a[n + 1] and not b[n + 1])
  }
}

test "each member is in just one piece" (choices: [Bool; 9]) {
  pieces = of_choices(choices).pieces()
  for n in -1..=7 {
    expect pieces.count(piece => covers(piece, point.of(n))) == if choices[n + 1] { 1 } else { 0 }
  }
}

test "an example is a member, and only an empty set has none" (choices: [Bool; 9]) {
  set = of_choices(choices)
  expect set.is_empty() == not choices.has(true)
  if set.example() is some(x) { expect set.has(x) } else { expect set.is_empty() }
}

fn top_root(coefficients: [Int]) -> Point {
  roots = point.roots(of_ints(coefficients))
  roots[roots.size - 1]
}

// Rising points of every kind. Each is given in two forms, where it has two.
fn rungs() -> List<(Point, Point)> {
  [
    (:exact(sqrt(1009 * 1013).neg()), :exact(sqrt(1009).mul(sqrt(1013)).neg())),
    (over(-1, 3), over(-1, 3)),
    (top_root([-2, 0, 0, 1]), top_root([-4, 0, 0, 0, 0, 0, 1])),
    (over(126, 100), over(126, 100)),
    (:exact(sqrt(3).sqrt() else panic("it isn't negative")), top_root([-3, 0, 0, 0, 1])),
  ]
}

// A set's edge at one rung.
data Choice { is_second_form: Bool, has_point: Bool, has_above: Bool }

data Sample { has_lowest: Bool, choices: [Choice?; 5] }

fn Sample.set(self) -> RealSet {
  var edges = List<Edge>()
  for index, (first, second) in rungs() {
    Choice { is_second_form, has_point, has_above } = @choices[index] else continue
    edges.push(Edge { at: if is_second_form { second } else { first }, has_point, has_above })
  }

  of(@has_lowest, edges)
}

// Whether it has the numbers below the first rung, that rung, those up to the next, and so on.
fn Sample.members(self) -> List<Bool> {
  var found: List<Bool> = [@has_lowest]
  for choice in @choices {
    below = found[found.size - 1]
    found.extend([choice?.has_point else below, choice?.has_above else below])
  }

  found
}

fn members(set: RealSet) -> List<Bool> {
  above = [over(-1, 2), over(12599, 10000), over(125995, 100000), over(13, 10), point.of(2)]
  var found: List<Bool> = [set.has(point.of(-2000))]
  for index, (first, second) in rungs() {
    expect set.has(first) == set.has(second)
    found.extend([set.has(first), set.has(above[index])])
  }

  found
}

test "sets with edges of their own combine as their members do" (a: Sample, b: Sample) {
  (first, second, mine, theirs) = (a.set(), b.set(), a.members(), b.members())
  expect members(first) == mine
  expect members(first.within(second)) == List.filled_by(11, at => mine[at] and theirs[at])
  difference = first.without(second)
  expect members(difference) == List.filled_by(11, at => mine[at] and not theirs[at])
  expect (difference.example() is some(x) and first.has(x) and not second.has(x))
    == members(difference).has(true)
}

type Rung = Int where 0 <= it <= 4

test "sets that are nearly the same are equal only if their members are, in whatever form" (
  a: Sample,
  rung: Rung,
  replacement: Choice?,
) {
  var b = a
  for edit choice in b.choices {
    if edit choice is some(edge) { edge.is_second_form = not edge.is_second_form }
  }

  expect a.set().equals(b.set())
  b.choices[rung] = replacement
  expect a.set().equals(b.set()) == (a.members() == b.members())
}

test "points of every kind compare by their places on the line" {
  for i, (a, b) in rungs() {
    for j, (c, d) in rungs() {
      expect [a.compare(c), a.compare(d), b.compare(c), b.compare(d)] == [(i - j).sign(); 4]
    }
  }
}

test "an edge that has two forms keeps the exact one" {
  (exact, root) = rungs()[4]
  only = [exact, root].map(at => of(false, [Edge { at, has_point: true, has_above: false }]))
  expect root is :root(_)
  expect only[0].within(only[1]).example() == exact and only[1].within(only[0]).example() == exact
}

test "edges that are out of order or repeated are refused" {
  edges = [1, each(0, 1)].map(n => Edge { at: point.of(n), has_point: true, has_above: true })
  sim.allow_panics(1)
  expect tasks.isolated(() => of(true, edges)) fails tasks.StopReport { reason: :panic, .. }
}
