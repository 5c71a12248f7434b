// Sets of real numbers that are made of points and intervals.
import ./point { Point }

// Whether the set has a point, and the numbers from there up to the next edge.
pub data Edge { at: Point, has_point: Bool, has_above: Bool }

// `has_lowest` is for the numbers below the first edge. The edges are in order, and the set changes
// at each one, so a set has only one list of them. Only `extend` adds one.
pub type RealSet { has_lowest: Bool, edges: List<Edge> }

spec fn order(a: Point, b: Point) -> Int {
  opaque
  if a.compare(b) returns _ { a.compare(b) } else { 0 }
}

// The last edge that isn't above x says whether x is a member.
spec fn is_member(x: Point, has_lowest: Bool, edges: [Edge]) -> Bool {
  last = edges.last() else return has_lowest
  if order(last.at, x) < 0 { return last.has_above }
  if order(last.at, x) == 0 { return last.has_point }
  is_member(x, has_lowest, edges[..edges.size - 1])
}

pub spec fn RealSet.contains(self, x: Point) -> Bool { is_member(x, @has_lowest, @edges) }

// Whether x is past `low` by the time that it reaches `high`.
spec fn passes_first(x: Point, low: Point, high: Point) -> Bool {
  if order(high, x) <= 0 { order(low, x) < 0 } else { true }
}

spec fn is_transitive(a: Point, b: Point, x: Point) -> Bool {
  if order(a, b) < 0 { return passes_first(x, a, b) }
  if order(a, b) > 0 { return passes_first(x, b, a) }
  order(a, x).sign() == order(b, x).sign()
}

spec fn passes_in_order(x: Point, edges: [Edge]) -> Bool {
  every at in 1..edges.size { passes_first(x, edges[at - 1].at, edges[at].at) }
}

// Whether x and the edges of both sets compare as points on a line do. It's all that the claims
// here take from `Point.compare`, which is only tested.
pub spec fn RealSet.lines_up(self, other: RealSet, x: Point) -> Bool {
  passes_in_order(x, @edges) and passes_in_order(x, other.edges) and every mine in @edges {
    every theirs in other.edges { is_transitive(mine.at, theirs.at, x) }
  }
}

// Whether the set has the numbers just above its first `count` edges.
fn RealSet.has_after(self, count: Size) -> Bool {
  if count == 0 { @has_lowest } else { @edges[count - 1].has_above }
}

// This isn't a `require`, which would need a proof that comparing points always ends.
fn check_order(lower: Edge, upper: Edge) {
  if lower.at.compare(upper.at) >= 0 { panic("a set's edges are out of order") }
}

// Adds an edge above the others, unless the set doesn't change there.
fn RealSet.extend(edit self, take edge: Edge) {
  if @edges.last() is some(last) { check_order(last, edge) }
  has_below = @has_after(@edges.size)
  if edge.has_point != has_below or edge.has_above != has_below { @edges.push(edge) }
}

pub fn of(has_lowest: Bool, take edges: List<Edge>) -> RealSet {
  for at in 1..edges.size { check_order(edges[at - 1], edges[at]) }
  var set = RealSet { has_lowest, edges: [] }
  for edge in take edges { set.extend(edge) }
  set
}

pub fn RealSet.is_empty(self) -> Bool {
  claim if result {
    every x: Point { not @contains(x) }
  }

  not @has_lowest and @edges.is_empty()
}

pub fn RealSet.has(self, x: Point) -> Bool {
  claim result == @contains(x)

  for edge in reverse @edges {
    side = edge.at.compare(x)
    if side < 0 { return edge.has_above }
    if side == 0 { return edge.has_point }
  }

  @has_lowest
}

// What the set has at a point that lies just above its first `count` edges.
fn RealSet.unchanged_at(self, count: Size, x: Point) -> Edge {
  Edge { at: x, has_point: @has_after(count), has_above: @has_after(count) }
}

// Walks up both sets' edges together.
fn RealSet.combine(self, other: RealSet, rule: Rule) -> RealSet {
  claim every x: Point {
    if @lines_up(other, x) {
      result.contains(x) == rule.keeps(@contains(x), other.contains(x))
    }
  }

  var set = RealSet { has_lowest: rule.keeps(@has_lowest, other.has_lowest), edges: [] }
  var i = 0, j = 0
  while i < @edges.size or j < other.edges.size {
    invariant 0 <= i <= @edges.size and 0 <= j <= other.edges.size

    // Above its last edge, the new set has what the rule makes of the other two.
    invariant set.has_after(set.edges.size) == rule.keeps(@has_after(i), other.has_after(j))
    invariant every x: Point {
      if @lines_up(other, x) {
        set.contains(x) == rule.keeps(
          is_member(x, @has_lowest, @edges[..i]),
          is_member(x, other.has_lowest, other.edges[..j]),
        )
      }
    }

    invariant every x: Point {
      if @lines_up(other, x) and (@reaches(i, x) or other.reaches(j, x)) {
        @is_past(i, x) and other.is_past(j, x) and set.is_past(set.edges.size, x)
      }
    }

    side = if i == @edges.size {
      1
    } else if j == other.edges.size {
      -1
    } else {
      @edges[i].at.compare(other.edges[j].at)
    }

    mine = if side <= 0 { copy @edges[i] } else { @unchanged_at(i, other.edges[j].at) }
    theirs = if side >= 0 { copy other.edges[j] } else { other.unchanged_at(j, mine.at) }
    set.extend(Edge {
      at: if mine.at is :exact(_) { mine.at } else { theirs.at },  // It's easier to read.
      has_point: rule.keeps(mine.has_point, theirs.has_point),
      has_above: rule.keeps(mine.has_above, theirs.has_above),
    })

    if side <= 0 { i += 1 }
    if side >= 0 { j += 1 }
  }

  set
}

// Whether x is at or above the edge that follows the first `count`.
spec fn RealSet.reaches(self, count: Int, x: Point) -> Bool {
  0 <= count < @edges.size and order(@edges[count].at, x) <= 0
}

// Whether x is above the first `count` edges.
spec fn RealSet.is_past(self, count: Int, x: Point) -> Bool {
  not (0 < count <= @edges.size) or order(@edges[count - 1].at, x) < 0
}

type Rule = in_both | only_in_first | in_just_one

fn Rule.keeps(self, is_in_first: Bool, is_in_second: Bool) -> Bool {
  match self {
    :in_both => is_in_first and is_in_second
    :only_in_first => is_in_first and not is_in_second
    :in_just_one => is_in_first != is_in_second
  }
}

pub fn RealSet.within(self, other: RealSet) -> RealSet {
  claim every x: Point {
    if @lines_up(other, x) { result.contains(x) == (@contains(x) and other.contains(x)) }
  }

  @combine(other, :in_both)
}

pub fn RealSet.without(self, other: RealSet) -> RealSet {
  claim every x: Point {
    if @lines_up(other, x) {
      result.contains(x) == (@contains(x) and not other.contains(x))
    }
  }

  @combine(other, :only_in_first)
}

pub fn RealSet.equals(self, other: RealSet) -> Bool {
  claim every x: Point {
    if result and @lines_up(other, x) { @contains(x) == other.contains(x) }
  }

  @combine(other, :in_just_one).is_empty()
}

pub data Bound { at: Point, is_included: Bool }

// A missing bound is infinite.
pub type Piece = single(Point) | interval(low: Bound?, high: Bound?)

// The set's separate points and intervals, in order.
pub fn RealSet.pieces(self) -> List<Piece> {
  claim result.is_empty() == @is_empty()

  var found = List<Piece>(), is_inside = @has_lowest
  var low: Bound? = none
  for edge in @edges {
    bound = Bound { at: copy edge.at, is_included: edge.has_point }
    if is_inside { found.push(:interval(low.take(), copy bound)) }
    if not is_inside and not edge.has_above { found.push(:single(copy edge.at)) }
    is_inside = edge.has_above
    low = bound
  }

  if is_inside { found.push(:interval(low, none)) }
  found
}

pub fn RealSet.is_infinite(self) -> Bool { @pieces().any(piece => piece is :interval(_, _)) }

// The members in order, or none if there are infinitely many.
pub fn RealSet.points(self) -> List<Point>? {
  claim if result is some(found) {
    every x: Point {
      if @contains(x) {
        any member in found { order(member, x) == 0 }
      }
    }
  }

  if @has_lowest or @edges.any(edge => edge.has_above) { return none }
  @edges.filter(edge => edge.has_point).map(edge => copy edge.at)
}

// A member that's easy to check by hand, or none if the set is empty.
pub fn RealSet.example(self) -> Point? {
  claim (result is none) == @is_empty()

  members = @pieces().map(piece => match piece {
    :single(x) => x
    :interval(low, high) => point.of_ratio(point.between(copy low?.at, copy high?.at))
  })

  members.min_by(x => awkwardness(x))
}

fn awkwardness(x: Point) -> (Int, Int) {
  match x {
    :exact(:rational(value)) => (0, "{value}".size)
    :exact(_) => (1, 0)
    :root(_) => (2, 0)
  }
}
