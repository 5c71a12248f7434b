// Sets of real numbers that are made of points and intervals.
import ./point { Point }

// Whether the set has a point, and the numbers from there up to the next edge.
pub data Edge { at: Point, has_point: Bool, has_above: Bool }

// `has_lowest` is for the numbers below the first edge. The edges are in order, and the set changes
// at each one, so a set has only one list of them.
pub type RealSet { has_lowest: Bool, edges: List<Edge> }

// The edges have to be in order.
pub fn of(has_lowest: Bool, take edges: List<Edge>) -> RealSet {
  var kept = List<Edge>(), has_below = has_lowest
  for edge in take edges {
    if edge.has_point == has_below and edge.has_above == has_below { continue }
    has_below = edge.has_above
    kept.push(edge)
  }

  RealSet { has_lowest, edges: kept }
}

pub fn RealSet.is_empty(self) -> Bool { not @has_lowest and @edges.is_empty() }

// What the set has at any point and just above it.
fn RealSet.edge_at(self, x: Point) -> Edge {
  below = @edges.partition_point(edge => edge.at.compare(x) < 0)
  if @edges.get(below) is some(edge) and edge.at.compare(x) == 0 { return Edge { ..edge, at: x } }
  inside = if below == 0 { @has_lowest } else { @edges[below - 1].has_above }
  Edge { at: x, has_point: inside, has_above: inside }
}

pub fn RealSet.has(self, x: Point) -> Bool { @edge_at(x).has_point }

fn RealSet.combine(self, other: RealSet, rule: fn(Bool, Bool) -> Bool) -> RealSet {
  points = point.in_order((@edges + other.edges).map(edge => edge.at))
  edges = points.map(x => {
    (mine, theirs) = (@edge_at(x), other.edge_at(x))
    Edge {
      at: x,
      has_point: rule(mine.has_point, theirs.has_point),
      has_above: rule(mine.has_above, theirs.has_above),
    }
  })

  of(rule(@has_lowest, other.has_lowest), edges)
}

pub fn RealSet.within(self, other: RealSet) -> RealSet { @combine(other, (a, b) => a and b) }

pub fn RealSet.without(self, other: RealSet) -> RealSet { @combine(other, (a, b) => a and not b) }

pub fn RealSet.equals(self, other: RealSet) -> Bool { @combine(other, (a, b) => a != b).is_empty() }

pub data Bound { at: Point, is_included: Bool }

// A missing bound is infinite.
pub type Piece = single(Point) | interval(low: Bound?, high: Bound?)

// The set's separate points and intervals, in order.
pub fn RealSet.pieces(self) -> List<Piece> {
  var found = List<Piece>(), is_inside = @has_lowest
  var low: Bound? = none
  for edge in @edges {
    bound = Bound { at: copy edge.at, is_included: edge.has_point }
    if is_inside { found.push(:interval(low.take(), copy bound)) }
    if not is_inside and not edge.has_above { found.push(:single(copy edge.at)) }
    is_inside = edge.has_above
    low = bound
  }

  if is_inside { found.push(:interval(low, none)) }
  found
}

// A member that's easy to check by hand, or none if the set is empty.
pub fn RealSet.example(self) -> Point? {
  members = @pieces().map(piece => match piece {
    :single(x) => x
    :interval(low, high) => point.of_ratio(point.between(copy low?.at, copy high?.at))
  })

  members.min_by(x => awkwardness(x))
}

fn awkwardness(x: Point) -> (Int, Int) {
  match x {
    :exact(:rational(value)) => (0, "{value}".size)
    :exact(_) => (1, 0)
    :root(_) => (2, 0)
  }
}
