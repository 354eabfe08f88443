// The footprint's outline: the shape of a string pulled tight around the feet.
import ./geometry { Block, Point }

// One straight side of the outline. Seen from above, the footprint is on its left.
// A corner is checked as if it were an edge, which starts there and is a millimetre long.
pub data Edge { from: Point, to: Point, is_corner: Bool = false }

pub spec fn exact_inset(edge: Edge, point: Point) -> Int {
  (edge.to.x - edge.from.x) * (point.y - edge.from.y)
    - (edge.to.y - edge.from.y) * (point.x - edge.from.x)
}

// Returns the point's distance inside the edge, times the edge's length. It's negative outside.
// Leaving the length in keeps it a whole number, even for a slanted edge.
pub fn Edge.inset(self, point: Point) -> Int {
  claim result == exact_inset(self, point)

  (@to.x - @from.x) * (point.y - @from.y) - (@to.y - @from.y) * (point.x - @from.x)
}

pub fn Edge.length_squared(self) -> Int {
  (@to.x - @from.x) * (@to.x - @from.x) + (@to.y - @from.y) * (@to.y - @from.y)
}

// Names the side that the piece falls toward when it tips over this edge.
pub fn Edge.side(self) -> Str {
  side_name((@to.x - @from.x).sign(), (@to.y - @from.y).sign())
}

table side_name(step_x: Int, step_y: Int) -> Str {
  1  | 0  => "front"
  1  | 1  => "front-right"
  0  | 1  => "right"
  -1 | 1  => "back-right"
  -1 | 0  => "back"
  -1 | -1 => "back-left"
  1  | -1 => "front-left"
  _  | _  => "left"
}

spec fn is_corner_of(point: Point, foot: Block) -> Bool {
  point.z == 0
    and (point.x == foot.low.x or point.x == foot.high.x)
    and (point.y == foot.low.y or point.y == foot.high.y)
}

// The edges make a closed loop from one corner of a foot to another, so the footprint is no larger
// than the feet make it. No corner is outside an edge, so it's no smaller either.
pub spec fn wraps(edges: [Edge], feet: [Block]) -> Bool {
  is_loop(edges) and every edge in edges {
    (any foot in feet { is_corner_of(edge.from, foot) })
      and every foot in feet { is_inside(foot, edge) }
  }
}

// Each edge ends where the next starts, and the next turns to the left.
pub spec fn is_loop(edges: [Edge]) -> Bool {
  edges.size >= 3 and every at, edge in edges {
    edge.to == edges[(at + 1) % edges.size].from
      and (edge.to.x != edge.from.x or edge.to.y != edge.from.y)
      and exact_inset(edge, edges[(at + 1) % edges.size].to) > 0
  }
}

spec fn is_inside(foot: Block, edge: Edge) -> Bool {
  every corner: Point {
    if is_corner_of(corner, foot) { exact_inset(edge, corner) >= 0 }
  }
}

fn corners_of(feet: [Block]) -> List<Point> {
  claim every point: Point {
    result.has(point) == any foot in feet { is_corner_of(point, foot) }
  }

  feet.flat_map(foot => [
    Point { x: foot.low.x, y: foot.low.y, z: 0 },
    Point { x: foot.high.x, y: foot.low.y, z: 0 },
    Point { x: foot.high.x, y: foot.high.y, z: 0 },
    Point { x: foot.low.x, y: foot.high.y, z: 0 },
  ])
}

// The edges make a closed loop from corner to corner, and no corner is outside any of them.
fn is_outline(edges: [Edge], corners: [Point]) -> Bool {
  claim if result { is_loop(edges) }
  claim if result {
    every edge in edges {
      corners.has(edge.from) and every corner in corners { exact_inset(edge, corner) >= 0 }
    }
  }

  if edges.size < 3 { return false }
  for at, edge in edges {
    next = edges[(at + 1) % edges.size]
    if edge.to != next.from or edge.inset(next.to) <= 0 { return false }
    if not corners.has(edge.from) or corners.any(corner => edge.inset(corner) < 0) { return false }
  }

  true
}

// Returns the edges anticlockwise, starting from the front. Returns none if the feet are all on one
// line, since they then enclose nothing.
pub fn outline(feet: [Block]) -> List<Edge>? {
  claim if result is some(edges) { wraps(edges, feet) }

  corners = corners_of(feet)
  start = try corners.min_by(corner => (corner.y, corner.x))
  var edges: List<Edge> = [next_edge(start, corners)]
  while edges.last() is some(last) and last.to != start { edges.push(next_edge(last.to, corners)) }

  if edges.size < 3 { return none }
  if not is_outline(edges, corners) { panic("the outline doesn't wrap the feet") }
  edges
}

// Returns the longest edge from this corner of the outline that leaves no corner outside.
fn next_edge(from: Point, corners: [Point]) -> Edge {
  var best = Edge { from, to: from }
  for to in corners {
    candidate = Edge { from, to }
    inset = best.inset(to)
    if inset < 0 or (inset == 0 and candidate.length_squared() > best.length_squared()) {
      best = candidate
    }
  }

  best
}
