// The lines on the floor that a piece is checked about.
//
// Between two edges, a piece is never easier to tip than over one of them. An anchor changes that,
// since it holds both edges that meet in a point, but can't stop a fall along its wall.
//
// In every module, `edges` are just the outline's, and `pivot_lines` may have corners too. Either
// kind of pivot is an Edge.
import ./footprint { Edge }
import ./geometry { Direction, Point }
import ./wall { Anchor }

// The outline runs toward this side as far as the end of the edge `at`, and then turns away.
pub spec fn is_point(edges: [Edge], at: Int, side: Direction) -> Bool {
  if not (0 <= at < edges.size) { return false }
  (from, corner, next) = (edges[at].from, edges[at].to, edges[(at + 1) % edges.size].to)
  match side {
    :left => corner.x < from.x and corner.x < next.x
    :right => corner.x > from.x and corner.x > next.x
    :front => corner.y < from.y and corner.y < next.y
    :back => corner.y > from.y and corner.y > next.y
    :down | :up => false
  }
}

// The pivot is at this corner, and the piece tips over it straight toward this side.
pub spec fn faces(pivot: Edge, corner: Point, side: Direction) -> Bool {
  pivot.is_corner
    and pivot.from == corner
    and pivot.to.x == corner.x - side.y
    and pivot.to.y == corner.y + side.x
}

pub spec fn is_along_wall(side: Direction, anchor: Anchor?) -> Bool {
  anchor is some(fixed)
    and if fixed.side is :front | :back { side is :left | :right } else { side is :front | :back }
}

// If the outline ends in a point on this side, that corner is among the pivots.
pub spec fn has_point(pivot_lines: [Edge], edges: [Edge], side: Direction) -> Bool {
  every at, edge in edges {
    if is_point(edges, at, side) {
      any pivot in pivot_lines { faces(pivot, edge.to, side) }
    }
  }
}

spec fn is_at_point(pivot: Edge, edges: [Edge], side: Direction) -> Bool {
  any at, edge in edges { is_point(edges, at, side) and faces(pivot, edge.to, side) }
}

// The pivots have every edge, and every corner that points along the anchor's wall.
pub spec fn are_enough(pivot_lines: [Edge], edges: [Edge], anchor: Anchor?) -> Bool {
  (every edge in edges { pivot_lines.has(edge) }) and every side: Direction {
    if is_along_wall(side, anchor) { has_point(pivot_lines, edges, side) }
  }
}

// Returns the outline's edges, and then any corners that point along an anchor's wall.
pub fn list(edges: [Edge], anchor: Anchor?) -> List<Edge> {
  claim are_enough(result, edges, anchor)
  claim result.size >= edges.size and result[..edges.size] == edges
  claim every pivot in result[edges.size..] {
    any side: Direction {
      is_along_wall(side, anchor) and is_at_point(pivot, edges, side)
    }
  }

  wall_side = anchor?.side else return edges
  if wall_side.x == 0 {
    edges + corners_toward(edges, :left) + corners_toward(edges, :right)
  } else {
    edges + corners_toward(edges, :front) + corners_toward(edges, :back)
  }
}

// Returns the corner where the outline ends in a point on this side, if it does.
fn corners_toward(edges: [Edge], side: Direction) -> List<Edge> {
  require side.is_level()
  claim has_point(result, edges, side)
  claim every pivot in result { is_at_point(pivot, edges, side) }

  var found = List<Edge>()
  for at, edge in edges {
    (corner, next) = (edge.to, edges[(at + 1) % edges.size].to)
    if corner.distance_past(edge.from, side) > 0 and corner.distance_past(next, side) > 0 {
      to = Point { ..corner, x: corner.x - side.y, y: corner.y + side.x }
      found.push(Edge { from: corner, to, is_corner: true })
    }
  }

  found
}
