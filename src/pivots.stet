// The lines on the floor that a piece is checked about.
//
// Between two edges, a piece is never easier to tip than over one of them. An anchor changes that,
// since it holds both edges that meet in a point, but can't stop a fall along its wall.
import ./footprint { Edge }
import ./geometry { Direction, Point }
import ./wall { Anchor }

// Returns the outline's edges, and then any corners that point along an anchor's wall.
pub fn list(edges: [Edge], anchor: Anchor?) -> List<Edge> {
  wall_side = anchor?.side else return edges
  if wall_side.x == 0 {
    edges + corners_toward(edges, :left) + corners_toward(edges, :right)
  } else {
    edges + corners_toward(edges, :front) + corners_toward(edges, :back)
  }
}

// Returns the corner where the outline ends in a point on this side, if it does.
fn corners_toward(edges: [Edge], side: Direction) -> List<Edge> {
  var found = List<Edge>()
  for at, edge in edges {
    (corner, next) = (edge.to, edges[(at + 1) % edges.size].to)
    if corner.distance_past(edge.from, side) > 0 and corner.distance_past(next, side) > 0 {
      to = Point { ..corner, x: corner.x - side.y, y: corner.y + side.x }
      found.push(Edge { from: corner, to, is_corner: true })
    }
  }

  found
}
