import ./samples { spot }

fn pad(x: Int, y: Int, size: Int) -> Block { Block.between(spot(x, y), spot(x + size, y + size)) }

fn traced(feet: [Block]) -> List<Text> {
  edges = outline(feet) else return []
  edges.map(edge => "{edge.side()} from {edge.from.x},{edge.from.y}")
}

test "four square feet make a rectangle, whatever stands between them" {
  feet = [pad(560, 360, 40), pad(0, 0, 40), pad(280, 0, 40), pad(0, 360, 40), pad(560, 0, 40)]
  expect traced(feet)
    == ["front from 0,0", "right from 600,0", "back from 600,400", "left from 0,400"]
}

test "slanted edges are named for both of their sides" {
  expect traced([pad(0, 9, 0), pad(9, 0, 0), pad(18, 9, 0), pad(9, 18, 0)]) == [
    "front-right from 9,0",
    "back-right from 18,9",
    "back-left from 9,18",
    "front-left from 0,9",
  ]
}

test "feet that enclose nothing have no outline" {
  expect outline([]) is none
  expect outline([pad(5, 5, 0), pad(5, 5, 0)]) is none
  expect outline([pad(5, 5, 0), pad(0, 0, 0), pad(9, 9, 0)]) is none
}

test "the check rejects an outline that's too large, too small, open or inside out" {
  (a, b, c, d) = (spot(0, 0), spot(9, 0), spot(9, 9), spot(0, 9))
  triangle = [Edge { from: a, to: b }, Edge { from: b, to: c }, Edge { from: c, to: a }]
  expect is_outline(triangle, [a, b, c])
  expect not is_outline(triangle, [a, b, spot(8, 8)])
  expect not is_outline(triangle, [a, b, c, d])
  expect not is_outline([triangle[0], triangle[1], Edge { from: c, to: d }], [a, b, c, d])
  expect not is_outline(triangle.reversed().map(edge => Edge { from: edge.to, to: edge.from }), [
    a,
    b,
    c,
  ])
}

// The grid is small, so that feet often coincide or line up.
type Cell = Int where -3 <= it <= 3

test "any feet that aren't in a line have an outline, with no straight corner" (
  cells: List<(Cell, Cell)>,
) {
  spots = cells.map(((x, y)) => spot(x, y))
  has_triangle = spots.any(
    a => spots.any(b => spots.any(c => (b.x - a.x) * (c.y - a.y) != (b.y - a.y) * (c.x - a.x)))
  )
  found = outline(spots.map(at => pad(at.x, at.y, 0)))
  expect (found is not none) == has_triangle
  if found is some(edges) {
    for at, edge in edges { expect edge.inset(edges[(at + 1) % edges.size].to) > 0 }
  }
}
