import ./samples { area }

// Describes the pivots that come after the outline's own edges.
fn corners(feet: [(Int, Int)], wall_side: Direction?) -> List<Text> {
  edges =
    footprint.outline(feet.map(((x, y)) => area(x, y, x, y))) else panic("they enclose an area")
  found = list(edges, wall_side.map(side => Anchor { side, rating: 100, height: 1000 }))
  expect found[..edges.size] == edges
  found[edges.size..].map(edge => "{edge.side()} at {edge.from.x},{edge.from.y}")
}

test "an anchored piece is checked about the corners that point along its wall" {
  diamond = [(0, 9), (9, 0), (18, 9), (9, 18)]
  expect corners(diamond, each(Direction.front, :back)) == ["left at 0,9", "right at 18,9"]
  expect corners(diamond, each(Direction.left, :right)) == ["front at 9,0", "back at 9,18"]
  expect corners(diamond, none) == []
}

test "a side that ends in an edge has no corner to check" {
  triangle = [(0, 0), (9, 0), (0, 9)]
  expect corners(triangle, :back) == ["right at 9,0"]
  expect corners(triangle, :left) == ["back at 0,9"]
  expect corners([(0, 0), (9, 0), (9, 9), (0, 9)], each(Direction.back, :left)) == []
}
