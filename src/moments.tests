import ./geometry { Direction, Point }
import ./samples { kilograms_at, spot }

const front = Edge { from: Point { x: 0, y: 0, z: 0 }, to: Point { x: 600, y: 0, z: 0 } }

fn push_at_a_metre(weights: [Weight], edge: Edge, anchor: Anchor? = none) -> Newtons {
  tipping_push(resistance_of(total(weights, edge), anchor, edge), edge, 1000)
}

test "50 kg that's 200 mm inside the edge tips at 98.0665 N, rounded down" {
  expect push_at_a_metre([kilograms_at(:board, 50, 300, 200)], front) == 98.0
}

test "distance is measured square to a slanted edge" {
  // The point is 500 mm from the edge.
  slanted = Edge { from: spot(0, 0), to: spot(300, 400) }
  expect push_at_a_metre([kilograms_at(:board, 100, -400, 300)], slanted) == 490.3
  diagonal = Edge { from: spot(0, 0), to: spot(500, 500) }
  expect push_at_a_metre([kilograms_at(:board, 100, 0, 1000)], diagonal) == 693.4
}

test "a load counts where it overhangs, and not where it would help" {
  body = kilograms_at(:board, 50, 300, 200)
  expect push_at_a_metre([body, kilograms_at(:load, 50, 300, 200)], front) == 98.0
  expect push_at_a_metre([body, kilograms_at(:fitting, 50, 300, 200)], front) == 196.1
  expect push_at_a_metre([body, kilograms_at(:load, 50, 300, -100)], front) == 49.0
}

test "a piece that falls by itself has a negative push" {
  expect push_at_a_metre([kilograms_at(:board, 50, 300, -200)], front) == -98.1
}

fn anchor_to(side: Direction) -> Anchor { Anchor { side, rating: 200, height: 1500 } }

test "an anchor adds exactly a quarter of its rating at its height, toward its wall or away" {
  expect push_at_a_metre([], front, anchor_to(each(Direction.front, :back))) == 75.0
  expect push_at_a_metre([], front, anchor_to(each(Direction.left, :right))) == 0.0
  expect push_at_a_metre([kilograms_at(:board, 5, 300, -200)], front, anchor_to(:back)) == 65.1
}

test "a slanted edge gains by the cosine of its angle to the wall" {
  slanted = Edge { from: spot(0, 0), to: spot(300, 400) }
  expect push_at_a_metre([], slanted, anchor_to(:back)) == 45.0
  expect push_at_a_metre([], slanted, anchor_to(:left)) == 60.0
}
