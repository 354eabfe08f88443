import ./geometry { Block, Point }
import ./piece { Kind, Push, Weight }
import ./samples { cabinet, combinations_of, edges_of, kilograms_at }

// It weighs nothing, and its back is at this y. The wall is at 450.
fn post(kind: Kind, y: Int, from: Int, to: Int) -> Weight {
  place = Block { low: Point { x: 0, y: y - 10, z: from }, high: Point { x: 10, y, z: to } }
  Weight { name: "post", kind, micrograms: 0, place }
}

// The cabinet takes 98.07 N to the front or the back, and 147.1 N to either side.
fn advice(
  posts: [Weight],
  force: Newtons = 100,
  anchor: Anchor? = none,
  height: Int = 1000,
) -> Text {
  plain = cabinet()
  piece = Piece { ..plain, body: plain.body + posts, push: Push { force, height }, anchor }
  match size(piece, Wall { side: :back, at: 450 }, combinations_of(piece), edges_of(piece)) {
    :fix(Fixing { anchor: fixed, worst }) => "{fixed.rating} N at {fixed.height}, {worst.push} N"
    :no_board => "no board"
    :too_low(least) => "below {least}"
    :still_tips(edge) => "tips to the {edge.side()}"
  }
}

// With this, the cabinet takes 102.6 N to the front with the strongest anchor.
fn overloaded() -> List<Weight> {
  [post(:board, 400, 0, 500), kilograms_at(:load, 127, 300, -1000)]
}

test "the rating is the least that passes, and a tie fails" {
  expect advice([post(:board, 400, 0, 1000)], 100.4) == "10.0 N at 1000, 100.5 N"
  expect advice([post(:board, 400, 0, 1000)], 100.5) == "20.0 N at 1000, 103.0 N"
  expect advice(overloaded(), 100.4) == "9990.0 N at 500, 101.3 N"
}

test "it goes at the top of the highest board that's within 50 mm of the wall" {
  (near, far) = (post(:board, 400, 0, 500), post(:board, 399, 0, 2000))
  expect advice([far, near, post(:board, 450, 0, 100)]) == "20.0 N at 500, 100.5 N"
  expect advice([far, post(:fitting, 450, 900, 900), post(:load, 450, 900, 900)]) == "no board"
}

test "it goes no higher than an anchor line may say" {
  expect advice([post(:board, 400, 10_000, 20_000)]) == "10.0 N at 10000, 123.0 N"
}

test "it goes no lower than half the push's height, even if no anchor would do" {
  expect advice([post(:board, 400, 0, each(1, 499))], each(100.4, 100.5, 147)) == "below 500"
  expect advice([post(:board, 400, 10_000, 20_000)], height: 20_001) == "below 10001"
}

test "it replaces the anchor that's described" {
  described = Anchor { side: :back, rating: 40, height: 900 }
  expect advice([post(:board, 400, 0, 1000)], 120, described) == "90.0 N at 1000, 120.5 N"
}

test "no anchor will do if the strongest is too weak, or the piece tips along the wall" {
  expect advice(overloaded(), 102.6) == "tips to the front"
  expect advice([post(:board, 400, 0, 1000)], 147) == "tips to the right"
}
