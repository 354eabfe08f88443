// Whether ballast would go with a drawer or a leaf as it opens.
import ./geometry { Block }
import ./piece { Part, Weight }

// A shut part carries what rests on it or hangs inside it, unless a fixed board comes between. A
// fitting counts as a board of no size.
pub fn carries(part: Part, place: Block, body: [Weight]) -> Bool {
  claim result or stays_put(place, part, body)

  part.shut.any(weight => weight.kind != :load and weight.place.high.z >= place.low.z)
    and part.shut.any(weight => weight.kind != :load and is_exposed(weight.place, place, body))
}

// The solid is in the place, or under it with no fixed board between.
fn is_exposed(solid: Block, place: Block, body: [Weight]) -> Bool {
  if solid.overlaps(place) { return true }
  solid.is_under(place) and not body.any(fixed => comes_between(fixed, solid, place))
}

// It takes one board that covers all of their overlap, since a runner that laps it holds nothing
// up.
fn comes_between(fixed: Weight, solid: Block, place: Block) -> Bool {
  fixed.kind == :board
    and solid.high.z < fixed.place.high.z <= place.low.z
    and fixed.place.covers_overlap(solid, place)
}

// Seen from above, the point is on the block or its edge. `x` and `y` are in half millimetres, so
// that even the narrowest place has points inside it.
spec fn is_on(x: Int, y: Int, block: Block) -> Bool {
  2 * block.low.x <= x <= 2 * block.high.x and 2 * block.low.y <= y <= 2 * block.high.y
}

// At this point, ballast in the place would be around the weight, or come down on it.
spec fn lands_on(weight: Weight, x: Int, y: Int, place: Block, body: [Weight]) -> Bool {
  2 * place.low.x < x < 2 * place.high.x
    and 2 * place.low.y < y < 2 * place.high.y
    and is_on(x, y, weight.place)
    and weight.place.low.z < place.high.z
    and not any fixed in body {
      fixed.kind == :board
        and is_on(x, y, fixed.place)
        and weight.place.high.z < fixed.place.high.z <= place.low.z
    }
}

// The place is clear above the shut part, or else none of its ballast lands on the part's boards
// or fittings.
pub spec fn stays_put(place: Block, part: Part, body: [Weight]) -> Bool {
  (every weight in part.shut { weight.kind == :load or weight.place.high.z < place.low.z })
    or every weight in part.shut {
      every x: Int {
        every y: Int {
          weight.kind == :load or not lands_on(weight, x, y, place, body)
        }
      }
    }
}
