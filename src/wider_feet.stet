// Finds how much further the feet have to reach for a piece to resist its push.
import ./arrangements { is_complete, passes_with }
import ./balance { Tipping }
import ./combinations { Combination }
import ./footprint { Edge }
import ./geometry { Block, Direction }
import ./piece { Piece }

// The search stops here, in millimetres.
pub const max_reach = 10_000

pub const sides: [Direction; 4] = [:front, :back, :left, :right]

// How far every foot is extended toward each of the `sides`.
pub type Reach = [Int; 4]

// `edges` and `worst` are the piece's with those feet.
pub data Widened { reach: Reach, edges: List<Edge>, worst: Tipping }

pub fn extended(feet: [Block], reach: Reach) -> List<Block> {
  claim result.size == feet.size
  claim every at, foot in feet {
    result[at].low.y == foot.low.y - reach[0]
      and result[at].high.y == foot.high.y + reach[1]
      and result[at].low.x == foot.low.x - reach[2]
      and result[at].high.x == foot.high.x + reach[3]
  }

  [front, back, left, right] = reach
  feet.map(foot => Block {
    low: foot.low.shifted(:front, front).shifted(:left, left),
    high: foot.high.shifted(:back, back).shifted(:right, right),
  })
}

// The extended feet have these edges, and the piece passes on them.
pub spec fn is_enough(found: Widened, piece: Piece) -> Bool {
  (every length in found.reach { length >= 0 })
    and footprint.wraps(found.edges, extended(piece.feet, found.reach))
    and passes_with(piece, piece.body, piece.anchor, found.edges, found.worst.push)
}

// With this reach, no foot is past the piece's wall.
pub spec fn stops_at_wall(reach: Reach, piece: Piece) -> Bool {
  wall = piece.wall else return true
  every foot in piece.feet {
    match wall.side {
      :front => foot.low.y - reach[0] >= wall.at
      :back => foot.high.y + reach[1] <= wall.at
      :left => foot.low.x - reach[2] >= wall.at
      :right => foot.high.x + reach[3] <= wall.at
      :down | :up => false
    }
  }
}

// Returns how far the feet can be extended toward each of the `sides`.
fn furthest(piece: Piece) -> Reach {
  claim stops_at_wall(result, piece)

  var reach: Reach = [max_reach; 4]
  wall = piece.wall else return reach
  side = sides.find(wall.side) else panic("a wall is to one side")
  for foot in piece.feet { reach[side] = min(reach[side], wall.gap(foot)) }
  reach
}

// Returns none if the piece still fails. The added timber's weight is left out, which is safe,
// since it's all inside the new outline.
fn attempt(piece: Piece, combinations: [Combination], reach: Reach) -> Widened? {
  require every length in reach { length >= 0 }
  proved require is_complete(combinations, piece.parts)
  claim if result is some(found) { is_enough(found, piece) and found.reach == reach }

  edges = footprint.outline(extended(piece.feet, reach)) else panic("wider feet enclose an area")
  worst = balance.check(piece, combinations, edges).worst
  if worst.resists(piece.push.force) { Widened { reach, edges, worst } } else { none }
}

// Brings down the longest reach on some sides, for as long as the piece passes.
fn shorten(
  piece: Piece,
  combinations: [Combination],
  take start: Widened,
  chosen: [Int],
) -> Widened {
  proved require is_complete(combinations, piece.parts)
  claim if is_enough(old start, piece) { is_enough(result, piece) }
  claim every side in 0..4 { result.reach[side] <= (old start).reach[side] }

  var best = start, too_short = -1
  var enough = chosen.map(side => best.reach[side]).max() else panic("a side is chosen")
  while enough - too_short > 1 {
    middle = (too_short + enough) / 2
    var reach = copy best.reach
    for side in chosen { reach[side] = min(reach[side], middle) }
    if attempt(piece, combinations, reach) is some(found) {
      best = found
      enough = middle
    } else {
      too_short = middle
    }
  }

  best
}

// Returns feet that pass, and that wouldn't with any one side a millimetre shorter. Returns none if
// even the furthest that they can reach isn't enough.
pub fn size(piece: Piece, combinations: [Combination]) -> Widened? {
  proved require is_complete(combinations, piece.parts)
  claim if result is some(found) {
    is_enough(found, piece) and stops_at_wall(found.reach, piece)
  }

  widest = try attempt(piece, combinations, furthest(piece))

  // All four come in together first, so that one side isn't left to make up for another.
  var best = shorten(piece, combinations, widest, [0, 1, 2, 3])
  for side in 0..sides.size { best = shorten(piece, combinations, best, [side]) }

  best
}
