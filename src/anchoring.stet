// Finds the anchor that makes a piece resist its push.
import ./arrangements { is_complete }
import ./balance { Tipping }
import ./combinations { Combination }
import ./footprint { Edge, is_loop }
import ./piece { Newtons, Piece }
import ./values { max_length, max_newtons }
import ./wall { Anchor, Wall }

// Ratings are suggested in steps of this many newtons.
const step_newtons = 10

// `worst` is the piece's with this anchor, in place of any that it has.
pub data Fixing { anchor: Anchor, worst: Tipping }

pub type Advice =
  | fix(Fixing)
  | no_board          // none is near enough to the wall
  | still_tips(Edge)  // this is the worst edge with the strongest anchor

fn attempt(piece: Piece, combinations: [Combination], edges: [Edge], anchor: Anchor) -> Fixing {
  proved require is_complete(combinations, piece.parts) and is_loop(edges)

  Fixing { anchor, worst: balance.check(Piece { ..piece, anchor }, combinations, edges).worst }
}

fn rating_of(steps: Int) -> Newtons { Newtons.units(steps * step_newtons * 10) }

// Finds the weakest anchor that's enough, at the greatest height that a description would accept.
pub fn size(piece: Piece, wall: Wall, combinations: [Combination], edges: [Edge]) -> Advice {
  proved require is_complete(combinations, piece.parts) and is_loop(edges)

  top = wall.boards_in_reach(piece.body).map(place => place.high.z).max() else return :no_board
  var too_few = 0, enough = max_newtons / step_newtons
  strongest = Anchor { side: wall.side, rating: rating_of(enough), height: min(top, max_length) }
  var best = attempt(piece, combinations, edges, strongest)
  if not best.worst.resists(piece.push.force) { return :still_tips(best.worst.edge) }

  while enough - too_few > 1 {
    middle = (too_few + enough) / 2
    found = attempt(piece, combinations, edges, Anchor { ..strongest, rating: rating_of(middle) })
    if found.worst.resists(piece.push.force) {
      best = found
      enough = middle
    } else {
      too_few = middle
    }
  }

  :fix(best)
}
