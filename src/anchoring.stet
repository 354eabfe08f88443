// Finds the anchor that makes a piece resist its push.
import ./arrangements { Settings, is_complete, moment_of, never_tips, passes_with, stands_up_to }
import ./balance { Tipping }
import ./combinations { Combination }
import ./footprint { Edge, is_loop }
import ./moments { exact_resistance, withstands }
import ./piece { Newtons, Piece }
import ./values { max_length, max_newtons }
import ./wall { Anchor, Wall }

// Ratings are suggested in steps of this many newtons.
const step_newtons = 10

// `worst` is the piece's with this anchor, in place of any that it has.
pub data Fixing { anchor: Anchor, worst: Tipping }

pub type Advice =
  | fix(Fixing)
  | no_board          // none is near enough to the wall
  | too_low(Int)      // none that's near enough reaches this height, which is the least
  | still_tips(Edge)  // this is the worst edge with the strongest anchor

// The anchor is to this wall, at half the push's height or higher. The piece passes with it, or
// with one that's rated for more.
pub spec fn is_enough(fixing: Fixing, piece: Piece, wall: Wall, edges: [Edge]) -> Bool {
  fixing.anchor.side == wall.side
    and 2 * fixing.anchor.height >= piece.push.height
    and every fitted: Anchor {
      if is_as_strong(fitted, fixing.anchor) {
        passes_with(piece, piece.body, fitted, edges, fixing.worst.push)
      }
    }
}

spec fn is_as_strong(fitted: Anchor, anchor: Anchor) -> Bool {
  fitted.side == anchor.side and fitted.height == anchor.height and fitted.rating >= anchor.rating
}

fn attempt(piece: Piece, combinations: [Combination], edges: [Edge], anchor: Anchor) -> Fixing {
  proved require is_complete(combinations, piece.parts) and is_loop(edges)
  proved require 2 * anchor.height >= piece.push.height
  claim result.anchor == anchor
  claim every fitted: Anchor {
    if is_as_strong(fitted, anchor) {
      stands_up_to(piece, piece.body, fitted, edges, result.worst.push)
    }
  }

  worst = balance.check(Piece { ..piece, anchor }, combinations, edges).worst
  prove every fitted: Anchor {
    every tenths in 0..=worst.push.units {
      if is_as_strong(fitted, anchor) {
        never_tips(piece.body, piece.parts, fitted, edges, tenths, piece.push.height)
      }
    }
  } by {
    stronger_holds_too(piece, anchor, fitted, edges, tenths)
  }

  Fixing { anchor, worst }
}

fn rating_of(steps: Int) -> Newtons { Newtons.units(steps * step_newtons * 10) }

// Finds the weakest anchor that's enough, at the greatest height that a description would accept.
pub fn size(piece: Piece, wall: Wall, combinations: [Combination], edges: [Edge]) -> Advice {
  proved require is_complete(combinations, piece.parts) and is_loop(edges)
  claim if result is :fix(fixing) { is_enough(fixing, piece, wall, edges) }

  top = wall.boards_in_reach(piece.body).map(place => place.high.z).max() else return :no_board
  height = min(top, max_length)
  if height < piece.push.lowest_anchor() { return :too_low(piece.push.lowest_anchor()) }

  var too_few = 0, enough = max_newtons / step_newtons
  strongest = Anchor { side: wall.side, rating: rating_of(enough), height }
  var best = attempt(piece, combinations, edges, strongest)
  if not best.worst.resists(piece.push.force) { return :still_tips(best.worst.edge) }

  while enough - too_few > 1 {
    middle = (too_few + enough) / 2
    found = attempt(piece, combinations, edges, Anchor { ..strongest, rating: rating_of(middle) })
    if found.worst.resists(piece.push.force) {
      best = found
      enough = middle
    } else {
      too_few = middle
    }
  }

  :fix(best)
}

proof fn stronger_holds_too(
  piece: Piece,
  anchor: Anchor,
  fitted: Anchor,
  edges: [Edge],
  tenths: Int,
) {
  require is_as_strong(fitted, anchor) and tenths >= 0
  require never_tips(piece.body, piece.parts, anchor, edges, tenths, piece.push.height)
  claim never_tips(piece.body, piece.parts, fitted, edges, tenths, piece.push.height)

  (body, parts, height) = (piece.body, piece.parts, piece.push.height)
  prove every line: Edge {
    every open: Combination {
      every settings: Settings {
        moment = moment_of(body, parts, open, settings, line)
        holds_too(moment, anchor, fitted, line, tenths, height)
          and holds_too(moment + parts.size, anchor, fitted, line, tenths, height)
      }
    }
  } by {
    moment = moment_of(body, parts, open, settings, line)
    stronger_holds_moment(moment, anchor, fitted, line, tenths, height)
    stronger_holds_moment(moment + parts.size, anchor, fitted, line, tenths, height)
  }
}

spec fn holds_too(
  moment: Int,
  anchor: Anchor,
  fitted: Anchor,
  line: Edge,
  tenths: Int,
  height: Int,
) -> Bool {
  if withstands(exact_resistance(moment, anchor, line), line, tenths, height) {
    withstands(exact_resistance(moment, fitted, line), line, tenths, height)
  }
}

proof fn stronger_holds_moment(
  moment: Int,
  anchor: Anchor,
  fitted: Anchor,
  line: Edge,
  tenths: Int,
  height: Int,
) {
  require is_as_strong(fitted, anchor) and tenths >= 0
  claim holds_too(moment, anchor, fitted, line, tenths, height)

  (weaker, stronger) =
    (exact_resistance(moment, anchor, line), exact_resistance(moment, fitted, line))
  if withstands(weaker, line, tenths, height) {
    moments.withstands_less(weaker, stronger, line, tenths, tenths, height)
  }
}
