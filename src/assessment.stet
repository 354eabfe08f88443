// Everything that the command finds out about a piece.
import ./anchoring
import ./arrangements { is_complete, never_tips }
import ./balance { Balance, Tipping }
import ./ballast
import ./combinations { Combination }
import ./footprint { Edge, is_loop }
import ./piece { Piece }
import ./pivots
import ./wider_feet { Widened }

pub data Assessment {
  combinations: List<Combination>,
  edges: List<Edge>,
  balance: Balance,
  unanchored: Tipping?,  // the worst with its anchor left off, or none if it has no anchor
  remedies: Remedies?,   // none if the piece passes as it is
}

// Each remedy is enough by itself.
pub data Remedies {
  ballast: ballast.Advice?,   // none if the piece has no space for it
  feet: Widened?,             // none if no feet within reach would do
  anchor: anchoring.Advice?,  // none if the piece has no wall
}

pub fn Assessment.passes(self) -> Bool { @remedies is none }

pub type Refusal = too_many_combinations | feet_in_a_line

pub fn assess(piece: Piece) -> Assessment {
  // The claims below are about every allowed combination, and the outline of the piece's own feet.
  claim if succeeds {
    result.combinations
        == combinations.allowed(piece.parts.map(part => part.interlocks), piece.parts.size)
      and footprint.wraps(result.edges, piece.feet)
  }

  claim (fails :too_many_combinations)
    == (combinations.allowed(piece.parts.map(part => part.interlocks), piece.parts.size).size
      > 65_536)

  claim if succeeds {
    balance.is_balance(
      result.balance,
      piece,
      result.combinations,
      pivots.list(result.edges, piece.anchor),
    )
  }

  claim if succeeds {
    result.passes() == (result.balance.worst.push > piece.push.force)
  }

  // Nothing tips it in any direction with less than the worst push, whichever parts are open,
  // however far, and whichever loads are taken off.
  claim if succeeds {
    every tenths in 0..=result.balance.worst.push.units {
      never_tips(piece.body, piece.parts, piece.anchor, result.edges, tenths, piece.push.height)
    }
  }

  // A piece that passes doesn't tip.
  claim if succeeds and result.remedies is none {
    never_tips(
      piece.body, piece.parts, piece.anchor, result.edges, piece.push.force.units,
      piece.push.height,
    )
  }

  claim if succeeds
      and result.remedies is some(remedies)
      and remedies.ballast is some(:add(filling)) {
    piece.space is some(space)
      and ballast.is_sound(filling, piece, space, result.edges)
      and ballast.is_well_packed(filling, piece, space, result.balance)
  }

  claim if succeeds and result.remedies is some(remedies) and remedies.feet is some(feet) {
    wider_feet.is_enough(feet, piece) and wider_feet.stops_at_wall(feet.reach, piece)
  }

  claim if succeeds
      and result.remedies is some(remedies)
      and remedies.anchor is some(:fix(fixing)) {
    piece.wall is some(wall) and anchoring.is_enough(fixing, piece, wall, result.edges)
  }

  // If its anchor is left off, nothing tips it with less than the push that's given for that.
  claim if succeeds { (result.unanchored is none) == (piece.anchor is none) }
  claim if succeeds and result.unanchored is some(worst) {
    every tenths in 0..=worst.push.units {
      never_tips(piece.body, piece.parts, none, result.edges, tenths, piece.push.height)
    }
  }

  combinations = combinations.list(piece.parts.map(part => part.interlocks))
    else fail Refusal.too_many_combinations
  edges = footprint.outline(piece.feet) else fail Refusal.feet_in_a_line
  bare = balance.check(piece, combinations, edges)
  unanchored = worst_without_anchor(piece, combinations, edges)
  if bare.worst.resists(piece.push.force) {
    return Assessment { combinations, edges, balance: bare, unanchored, remedies: none }
  }

  remedies = Remedies {
    ballast: piece.space.map(space => ballast.size(piece, space, combinations, edges, bare)),
    feet: wider_feet.size(piece, combinations),
    anchor: piece.wall.map(wall => anchoring.size(piece, wall, combinations, edges)),
  }

  Assessment { combinations, edges, balance: bare, unanchored, remedies }
}

fn worst_without_anchor(piece: Piece, combinations: [Combination], edges: [Edge]) -> Tipping? {
  proved require is_complete(combinations, piece.parts) and is_loop(edges)

  if piece.anchor is none { return none }
  balance.check(Piece { ..piece, anchor: none }, combinations, edges).worst
}
