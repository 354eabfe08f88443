// Everything that the command finds out about a piece.
import ./anchoring
import ./arrangements { is_complete, stands_up_to }
import ./balance { Balance, Tipping }
import ./ballast
import ./combinations { Combination }
import ./footprint { Edge, is_loop }
import ./piece { Piece }
import ./pivots
import ./wider_feet { Widened }

pub data Assessment {
  combinations: List<Combination>,
  edges: List<Edge>,
  balance: Balance,
  unanchored: Tipping?,  // the worst with its anchor left off, or none if it has no anchor
  remedies: Remedies?,   // none if the piece passes as it is
}

// Each remedy is enough by itself.
pub data Remedies {
  ballast: ballast.Advice?,   // none if the piece has no space for it
  feet: Widened?,             // none if no feet within reach would do
  anchor: anchoring.Advice?,  // none if the piece has no wall
}

pub fn Assessment.passes(self) -> Bool { @remedies is none }

pub type Refusal = too_many_combinations | feet_in_a_line

// The claims give the numbers of the rules in NOTES.md that they keep.
pub fn assess(piece: Piece) -> Assessment {
  // Rule 1: the combinations are all those that are allowed, unless there are too many.
  spec allowed = combinations.allowed(piece.parts.map(part => part.interlocks), piece.parts.size)
  claim if succeeds { result.combinations == allowed }
  claim (fails :too_many_combinations) == (allowed.size > 65_536)

  // Rule 1: each row of the table is the worst of all those combinations.
  claim if succeeds {
    balance.is_balance(
      result.balance,
      piece,
      result.combinations,
      pivots.list(result.edges, piece.anchor),
    )
  }

  // Rule 2: nothing tips it with less than the worst push, which decides the verdict.
  claim if succeeds {
    stands_up_to(piece, piece.body, piece.anchor, result.edges, result.balance.worst.push)
  }

  claim if succeeds {
    result.passes() == (result.balance.worst.push > piece.push.force)
  }

  // Rule 2: an anchored piece also gets a push for when that's left off, and nothing less tips it.
  claim if succeeds { (result.unanchored is none) == (piece.anchor is none) }
  claim if succeeds and result.unanchored is some(worst) {
    stands_up_to(piece, piece.body, none, result.edges, worst.push)
  }

  // Rule 3: the outline is that of the piece's own feet.
  claim if succeeds { footprint.wraps(result.edges, piece.feet) }

  // Rules 4 and 8: ballast fits and passes, and its bags are no more than it takes.
  claim if succeeds
      and result.remedies is some(remedies)
      and remedies.ballast is some(:add(filling)) {
    piece.space is some(space)
      and ballast.is_sound(filling, piece, space, result.edges)
      and ballast.is_well_packed(filling, piece, space, result.balance)
  }

  // Rules 4 and 5: wider feet pass, and stop at the wall.
  claim if succeeds and result.remedies is some(remedies) and remedies.feet is some(feet) {
    wider_feet.is_enough(feet, piece) and wider_feet.stops_at_wall(feet.reach, piece)
  }

  // Rules 4 and 7: an anchor passes, and is high enough.
  claim if succeeds
      and result.remedies is some(remedies)
      and remedies.anchor is some(:fix(fixing)) {
    piece.wall is some(wall) and anchoring.is_enough(fixing, piece, wall, result.edges)
  }

  combinations = combinations.list(piece.parts.map(part => part.interlocks))
    else fail Refusal.too_many_combinations
  edges = footprint.outline(piece.feet) else fail Refusal.feet_in_a_line
  bare = balance.check(piece, combinations, edges)
  unanchored = worst_without_anchor(piece, combinations, edges)
  if bare.worst.resists(piece.push.force) {
    return Assessment { combinations, edges, balance: bare, unanchored, remedies: none }
  }

  remedies = Remedies {
    ballast: piece.space.map(space => ballast.size(piece, space, combinations, edges, bare)),
    feet: wider_feet.size(piece, combinations),
    anchor: piece.wall.map(wall => anchoring.size(piece, wall, combinations, edges)),
  }

  Assessment { combinations, edges, balance: bare, unanchored, remedies }
}

fn worst_without_anchor(piece: Piece, combinations: [Combination], edges: [Edge]) -> Tipping? {
  proved require is_complete(combinations, piece.parts) and is_loop(edges)

  if piece.anchor is none { return none }
  balance.check(Piece { ..piece, anchor: none }, combinations, edges).worst
}
