// Everything that the command finds out about a piece.
import ./balance { Balance }
import ./combinations { Combination }
import ./footprint
import ./piece { Piece }

pub data Assessment { combinations: List<Combination>, balance: Balance }

pub type Refusal = too_many_combinations | feet_in_a_line

pub fn assess(piece: Piece) -> Assessment {
  combinations = combinations.list(piece.parts.map(part => part.interlocks))
    else fail Refusal.too_many_combinations
  edges = footprint.outline(piece.feet) else fail Refusal.feet_in_a_line
  Assessment { balance: balance.check(piece, combinations, edges), combinations }
}

pub fn Assessment.passes(self, piece: Piece) -> Bool { @balance.worst.resists(piece.push.force) }
