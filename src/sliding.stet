// Whether a growing push slides the piece along the floor before it tips it.
import ./balance { Tipping }
import ./moments
import ./openings
import ./piece { Newtons, Piece, Weight }

// Returns what's in the piece as it tips, which leaves out the loads that would hold it down.
pub fn weights_in(piece: Piece, tipping: Tipping) -> List<Weight> {
  var weights = moments.counted(piece.body, tipping.edge)
  for number, part in piece.parts {
    weights += if tipping.open.has(number) {
      openings.counted(part, tipping.edge)
    } else {
      moments.counted(part.shut, tipping.edge)
    }
  }

  weights
}

// Returns the push that starts this arrangement sliding, rounded down.
pub fn push(piece: Piece, tipping: Tipping) -> Newtons {
  micrograms = weights_in(piece, tipping).sum(weight => weight.micrograms)
  moments.weight_of(micrograms * piece.friction.units / 100)
}

// A tie counts as tipping, which is the worse outcome.
pub fn comes_first(piece: Piece, tipping: Tipping) -> Bool { push(piece, tipping) < tipping.push }
