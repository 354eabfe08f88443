import ./piece { Friction }
import ./samples { cabinet, combinations_of, edges_of, kilograms_at }

fn worst(piece: Piece) -> Tipping {
  balance.check(piece, combinations_of(piece), edges_of(piece)).worst
}

fn slides_on(friction: Friction) -> Bool {
  piece = Piece { ..cabinet(), friction }
  comes_first(piece, worst(piece))
}

test "it slides first when friction is less than the lever over the height" {
  // The cabinet's centre is 200 mm inside the edge, and the push is at 1000 mm.
  expect slides_on(0.19) and not slides_on(0.2) and not slides_on(0.21)
}

test "only the loads that count toward tipping add to the grip" {
  var piece = cabinet()
  piece.body.extend([kilograms_at(:load, 30, 300, 200), kilograms_at(:load, 10, 300, -100)])
  expect push(piece, worst(piece)) == 235.3  // 0.4 x 60 kg
}
