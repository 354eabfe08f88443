import ./piece { Push }
import ./samples { area, cabinet, combinations_of, drawer, kilograms_at }
import ./wall { Wall }

fn reach_for(piece: Piece) -> Reach? { size(piece, combinations_of(piece))?.reach }

test "only the sides that need it are extended" {
  // To reach 100.1 N, 50 kg has to be 204.2 mm inside each edge.
  expect reach_for(cabinet()) == [5, 5, 0, 0]

  // With the drawer open, 70 kg has its centre 114.3 mm inside the front, and needs 145.9 mm.
  chest = cabinet([drawer("drawer", :front, 300, kilograms_at(:board, 20, 300, 200))])
  expect reach_for(chest) == [32, 0, 0, 0]
}

test "a slanted edge shares its extension between two sides" {
  feet: List<Block> = [area(0, 0, 0, 0), area(800, 0, 800, 0), area(0, 800, 0, 800)]
  stand = Piece { ..cabinet(), feet, body: [kilograms_at(:board, 50, 300, 300)] }

  // The centre is 141.4 mm inside the long edge, and each millimetre adds 0.707 mm.
  expect reach_for(stand) == [0, 44, 0, 45]
}

test "feet can't save a piece that's far too light" {
  expect reach_for(Piece { ..cabinet(), push: Push { force: 10_000, height: 1000 } }) is none
}

test "feet may touch the wall, but not pass it" {
  expect reach_for(Piece { ..cabinet(), wall: Wall { side: :back, at: 405 } }) == [5, 5, 0, 0]
  expect reach_for(Piece { ..cabinet(), wall: Wall { side: :back, at: 404 } }) is none
  expect reach_for(Piece { ..cabinet(), wall: Wall { side: :front, at: -5 } }) == [5, 5, 0, 0]
  expect reach_for(Piece { ..cabinet(), wall: Wall { side: :front, at: -4 } }) is none
  expect reach_for(Piece { ..cabinet(), wall: Wall { side: :left, at: 0 } }) == [5, 5, 0, 0]
}

test "one side of a slanted edge makes up for a wall on its other" {
  feet: List<Block> = [area(0, 0, 0, 0), area(800, 0, 800, 0), area(0, 800, 0, 800)]
  stand = Piece { ..cabinet(), feet, body: [kilograms_at(:board, 50, 300, 300)] }
  expect reach_for(Piece { ..stand, wall: Wall { side: :back, at: 810 } }) == [0, 10, 0, 79]
  expect reach_for(Piece { ..stand, wall: Wall { side: :right, at: 800 } }) == [0, 89, 0, 0]
}
