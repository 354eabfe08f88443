// The wall that a piece stands against, and the anchor that fixes it there.
import ./geometry { Block, Direction, Point }
import ./piece { Newtons, Weight }

// An anchor can be fixed to a board that's up to this many millimetres from the wall.
pub const max_gap = 50

// `at` is its Y if it's to the front or the back, and otherwise its X. It holds nothing by itself,
// since furniture gets moved.
pub data Wall { side: Direction, at: Int } where side.is_level()

// Returns how far the place stops short of the wall. It's negative if the place reaches past it.
pub fn Wall.gap(self, place: Block) -> Int {
  face = Point { x: @at, y: @at, z: 0 }
  min(face.distance_past(place.low, @side), face.distance_past(place.high, @side))
}

// Returns the places of the body's boards that are near enough to take an anchor.
pub fn Wall.boards_in_reach(self, body: [Weight]) -> List<Block> {
  body
    .filter(weight => weight.kind == :board and @gap(weight.place) <= max_gap)
    .map(board => board.place)
}

// A rigid bracket to the wall on this side, at a height in millimetres.
pub data Anchor { side: Direction, rating: Newtons, height: Int }
  where side.is_level() and rating > 0 and height > 0
