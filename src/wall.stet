// The wall that a piece stands against.
import ./geometry { Block, Direction, Point }

// `at` is its Y if it's to the front or the back, and otherwise its X. It holds nothing by itself,
// since furniture gets moved.
pub data Wall { side: Direction, at: Int } where side.is_level()

// Returns how far the place stops short of the wall. It's negative if the place reaches past it.
pub fn Wall.gap(self, place: Block) -> Int {
  face = Point { x: @at, y: @at, z: 0 }
  min(face.distance_past(place.low, @side), face.distance_past(place.high, @side))
}
