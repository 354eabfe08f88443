// Builders that several modules' tests share.
import ./geometry { Block, Point }
import ./piece { Kind, Weight }

pub fn spot(x: Int, y: Int) -> Point { Point { x, y, z: 0 } }

pub fn area(x: Int, y: Int, to_x: Int, to_y: Int) -> Block {
  Block.between(spot(x, y), spot(to_x, to_y))
}

pub fn kilograms_at(kind: Kind, kilograms: Int, x: Int, y: Int) -> Weight {
  Weight { name: kind.name, kind, micrograms: kilograms * 1_000_000_000, place: area(x, y, x, y) }
}
