// Builders that several modules' tests share.
import ./combinations { Combination }
import ./footprint { Edge }
import ./geometry { Block, Direction, Point }
import ./piece { Kind, Part, Piece, Push, Weight }

pub fn spot(x: Int, y: Int) -> Point { Point { x, y, z: 0 } }

pub fn area(x: Int, y: Int, to_x: Int, to_y: Int) -> Block {
  Block.between(spot(x, y), spot(to_x, to_y))
}

pub fn kilograms_at(kind: Kind, kilograms: Int, x: Int, y: Int) -> Weight {
  Weight { name: kind.name, kind, micrograms: kilograms * 1_000_000_000, place: area(x, y, x, y) }
}

pub fn drawer(name: Str, direction: Direction, travel: Int, weight: Weight) -> Part {
  Part(name, :slide(direction, travel), [weight])
}

// It weighs 50 kg, stands on 600 x 400 mm, and has to resist 100 N at a metre.
pub fn cabinet(take parts: List<Part> = []) -> Piece {
  Piece {
    name: "Cabinet",
    feet: [area(0, 0, 600, 400)],
    body: [kilograms_at(:board, 50, 300, 200)],
    parts,
    push: Push { force: 100, height: 1000 },
  }
}

pub fn edges_of(piece: Piece) -> List<Edge> {
  footprint.outline(piece.feet) else panic("a sample's feet enclose an area")
}

pub fn combinations_of(piece: Piece) -> List<Combination> {
  combinations.list(piece.parts.map(part => part.interlocks)) else panic("a sample has few parts")
}
