// Places in a piece, and how drawers and leaves move them. Every length is in whole millimetres.

// Seen from the front, x runs to the right, y runs to the back, and z runs up from the floor.
pub data Point { x: Int, y: Int, z: Int }

pub table Direction | x: Int | y: Int | z: Int {
  left              | -1     | 0      | 0
  right             | 1      | 0      | 0
  front             | 0      | -1     | 0
  back              | 0      | 1      | 0
  down              | 0      | 0      | -1
  up                | 0      | 0      | 1
}

pub fn Direction.is_level(self) -> Bool { @z == 0 }

// Returns 1 for the same direction, -1 for the opposite one, and 0 for one at right angles.
pub fn Direction.alignment(self, other: Direction) -> Int {
  @x * other.x + @y * other.y + @z * other.z
}

pub fn Point.shifted(self, direction: Direction, distance: Int) -> Point {
  Point {
    x: @x + direction.x * distance,
    y: @y + direction.y * distance,
    z: @z + direction.z * distance,
  }
}

// Returns how far this point lies past `origin`, measured in the given direction.
pub fn Point.distance_past(self, origin: Point, direction: Direction) -> Int {
  (@x - origin.x) * direction.x + (@y - origin.y) * direction.y + (@z - origin.z) * direction.z
}

// A box that's square to the axes. It may have no size, and then it marks a point.
pub data Block { low: Point, high: Point }

pub fn Block.between(a: Point, b: Point) -> Block {
  Block {
    low: Point { x: min(a.x, b.x), y: min(a.y, b.y), z: min(a.z, b.z) },
    high: Point { x: max(a.x, b.x), y: max(a.y, b.y), z: max(a.z, b.z) },
  }
}

pub fn Block.floor_area(self) -> Int { (@high.x - @low.x) * (@high.y - @low.y) }
pub fn Block.height(self) -> Int { @high.z - @low.z }
pub fn Block.volume(self) -> Int { @floor_area() * @height() }

// Blocks that only touch don't overlap. A point overlaps a block that it's inside.
pub fn Block.overlaps(self, other: Block) -> Bool {
  @overlaps_from_above(other) and @low.z < other.high.z and other.low.z < @high.z
}

// More than half of this block's volume is in the other.
pub fn Block.is_mostly_inside(self, other: Block) -> Bool {
  if not @overlaps(other) { return false }
  width = min(@high.x, other.high.x) - max(@low.x, other.low.x)
  depth = min(@high.y, other.high.y) - max(@low.y, other.low.y)
  height = min(@high.z, other.high.z) - max(@low.z, other.low.z)
  2 * width * depth * height > @volume()
}

// Some of this block is straight below the other, whether or not they touch.
pub fn Block.is_under(self, other: Block) -> Bool {
  @overlaps_from_above(other) and @high.z <= other.low.z
}

fn Block.overlaps_from_above(self, other: Block) -> Bool {
  @low.x < other.high.x
    and other.low.x < @high.x
    and @low.y < other.high.y
    and other.low.y < @high.y
}

// Seen from above, this block covers all of the other. Its edges count.
pub fn Block.covers(self, other: Block) -> Bool { @covers_overlap(other, other) }

// Seen from above, this block covers all that the other two share. Its edges count.
pub fn Block.covers_overlap(self, a: Block, b: Block) -> Bool {
  @low.x <= max(a.low.x, b.low.x)
    and @low.y <= max(a.low.y, b.low.y)
    and @high.x >= min(a.high.x, b.high.x)
    and @high.y >= min(a.high.y, b.high.y)
}

// A leaf that points `from` its hinge when it's shut points `toward` after a quarter turn. It's
// then fully open, unless it makes a half turn.
pub data Swing { hinge: Point, from: Direction, toward: Direction, is_half_turn: Bool = false }

pub fn Swing.has_upright_hinge(self) -> Bool { @from.is_level() and @toward.is_level() }

fn Swing.turn_point(self, point: Point) -> Point {
  along = point.distance_past(@hinge, @from)
  across = point.distance_past(@hinge, @toward)
  point.shifted(@from, -across - along).shifted(@toward, along - across)
}

pub fn Swing.after_quarter_turn(self, block: Block) -> Block {
  Block.between(@turn_point(block.low), @turn_point(block.high))
}

// How a part gets from shut to open.
pub type Motion = slide(Direction, Int) | swing(Swing)

// Returns where a block of the shut part is once the part is open.
pub fn Motion.move(self, block: Block) -> Block {
  match self {
    :slide(direction, distance) =>
      Block.between(block.low.shifted(direction, distance), block.high.shifted(direction, distance))
    :swing(swing) => {
      turned = swing.after_quarter_turn(block)
      if swing.is_half_turn { swing.after_quarter_turn(turned) } else { turned }
    }
  }
}

// Returns the motion that shuts the part again.
pub fn Motion.reversed(self) -> Motion {
  match self {
    :slide(direction, distance) => :slide(direction, -distance)
    :swing(swing) => :swing(Swing { ..swing, from: swing.toward, toward: swing.from })
  }
}
