// A piece of furniture, as the checks see it.
import ./combinations { Interlocks }
import ./geometry { Block, Direction, Motion, Swing }
import ./wall { Anchor, Wall }

pub type Newtons = Decimal(1)

// The coefficient of friction between the feet and the floor.
pub type Friction = Decimal(2)

pub const timber_on_a_hard_floor: Friction = 0.4

// A cubic millimetre at 1 kg/m3 weighs a microgram, so every board's mass is a whole number.
pub const micrograms_per_gram = 1_000_000

// Boards and fittings are always there, but a load may be taken off.
pub type Kind = board | fitting | load

pub type Micrograms = Int where it >= 0

// Its mass is spread evenly through its place.
pub data Weight { name: Text, kind: Kind, micrograms: Micrograms, place: Block }

pub fn boards_in(weights: [Weight]) -> List<Weight> {
  weights.filter(weight => weight.kind == :board)
}

// A drawer's way from shut to fully open. The weights go with it however far it's out, and are
// placed as if it were shut.
pub data Slide { direction: Direction, distance: Int, weights: List<Weight> }

// A leaf's way from shut to fully open. The weights go with it at every angle, and are placed as if
// it were shut.
pub data Sweep { swing: Swing, weights: List<Weight> }

pub type Travel = slide(Slide) | sweep(Sweep)

// A drawer or a leaf, with all that it carries when it's shut and when it's fully open.
pub data Part {
  name: Text,
  shut: List<Weight>,
  open: List<Weight>,
  travel: Travel,
  interlocks: Interlocks = [],
}

// A level push, from any direction, at a height in millimetres.
pub data Push { force: Newtons, height: Int } where force > 0 and height > 0

// Returns the least height for an anchor, which is half the push's.
pub fn Push.lowest_anchor(self) -> Int { @height.ceil_div(2) }

pub data Piece {
  name: Text,
  feet: List<Block>,
  body: List<Weight>,  // everything that doesn't move
  parts: List<Part>,
  push: Push,  // what the piece has to resist
  friction: Friction = timber_on_a_hard_floor,
  space: Space? = none,
  wall: Wall? = none,
  anchor: Anchor? = none,
}
  // The sums take the feet to stay put. With a lower anchor, they'd have to grip with more than the
  // push.
  where if anchor is some(fixed) { 2 * fixed.height >= push.height }

fn moved(weights: [Weight], motion: Motion) -> List<Weight> {
  weights.map(weight => Weight { ..weight, place: motion.move(weight.place) })
}

// The loads in `when_open` are placed with the part fully open.
pub fn Part.new(name: Str, motion: Motion, shut: [Weight], when_open: [Weight] = []) -> Part {
  riders = moved(when_open, motion.reversed())
  travel: Travel = match motion {
    :slide(direction, distance) => :slide(Slide { direction, distance, weights: shut + riders })
    :swing(swing) => {
      // A child can swing on a door, but nobody sits on a falling flap.
      weights = shut + if swing.has_upright_hinge() { riders } else { [] }
      :sweep(Sweep { swing, weights })
    }
  }

  Part { name, shut, open: moved(shut, motion) + when_open, travel }
}

// Returns what a leaf carries half way through its half turn. Any other part has no such stop.
pub fn Part.half_way(self) -> List<Weight> {
  if @travel is :sweep(Sweep { swing, .. }) and swing.is_half_turn {
    return @shut.map(weight => Weight { ..weight, place: swing.after_quarter_turn(weight.place) })
  }

  []
}

pub fn Piece.empty_micrograms(self) -> Int {
  weights = @body + @parts.flat_map(part => part.shut)
  weights.filter(weight => weight.kind != :load).sum(weight => weight.micrograms)
}

// Ballast is weighed in steps of 100 g, and is printed as it is, with no rounding.
pub type Kilograms = Decimal(1)

// The weight of one bag of ballast.
pub type Bag = Kilograms where it > 0

// Where ballast may go, and what it would be made of. The density is in kg/m3.
pub data Space { name: Text, place: Block, material: Text, density: Int, bag: Bag? = none }
  where density > 0
    and place.low.x < place.high.x
    and place.low.y < place.high.y
    and place.low.z < place.high.z

// Returns the most ballast that the space holds, in micrograms.
pub fn Space.capacity(self) -> Int { @place.volume() * @density }
