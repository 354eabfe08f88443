// Draws random pieces. Each is written as a description, and also as the masses that the slow model
// needs, so nothing here uses the command's code.
import random
import ./model

pub data Spot { x: F64, y: F64, z: F64 }
pub data Foot { x: Int, y: Int, size: Int }

pub data Mass {
  kilograms: F64,
  shut: Spot,   // where it is with its part shut, or would be if it were there
  part: Text?,  // none for the body
  movement: Movement,
  load: Text? = none,  // its name, if it can be taken off
  is_when_open: Bool = false,
}

// No name has a digit in it, so that a report's figures are easy to pick out.
pub data Sketch {
  text: Text = "",
  newtons: Int = 0,
  height: Int = 0,
  friction: F64 = 0.4,
  feet: List<Foot> = [],
  masses: List<Mass> = [],
  parts: List<Text> = [],
  interlocks: List<List<Text>> = [],
  space_centre: Spot = Spot { x: 0.0, y: 0.0, z: 0.0 },
  space_kilograms: F64 = 0.0,
  space_density: Int = 0,
  solid: List<Spot> = [],                 // the corners of all that mustn't be past a wall
  fixed_boards: List<(Spot, Spot)> = [],  // two opposite corners of each
  wall: Wall? = none,
  anchor: Anchor? = none,
}

pub data Anchor { newtons: Int, height: Int }

// It's this far from the origin, toward its side.
pub data Wall { side: Way, distance: F64 }

pub fn Wall.gap(self, at: Spot) -> F64 { @distance - at.dot(@side.unit()) }

pub fn Wall.line(self) -> Text {
  position = (@distance * F64(@side.x + @side.y)).to_int() else panic("a wall's place is finite")
  "wall: {@side.name} at {position}\n"
}

pub fn Foot.corners(self) -> List<Spot> { [spot(@x, @y, 0), spot(@x + @size, @y + @size, 0)] }

pub fn spot(x: Int, y: Int, z: Int) -> Spot { Spot { x: F64(x), y: F64(y), z: F64(z) } }

fn Spot.plus(self, other: Spot, times: F64 = 1.0) -> Spot {
  Spot { x: @x + other.x * times, y: @y + other.y * times, z: @z + other.z * times }
}

fn Spot.dot(self, other: Spot) -> F64 { @x * other.x + @y * other.y + @z * other.z }

fn Spot.cross(self, other: Spot) -> Spot {
  Spot {
    x: @y * other.z - @z * other.y,
    y: @z * other.x - @x * other.z,
    z: @x * other.y - @y * other.x,
  }
}

fn Spot.words(self) -> Text { "{@x} {@y} {@z}" }

pub table Way | x: Int | y: Int | z: Int | opposite: Str {
  left        | -1     | 0      | 0      | "right"
  right       | 1      | 0      | 0      | "left"
  front       | 0      | -1     | 0      | "back"
  back        | 0      | 1      | 0      | "front"
  down        | 0      | 0      | -1     | "up"
  up          | 0      | 0      | 1      | "down"
}

fn Way.unit(self) -> Spot { spot(@x, @y, @z) }

fn one_of(ways: [Way], edit rng: random.Rng) -> Way { ways[rng.below(ways.size)] }

pub type Movement = still | slide(Way, travel: F64) | turn(hinge: Spot, axis: Spot, degrees: F64)

// How far it goes when it's fully open: millimetres for a drawer, and degrees for a leaf.
pub fn Movement.widest(self) -> F64 {
  match self {
    :still => 0.0
    :slide(_, travel) => travel
    :turn(_, _, degrees) => degrees
  }
}

pub fn Movement.is_flap(self) -> Bool { self is :turn(_, axis, _) and axis.z == 0.0 }

// Opens it by so many millimetres or degrees.
pub fn Movement.apply(self, at: Spot, opening: F64) -> Spot {
  match self {
    :still => at
    :slide(way, _) => at.plus(way.unit(), opening)

    // This is Rodrigues' formula.
    :turn(hinge, axis, _) => {
      (arm, sine, cosine) = (at.plus(hinge, -1.0), sine_of(opening), sine_of(opening + 90.0))
      hinge.plus(arm, cosine).plus(axis.cross(arm), sine).plus(axis, axis.dot(arm) * (1.0 - cosine))
    }
  }
}

fn Movement.open(self, at: Spot) -> Spot { @apply(at, @widest()) }

// Returns where a spot is when it's shut, after a quarter turn or 90 mm, and fully open.
fn Movement.stops(self, at: Spot) -> List<Spot> { [at, @apply(at, 90.0), @open(at)] }

// Rounding makes a right angle's sine exact.
fn sine_of(degrees: F64) -> F64 {
  sine = degrees.to_radians().sin()
  if (degrees / 90.0).round() * 90.0 == degrees { sine.round() } else { sine }
}

// The body, or one of the parts, with two opposite corners of its board.
data Carrier { part: Text?, movement: Movement, board: (Spot, Spot) }

fn Carrier.is_over_board(self, at: Spot) -> Bool {
  (a, b) = @board
  min(a.x, b.x) <= at.x <= max(a.x, b.x) and min(a.y, b.y) <= at.y <= max(a.y, b.y)
}

pub fn random_sketch(seed: u64, has_wall: Bool = false) -> Sketch {
  var rng = random.new(seed)
  var sketch = Sketch { text: "material oak: 700 kg/m3\n" }
  for (x, y) in [(0, 0), (600, 0), (300, 500), (0, 400), (600, 400)].first_items(3 + rng.below(3)) {
    foot = Foot { x: x + 50 * rng.below(3), y: y + 50 * rng.below(3), size: 20 * rng.below(3) }
    sketch.text += "foot: {foot.size} x {foot.size} at {foot.x} {foot.y}\n"
    sketch.feet.push(foot)
    sketch.solid += foot.corners()
  }

  // It lies between the ballast's space and the parts, so that none of them opens through it.
  board = (spot(0, 0, 400), spot(701, 501, 420 + rng.below(200)))
  body = Carrier { part: none, movement: :still, board }
  sketch.add_board(body)
  sketch.add_extras(body, spot(350, 250, 900), 450, edit rng)
  for name in ["ash", "elm", "fir", "gum"].first_items(rng.below(5)) {
    sketch.add_part(name, edit rng)
  }

  for _ in 0..rng.below(4) { sketch.add_interlock(edit rng) }
  sketch.add_space(edit rng)
  post_top = if has_wall { sketch.add_wall(edit rng) } else { none }
  sketch.add_push(edit rng)
  if post_top is some(top) { sketch.add_anchor(top, edit rng) }
  sketch
}

// Until the push is added, `height` is as high as a board reaches.
fn Sketch.add_board(edit self, carrier: Carrier) {
  (a, b) = carrier.board
  low = Spot { x: min(a.x, b.x), y: min(a.y, b.y), z: min(a.z, b.z) }
  (width, depth, height) = ((a.x - b.x).abs(), (a.y - b.y).abs(), (a.z - b.z).abs())
  @text += "board plank: oak {width} x {depth} x {height} at {low.words()}\n"
  centre = a.plus(b.plus(a, -1.0), 0.5)
  @masses.push(carrier.carry(width * depth * height * 700e-9, centre))
  @solid += carrier.movement.stops(a) + carrier.movement.stops(b)
  if carrier.part is none { @fixed_boards.push((a, b)) }
  for corner in [a, b, carrier.movement.open(a), carrier.movement.open(b)] {
    @height = max(@height, corner.z.to_int() else panic("a corner is finite"))
  }
}

fn Carrier.carry(self, kilograms: F64, shut: Spot) -> Mass {
  Mass { kilograms, shut, part: @part, movement: @movement }
}

fn near(centre: Spot, spread: Int, edit rng: random.Rng) -> Spot {
  across = 2 * spread + 1
  centre.plus(spot(rng.below(across) - spread, rng.below(across) - spread, rng.below(50)))
}

// May add a fitting, and a load.
fn Sketch.add_extras(edit self, carrier: Carrier, centre: Spot, spread: Int, edit rng: random.Rng) {
  if rng.below(2) == 0 {
    (kilograms, at) = (F64(1 + rng.below(4000)) / 1000.0, near(centre, spread, edit rng))
    @text += "fitting iron: {kilograms} kg at {at.words()}\n"
    @masses.push(carrier.carry(kilograms, at))
    @solid += carrier.movement.stops(at)
  }

  if rng.below(4) == 0 { return }
  name = "{carrier.part else "body"} load"
  kilograms = F64(1 + rng.below(if carrier.part is none { 30 } else { 15 }))
  mass = Mass { ..carrier.carry(kilograms, near(centre, spread, edit rng)), load: name }
  opened = mass.movement.open(mass.shut)

  // A `when open` load that's over its part's shut board would be refused.
  if carrier.part is not none and rng.below(2) == 0 and not carrier.is_over_board(opened) {
    @text += "load {name}: {kilograms} kg at {opened.words()} when open\n"
    @masses.push(Mass { ..mass, is_when_open: true })
  } else {
    @text += "load {name}: {kilograms} kg at {mass.shut.words()}\n"
    @masses.push(mass)
  }
}

fn Sketch.add_part(edit self, name: Str, edit rng: random.Rng) {
  if rng.below(2) == 0 { @add_leaf(name, edit rng) } else { @add_drawer(name, edit rng) }
  @text += "end\n"
  @parts.push(name)
}

fn Sketch.add_drawer(edit self, name: Str, edit rng: random.Rng) {
  way = one_of(Way.all.filter(each => each.z == 0), edit rng)
  travel = F64(100 + rng.below(400))
  @text += "drawer {name}: slides {travel} to {way.name}\n"
  board = (spot(100, 0, 620), spot(500, 400, 650))
  drawer = Carrier { part: name, movement: :slide(way, travel), board }
  @add_board(drawer)
  @add_extras(drawer, spot(300, 200, 650), 400, edit rng)
}

// Draws any of the 24 quarter turns of flaps, doors and lids, or of the 24 half turns.
fn Sketch.add_leaf(edit self, name: Str, edit rng: random.Rng) {
  from = one_of(Way.all, edit rng)
  toward = one_of(Way.all.filter(each => each.unit().dot(from.unit()) == 0.0), edit rng)
  is_half_turn = rng.below(2) == 0
  hinge = spot(350 * rng.below(3), 250 * rng.below(3), 1120)
  steps = "{from.name} to {toward.name}" + if is_half_turn { " to {from.opposite}" } else { "" }
  @text += "leaf {name}: hinge at {hinge.words()} swings {steps}\n"

  axis = from.unit().cross(toward.unit())
  (length, thickness) = (F64(100 + rng.below(400)), [-20.0, 35.0][rng.below(2)])
  tip = hinge.plus(from.unit(), length)
  leaf = Carrier {
    part: name,
    movement: :turn(hinge, axis, if is_half_turn { 180.0 } else { 90.0 }),
    board: (hinge.plus(axis, -200.0), tip.plus(toward.unit(), thickness).plus(axis, 300.0)),
  }

  @add_board(leaf)
  @add_extras(leaf, tip, 100, edit rng)
}

// Any parts may be chosen, so interlocks often overlap.
fn Sketch.add_interlock(edit self, edit rng: random.Rng) {
  if @parts.size < 2 { return }
  var shuffled = copy @parts
  rng.shuffle(edit shuffled)
  shuffled.truncate(2 + rng.below(2))
  @text += "interlock: {shuffled.join(", ")}\n"
  @interlocks.push(shuffled)
}

fn Sketch.add_space(edit self, edit rng: random.Rng) {
  (density, tallest) = [(1500, 399), (11_340, 60)][rng.below(2)]
  (x, y, height) = (rng.below(500), rng.below(400), 1 + rng.below(tallest))
  @text += "material filler: {density} kg/m3\n"
  @text += "ballast base: filler 300 x 300 x {height} at {x} {y} 0\n"
  @space_centre = spot(x + 150, y + 150, 0)
  @solid += [spot(x, y, 0), spot(x + 300, y + 300, height)]
  @space_density = density
  @space_kilograms = F64(300 * 300 * height * density) / 1e9
}

// Returns the wall that the piece just touches on this side.
pub fn Sketch.nearest_wall(self, side: Way) -> Wall {
  distance = @solid.map(at => at.dot(side.unit())).max_by(far => far) else panic("it has feet")
  Wall { side, distance }
}

// Returns the top of a post that's near enough to take an anchor, if it adds one.
fn Sketch.add_wall(edit self, edit rng: random.Rng) -> Int? {
  touching = @nearest_wall(one_of(Way.all.filter(each => each.z == 0), edit rng))
  wall = Wall { ..touching, distance: touching.distance + F64(10 * rng.below(8)) }
  @text += wall.line()
  @wall = wall
  if wall.distance == touching.distance { return none }

  // A post stands clear of everything else, from 0 to 60 mm short of the wall.
  (outward, top) = (wall.side.unit(), 300 + rng.below(1200))
  foot = spot(0, 0, 0).plus(outward, touching.distance)
  head = foot.plus(outward, 10.0).plus(outward.cross(Way.up.unit()), 40.0).plus(spot(0, 0, top))
  @add_board(Carrier { part: none, movement: :still, board: (foot, head) })
  if wall.gap(head) > 50.0 { none } else { top }
}

// May add an anchor, from half the push's height up to `top`.
fn Sketch.add_anchor(edit self, top: Int, edit rng: random.Rng) {
  if 2 * top < @height or rng.below(5) == 0 { return }
  anchor = Anchor { newtons: 1 + rng.below(400), height: top - rng.below(top - (@height - 1) / 2) }
  @text += "anchor: {anchor.newtons} N at {anchor.height}\n"
  @anchor = anchor
}

fn Sketch.add_push(edit self, edit rng: random.Rng) {
  @newtons = 10 + rng.below(120)
  if rng.below(4) == 0 {
    @text += "push: {@newtons} N\n"
  } else {
    @height = 300 + rng.below(900)
    @text += "push: {@newtons} N at {@height}\n"
  }

  if rng.below(4) > 0 {
    @friction = F64(5 + rng.below(60)) / 100.0
    @text += "friction: {@friction}\n"
  }
}

test "the sketches have every swing, and interlocks that overlap" {
  var swings = Set<Text>(), overlapping = 0
  for seed in 0..600 {
    sketch = random_sketch(u64(seed))
    for line in sketch.text.lines() {
      if line.cut_text(" swings ").1 is some(steps) { swings.add(steps) }
    }

    if sketch.interlocks is [a, b, ..]
        and a.any(part => b.has(part))
        and a.any(part => not b.has(part))
        and b.any(part => not a.has(part)) {
      overlapping += 1
    }
  }

  expect swings.size == 24 + 24 and overlapping >= 20
}

test "the sketches have anchors on every side, with outlines that end in a point" {
  var pointed = Map<Way, Int>()
  for seed in 0..600 {
    sketch = random_sketch(u64(seed), has_wall: true)
    if sketch.wall is some(wall) and model.table_pivots(sketch).any(pivot => pivot.is_corner) {
      pointed.increment(wall.side)
    }
  }

  expect pointed.size == 4 and pointed.all((_, count) => count >= 20)
}
