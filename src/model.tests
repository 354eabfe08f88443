// Random descriptions, and a slow model of how they tip. The model shares no code with the command:
// it uses floats, finds the centre of mass, and tries every choice of parts, loads and feet.
import random

pub data Spot { x: F64, y: F64 }
pub data Foot { x: Int, y: Int, size: Int }

// `part` is none for the body. A load that's `when open` has no shut spot.
pub data Mass { kilograms: F64, shut: Spot?, open: Spot, part: Int? = none, is_load: Bool = false }

pub data Sketch {
  text: Text,
  newtons: Int,
  height: Int,
  feet: List<Foot> = [],
  masses: List<Mass> = [],
  part_count: Int = 0,
  has_interlock: Bool = false,  // between parts 0 and 1
  space_centre: Spot = Spot { x: 0.0, y: 0.0 },
  space_kilograms: F64 = 0.0,
}

fn spot(x: Int, y: Int) -> Spot { Spot { x: F64(x), y: F64(y) } }

pub fn random_sketch(seed: u64) -> Sketch {
  var rng = random.new(seed)
  (newtons, height) = (10 + rng.below(120), 300 + rng.below(900))
  text = "push: {newtons} N at {height}\nmaterial oak: 700 kg/m3\nmaterial sand: 1500 kg/m3\n"
  var sketch = Sketch { text, newtons, height }
  for (x, y) in [(0, 0), (600, 0), (300, 500), (0, 400), (600, 400)].first_items(3 + rng.below(3)) {
    foot = Foot { x: x + 50 * rng.below(3), y: y + 50 * rng.below(3), size: 20 * rng.below(3) }
    sketch.text += "foot: {foot.size} x {foot.size} at {foot.x} {foot.y}\n"
    sketch.feet.push(foot)
  }

  thickness = 20 + rng.below(200)
  sketch.text += "board top: oak 701 x 501 x {thickness} at 0 0 900\n"
  centre = Spot { x: 350.5, y: 250.5 }
  sketch.masses.push(Mass {
    kilograms: F64(701 * 501 * thickness) * 700e-9,
    shut: centre,
    open: centre,
  })

  (x, y, kilograms) = (rng.below(900) - 100, rng.below(700) - 100, 1 + rng.below(30))
  sketch.text += "load books: {kilograms} kg at {x} {y} 900\n"
  sketch.masses.push(Mass {
    kilograms: F64(kilograms),
    shut: spot(x, y),
    open: spot(x, y),
    is_load: true,
  })

  for _ in 0..rng.below(4) {
    if rng.below(3) == 0 { sketch.add_leaf(edit rng) } else { sketch.add_drawer(edit rng) }
    sketch.part_count += 1
  }

  sketch.has_interlock = sketch.part_count >= 2 and rng.below(2) == 0
  if sketch.has_interlock { sketch.text += "interlock: p0, p1\n" }
  sketch.add_space(edit rng)
  sketch
}

fn Sketch.add_drawer(edit self, edit rng: random.Rng) {
  (side, step_x, step_y) =
    [("front", 0, -1), ("back", 0, 1), ("left", -1, 0), ("right", 1, 0)][rng.below(4)]
  (travel, kilograms) = (100 + rng.below(400), 1 + rng.below(15))
  @text += """
    drawer p{@part_count}: slides {travel} to {side}
      board tray: oak 400 x 400 x 30 at 100 0 600
      load tools: {kilograms} kg at 300 200 650
    end

    """
  (shut, open) = (spot(300, 200), spot(300 + step_x * travel, 200 + step_y * travel))
  @masses.push(Mass { kilograms: 3.36, shut, open, part: @part_count })
  @masses.push(Mass { kilograms: F64(kilograms), shut, open, part: @part_count, is_load: true })
}

fn Sketch.add_leaf(edit self, edit rng: random.Rng) {
  (length, kilograms) = (100 + rng.below(400), 1 + rng.below(15))
  @text += """
    leaf p{@part_count}: hinge at 0 0 900 swings down to left
      board flap: oak 20 x 500 x {length} at -20 0 {900 - length}
      load elbow: {kilograms} kg at {-length} 100 920 when open
    end

    """
  open = Spot { x: F64(-length) / 2.0, y: 250.0 }
  @masses.push(Mass {
    kilograms: F64(length) * 0.007,
    shut: spot(-10, 250),
    open,
    part: @part_count,
  })

  @masses.push(Mass {
    kilograms: F64(kilograms),
    shut: none,
    open: spot(-length, 100),
    part: @part_count,
    is_load: true,
  })
}

fn Sketch.add_space(edit self, edit rng: random.Rng) {
  (x, y, height) = (rng.below(500), rng.below(400), 1 + rng.below(399))
  @text += "ballast base: sand 300 x 300 x {height} at {x} {y} 0\n"
  @space_centre = spot(x + 150, y + 150)
  @space_kilograms = F64(height) * 0.135
}

// Returns each pair of corners that has no corner on its right.
fn Sketch.pivots(self, reach: [Int; 4]) -> List<(Spot, Spot)> {
  [front, back, left, right] = reach
  var corners = List<Spot>(), pivots = List<(Spot, Spot)>()
  for foot in @feet {
    for x in [foot.x - left, foot.x + foot.size + right] {
      for y in [foot.y - front, foot.y + foot.size + back] { corners.push_unique(spot(x, y)) }
    }
  }

  for a in corners {
    for b in corners {
      if a != b and corners.all(c => distance_inside(a, b, c) >= 0.0) { pivots.push((a, b)) }
    }
  }

  pivots
}

fn distance_inside(a: Spot, b: Spot, c: Spot) -> F64 {
  ((b.x - a.x) * (c.y - a.y) - (b.y - a.y) * (c.x - a.x)) / (b.x - a.x).hypot(b.y - a.y)
}

fn has_bit(bits: Int, bit: Int) -> Bool { ((bits >> bit) & 1) == 1 }

// Returns the total mass and its centre.
fn Sketch.centre(self, opened: Int, loaded: Int, ballast: F64) -> (F64, Spot) {
  var total = ballast, x = ballast * @space_centre.x, y = ballast * @space_centre.y, loads = 0
  for mass in @masses {
    if mass.is_load {
      loads += 1
      if not has_bit(loaded, loads - 1) { continue }
    }

    is_open = mass.part is some(part) and has_bit(opened, part)
    at = if is_open { mass.open } else { mass.shut else continue }
    total += mass.kilograms
    x += mass.kilograms * at.x
    y += mass.kilograms * at.y
  }

  (total, Spot { x: x / total, y: y / total })
}

pub fn Sketch.least_push(self, ballast: F64 = 0.0, reach: [Int; 4] = [0; 4]) -> F64 {
  pivots = @pivots(reach)
  var least = F64.infinity()
  for opened in 0..(1 << @part_count) {
    if @has_interlock and has_bit(opened, 0) and has_bit(opened, 1) { continue }
    for loaded in 0..(1 << @masses.count(mass => mass.is_load)) {
      (total, centre) = @centre(opened, loaded, ballast)
      for (a, b) in pivots {
        least = min(least, total * 9.80665 * distance_inside(a, b, centre) / F64(@height))
      }
    }
  }

  least
}

// This allows for floats, and for a slanted edge's length being rounded to a micrometre.
pub const slack = 0.01

// A push is rounded down to 0.1 N, and then has to be more than the one to resist.
pub fn Sketch.may_pass(self, push: F64) -> Bool { push >= F64(@newtons) + 0.1 - slack }
pub fn Sketch.may_fail(self, push: F64) -> Bool { push < F64(@newtons) + 0.1 + slack }
