// A slow model of how a sketch tips. It shares no code with the command: it uses floats, finds the
// centre of mass, and tries every choice of parts, loads and feet.
import math { tau }
import ./sketches { Mass, Sketch, Spot, spot }

pub const gravity = 9.80665

// A line between two corners of the feet, with the footprint on its left.
pub data Pivot { from: Spot, to: Spot }

pub fn Pivot.distance_inside(self, at: Spot) -> F64 {
  ((@to.x - @from.x) * (at.y - @from.y) - (@to.y - @from.y) * (at.x - @from.x)) / @length()
}

fn Pivot.length(self) -> F64 { (@to.x - @from.x).hypot(@to.y - @from.y) }

// Names the way that leads out over the pivot.
pub fn Pivot.side(self) -> Text {
  (x, y) = (@to.y - @from.y, @from.x - @to.x)
  ways = [("front", y < 0.0), ("back", y > 0.0), ("left", x < 0.0), ("right", x > 0.0)]
  ways.filter(way => way.1).map(way => way.0).join("-")
}

// Returns each pair of corners that has no corner on its right.
pub fn pivots(sketch: Sketch, reach: [Int; 4] = [0; 4]) -> List<Pivot> {
  [front, back, left, right] = reach
  var corners = List<Spot>(), found = List<Pivot>()
  for foot in sketch.feet {
    for x in [foot.x - left, foot.x + foot.size + right] {
      for y in [foot.y - front, foot.y + foot.size + back] { corners.push_unique(spot(x, y, 0)) }
    }
  }

  for from in corners {
    for to in corners {
      pivot = Pivot { from, to }
      if from != to and corners.all(at => pivot.distance_inside(at) >= 0.0) { found.push(pivot) }
    }
  }

  found
}

// Returns the longest pivot along each side, anticlockwise from the front.
pub fn outline(sketch: Sketch) -> List<Pivot> {
  every_pivot = pivots(sketch)
  longest = every_pivot.filter(pivot => every_pivot.all(other => {
    is_in_line = [other.from, other.to].all(end => pivot.distance_inside(end) == 0.0)
    not is_in_line or other.length() <= pivot.length()
  }))

  longest.sorted_by(pivot => {
    heading = (pivot.to.y - pivot.from.y).atan2(pivot.to.x - pivot.from.x)
    if heading < 0.0 { heading + tau } else { heading }
  })
}

fn subsets(names: [Text]) -> List<List<Text>> {
  last = names.last() else return [[]]
  without = subsets(names[..names.size - 1])
  without + without.map(chosen => chosen + [last])
}

// Returns the names of the open parts, for each combination that the interlocks allow.
pub fn combinations(sketch: Sketch) -> List<List<Text>> {
  subsets(sketch.parts)
    .filter(open => sketch.interlocks.all(locked => locked.count(part => open.has(part)) <= 1))
}

// Returns none if the mass isn't there with these parts open.
fn place(mass: Mass, open: [Text]) -> Spot? {
  if mass.part is some(part) and open.has(part) { mass.open } else { mass.shut }
}

// Returns the names of the loads that are outside the pivot.
pub fn overhanging(sketch: Sketch, open: [Text], pivot: Pivot) -> List<Text> {
  sketch.masses
    .filter(mass => place(mass, open) is some(at) and pivot.distance_inside(at) < 0.0)
    .filter_map(mass => mass.load)
}

// One way to leave the piece, with its total mass and the centre of that.
pub data Arrangement { open: List<Text>, kilograms: F64, centre: Spot }

pub fn arrange(sketch: Sketch, open: [Text], loads: [Text]) -> Arrangement {
  var kilograms = 0.0, x = 0.0, y = 0.0
  for mass in sketch.masses {
    if mass.load is some(name) and not loads.has(name) { continue }
    at = place(mass, open) else continue
    kilograms += mass.kilograms
    x += mass.kilograms * at.x
    y += mass.kilograms * at.y
  }

  Arrangement { open, kilograms, centre: Spot { x: x / kilograms, y: y / kilograms, z: 0.0 } }
}

pub data Model { sketch: Sketch, arrangements: List<Arrangement> }

pub fn Model.new(sketch: Sketch) -> Model {
  loadings = subsets(sketch.masses.filter_map(mass => mass.load))
  arrangements =
    combinations(sketch).flat_map(open => loadings.map(loads => arrange(sketch, open, loads)))
  Model { sketch, arrangements }
}

// Returns the push that it takes to lift this mass about the pivot.
fn Model.push_to_lift(self, kilograms: F64, centre: Spot, pivot: Pivot) -> F64 {
  kilograms * gravity * pivot.distance_inside(centre) / F64(@sketch.height)
}

// Returns the least push over one pivot, with any parts open, or else with just those given.
pub fn Model.push_over(self, pivot: Pivot, open: List<Text>? = none) -> F64 {
  var least = F64.infinity()
  for each in @arrangements {
    if open is some(chosen) and chosen != each.open { continue }
    least = min(least, @push_to_lift(each.kilograms, each.centre, pivot))
  }

  least
}

// Returns what this much ballast adds to the push over the pivot.
pub fn Model.ballast_adds(self, kilograms: F64, pivot: Pivot) -> F64 {
  @push_to_lift(kilograms, @sketch.space_centre, pivot)
}

pub fn Model.least_push(self, ballast: F64 = 0.0, reach: [Int; 4] = [0; 4]) -> F64 {
  pushes = pivots(@sketch, reach).map(pivot => @push_over(pivot) + @ballast_adds(ballast, pivot))
  pushes.min_by(push => push) else panic("a sketch's feet enclose an area")
}

// Every amount of ballast up to `most` kilograms, in steps of 100 g, leaves the piece failing.
pub fn Model.may_fail_with_up_to(self, most: F64) -> Bool {
  bare = pivots(@sketch).map(pivot => (pivot, @push_over(pivot)))
  var tenths = 0
  while F64(tenths) / 10.0 <= most + 1e-9 {
    kilograms = F64(tenths) / 10.0
    if not bare.any(((pivot, push)) => @may_fail(push + @ballast_adds(kilograms, pivot))) {
      return false
    }

    tenths += 1
  }

  true
}

// This allows for floats, and for a slanted edge's length being rounded to a micrometre.
pub const slack = 0.01

// A push is rounded down to 0.1 N, and then has to be more than the one to resist.
pub fn Model.may_pass(self, push: F64) -> Bool { push >= F64(@sketch.newtons) + 0.1 - slack }
pub fn Model.may_fail(self, push: F64) -> Bool { push < F64(@sketch.newtons) + 0.1 + slack }
