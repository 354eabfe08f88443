// A slow model of how a sketch tips. It shares no code with the command: it uses floats, finds the
// centre of mass, and tries every choice of parts, loads and feet. It finds a leaf's worst angle by
// trigonometry, and tries a drawer all along its travel.
import math { tau }
import ./sketches { Mass, Sketch, Spot, Way, spot }

pub const gravity = 9.80665

// A line between two corners of the feet, with the footprint on its left. Or else it runs through
// just the corner at `from`.
pub data Pivot { from: Spot, to: Spot, is_corner: Bool = false }

pub fn Pivot.distance_inside(self, at: Spot) -> F64 {
  ((@to.x - @from.x) * (at.y - @from.y) - (@to.y - @from.y) * (at.x - @from.x)) / @length()
}

fn Pivot.length(self) -> F64 { (@to.x - @from.x).hypot(@to.y - @from.y) }

// Names the way that leads out over the pivot.
pub fn Pivot.side(self) -> Text {
  (x, y) = (@to.y - @from.y, @from.x - @to.x)
  ways = [("front", y < 0.0), ("back", y > 0.0), ("left", x < 0.0), ("right", x > 0.0)]
  ways.filter(way => way.1).map(way => way.0).join("-")
}

fn corners_of(sketch: Sketch, reach: [Int; 4] = [0; 4]) -> List<Spot> {
  [front, back, left, right] = reach
  var corners = List<Spot>()
  for foot in sketch.feet {
    for x in [foot.x - left, foot.x + foot.size + right] {
      for y in [foot.y - front, foot.y + foot.size + back] { corners.push_unique(spot(x, y, 0)) }
    }
  }

  corners
}

// Returns each pair of corners that has no corner on its right.
fn edges(corners: [Spot]) -> List<Pivot> {
  var found = List<Pivot>()
  for from in corners {
    for to in corners {
      pivot = Pivot { from, to }
      if from != to and corners.all(at => pivot.distance_inside(at) >= 0.0) { found.push(pivot) }
    }
  }

  found
}

// An anchored piece also tips about a corner that's further along the wall than any other.
fn points(sketch: Sketch, corners: [Spot]) -> List<Pivot> {
  (some(wall), some(_)) = (sketch.wall, sketch.anchor) else return []
  Way.all
    .filter(way => way.z == 0 and way.x * wall.side.x + way.y * wall.side.y == 0)
    .flat_map(way => corners.map(from => {
      Pivot {
        from,
        to: Spot { ..from, x: from.x - F64(way.y), y: from.y + F64(way.x) },
        is_corner: true,
      }
    }))
    .filter(pivot => corners.all(at => at == pivot.from or pivot.distance_inside(at) > 0.0))
}

pub fn pivots(sketch: Sketch, reach: [Int; 4] = [0; 4]) -> List<Pivot> {
  corners = corners_of(sketch, reach)
  edges(corners) + points(sketch, corners)
}

// Returns the longest pivot along each side, anticlockwise from the front, and then the points.
pub fn table_pivots(sketch: Sketch) -> List<Pivot> {
  every_pivot = edges(corners_of(sketch))
  longest = every_pivot.filter(pivot => every_pivot.all(other => {
    is_in_line = [other.from, other.to].all(end => pivot.distance_inside(end) == 0.0)
    not is_in_line or other.length() <= pivot.length()
  }))

  longest.sorted_by(pivot => {
    heading = (pivot.to.y - pivot.from.y).atan2(pivot.to.x - pivot.from.x)
    if heading < 0.0 { heading + tau } else { heading }
  }) + points(sketch, corners_of(sketch))
}

// Returns how far the feet may be extended to the front, the back, the left and the right.
pub fn room(sketch: Sketch) -> [Int; 4] {
  wall = sketch.wall else return [10_000; 4]
  gaps = sketch.feet.flat_map(foot => foot.corners()).map(corner => wall.gap(corner))
  var reach = [10_000; 4]
  for at, side in [Way.front, Way.back, Way.left, Way.right] {
    if side == wall.side {
      reach[at] = gaps.min_by(gap => gap)?.to_int() else panic("it has feet")
    }
  }

  reach
}

// Returns the top of the highest fixed board that's within 50 mm of the wall.
pub fn highest_fixing(sketch: Sketch) -> Int? {
  wall = try sketch.wall
  near = sketch.fixed_boards.filter(((a, b)) => min(wall.gap(a), wall.gap(b)) <= 50.0)
  near.filter_map(((a, b)) => max(a.z, b.z).to_int()).max()
}

fn subsets(names: [Text]) -> List<List<Text>> {
  last = names.last() else return [[]]
  without = subsets(names[..names.size - 1])
  without + without.map(chosen => chosen + [last])
}

// Returns the names of the open parts, for each combination that the interlocks allow.
pub fn combinations(sketch: Sketch) -> List<List<Text>> {
  subsets(sketch.parts)
    .filter(open => sketch.interlocks.all(locked => locked.count(part => open.has(part)) <= 1))
}

// How far each part is open: millimetres for a drawer, and degrees for a leaf. A shut part has
// none.
pub type Openings = Map<Text, F64>

// Returns none if the mass isn't there with the parts left like this.
fn place(mass: Mass, openings: Openings) -> Spot? {
  opening = openings.get(mass.part else "") else {
    return if mass.is_when_open { none } else { mass.shut }
  }

  if mass.is_when_open and mass.movement.is_flap() and opening < mass.movement.widest() {
    return none
  }

  mass.movement.apply(mass.shut, opening)
}

// Closer pushes or distances than this are a tie, to the model's floats.
pub const tie = 1e-9

// Returns the names of the loads that are outside the pivot.
pub fn overhanging(sketch: Sketch, openings: Openings, pivot: Pivot) -> List<Text> {
  sketch.masses
    .filter(mass => place(mass, openings) is some(at) and pivot.distance_inside(at) < -tie)
    .filter_map(mass => mass.load)
}

// One way to leave the piece, with its total mass and the centre of that.
pub data Arrangement { kilograms: F64, centre: Spot }

pub fn arrange(masses: [Mass], openings: Openings, loads: [Text]) -> Arrangement {
  var kilograms = 0.0, x = 0.0, y = 0.0
  for mass in masses {
    if mass.load is some(name) and not loads.has(name) { continue }
    at = place(mass, openings) else continue
    kilograms += mass.kilograms
    x += mass.kilograms * at.x
    y += mass.kilograms * at.y
  }

  Arrangement { kilograms, centre: Spot { x: x / kilograms, y: y / kilograms, z: 0.0 } }
}

fn Arrangement.moment(self, pivot: Pivot) -> F64 { @kilograms * pivot.distance_inside(@centre) }

fn loadings(masses: [Mass]) -> List<List<Text>> { subsets(masses.filter_map(mass => mass.load)) }

// With any one choice of loads, a leaf's centre of mass moves on a circle. So it's worst at an end
// of its swing, or where that centre points straight out over the pivot.
fn likely_angles(masses: [Mass], part: Text, pivot: Pivot) -> List<F64> {
  widest = masses[0].movement.widest()
  var candidates: List<F64> = [widest, 0.0]
  for loads in loadings(masses) {
    [shut, square, flat] = [0.0, 90.0, 180.0].map(degrees => {
      arrange(masses, Map.of_pairs([(part, degrees)]), loads).moment(pivot)
    }) else panic("three angles have three moments")

    middle = (shut + flat) / 2.0
    outward = (middle - square).atan2(middle - shut).to_degrees()
    if 0.0 < outward < widest { candidates.push(outward) }
  }

  candidates
}

// Of openings that tie, this takes the widest.
fn worst_opening(sketch: Sketch, part: Text, pivot: Pivot) -> F64 {
  masses = sketch.masses.filter(mass => mass.part == part)
  (widest, choices) = (masses[0].movement.widest(), loadings(masses))
  candidates = if masses[0].movement is :slide(_, _) {
    List.filled_by(5, quarters => widest * F64(quarters) / 4.0)
  } else {
    likely_angles(masses, part, pivot)
  }

  var worst = widest, least = F64.infinity()
  for opening in candidates.sorted_by(opening => -opening) {
    for loads in choices {
      moment = arrange(masses, Map.of_pairs([(part, opening)]), loads).moment(pivot)
      if moment < least - tie {
        worst = opening
        least = moment
      }
    }
  }

  worst
}

pub fn worst_openings(sketch: Sketch, open: [Text], pivot: Pivot) -> Openings {
  Map.of(open, part => (part, worst_opening(sketch, part, pivot)))
}

pub data Model { sketch: Sketch, combinations: List<List<Text>>, loadings: List<List<Text>> }

pub fn Model.new(sketch: Sketch) -> Model {
  Model { sketch, combinations: combinations(sketch), loadings: loadings(sketch.masses) }
}

// Returns the push that it takes to lift this mass about the pivot.
pub fn Model.push_to_lift(self, mass: Arrangement, pivot: Pivot) -> F64 {
  mass.moment(pivot) * gravity / F64(@sketch.height)
}

// Returns what the anchor adds to the push over the pivot. It pulls square to the wall, so only the
// share of that which is square to the pivot helps.
pub fn Model.anchor_adds(self, pivot: Pivot) -> F64 {
  (some(wall), some(anchor)) = (@sketch.wall, @sketch.anchor) else return 0.0
  along_wall = F64(wall.side.x).atan2(F64(-wall.side.y))
  heading = (pivot.to.y - pivot.from.y).atan2(pivot.to.x - pivot.from.x)
  F64(anchor.newtons) / 4.0 * F64(anchor.height) * (heading - along_wall).cos().abs()
    / F64(@sketch.height)
}

// Returns the least push over one pivot, with any parts open, or else with just those given.
pub fn Model.push_over(self, pivot: Pivot, open: List<Text>? = none) -> F64 {
  worst = worst_openings(@sketch, @sketch.parts, pivot)
  var least = F64.infinity()
  for combination in @combinations {
    if open is some(chosen) and chosen != combination { continue }
    openings = Map.of(combination, part => (part, worst[part]))
    for loads in @loadings {
      least = min(least, @push_to_lift(arrange(@sketch.masses, openings, loads), pivot))
    }
  }

  least + @anchor_adds(pivot)
}

// Returns the line that the piece tips about when it's pushed this many radians from the right.
pub fn pivot_toward(sketch: Sketch, radians: F64) -> Pivot {
  (x, y) = (radians.cos(), radians.sin())
  from = corners_of(sketch).max_by(at => at.x * x + at.y * y) else panic("a sketch has feet")
  Pivot { from, to: Spot { ..from, x: from.x - y, y: from.y + x } }
}

// Returns what this much ballast adds to the push over the pivot.
pub fn Model.ballast_adds(self, kilograms: F64, pivot: Pivot) -> F64 {
  @push_to_lift(Arrangement { kilograms, centre: @sketch.space_centre }, pivot)
}

pub fn Model.least_push(self, ballast: F64 = 0.0, reach: [Int; 4] = [0; 4]) -> F64 {
  pushes = pivots(@sketch, reach).map(pivot => @push_over(pivot) + @ballast_adds(ballast, pivot))
  pushes.min_by(push => push) else panic("a sketch's feet enclose an area")
}

// Every amount of ballast up to `most` kilograms, in steps of so many tenths, leaves it failing.
pub fn Model.may_fail_with_up_to(self, most: F64, step: Int = 1) -> Bool {
  bare = pivots(@sketch).map(pivot => (pivot, @push_over(pivot)))
  var tenths = 0
  while F64(tenths) / 10.0 <= most + 1e-9 {
    kilograms = F64(tenths) / 10.0
    if not bare.any(((pivot, push)) => @may_fail(push + @ballast_adds(kilograms, pivot))) {
      return false
    }

    tenths += step
  }

  true
}

// This allows for floats, and for a slanted edge's length being rounded to a micrometre.
pub const slack = 0.01

// A push is rounded down to 0.1 N, and then has to be more than the one to resist.
pub fn Model.may_pass(self, push: F64) -> Bool { push >= F64(@sketch.newtons) + 0.1 - slack }
pub fn Model.may_fail(self, push: F64) -> Bool { push < F64(@sketch.newtons) + 0.1 + slack }
