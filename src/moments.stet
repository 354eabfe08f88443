// The moment that holds a piece down about one edge, and the push that overcomes it.
//
// A moment is in micrograms times a `lever`, which keeps it exact. It's positive if it holds the
// piece down, and negative if it pulls the piece over.
import ./footprint { Edge, exact_inset }
import ./geometry { Block }
import ./piece { Newtons, Push, Weight }

// Standard gravity is 9.80665 m/s2, so a microgram weighs `gravity / gravity_scale` tenths of a
// newton.
const gravity = 980_665
const gravity_scale = 10_000_000_000_000

pub fn weight_of(micrograms: Int) -> Newtons {
  Newtons.units(Int(i128(micrograms) * gravity / gravity_scale))
}

pub fn micrograms_weighing(force: Newtons) -> Int {
  Int(i128(force.units) * gravity_scale / gravity)
}

pub spec fn exact_lever(edge: Edge, place: Block) -> Int {
  exact_inset(edge, place.low) + exact_inset(edge, place.high)
}

// Returns how far the place's centre is inside the edge, times twice the edge's length.
pub fn lever(edge: Edge, place: Block) -> Int {
  claim result == exact_lever(edge, place)

  edge.inset(place.low) + edge.inset(place.high)
}

pub spec fn exact_moment(weight: Weight, edge: Edge) -> Int {
  if weight.kind == :load and exact_lever(edge, weight.place) >= 0 { return 0 }
  weight.micrograms * exact_lever(edge, weight.place)
}

pub spec fn exact_total(weights: [Weight], edge: Edge) -> Int {
  weights.sum(weight => exact_moment(weight, edge))
}

// A load can't be relied on to hold the piece down, so it only counts where it overhangs.
fn counts_against(weight: Weight, edge: Edge) -> Bool {
  weight.kind != :load or lever(edge, weight.place) < 0
}

pub fn counted(weights: [Weight], edge: Edge) -> List<Weight> {
  weights.filter(weight => counts_against(weight, edge))
}

pub fn total(weights: [Weight], edge: Edge) -> i128 {
  claim result == exact_total(weights, edge)

  var sum: i128 = 0
  for weight in weights {
    if counts_against(weight, edge) { sum += i128(weight.micrograms) * lever(edge, weight.place) }
  }

  sum
}

// It's rounded up, which can only make a tipping push smaller.
fn length_in_micrometres(edge: Edge) -> Int {
  claim result >= 0 and result * result >= edge.length_squared() * 1_000_000
  claim result == 0 or (result - 1) * (result - 1) < edge.length_squared() * 1_000_000

  squared = edge.length_squared() * 1_000_000
  root = squared.isqrt()
  if root * root == squared { root } else { root + 1 }
}

// The moment of a tenth of a newton at this height, times `gravity`.
fn leverage(edge: Edge, height: Int) -> i128 {
  i128(height) * 2 * length_in_micrometres(edge) * (gravity_scale / 1000)
}

// A push of so many tenths of a newton, square to the edge, doesn't overcome the moment. Both sides
// are squared, since a slanted edge's length is a square root.
pub spec fn withstands(moment: Int, edge: Edge, tenths: Int, height: Int) -> Bool {
  holding = moment * gravity
  tipping = tenths * height * 2 * gravity_scale
  (run, rise) = (edge.to.x - edge.from.x, edge.to.y - edge.from.y)
  moment >= 0 and holding * holding >= tipping * tipping * (run * run + rise * rise)
}

// The moment withstands this push, and a tenth of a newton more overcomes it. Over a slanted edge,
// whose length is rounded, that may take a further 0.1%. This uses none of the code that it judges.
pub spec fn is_tipping_push(moment: Int, edge: Edge, tenths: Int, height: Int) -> Bool {
  if moment < 0 { return tenths < 0 }
  is_slanted = edge.from.x != edge.to.x and edge.from.y != edge.to.y
  tenths >= 0
    and withstands(moment, edge, tenths, height)
    and not withstands(1000 * moment, edge, 1001 * (tenths + 1), height)
    and (is_slanted or not withstands(moment, edge, tenths + 1, height))
}

// The push balances the moment, to the tenth of a newton below.
pub spec fn balances(moment: Int, edge: Edge, tenths: Int, height: Int) -> Bool {
  tenths * leverage(edge, height) <= moment * gravity < (tenths + 1) * leverage(edge, height)
}

// Returns the push that balances the moment, rounded down. It's negative if the piece falls with no
// push at all.
pub fn tipping_push(moment: i128, edge: Edge, height: Int) -> Newtons {
  require height > 0 and edge.length_squared() > 0
  claim result.units * leverage(edge, height)
    <= moment * gravity
    < (result.units + 1) * leverage(edge, height)
  claim is_tipping_push(moment, edge, result.units, height)

  tenths = Int((moment * gravity).floor_div(leverage(edge, height)))
  spec length = length_in_micrometres(edge)
  prove if tenths >= 0 { withstands(moment, edge, tenths, height) } by {
    compare_squares(
      moment * gravity,
      tenths * height * 2 * (gravity_scale / 1000),
      length,
      edge.length_squared() * 1_000_000,
    )
  }

  proof a_little_more_tips(moment, edge, tenths + 1, height, length)
  Newtons.units(tenths)
}

// Returns the least moment whose tipping push is more than this push.
pub fn least_to_resist(push: Push, edge: Edge) -> i128 {
  needed = (push.force.units + 1) * leverage(edge, push.height)
  needed.div_round(gravity, :ceiling) else panic("gravity is positive")
}

proof fn compare_squares(large: Int, factor: Int, root: Int, square: Int) {
  require factor >= 0 and root >= 0 and large >= factor * root and root * root >= square
  claim large * large >= factor * factor * square
}

// If a push overcomes a moment about an edge whose length is rounded up, it nearly does so exactly.
proof fn a_little_more_tips(moment: Int, edge: Edge, tenths: Int, height: Int, micrometres: Int) {
  spec run = edge.to.x - edge.from.x
  spec rise = edge.to.y - edge.from.y
  spec squared = (run * run + rise * rise) * 1_000_000
  spec factor = tenths * height * 2 * (gravity_scale / 1000)

  require height > 0 and squared > 0 and micrometres > 0
  require (micrometres - 1) * (micrometres - 1) < squared <= micrometres * micrometres
  require moment * gravity < factor * micrometres

  claim not withstands(1000 * moment, edge, 1001 * tenths, height)
  claim if run == 0 or rise == 0 { not withstands(moment, edge, tenths, height) }

  if moment >= 0 {
    square_is_less(1000 * moment * gravity, factor, 1000 * micrometres, 1001 * 1001 * squared)
    if run == 0 or rise == 0 {
      root_is_exact(micrometres, 1000 * (run + rise))
      square_is_less(moment * gravity, factor, micrometres, squared)
    }
  }
}

proof fn root_is_exact(root: Int, side: Int) {
  require root > 0 and (root - 1) * (root - 1) < side * side
  claim root * root <= side * side
}

proof fn square_is_less(small: Int, factor: Int, root: Int, square: Int) {
  require 0 <= small < factor * root and root * root <= square
  claim small * small < factor * factor * square
}

// What withstands a push also withstands a gentler one, and so does a greater moment.
pub proof fn withstands_less(
  moment: Int,
  greater: Int,
  edge: Edge,
  tenths: Int,
  gentler: Int,
  height: Int,
) {
  require withstands(moment, edge, tenths, height) and moment <= greater and 0 <= gentler <= tenths
  claim withstands(greater, edge, gentler, height)

  (run, rise) = (edge.to.x - edge.from.x, edge.to.y - edge.from.y)
  squares_keep_order(moment, greater, gravity, 1)
  squares_keep_order(gentler, tenths, height * 2 * gravity_scale, run * run + rise * rise)
}

proof fn squares_keep_order(small: Int, large: Int, inner: Int, outer: Int) {
  require 0 <= small <= large and outer >= 0
  claim (small * inner) * (small * inner) * outer <= (large * inner) * (large * inner) * outer
}
