// The moment that holds a piece down about one edge, and the push that overcomes it.
//
// A moment is in micrograms times a `lever`, which keeps it exact. It's positive if it holds the
// piece down, and negative if it pulls the piece over.
//
// A resistance is the weights' moment and the anchor's together, times `gravity`, which keeps the
// anchor's share exact too.
import ./footprint { Edge, exact_inset }
import ./geometry { Block }
import ./piece { Newtons, Push, Weight }
import ./wall { Anchor }

// Standard gravity is 9.80665 m/s2, so a microgram weighs `gravity / gravity_scale` tenths of a
// newton.
const gravity = 980_665
pub const gravity_scale = 10_000_000_000_000

pub fn weight_of(micrograms: Int) -> Newtons {
  Newtons.units(Int(i128(micrograms) * gravity / gravity_scale))
}

pub fn micrograms_weighing(force: Newtons) -> Int {
  Int(i128(force.units) * gravity_scale / gravity)
}

pub spec fn exact_lever(edge: Edge, place: Block) -> Int {
  exact_inset(edge, place.low) + exact_inset(edge, place.high)
}

// Returns how far the place's centre is inside the edge, times twice the edge's length.
pub fn lever(edge: Edge, place: Block) -> Int {
  claim result == exact_lever(edge, place)

  edge.inset(place.low) + edge.inset(place.high)
}

// A load only counts where it overhangs. This is what the claims hold `counts` to, so it mustn't
// call that.
pub spec fn counted_moment(weight: Weight, lever: Int) -> Int {
  if weight.kind == :load and lever >= 0 { 0 } else { weight.micrograms * lever }
}

pub spec fn exact_total(weights: [Weight], edge: Edge) -> Int {
  weights.sum(weight => counted_moment(weight, exact_lever(edge, weight.place)))
}

// A load can't be relied on to hold the piece down, so it only counts where it overhangs.
pub fn counts(weight: Weight, lever: i128) -> Bool { weight.kind != :load or lever < 0 }

pub fn counted(weights: [Weight], edge: Edge) -> List<Weight> {
  weights.filter(weight => counts(weight, lever(edge, weight.place)))
}

pub fn total(weights: [Weight], edge: Edge) -> i128 {
  claim result == exact_total(weights, edge)

  var sum: i128 = 0
  for weight in weights {
    arm = lever(edge, weight.place)
    if counts(weight, arm) { sum += i128(weight.micrograms) * arm }
  }

  sum
}

// A quarter of the rating, times the height, times the cosine of the edge's angle to the wall.
// That cosine is the edge's span along the wall over its length, and a lever has twice the length
// in it.
pub spec fn exact_hold(anchor: Anchor?, edge: Edge) -> Int {
  fixed = anchor else return 0
  span = if fixed.side is :front | :back {
    edge.to.x - edge.from.x
  } else {
    edge.to.y - edge.from.y
  }

  fixed.rating.units * (gravity_scale / 4) * fixed.height * 2 * span.abs()
}

// Returns the resistance that an anchor adds. Only a quarter of its rating counts, as fixings vary.
pub fn hold(anchor: Anchor?, edge: Edge) -> i128 {
  claim result == exact_hold(anchor, edge)

  // It never holds the piece along its wall.
  claim if anchor?.side is some(:front | :back) and edge.from.x == edge.to.x { result == 0 }
  claim if anchor?.side is some(:left | :right) and edge.from.y == edge.to.y { result == 0 }

  Anchor { side, rating, height } = anchor else return 0
  span = edge.inset(edge.from.shifted(side, 1)).abs()
  i128(rating.units) * height * 2 * span * gravity_scale / 4
}

pub spec fn exact_resistance(moment: Int, anchor: Anchor?, edge: Edge) -> Int {
  moment * gravity + exact_hold(anchor, edge)
}

pub fn resistance_of(moment: i128, anchor: Anchor?, edge: Edge) -> i128 {
  claim result == exact_resistance(moment, anchor, edge)

  moment * gravity + hold(anchor, edge)
}

// It's rounded up, which can only make a tipping push smaller.
fn length_in_micrometres(edge: Edge) -> Int {
  claim result >= 0 and result * result >= edge.length_squared() * 1_000_000
  claim result == 0 or (result - 1) * (result - 1) < edge.length_squared() * 1_000_000

  squared = edge.length_squared() * 1_000_000
  root = squared.isqrt()
  if root * root == squared { root } else { root + 1 }
}

// The moment of a tenth of a newton at this height, times `gravity`.
fn leverage(edge: Edge, height: Int) -> i128 {
  i128(height) * 2 * length_in_micrometres(edge) * (gravity_scale / 1000)
}

// A push of so many tenths of a newton, square to the edge, doesn't overcome the resistance. Both
// sides are squared, since a slanted edge's length is a square root.
pub spec fn withstands(resistance: Int, edge: Edge, tenths: Int, height: Int) -> Bool {
  tipping = tenths * height * 2 * gravity_scale
  (run, rise) = (edge.to.x - edge.from.x, edge.to.y - edge.from.y)
  resistance >= 0 and resistance * resistance >= tipping * tipping * (run * run + rise * rise)
}

// The resistance withstands this push, and a tenth of a newton more overcomes it. Over a slanted
// edge, whose length is rounded, that may take a further 0.1%. This uses none of the code that it
// judges.
pub spec fn is_tipping_push(resistance: Int, edge: Edge, tenths: Int, height: Int) -> Bool {
  if resistance < 0 { return tenths < 0 }
  is_slanted = edge.from.x != edge.to.x and edge.from.y != edge.to.y
  tenths >= 0
    and withstands(resistance, edge, tenths, height)
    and not withstands(1000 * resistance, edge, 1001 * (tenths + 1), height)
    and (is_slanted or not withstands(resistance, edge, tenths + 1, height))
}

// The push balances the resistance, to the tenth of a newton below.
pub spec fn balances(resistance: Int, edge: Edge, tenths: Int, height: Int) -> Bool {
  tenths * leverage(edge, height) <= resistance < (tenths + 1) * leverage(edge, height)
}

// Returns the push that balances the resistance, rounded down. It's negative if the piece falls
// with no push at all.
pub fn tipping_push(resistance: i128, edge: Edge, height: Int) -> Newtons {
  require height > 0 and edge.length_squared() > 0
  claim result.units * leverage(edge, height)
    <= resistance
    < (result.units + 1) * leverage(edge, height)
  claim is_tipping_push(resistance, edge, result.units, height)

  tenths = Int(resistance.floor_div(leverage(edge, height)))
  spec length = length_in_micrometres(edge)
  prove if tenths >= 0 { withstands(resistance, edge, tenths, height) } by {
    compare_squares(
      resistance,
      tenths * height * 2 * (gravity_scale / 1000),
      length,
      edge.length_squared() * 1_000_000,
    )
  }

  proof a_little_more_tips(resistance, edge, tenths + 1, height, length)
  Newtons.units(tenths)
}

// The resistance's tipping push, once it's rounded down, is no more than this push.
pub spec fn falls_short(resistance: Int, edge: Edge, push: Push) -> Bool {
  resistance < (push.force.units + 1) * leverage(edge, push.height)
}

// Returns the least moment whose tipping push, with the anchor's help, is more than this push.
pub fn least_to_resist(push: Push, anchor: Anchor?, edge: Edge) -> i128 {
  claim falls_short(exact_resistance(result - 1, anchor, edge), edge, push)
  claim not falls_short(exact_resistance(result, anchor, edge), edge, push)

  needed = (push.force.units + 1) * leverage(edge, push.height) - hold(anchor, edge)
  needed.div_round(gravity, :ceiling) else panic("gravity is positive")
}

proof fn compare_squares(large: Int, factor: Int, root: Int, square: Int) {
  require factor >= 0 and root >= 0 and large >= factor * root and root * root >= square
  claim large * large >= factor * factor * square
}

// If a push overcomes a resistance about an edge whose length is rounded up, it nearly does so
// exactly.
proof fn a_little_more_tips(
  resistance: Int,
  edge: Edge,
  tenths: Int,
  height: Int,
  micrometres: Int,
) {
  spec run = edge.to.x - edge.from.x
  spec rise = edge.to.y - edge.from.y
  spec squared = (run * run + rise * rise) * 1_000_000
  spec factor = tenths * height * 2 * (gravity_scale / 1000)

  require height > 0 and squared > 0 and micrometres > 0
  require (micrometres - 1) * (micrometres - 1) < squared <= micrometres * micrometres
  require resistance < factor * micrometres

  claim not withstands(1000 * resistance, edge, 1001 * tenths, height)
  claim if run == 0 or rise == 0 { not withstands(resistance, edge, tenths, height) }

  if resistance >= 0 {
    square_is_less(1000 * resistance, factor, 1000 * micrometres, 1001 * 1001 * squared)
    if run == 0 or rise == 0 {
      root_is_exact(micrometres, 1000 * (run + rise))
      square_is_less(resistance, factor, micrometres, squared)
    }
  }
}

proof fn root_is_exact(root: Int, side: Int) {
  require root > 0 and (root - 1) * (root - 1) < side * side
  claim root * root <= side * side
}

proof fn square_is_less(small: Int, factor: Int, root: Int, square: Int) {
  require 0 <= small < factor * root and root * root <= square
  claim small * small < factor * factor * square
}

// What withstands a push also withstands a gentler one, and so does a greater resistance.
pub proof fn withstands_less(
  resistance: Int,
  greater: Int,
  edge: Edge,
  tenths: Int,
  gentler: Int,
  height: Int,
) {
  require withstands(resistance, edge, tenths, height)
    and resistance <= greater
    and 0 <= gentler <= tenths
  claim withstands(greater, edge, gentler, height)

  (run, rise) = (edge.to.x - edge.from.x, edge.to.y - edge.from.y)
  squares_keep_order(resistance, greater, 1, 1)
  squares_keep_order(gentler, tenths, height * 2 * gravity_scale, run * run + rise * rise)
}

proof fn squares_keep_order(small: Int, large: Int, inner: Int, outer: Int) {
  require 0 <= small <= large and outer >= 0
  claim (small * inner) * (small * inner) * outer <= (large * inner) * (large * inner) * outer
}
