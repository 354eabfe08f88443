// Finds the angle at which an open leaf holds the piece down least about an edge.
//
// A leaf's moment is a sum of sines and cosines, with a kink wherever a load starts to overhang. It
// needn't have just one low point, so sampling could miss the worst. But each arc of the swing lies
// in the triangle between its ends and the corner where their tangents meet, and the moment is
// never lower inside a triangle than at its corners. So the search halves every arc that could be
// worse than what it has found, until the corner is all but on the arc.
import ./arcs { at_corner, exact_corner, least_of_steps }
import ./footprint { Edge }
import ./geometry { Block, Direction, Swing }
import ./moments
import ./piece { Sweep, Weight }
import ./turning

// Angles are counted in steps from shut. Step n is the angle whose half has a tangent of
// n / (half_turn_steps - n), so that its sine and cosine are exact fractions.
pub const half_turn_steps = 1_048_576
pub const quarter_turn_steps = 524_288

type Step = Int where 0 <= it <= half_turn_steps

// Returns the corner where the tangents at two steps meet, as a cosine and a sine over a common
// scale. For the same step twice, it's that step's own angle.
fn corner(a: Step, b: Step) -> (Int, Int, Int) {
  (rest_a, rest_b) = (half_turn_steps - a, half_turn_steps - b)
  (rest_a * rest_b - a * b, a * rest_b + b * rest_a, rest_a * rest_b + a * b)
}

// What a millimetre in this direction adds to a point's inset.
fn inward(edge: Edge, direction: Direction) -> Int {
  (edge.to.x - edge.from.x) * direction.y - (edge.to.y - edge.from.y) * direction.x
}

// As a place swings, its lever changes by these multiples of the cosine's and the sine's changes.
fn lever_gains(sweep: Sweep, edge: Edge, place: Block) -> (Int, Int) {
  claim result == turning.lever_gains(place, sweep.swing, edge)

  Swing { hinge, from, toward, is_half_turn: _ } = sweep.swing
  along = place.low.distance_past(hinge, from) + place.high.distance_past(hinge, from)
  across = place.low.distance_past(hinge, toward) + place.high.distance_past(hinge, toward)
  (
    along * inward(edge, from) + across * inward(edge, toward),
    along * inward(edge, toward) - across * inward(edge, from),
  )
}

// Returns a swung place's lever, times the corner's scale.
fn lever_at(sweep: Sweep, edge: Edge, place: Block, a: Step, b: Step) -> i128 {
  claim result == turning.turned_lever(place, sweep.swing, edge, exact_corner(a, b))

  proof turning.lever_is_linear(place, sweep.swing, edge, exact_corner(a, b))
  (cosine, sine, scale) = corner(a, b)
  (per_cosine, per_sine) = lever_gains(sweep, edge, place)
  i128(moments.lever(edge, place)) * scale
    + i128(per_cosine) * (cosine - scale)
    + i128(per_sine) * sine
}

// Returns the leaf's moment at a corner, rounded down. A load counts if it overhangs there.
fn moment_at(sweep: Sweep, edge: Edge, a: Step, b: Step) -> i128 {
  claim if exact_corner(a, b).scale > 0 { result == at_corner(sweep, edge, a, b) }

  var sum: i128 = 0
  for at, weight in sweep.weights {
    invariant sum
      == turning.turned_total(sweep.weights[..at], sweep.swing, edge, exact_corner(a, b))

    lever = lever_at(sweep, edge, weight.place, a, b)
    if moments.counts(weight, lever) { sum += weight.micrograms * lever }
  }

  sum.floor_div(corner(a, b).2)
}

// Returns the least moment over an arc of up to a quarter turn, or `known` if that's less.
fn least_over(sweep: Sweep, edge: Edge, from: Step, to: Step, known: i128) -> i128 {
  proved require arcs.is_arc(from, to)
  claim result == min(known, least_of_steps(sweep, edge, from, to))

  proof arcs.triangle_covers_steps(sweep, edge, from, to)
  least = min(known, min(moment_at(sweep, edge, from, from), moment_at(sweep, edge, to, to)))
  outside = moment_at(sweep, edge, from, to)
  if outside >= least { return least }
  if to - from <= 1 { return outside }

  middle = (from + to) / 2
  least_over(sweep, edge, from, middle, least_over(sweep, edge, middle, to, least))
}

// Returns the least moment that the leaf has while it's open. `fully_open` is what it carries at
// the end of its swing, which for a flap may be more than it does on the way.
pub fn least_moment(sweep: Sweep, fully_open: [Weight], edge: Edge) -> i128 {
  claim result == arcs.exact_least(sweep, fully_open, edge)

  least = least_over(sweep, edge, 0, quarter_turn_steps, moments.total(fully_open, edge))
  if sweep.swing.is_half_turn {
    least_over(sweep, edge, quarter_turn_steps, half_turn_steps, least)
  } else {
    least
  }
}

// Returns the widest step of an arc where the moment gets down to `limit`, if there is one.
fn widest_within(sweep: Sweep, edge: Edge, from: Step, to: Step, limit: i128) -> Step? {
  (at_from, at_to) = (moment_at(sweep, edge, from, from), moment_at(sweep, edge, to, to))
  if min(min(at_from, at_to), moment_at(sweep, edge, from, to)) > limit { return none }
  if to - from <= 1 {
    return if at_from < at_to { from } else { to }
  }

  middle = (from + to) / 2
  widest_within(sweep, edge, middle, to, limit) else widest_within(sweep, edge, from, middle, limit)
}

// Two angles that tie can fall differently between the steps, and then differ by up to this much.
fn tie_margin(sweep: Sweep, edge: Edge) -> i128 {
  var swing: i128 = 0
  for weight in sweep.weights {
    (per_cosine, per_sine) = lever_gains(sweep, edge, weight.place)
    swing += i128(weight.micrograms) * (per_cosine.abs() + per_sine.abs())
  }

  swing / (half_turn_steps * half_turn_steps) + 1
}

// Returns none if the leaf is worst fully open. Of steps that tie, this takes the widest.
fn worst_step(sweep: Sweep, fully_open: [Weight], edge: Edge) -> Step? {
  limit = least_moment(sweep, fully_open, edge) + tie_margin(sweep, edge)
  if moments.total(fully_open, edge) <= limit { return none }
  if sweep.swing.is_half_turn
      and widest_within(sweep, edge, quarter_turn_steps, half_turn_steps, limit) is some(step) {
    return step
  }

  widest_within(sweep, edge, 0, quarter_turn_steps, limit)
    else panic("the least moment is in the swing")
}

// Returns the leaf's worst angle from shut, or none if it's worst fully open.
pub fn worst_degrees(sweep: Sweep, fully_open: [Weight], edge: Edge) -> F64? {
  step = try worst_step(sweep, fully_open, edge)
  (cosine, sine, _) = corner(step, step)
  F64(sine).atan2(F64(cosine)).to_degrees()
}

// Returns all that it carries at its worst, without the loads that don't overhang.
pub fn counted(sweep: Sweep, fully_open: [Weight], edge: Edge) -> List<Weight> {
  step = worst_step(sweep, fully_open, edge) else return moments.counted(fully_open, edge)
  sweep.weights.filter(
    weight => moments.counts(weight, lever_at(sweep, edge, weight.place, step, step))
  )
}
