// What a leaf's moment is at any angle. None of this runs.
import ./footprint { Edge }
import ./geometry { Block, Direction, Point, Swing }
import ./moments { counted_moment, exact_lever }
import ./piece { Sweep, Weight }

// An angle from shut, whose cosine and sine are these fractions of `scale`. The numbers have no
// limit, so there's one as close as you like to any angle. If the point (cosine, sine) is outside
// the circle, it stands for a leaf that reaches that much further from its hinge.
pub spec data Angle { cosine: Int, sine: Int, scale: Int }

spec fn reach_squared(angle: Angle) -> Int { angle.cosine * angle.cosine + angle.sine * angle.sine }

// The leaf can stand at this angle. That includes both ends of its swing.
pub spec fn is_in_swing(angle: Angle, sweep: Sweep) -> Bool {
  angle.scale > 0
    and reach_squared(angle) == angle.scale * angle.scale
    and angle.sine >= 0
    and (sweep.swing.is_half_turn or angle.cosine >= 0)
}

// The leaf is strictly between the ends of its swing, and reaches up to 0.01% further than it does.
pub spec fn is_within_allowance(angle: Angle, sweep: Sweep) -> Bool {
  angle.scale > 0
    and angle.scale * angle.scale <= reach_squared(angle)
    and 10_000 * 10_000 * reach_squared(angle) <= 10_001 * 10_001 * angle.scale * angle.scale
    and angle.sine > 0
    and (sweep.swing.is_half_turn or angle.cosine > 0)
}

spec fn past_hinge(point: Point, swing: Swing, way: Direction) -> Int {
  (point.x - swing.hinge.x) * way.x
    + (point.y - swing.hinge.y) * way.y
    + (point.z - swing.hinge.z) * way.z
}

// Turns a point of the shut leaf about the hinge, and gives its x and y, times the angle's scale.
pub spec fn turned_point(point: Point, swing: Swing, angle: Angle) -> (Int, Int) {
  (along, across) = (past_hinge(point, swing, swing.from), past_hinge(point, swing, swing.toward))
  gain_along = along * angle.cosine - across * angle.sine - along * angle.scale
  gain_across = along * angle.sine + across * angle.cosine - across * angle.scale
  x = point.x * angle.scale + gain_along * swing.from.x + gain_across * swing.toward.x
  y = point.y * angle.scale + gain_along * swing.from.y + gain_across * swing.toward.y
  (x, y)
}

spec fn turned_inset(point: Point, swing: Swing, edge: Edge, angle: Angle) -> Int {
  (x, y) = turned_point(point, swing, angle)
  (edge.to.x - edge.from.x) * (y - edge.from.y * angle.scale)
    - (edge.to.y - edge.from.y) * (x - edge.from.x * angle.scale)
}

pub spec fn turned_lever(place: Block, swing: Swing, edge: Edge, angle: Angle) -> Int {
  opaque
  turned_inset(place.low, swing, edge, angle) + turned_inset(place.high, swing, edge, angle)
}

// What a place's lever gains for each unit that the angle's cosine does, and then its sine.
pub spec fn lever_gains(place: Block, swing: Swing, edge: Edge) -> (Int, Int) {
  opaque
  along = past_hinge(place.low, swing, swing.from) + past_hinge(place.high, swing, swing.from)
  across = past_hinge(place.low, swing, swing.toward) + past_hinge(place.high, swing, swing.toward)
  (run, rise) = (edge.to.x - edge.from.x, edge.to.y - edge.from.y)
  inward_along = run * swing.from.y - rise * swing.from.x
  inward_across = run * swing.toward.y - rise * swing.toward.x
  (along * inward_along + across * inward_across, along * inward_across - across * inward_along)
}

pub proof fn lever_is_linear(place: Block, swing: Swing, edge: Edge, angle: Angle) {
  claim turned_lever(place, swing, edge, angle)
    == exact_lever(edge, place) * angle.scale
      + lever_gains(place, swing, edge).0 * (angle.cosine - angle.scale)
      + lever_gains(place, swing, edge).1 * angle.sine
}

// The moment of these weights at this angle, times its scale.
pub spec fn turned_total(weights: [Weight], swing: Swing, edge: Edge, angle: Angle) -> Int {
  weights.sum(weight => counted_moment(weight, turned_lever(weight.place, swing, edge, angle)))
}

// The leaf's moment at this angle, rounded down to a whole number.
pub spec fn turned_moment(sweep: Sweep, edge: Edge, angle: Angle) -> Int {
  if angle.scale <= 0 { return 0 }
  turned_total(sweep.weights, sweep.swing, edge, angle).floor_div(angle.scale)
}

// A point of the triangle `a`, `b`, `c`, as so many parts of each corner, which make up `whole`
// of it.
pub spec data Mix { a: Angle, b: Angle, c: Angle, of_a: Int, of_b: Int, of_c: Int, whole: Int }

pub spec fn is_mix(angle: Angle, mix: Mix) -> Bool {
  mix.of_a >= 0
    and mix.of_b >= 0
    and mix.of_c >= 0
    and mix.whole > 0
    and mix.whole * angle.cosine
      == mix.of_a * mix.a.cosine + mix.of_b * mix.b.cosine + mix.of_c * mix.c.cosine
    and mix.whole * angle.sine
      == mix.of_a * mix.a.sine + mix.of_b * mix.b.sine + mix.of_c * mix.c.sine
    and mix.whole * angle.scale
      == mix.of_a * mix.a.scale + mix.of_b * mix.b.scale + mix.of_c * mix.c.scale
}

// The moment is never lower inside a triangle than at all of its corners.
pub proof fn least_at_a_corner(sweep: Sweep, edge: Edge, angle: Angle, mix: Mix, least: Int) {
  require is_mix(angle, mix) and angle.scale > 0
  require mix.a.scale > 0 and least <= turned_moment(sweep, edge, mix.a)
  require mix.b.scale > 0 and least <= turned_moment(sweep, edge, mix.b)
  require mix.c.scale > 0 and least <= turned_moment(sweep, edge, mix.c)
  claim least <= turned_moment(sweep, edge, angle)

  (weights, swing) = (sweep.weights, sweep.swing)
  totals_mix(weights, swing, edge, angle, mix)
  scaled_bound(turned_total(weights, swing, edge, mix.a), mix.a.scale, mix.of_a, least)
  scaled_bound(turned_total(weights, swing, edge, mix.b), mix.b.scale, mix.of_b, least)
  scaled_bound(turned_total(weights, swing, edge, mix.c), mix.c.scale, mix.of_c, least)
  scaled_bound(turned_total(weights, swing, edge, angle), angle.scale, mix.whole, least)
}

pub proof fn scaled_bound(total: Int, scale: Int, times: Int, least: Int) {
  require scale > 0 and times >= 0
  claim if least <= total.floor_div(scale) { times * scale * least <= times * total }
  claim if times > 0 and times * scale * least <= times * total { least <= total.floor_div(scale) }
}

proof fn totals_mix(weights: [Weight], swing: Swing, edge: Edge, angle: Angle, mix: Mix) {
  require is_mix(angle, mix)
  claim mix.whole * turned_total(weights, swing, edge, angle)
    >= mix.of_a * turned_total(weights, swing, edge, mix.a)
      + mix.of_b * turned_total(weights, swing, edge, mix.b)
      + mix.of_c * turned_total(weights, swing, edge, mix.c)
  decreases weights.size

  last = weights.last() else return
  totals_mix(weights[..weights.size - 1], swing, edge, angle, mix)
  levers_mix(last.place, swing, edge, angle, mix)
  moments_mix(
    last,
    mix,
    turned_lever(last.place, swing, edge, angle),
    turned_lever(last.place, swing, edge, mix.a),
    turned_lever(last.place, swing, edge, mix.b),
    turned_lever(last.place, swing, edge, mix.c),
  )
}

proof fn levers_mix(place: Block, swing: Swing, edge: Edge, angle: Angle, mix: Mix) {
  require is_mix(angle, mix)
  claim mix.whole * turned_lever(place, swing, edge, angle)
    == mix.of_a * turned_lever(place, swing, edge, mix.a)
      + mix.of_b * turned_lever(place, swing, edge, mix.b)
      + mix.of_c * turned_lever(place, swing, edge, mix.c)

  // All four levers are the same linear function of their angles.
  lever_is_linear(place, swing, edge, angle)
  lever_is_linear(place, swing, edge, mix.a)  // the first corner
  lever_is_linear(place, swing, edge, mix.b)  // the second
  lever_is_linear(place, swing, edge, mix.c)  // the third
}

// A load that overhangs at a corner counts there, even where it doesn't overhang in between.
proof fn moments_mix(weight: Weight, mix: Mix, lever: Int, a: Int, b: Int, c: Int) {
  require mix.of_a >= 0 and mix.of_b >= 0 and mix.of_c >= 0 and mix.whole > 0
  require mix.whole * lever == mix.of_a * a + mix.of_b * b + mix.of_c * c
  claim mix.whole * counted_moment(weight, lever)
    >= mix.of_a * counted_moment(weight, a)
      + mix.of_b * counted_moment(weight, b)
      + mix.of_c * counted_moment(weight, c)
}
