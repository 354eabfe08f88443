// What the search for a leaf's worst angle works out, and why that's its least moment at any angle.
// None of this runs.
import ./angles { half_turn_steps, quarter_turn_steps }
import ./footprint { Edge }
import ./moments { exact_total }
import ./piece { Sweep, Weight }
import ./turning { Angle, Mix, is_in_swing, is_within_allowance, turned_moment }

pub spec fn exact_corner(a: Int, b: Int) -> Angle {
  (rest_a, rest_b) = (half_turn_steps - a, half_turn_steps - b)
  Angle {
    cosine: rest_a * rest_b - a * b,
    sine: a * rest_b + b * rest_a,
    scale: rest_a * rest_b + a * b,
  }
}

// The steps are in order, and in the same quarter of a turn.
pub spec fn is_arc(from: Int, to: Int) -> Bool {
  0 <= from < to <= quarter_turn_steps or quarter_turn_steps <= from < to <= half_turn_steps
}

pub spec fn at_corner(sweep: Sweep, edge: Edge, a: Int, b: Int) -> Int {
  opaque
  turned_moment(sweep, edge, exact_corner(a, b))
}

// The least moment at the three corners of an arc's triangle.
pub spec fn least_of_triangle(sweep: Sweep, edge: Edge, from: Int, to: Int) -> Int {
  min(
    min(at_corner(sweep, edge, from, from), at_corner(sweep, edge, to, to)),
    at_corner(sweep, edge, from, to),
  )
}

// The least moment of the triangles over each single step of an arc.
pub spec fn least_of_steps(sweep: Sweep, edge: Edge, from: Int, to: Int) -> Int {
  claim result <= at_corner(sweep, edge, from, from) and result <= at_corner(sweep, edge, to, to)
  decreases to - from

  if to - from <= 1 { return least_of_triangle(sweep, edge, from, to) }
  middle = (from + to) / 2
  min(least_of_steps(sweep, edge, from, middle), least_of_steps(sweep, edge, middle, to))
}

// The moment that's counted for an open leaf, which carries `fully_open` at the end of its swing.
// The next two lemmas say what it means.
pub spec fn exact_least(sweep: Sweep, fully_open: [Weight], edge: Edge) -> Int {
  opaque
  least = min(exact_total(fully_open, edge), least_of_steps(sweep, edge, 0, quarter_turn_steps))
  if not sweep.swing.is_half_turn { return least }
  min(least, least_of_steps(sweep, edge, quarter_turn_steps, half_turn_steps))
}

// It's never too high, whether the leaf is fully open or at any angle of its swing.
pub proof fn least_is_never_high(sweep: Sweep, fully_open: [Weight], edge: Edge, angle: Angle) {
  claim exact_least(sweep, fully_open, edge) <= exact_total(fully_open, edge)
  claim if is_in_swing(angle, sweep) {
    exact_least(sweep, fully_open, edge) <= turned_moment(sweep, edge, angle)
  }

  if not is_in_swing(angle, sweep) { return }

  // The angle is in one quarter of the turn or the other.
  if angle.cosine >= 0 {
    steps_cover_angle(sweep, edge, 0, quarter_turn_steps, angle)
  } else {
    steps_cover_angle(sweep, edge, quarter_turn_steps, half_turn_steps, angle)
  }
}

// It's the leaf's moment when fully open, or at some angle, give or take the allowance.
pub proof fn least_is_reached(sweep: Sweep, fully_open: [Weight], edge: Edge) {
  claim exact_least(sweep, fully_open, edge) == exact_total(fully_open, edge)
    or is_reached(exact_least(sweep, fully_open, edge), sweep, edge)

  steps_are_reached(sweep, edge, 0, quarter_turn_steps)

  // A half turn may be worst in its second quarter.
  if sweep.swing.is_half_turn {
    steps_are_reached(sweep, edge, quarter_turn_steps, half_turn_steps)
  }
}

pub spec fn is_reached(moment: Int, sweep: Sweep, edge: Edge) -> Bool {
  any angle: Angle {
    (is_in_swing(angle, sweep) or is_within_allowance(angle, sweep))
      and moment == turned_moment(sweep, edge, angle)
  }
}

proof fn steps_are_reached(sweep: Sweep, edge: Edge, from: Int, to: Int) {
  require is_arc(from, to) and (sweep.swing.is_half_turn or to <= quarter_turn_steps)
  claim is_reached(least_of_steps(sweep, edge, from, to), sweep, edge)
  decreases to - from

  if to - from > 1 {
    steps_are_reached(sweep, edge, from, (from + to) / 2)
    steps_are_reached(sweep, edge, (from + to) / 2, to)
  } else {
    // The least may be at any of the triangle's corners.
    corner_is_reached(sweep, edge, from, from)  // the start of the step
    corner_is_reached(sweep, edge, from, to)    // where the tangents meet
    corner_is_reached(sweep, edge, to, to)      // its end
  }
}

proof fn corner_is_reached(sweep: Sweep, edge: Edge, a: Int, b: Int) {
  require 0 <= a <= b <= half_turn_steps
    and b <= a + 1
    and (sweep.swing.is_half_turn or b <= quarter_turn_steps)
  claim is_reached(at_corner(sweep, edge, a, b), sweep, edge)

  prove if a < b { is_within_allowance(exact_corner(a, a + 1), sweep) }
}

// An arc's triangle has those of its steps inside it, which lets the search skip them.
pub proof fn triangle_covers_steps(sweep: Sweep, edge: Edge, from: Int, to: Int) {
  require is_arc(from, to)
  claim least_of_triangle(sweep, edge, from, to) <= least_of_steps(sweep, edge, from, to)
  decreases to - from

  if to - from <= 1 { return }
  middle = (from + to) / 2
  triangle_covers_corner(sweep, edge, from, to, from, middle)
  triangle_covers_corner(sweep, edge, from, to, middle, middle)
  triangle_covers_corner(sweep, edge, from, to, middle, to)
  triangle_covers_steps(sweep, edge, from, middle)
  triangle_covers_steps(sweep, edge, middle, to)
}

// The shares are the terms of ((to - a) + (a - from)) * ((to - b) + (b - from)), since a corner is
// linear in each of its two steps.
proof fn triangle_covers_corner(sweep: Sweep, edge: Edge, from: Int, to: Int, a: Int, b: Int) {
  require is_arc(from, to) and from <= a <= b <= to
  claim least_of_triangle(sweep, edge, from, to) <= at_corner(sweep, edge, a, b)

  triangle_covers(
    sweep,
    edge,
    from,
    to,
    exact_corner(a, b),
    (to - a) * (to - b),
    (to - a) * (b - from) + (a - from) * (to - b),
    (a - from) * (b - from),
    (to - from) * (to - from),
  )
}

// The angle is at step `position(angle) / span(angle)`, which needn't be a whole number.
spec fn position(angle: Angle) -> Int {
  half_turn_steps * (angle.scale + angle.sine - angle.cosine)
}

spec fn span(angle: Angle) -> Int { 2 * (angle.scale + angle.sine) }

proof fn steps_cover_angle(sweep: Sweep, edge: Edge, from: Int, to: Int, angle: Angle) {
  require is_arc(from, to) and is_in_swing(angle, sweep)
  require from * span(angle) <= position(angle) <= to * span(angle)
  claim least_of_steps(sweep, edge, from, to) <= turned_moment(sweep, edge, angle)
  decreases to - from

  middle = (from + to) / 2
  if to - from <= 1 {
    (before, after) = (position(angle) - from * span(angle), to * span(angle) - position(angle))
    triangle_covers(
      sweep,
      edge,
      from,
      to,
      angle,
      after * after,
      2 * before * after,
      before * before,
      2 * half_turn_steps * half_turn_steps * span(angle),
    )
  } else if position(angle) <= middle * span(angle) {
    steps_cover_angle(sweep, edge, from, middle, angle)
  } else {
    steps_cover_angle(sweep, edge, middle, to, angle)
  }
}

spec fn triangle(from: Int, to: Int, of_a: Int, of_b: Int, of_c: Int, whole: Int) -> Mix {
  Mix {
    a: exact_corner(from, from),
    b: exact_corner(from, to),
    c: exact_corner(to, to),
    of_a,
    of_b,
    of_c,
    whole,
  }
}

proof fn triangle_covers(
  sweep: Sweep,
  edge: Edge,
  from: Int,
  to: Int,
  angle: Angle,
  of_a: Int,
  of_b: Int,
  of_c: Int,
  whole: Int,
) {
  require is_arc(from, to) and angle.scale > 0
  require turning.is_mix(angle, triangle(from, to, of_a, of_b, of_c, whole))
  claim least_of_triangle(sweep, edge, from, to) <= turned_moment(sweep, edge, angle)

  turning.least_at_a_corner(
    sweep,
    edge,
    angle,
    triangle(from, to, of_a, of_b, of_c, whole),
    least_of_triangle(sweep, edge, from, to),
  )
}
