// Why a piece that stands about its edges, and its corners along the wall, stands in every
// direction. None of this runs.
//
// Pushed any other way, it tips about a line through one corner. That line is a blend of the
// checked lines on either side of it, and so are its moment and the anchor's hold. The push's
// moment is no more than the same blend, since a side of a triangle is no longer than the other
// two.
import ./arrangements {
  Setting, Settings, can_be_open, moment_of, moment_without, part_moment, setting_of, slid_without,
  stands_over, turned_without,
}
import ./combinations { Combination }
import ./drawers { Extent, slid_lever, slid_point }
import ./footprint { Edge, exact_inset, is_loop }
import ./geometry { Block, Direction, Point, Swing }
import ./moments { exact_hold, exact_lever, exact_resistance, withstands }
import ./piece { Part, Slide, Weight }
import ./pivots { are_enough }
import ./turning { Angle, is_in_swing, turned_lever, turned_point }
import ./wall { Anchor }

// The line runs through a corner of the outline, and has none of the outline outside it. There's
// such a line for every direction.
pub spec fn touches(line: Edge, edges: [Edge]) -> Bool {
  (any edge in edges { edge.to == line.from }) and every edge in edges {
    exact_inset(line, edge.from) >= 0 and exact_inset(line, edge.to) >= 0
  }
}

// The push doesn't tip the piece about any such line, however it's left. `moment_of` rounds each
// part's moment down, and here it's rounded up. A line may be as long as you like, which makes that
// rounding as small as you like.
pub spec fn stands_every_way(
  body: [Weight],
  parts: [Part],
  anchor: Anchor?,
  edges: [Edge],
  tenths: Int,
  height: Int,
) -> Bool {
  every line: Edge {
    every open: Combination {
      every settings: Settings {
        if touches(line, edges) and can_be_open(open, parts) {
          moment = moment_of(body, parts, open, settings, line) + parts.size
          withstands(exact_resistance(moment, anchor, line), line, tenths, height)
        }
      }
    }
  }
}

pub proof fn pivots_cover_every_way(
  body: [Weight],
  parts: [Part],
  anchor: Anchor?,
  edges: [Edge],
  pivot_lines: [Edge],
  tenths: Int,
  height: Int,
) {
  require is_loop(edges) and are_enough(pivot_lines, edges, anchor)
  require stands_over(body, parts, anchor, pivot_lines, tenths, height)
  claim stands_every_way(body, parts, anchor, edges, tenths, height)

  prove every line: Edge {
    every open: Combination {
      every settings: Settings {
        if touches(line, edges) and can_be_open(open, parts) {
          moment = moment_of(body, parts, open, settings, line) + parts.size
          withstands(exact_resistance(moment, anchor, line), line, tenths, height)
        }
      }
    }
  } by {
    round_a_corner(
      Trial { body, parts, anchor, open, settings, tenths, height },
      edges,
      pivot_lines,
      line,
    )
  }
}

// One arrangement of a piece, and the push on it.
spec data Trial {
  body: List<Weight>,
  parts: List<Part>,
  anchor: Anchor?,
  open: List<Int>,
  settings: Settings,
  tenths: Int,
  height: Int,
}

spec fn resistance(trial: Trial, line: Edge, rounding: Int) -> Int {
  moment = moment_of(trial.body, trial.parts, trial.open, trial.settings, line)
  exact_resistance(moment + rounding, trial.anchor, line)
}

spec fn stands(trial: Trial, line: Edge, rounding: Int) -> Bool {
  withstands(resistance(trial, line, rounding), line, trial.tenths, trial.height)
}

spec fn run(line: Edge) -> Int { line.to.x - line.from.x }
spec fn rise(line: Edge) -> Int { line.to.y - line.from.y }
spec fn offset(line: Edge) -> Int { run(line) * line.from.y - rise(line) * line.from.x }

// It's positive if the second line heads to the left of the first.
spec fn turn(first: Edge, second: Edge) -> Int {
  run(first) * rise(second) - rise(first) * run(second)
}

// How far the line runs along the anchor's wall.
spec fn span(line: Edge, anchor: Anchor?) -> Int {
  fixed = anchor else return 0
  if fixed.side is :front | :back { run(line) } else { rise(line) }
}

spec fn spans_agree(first: Edge, second: Edge, anchor: Anchor?) -> Bool {
  (span(first, anchor) >= 0 and span(second, anchor) >= 0)
    or (span(first, anchor) <= 0 and span(second, anchor) <= 0)
}

proof fn round_a_corner(trial: Trial, edges: [Edge], pivot_lines: [Edge], line: Edge) {
  require is_loop(edges) and are_enough(pivot_lines, edges, trial.anchor) and touches(line, edges)
  require every pivot in pivot_lines { stands(trial, pivot, 0) }
  claim stands(trial, line, trial.parts.size)

  at = edges.find_where(edge => edge.to == line.from) else return
  (before, after) = (edges[at], edges[(at + 1) % edges.size])
  turns_at_corner(before, line, after)

  // If both edges run the same way along the wall, the line is simply between them.
  if spans_agree(before, after, trial.anchor) {
    between(trial, before, line, after)
    return
  }

  // The outline ends in a point here, so the line is to one side of that corner's pivot.
  side: Direction = if trial.anchor?.side is some(:front | :back) {
    if run(before) > 0 { :right } else { :left }
  } else {
    if rise(before) > 0 { :back } else { :front }
  }

  prove pivots.is_along_wall(side, trial.anchor) and pivots.is_point(edges, at, side)
  found = pivot_lines.find_where(pivot => pivots.faces(pivot, line.from, side)) else return
  point = pivot_lines[found]
  if turn(line, point) >= 0 {
    between(trial, before, line, point)
  } else {
    between(trial, point, line, after)
  }
}

proof fn turns_at_corner(before: Edge, line: Edge, after: Edge) {
  require before.to == line.from and after.from == line.from
  claim turn(before, after) == exact_inset(before, after.to)
  claim turn(before, line) == exact_inset(line, before.from)
  claim turn(line, after) == exact_inset(line, after.to)
}

// So many parts of two lines, which make up `whole` of a third.
spec data Blend { first: Edge, second: Edge, of_first: Int, of_second: Int, whole: Int }

spec fn blended(blend: Blend, first: Int, second: Int) -> Int {
  blend.of_first * first + blend.of_second * second
}

spec fn is_blend(line: Edge, blend: Blend) -> Bool {
  blend.of_first >= 0
    and blend.of_second >= 0
    and blend.whole > 0
    and blend.whole * run(line) == blended(blend, run(blend.first), run(blend.second))
    and blend.whole * rise(line) == blended(blend, rise(blend.first), rise(blend.second))
    and blend.whole * offset(line) == blended(blend, offset(blend.first), offset(blend.second))
}

proof fn between(trial: Trial, first: Edge, line: Edge, second: Edge) {
  require (first.to == line.from or first.from == line.from) and second.from == line.from
  require turn(first, second) > 0 and turn(first, line) >= 0 and turn(line, second) >= 0
  require spans_agree(first, second, trial.anchor)
  require stands(trial, first, 0) and stands(trial, second, 0)
  claim stands(trial, line, trial.parts.size)

  blend = Blend {
    first,
    second,
    of_first: turn(line, second),
    of_second: turn(first, line),
    whole: turn(first, second),
  }

  moments_blend(trial.body, trial.parts, trial.open, trial.settings, line, blend)
  holds_blend(trial.anchor, line, blend)
  pushes_blend(
    line,
    blend,
    resistance(trial, line, trial.parts.size),
    resistance(trial, first, 0),
    resistance(trial, second, 0),
    trial.tenths,
    trial.height,
  )
}

proof fn holds_blend(anchor: Anchor?, line: Edge, blend: Blend) {
  require is_blend(line, blend) and spans_agree(blend.first, blend.second, anchor)
  claim blend.whole * exact_hold(anchor, line)
    == blended(blend, exact_hold(anchor, blend.first), exact_hold(anchor, blend.second))

  prove blend.whole * span(line, anchor).abs()
    == blended(blend, span(blend.first, anchor).abs(), span(blend.second, anchor).abs())
}

proof fn moments_blend(
  body: [Weight],
  parts: [Part],
  open: [Int],
  settings: Settings,
  line: Edge,
  blend: Blend,
) {
  require is_blend(line, blend)
  claim blend.whole * (moment_of(body, parts, open, settings, line) + parts.size) >= blended(
    blend,
    moment_of(body, parts, open, settings, blend.first),
    moment_of(body, parts, open, settings, blend.second),
  )
  decreases parts.size

  last = parts.last() else return weights_blend(body, settings.taken_off, line, blend)
  moments_blend(body, parts[..parts.size - 1], open, settings, line, blend)
  part_blends(last, open.has(parts.size - 1), setting_of(settings, parts.size - 1), line, blend)
}

proof fn part_blends(part: Part, is_open: Bool, setting: Setting, line: Edge, blend: Blend) {
  require is_blend(line, blend)
  claim blend.whole * (part_moment(part, is_open, setting, line) + 1) >= blended(
    blend,
    part_moment(part, is_open, setting, blend.first),
    part_moment(part, is_open, setting, blend.second),
  )

  // The part is shut, fully open, slid out, or at an angle.
  weights_blend(part.shut, setting.taken_off, line, blend)
  weights_blend(part.open, setting.taken_off, line, blend)
  if part.travel is :slide(slide) {
    (weights, off, extent) = (slide.weights, setting.taken_off, setting.extent)
    slid_weights_blend(weights, off, slide, extent, line, blend)
    roundings_blend(
      blend,
      slid_without(weights, off, slide, line, extent),
      slid_without(weights, off, slide, blend.first, extent),
      slid_without(weights, off, slide, blend.second, extent),
      extent.scale,
    )
  }

  if part.travel is :sweep(sweep) and setting.angle is some(angle) and is_in_swing(angle, sweep) {
    (weights, off, swing) = (sweep.weights, setting.taken_off, sweep.swing)
    turned_weights_blend(weights, off, swing, angle, line, blend)
    roundings_blend(
      blend,
      turned_without(weights, off, swing, line, angle),
      turned_without(weights, off, swing, blend.first, angle),
      turned_without(weights, off, swing, blend.second, angle),
      angle.scale,
    )
  }
}

proof fn roundings_blend(blend: Blend, total: Int, first: Int, second: Int, scale: Int) {
  require blend.of_first >= 0 and blend.of_second >= 0 and blend.whole > 0 and scale > 0
  require blend.whole * total == blended(blend, first, second)
  claim blend.whole * (total.floor_div(scale) + 1)
    >= blended(blend, first.floor_div(scale), second.floor_div(scale))

  turning.scaled_bound(first, scale, blend.of_first, first.floor_div(scale))
  turning.scaled_bound(second, scale, blend.of_second, second.floor_div(scale))
  above = total.floor_div(scale) + 1
  prove blend.whole * total <= blend.whole * above * scale
}

proof fn weights_blend(weights: [Weight], off: [Int], line: Edge, blend: Blend) {
  require is_blend(line, blend)
  claim blend.whole * moment_without(weights, off, line) == blended(
    blend,
    moment_without(weights, off, blend.first),
    moment_without(weights, off, blend.second),
  )
  decreases weights.size

  last = weights.last() else return
  weights_blend(weights[..weights.size - 1], off, line, blend)
  levers_blend(last.place, line, blend)
}

proof fn levers_blend(place: Block, line: Edge, blend: Blend) {
  require is_blend(line, blend)
  claim blend.whole * exact_lever(line, place)
    == blended(blend, exact_lever(blend.first, place), exact_lever(blend.second, place))
}

proof fn slid_weights_blend(
  weights: [Weight],
  off: [Int],
  slide: Slide,
  extent: Extent,
  line: Edge,
  blend: Blend,
) {
  require is_blend(line, blend)
  claim blend.whole * slid_without(weights, off, slide, line, extent) == blended(
    blend,
    slid_without(weights, off, slide, blend.first, extent),
    slid_without(weights, off, slide, blend.second, extent),
  )
  decreases weights.size

  last = weights.last() else return
  slid_weights_blend(weights[..weights.size - 1], off, slide, extent, line, blend)
  slid_levers_blend(last.place, slide, extent, line, blend)
}

proof fn slid_levers_blend(place: Block, slide: Slide, extent: Extent, line: Edge, blend: Blend) {
  require is_blend(line, blend)
  claim blend.whole * slid_lever(place, slide, line, extent) == blended(
    blend,
    slid_lever(place, slide, blend.first, extent),
    slid_lever(place, slide, blend.second, extent),
  )

  (low, high) = (slid_point(place.low, slide, extent), slid_point(place.high, slide, extent))
  (x, y, scale) = (low.0 + high.0, low.1 + high.1, 2 * extent.scale)
  prove slid_lever(place, slide, line, extent) == scaled_inset(line, x, y, scale)
  prove slid_lever(place, slide, blend.first, extent) == scaled_inset(blend.first, x, y, scale)
  prove slid_lever(place, slide, blend.second, extent) == scaled_inset(blend.second, x, y, scale)
  insets_blend(x, y, scale, line, blend)
}

proof fn turned_weights_blend(
  weights: [Weight],
  off: [Int],
  swing: Swing,
  angle: Angle,
  line: Edge,
  blend: Blend,
) {
  require is_blend(line, blend)
  claim blend.whole * turned_without(weights, off, swing, line, angle) == blended(
    blend,
    turned_without(weights, off, swing, blend.first, angle),
    turned_without(weights, off, swing, blend.second, angle),
  )
  decreases weights.size

  last = weights.last() else return
  turned_weights_blend(weights[..weights.size - 1], off, swing, angle, line, blend)
  turned_levers_blend(last.place, swing, angle, line, blend)
}

proof fn turned_levers_blend(place: Block, swing: Swing, angle: Angle, line: Edge, blend: Blend) {
  require is_blend(line, blend)
  claim blend.whole * turned_lever(place, swing, line, angle) == blended(
    blend,
    turned_lever(place, swing, blend.first, angle),
    turned_lever(place, swing, blend.second, angle),
  )

  (low, high) = (turned_point(place.low, swing, angle), turned_point(place.high, swing, angle))
  (x, y, scale) = (low.0 + high.0, low.1 + high.1, 2 * angle.scale)
  prove turned_lever(place, swing, line, angle) == scaled_inset(line, x, y, scale)
  prove turned_lever(place, swing, blend.first, angle) == scaled_inset(blend.first, x, y, scale)
  prove turned_lever(place, swing, blend.second, angle) == scaled_inset(blend.second, x, y, scale)
  insets_blend(x, y, scale, line, blend)
}

// The inset of the point at x and y over `scale`, times that scale.
spec fn scaled_inset(line: Edge, x: Int, y: Int, scale: Int) -> Int {
  opaque
  run(line) * y - rise(line) * x - offset(line) * scale
}

proof fn insets_blend(x: Int, y: Int, scale: Int, line: Edge, blend: Blend) {
  require is_blend(line, blend)
  claim blend.whole * scaled_inset(line, x, y, scale) == blended(
    blend,
    scaled_inset(blend.first, x, y, scale),
    scaled_inset(blend.second, x, y, scale),
  )
}

proof fn pushes_blend(
  line: Edge,
  blend: Blend,
  held: Int,
  first: Int,
  second: Int,
  tenths: Int,
  height: Int,
) {
  require is_blend(line, blend) and blend.whole * held >= blended(blend, first, second)
  require withstands(first, blend.first, tenths, height)
  require withstands(second, blend.second, tenths, height)
  claim withstands(held, line, tenths, height)

  push = tenths * height * 2 * moments.gravity_scale
  (a, b, whole) = (blend.of_first, blend.of_second, blend.whole)
  (x1, y1) = (push * run(blend.first), push * rise(blend.first))
  (x2, y2) = (push * run(blend.second), push * rise(blend.second))
  (x, y) = (push * run(line), push * rise(line))
  scaling_keeps_cover(first, x1, y1, a)
  scaling_keeps_cover(second, x2, y2, b)
  triangle_inequality(a * first, a * x1, a * y1, b * second, b * x2, b * y2)
  prove a * x1 + b * x2 == whole * x and a * y1 + b * y2 == whole * y
  longer_covers(a * first + b * second, whole * held, whole * x, whole * y)
  scaling_keeps_cover(held, x, y, whole)
}

// The length is at least that of the vector (x, y).
spec fn covers(length: Int, x: Int, y: Int) -> Bool {
  length >= 0 and length * length >= x * x + y * y
}

proof fn scaling_keeps_cover(length: Int, x: Int, y: Int, times: Int) {
  require times >= 0
  claim if covers(length, x, y) { covers(times * length, times * x, times * y) }
  claim if times > 0 and covers(times * length, times * x, times * y) { covers(length, x, y) }
}

proof fn longer_covers(length: Int, longer: Int, x: Int, y: Int) {
  require covers(length, x, y) and length <= longer
  claim covers(longer, x, y)
}

proof fn triangle_inequality(first: Int, x1: Int, y1: Int, second: Int, x2: Int, y2: Int) {
  require covers(first, x1, y1) and covers(second, x2, y2)
  claim covers(first + second, x1 + x2, y1 + y2)

  // This is the Cauchy-Schwarz inequality.
  (dot, cross) = (x1 * x2 + y1 * y2, x1 * y2 - y1 * x2)
  product_covers(first, x1 * x1 + y1 * y1, second, x2 * x2 + y2 * y2, dot, cross)
}

proof fn product_covers(
  first: Int,
  square: Int,
  second: Int,
  other_square: Int,
  dot: Int,
  cross: Int,
) {
  require first >= 0 and 0 <= square <= first * first
  require second >= 0 and 0 <= other_square <= second * second
  require square * other_square == dot * dot + cross * cross
  claim dot <= first * second
}
