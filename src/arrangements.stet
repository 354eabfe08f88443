// What it means for a piece not to tip, however it's left. None of this runs.
//
// The code takes three short cuts: it adds up what opening each part changes, it counts just the
// loads that overhang, and it stands each open part in one place. These definitions take none of
// them, and the lemmas show that all are safe.
import ./arcs
import ./balance { all_withstand, exact_change, holding }
import ./combinations { Combination, is_allowed }
import ./directions { stands_every_way }
import ./drawers { Extent, slid_lever }
import ./footprint { Edge, is_loop }
import ./geometry { Swing }
import ./moments { exact_lever, exact_resistance, exact_total, withstands }
import ./openings
import ./piece { Newtons, Part, Piece, Slide, Weight }
import ./pivots
import ./turning { Angle, is_in_swing, turned_lever, turned_total }
import ./wall { Anchor }

// The moment of these weights about an edge, without the loads at the positions in `taken_off`.
pub spec fn moment_without(weights: [Weight], taken_off: [Int], edge: Edge) -> Int {
  last = weights.last() else return 0
  is_off = last.kind == :load and taken_off.has(weights.size - 1)
  moment_without(weights[..weights.size - 1], taken_off, edge)
    + if is_off { 0 } else { last.micrograms * exact_lever(edge, last.place) }
}

// The same, for a leaf's weights at an angle, and times that angle's scale.
pub spec fn turned_without(
  weights: [Weight],
  taken_off: [Int],
  swing: Swing,
  edge: Edge,
  angle: Angle,
) -> Int {
  last = weights.last() else return 0
  is_off = last.kind == :load and taken_off.has(weights.size - 1)
  turned_without(weights[..weights.size - 1], taken_off, swing, edge, angle)
    + if is_off {
      0
    } else {
      last.micrograms * turned_lever(last.place, swing, edge, angle)
    }
}

// The same, for a drawer's weights when it's so far out, and times that extent's scale.
pub spec fn slid_without(
  weights: [Weight],
  taken_off: [Int],
  slide: Slide,
  edge: Edge,
  extent: Extent,
) -> Int {
  last = weights.last() else return 0
  is_off = last.kind == :load and taken_off.has(weights.size - 1)
  slid_without(weights[..weights.size - 1], taken_off, slide, edge, extent)
    + if is_off {
      0
    } else {
      last.micrograms * slid_lever(last.place, slide, edge, extent)
    }
}

// How one part is left. An open drawer is out to this extent. An open leaf is fully open, unless
// this angle is in its swing.
pub spec data Setting { extent: Extent, angle: Angle?, taken_off: List<Int> }

// The loads that are taken off the body, and a setting for each part.
pub spec data Settings { taken_off: List<Int>, parts: List<Setting> }

pub spec fn setting_of(settings: Settings, number: Int) -> Setting {
  settings.parts.get(number) else Setting { extent: drawers.fully(), angle: none, taken_off: [] }
}

// An open part's moment is rounded down, which can only make the piece easier to tip.
pub spec fn part_moment(part: Part, is_open: Bool, setting: Setting, edge: Edge) -> Int {
  if not is_open { return moment_without(part.shut, setting.taken_off, edge) }
  if part.travel is :slide(slide) {
    return slid_without(slide.weights, setting.taken_off, slide, edge, setting.extent)
      .floor_div(setting.extent.scale)
  }

  if part.travel is :sweep(sweep) and setting.angle is some(angle) and is_in_swing(angle, sweep) {
    return turned_without(sweep.weights, setting.taken_off, sweep.swing, edge, angle)
      .floor_div(angle.scale)
  }

  moment_without(part.open, setting.taken_off, edge)
}

// The moment of all that's in a piece, when just these parts are open.
pub spec fn moment_of(
  body: [Weight],
  parts: [Part],
  open: [Int],
  settings: Settings,
  edge: Edge,
) -> Int {
  last = parts.last() else return moment_without(body, settings.taken_off, edge)
  moment_of(body, parts[..parts.size - 1], open, settings, edge)
    + part_moment(last, open.has(parts.size - 1), setting_of(settings, parts.size - 1), edge)
}

pub spec fn can_be_open(open: [Int], parts: [Part]) -> Bool {
  is_allowed(open, parts.map(part => part.interlocks), parts.size)
}

pub spec fn is_complete(listed: [Combination], parts: [Part]) -> Bool {
  every open: Combination {
    if can_be_open(open, parts) { listed.has(open) }
  }
}

// A push of so many tenths of a newton doesn't tip the piece over any of the pivots, whichever
// parts the interlocks let open, however far, and whichever loads are taken off.
pub spec fn stands_over(
  body: [Weight],
  parts: [Part],
  anchor: Anchor?,
  pivot_lines: [Edge],
  tenths: Int,
  height: Int,
) -> Bool {
  every edge in pivot_lines {
    every open: Combination {
      every settings: Settings {
        if can_be_open(open, parts) {
          moment = moment_of(body, parts, open, settings, edge)
          withstands(exact_resistance(moment, anchor, edge), edge, tenths, height)
        }
      }
    }
  }
}

// Nor does it tip the piece in any other direction. The edges are those of its outline.
pub spec fn never_tips(
  body: [Weight],
  parts: [Part],
  anchor: Anchor?,
  edges: [Edge],
  tenths: Int,
  height: Int,
) -> Bool {
  stands_over(body, parts, anchor, edges, tenths, height)
    and stands_every_way(body, parts, anchor, edges, tenths, height)
}

// With this body and anchor in place of its own, no push up to `worst` tips the piece.
pub spec fn stands_up_to(
  piece: Piece,
  body: [Weight],
  anchor: Anchor?,
  edges: [Edge],
  worst: Newtons,
) -> Bool {
  every tenths in 0..=worst.units {
    never_tips(body, piece.parts, anchor, edges, tenths, piece.push.height)
  }
}

// And `worst` is more than it has to resist. Every remedy claims this, with its own body, anchor or
// edges.
pub spec fn passes_with(
  piece: Piece,
  body: [Weight],
  anchor: Anchor?,
  edges: [Edge],
  worst: Newtons,
) -> Bool {
  worst > piece.push.force and stands_up_to(piece, body, anchor, edges, worst)
}

// The code's check of the listed combinations and pivots covers every arrangement and direction.
pub proof fn check_is_enough(
  piece: Piece,
  listed: [Combination],
  edges: [Edge],
  pivot_lines: [Edge],
  tenths: Int,
) {
  require is_complete(listed, piece.parts) and tenths >= 0
  require is_loop(edges) and pivots.are_enough(pivot_lines, edges, piece.anchor)
  require all_withstand(
    piece.body, piece.parts, piece.anchor, listed, pivot_lines, tenths, piece.push.height,
  )
  claim never_tips(piece.body, piece.parts, piece.anchor, edges, tenths, piece.push.height)

  list_is_enough(piece, listed, pivot_lines, tenths)
  directions.pivots_cover_every_way(
    piece.body, piece.parts, piece.anchor, edges, pivot_lines, tenths, piece.push.height,
  )
}

proof fn list_is_enough(piece: Piece, listed: [Combination], pivot_lines: [Edge], tenths: Int) {
  require is_complete(listed, piece.parts) and tenths >= 0
  claim if all_withstand(
    piece.body, piece.parts, piece.anchor, listed, pivot_lines, tenths, piece.push.height,
  ) {
    stands_over(piece.body, piece.parts, piece.anchor, pivot_lines, tenths, piece.push.height)
  }

  (body, parts, anchor, height) = (piece.body, piece.parts, piece.anchor, piece.push.height)
  if not all_withstand(body, parts, anchor, listed, pivot_lines, tenths, height) { return }
  prove every edge in pivot_lines {
    every open: Combination {
      every settings: Settings {
        if can_be_open(open, parts) {
          moment = moment_of(body, parts, open, settings, edge)
          withstands(exact_resistance(moment, anchor, edge), edge, tenths, height)
        }
      }
    }
  } by {
    changes_add_up(body, parts, open, edge)
    no_settings_are_worse(body, parts, open, settings, edge)
    moments.withstands_less(
      exact_resistance(holding(body, parts, open, edge), anchor, edge),
      exact_resistance(moment_of(body, parts, open, settings, edge), anchor, edge),
      edge,
      tenths,
      tenths,
      height,
    )
  }
}

// Whichever loads are taken off, the real moment is never less than the one that's counted.
proof fn no_load_is_relied_on(weights: [Weight], taken_off: [Int], edge: Edge) {
  claim exact_total(weights, edge) <= moment_without(weights, taken_off, edge)
}

proof fn slid_load_is_not_relied_on(
  weights: [Weight],
  taken_off: [Int],
  slide: Slide,
  edge: Edge,
  extent: Extent,
) {
  claim drawers.slid_total(weights, slide, edge, extent)
    <= slid_without(weights, taken_off, slide, edge, extent)
}

proof fn no_setting_is_worse(part: Part, setting: Setting, edge: Edge) {
  claim exact_total(part.shut, edge) <= part_moment(part, false, setting, edge)
  claim openings.exact_least(part, edge) <= part_moment(part, true, setting, edge)

  if part.travel is :slide(slide) {
    drawers.least_is_never_high(slide, edge, setting.extent)
    slid_load_is_not_relied_on(slide.weights, setting.taken_off, slide, edge, setting.extent)
  }

  :sweep(sweep) = part.travel else return
  angle = setting.angle else Angle { cosine: 1, sine: 0, scale: 1 }
  arcs.least_is_never_high(sweep, part.open, edge, angle)
  if is_in_swing(angle, sweep) {
    rounding_keeps_order(
      turned_total(sweep.weights, sweep.swing, edge, angle),
      turned_without(sweep.weights, setting.taken_off, sweep.swing, edge, angle),
      angle.scale,
    )
  }
}

proof fn rounding_keeps_order(small: Int, large: Int, scale: Int) {
  require small <= large and scale > 0
  claim small.floor_div(scale) <= large.floor_div(scale)
}

// The moment with these parts open, each at its worst, and with just the loads that overhang.
spec fn at_worst(body: [Weight], parts: [Part], open: [Int], edge: Edge) -> Int {
  last = parts.last() else return exact_total(body, edge)
  at_worst(body, parts[..parts.size - 1], open, edge)
    + if open.has(parts.size - 1) {
      openings.exact_least(last, edge)
    } else {
      exact_total(last.shut, edge)
    }
}

proof fn no_settings_are_worse(
  body: [Weight],
  parts: [Part],
  open: [Int],
  settings: Settings,
  edge: Edge,
) {
  claim at_worst(body, parts, open, edge) <= moment_of(body, parts, open, settings, edge)
  decreases parts.size

  last = parts.last() else return no_load_is_relied_on(body, settings.taken_off, edge)
  no_settings_are_worse(body, parts[..parts.size - 1], open, settings, edge)
  no_setting_is_worse(last, setting_of(settings, parts.size - 1), edge)
}

// Adding each open part's change to the shut piece gives the moment of what's really there.
proof fn changes_add_up(body: [Weight], parts: [Part], open: [Int], edge: Edge) {
  require every j in 0..open.size {
    0 <= open[j] < parts.size and every i in 0..j { open[i] < open[j] }
  }

  claim holding(body, parts, open, edge) == at_worst(body, parts, open, edge)
  decreases parts.size

  if parts.size > 0 {
    last = parts.size - 1
    earlier = if open.last() == last { open[..open.size - 1] } else { open }
    changes_add_up(body, parts[..last], earlier, edge)
  }
}
