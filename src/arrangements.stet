// What it means for a piece not to tip, however it's left. None of this runs.
//
// The code takes two short cuts: it adds up what opening each part changes, and it counts just the
// loads that overhang. These definitions take neither, and the lemmas show that both are safe.
import ./balance { all_withstand, exact_change, holding }
import ./combinations { Combination, is_allowed }
import ./footprint { Edge }
import ./moments { exact_lever, exact_total, withstands }
import ./piece { Newtons, Part, Piece, Weight, contents }

// The moment of these weights about an edge, without the loads at the positions in `taken_off`.
pub spec fn moment_without(weights: [Weight], taken_off: [Int], edge: Edge) -> Int {
  last = weights.last() else return 0
  is_off = last.kind == :load and taken_off.has(weights.size - 1)
  moment_without(weights[..weights.size - 1], taken_off, edge)
    + if is_off { 0 } else { last.micrograms * exact_lever(edge, last.place) }
}

pub spec fn can_be_open(open: [Int], parts: [Part]) -> Bool {
  is_allowed(open, parts.map(part => part.interlocks), parts.size)
}

pub spec fn is_complete(listed: [Combination], parts: [Part]) -> Bool {
  every open: Combination {
    if can_be_open(open, parts) { listed.has(open) }
  }
}

// A push of so many tenths of a newton doesn't tip the piece over any of the edges, whichever parts
// the interlocks let open, and whichever loads are taken off.
pub spec fn never_tips(
  body: [Weight],
  parts: [Part],
  edges: [Edge],
  tenths: Int,
  height: Int,
) -> Bool {
  every edge in edges {
    every open: Combination {
      every taken_off: List<Int> {
        if can_be_open(open, parts) {
          moment = moment_without(contents(body, parts, open), taken_off, edge)
          withstands(moment, edge, tenths, height)
        }
      }
    }
  }
}

// The least push that tips the piece is at least `worst`, which is more than it has to resist.
pub spec fn passes_with(body: [Weight], piece: Piece, edges: [Edge], worst: Newtons) -> Bool {
  worst > piece.push.force and never_tips(body, piece.parts, edges, worst.units, piece.push.height)
}

// The code's check of the listed combinations covers every arrangement.
pub proof fn check_is_enough(piece: Piece, listed: [Combination], edges: [Edge], tenths: Int) {
  require is_complete(listed, piece.parts) and tenths >= 0
  claim if all_withstand(piece.body, piece.parts, listed, edges, tenths, piece.push.height) {
    never_tips(piece.body, piece.parts, edges, tenths, piece.push.height)
  }

  (body, parts, height) = (piece.body, piece.parts, piece.push.height)
  if not all_withstand(body, parts, listed, edges, tenths, height) { return }
  prove every edge in edges {
    every open: Combination {
      every taken_off: List<Int> {
        if can_be_open(open, parts) {
          moment = moment_without(contents(body, parts, open), taken_off, edge)
          withstands(moment, edge, tenths, height)
        }
      }
    }
  } by {
    changes_add_up(body, parts, open, edge)
    no_load_is_relied_on(contents(body, parts, open), taken_off, edge)
    moments.withstands_less(
      holding(body, parts, open, edge),
      moment_without(contents(body, parts, open), taken_off, edge),
      edge,
      tenths,
      tenths,
      height,
    )
  }
}

// Whichever loads are taken off, the real moment is never less than the one that's counted.
proof fn no_load_is_relied_on(weights: [Weight], taken_off: [Int], edge: Edge) {
  claim exact_total(weights, edge) <= moment_without(weights, taken_off, edge)
}

// Adding each open part's change to the shut piece gives the moment of what's really there.
proof fn changes_add_up(body: [Weight], parts: [Part], open: [Int], edge: Edge) {
  require every j in 0..open.size {
    0 <= open[j] < parts.size and every i in 0..j { open[i] < open[j] }
  }

  claim holding(body, parts, open, edge) == exact_total(contents(body, parts, open), edge)
  decreases parts.size

  if parts.size > 0 {
    last = parts.size - 1
    earlier = if open.last() == last { open[..open.size - 1] } else { open }
    changes_add_up(body, parts[..last], earlier, edge)
    same_contents(body, parts[..last], earlier, open)
    sum_same(
      earlier,
      number => exact_change(parts, number, edge),
      number => exact_change(parts[..last], number, edge),
    )
  }
}

proof fn same_contents(body: [Weight], parts: [Part], a: [Int], b: [Int]) {
  require every number in 0..parts.size { a.has(number) == b.has(number) }
  claim contents(body, parts, a) == contents(body, parts, b)
}
