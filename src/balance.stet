// Balances every combination about every pivot, and finds the worst.
import ./arrangements { is_complete, never_tips, stands_up_to }
import ./combinations { Combination }
import ./footprint { Edge, is_loop }
import ./moments { exact_resistance, exact_total }
import ./openings
import ./piece { Newtons, Part, Piece, Weight }
import ./pivots
import ./wall { Anchor }

// The combination that tips most easily over one edge, with each open part at its worst.
pub data Tipping { edge: Edge, open: Combination, moment: i128, resistance: i128, push: Newtons }

// What opening a part adds to the moment, when it's at its worst.
pub spec fn exact_change(parts: [Part], number: Int, edge: Edge) -> Int {
  part = parts.get(number) else return 0
  openings.exact_least(part, edge) - exact_total(part.shut, edge)
}

// The moment that holds the piece down when just these parts are open.
pub spec fn holding(body: [Weight], parts: [Part], open: [Int], edge: Edge) -> Int {
  exact_total(body, edge)
    + parts.sum(part => exact_total(part.shut, edge))
    + open.sum(number => exact_change(parts, number, edge))
}

// A push of this size doesn't tip any of the combinations over any of the pivots.
pub spec fn all_withstand(
  body: [Weight],
  parts: [Part],
  anchor: Anchor?,
  combinations: [Combination],
  pivot_lines: [Edge],
  tenths: Int,
  height: Int,
) -> Bool {
  every edge in pivot_lines {
    every open in combinations {
      resistance = exact_resistance(holding(body, parts, open, edge), anchor, edge)
      moments.withstands(resistance, edge, tenths, height)
    }
  }
}

// None of the combinations holds the piece down less about this edge, and its push is right.
pub spec fn is_weakest(
  tipping: Tipping,
  edge: Edge,
  piece: Piece,
  combinations: [Combination],
) -> Bool {
  tipping.edge == edge
    and combinations.has(tipping.open)
    and tipping.moment == holding(piece.body, piece.parts, tipping.open, edge)
    and tipping.resistance == exact_resistance(tipping.moment, piece.anchor, edge)
    and moments.is_tipping_push(tipping.resistance, edge, tipping.push.units, piece.push.height)
    and every open in combinations {
      tipping.moment <= holding(piece.body, piece.parts, open, edge)
    }
}

// Of combinations that tie, this takes the first, which has no part open that needn't be.
fn weakest(piece: Piece, combinations: [Combination], edge: Edge) -> Tipping {
  claim is_weakest(result, edge, piece, combinations)
  claim moments.balances(result.resistance, edge, result.push.units, piece.push.height)
  claim every tenths in 0..=result.push.units {
    every open in combinations {
      moments.withstands(
        exact_resistance(holding(piece.body, piece.parts, open, edge), piece.anchor, edge),
        edge,
        tenths,
        piece.push.height,
      )
    }
  }

  var all_shut = moments.total(piece.body, edge), changes = List<i128>()
  for at, part in piece.parts {
    invariant all_shut
      == exact_total(piece.body, edge) + piece.parts[..at].sum(each => exact_total(each.shut, edge))
    invariant changes.size == at
      and every number in 0..at { changes[number] == exact_change(piece.parts, number, edge) }

    shut = moments.total(part.shut, edge)
    all_shut += shut
    changes.push(openings.least_moment(part, edge) - shut)
  }

  var worst = 0, least = moment_when(combinations[0], all_shut, changes)
  for at in 1..combinations.size {
    // The prover can find these by itself, but only after a long search that sometimes runs out.
    invariant 0 <= worst < at
      and least == holding(piece.body, piece.parts, combinations[worst], edge)
    invariant every done in 0..at {
      least <= holding(piece.body, piece.parts, combinations[done], edge)
    }

    moment = moment_when(combinations[at], all_shut, changes)
    if moment < least {
      worst = at
      least = moment
    }
  }

  resistance = moments.resistance_of(least, piece.anchor, edge)
  push = moments.tipping_push(resistance, edge, piece.push.height)
  prove every tenths in 0..=push.units {
    every open in combinations {
      moments.withstands(
        exact_resistance(holding(piece.body, piece.parts, open, edge), piece.anchor, edge),
        edge,
        tenths,
        piece.push.height,
      )
    }
  } by {
    moments.withstands_less(
      resistance,
      exact_resistance(holding(piece.body, piece.parts, open, edge), piece.anchor, edge),
      edge,
      push.units,
      tenths,
      piece.push.height,
    )
  }

  Tipping { edge, open: combinations[worst], moment: least, resistance, push }
}

fn moment_when(open: [Int], all_shut: i128, changes: [i128]) -> i128 {
  claim every number in open { 0 <= number < changes.size }
  claim result == all_shut + open.sum(number => changes.get(number) else 0)

  var moment = all_shut
  for number in open { moment += changes[number] }
  moment
}

pub data Balance { rows: List<Tipping>, worst: Tipping }

// There's one row for each pivot, in their order, and the worst is the row with the least push.
pub spec fn is_balance(
  found: Balance,
  piece: Piece,
  combinations: [Combination],
  pivot_lines: [Edge],
) -> Bool {
  found.rows.size == pivot_lines.size
    and (every at, row in found.rows { is_weakest(row, pivot_lines[at], piece, combinations) })
    and found.rows.has(found.worst)
    and every row in found.rows { found.worst.push <= row.push }
}

// The edges are the outline's. An anchored piece's corners are added here.
pub fn check(piece: Piece, combinations: [Combination], edges: [Edge]) -> Balance {
  proved require is_complete(combinations, piece.parts) and is_loop(edges)
  claim is_balance(result, piece, combinations, pivots.list(edges, piece.anchor))
  claim moments.balances(
    result.worst.resistance, result.worst.edge, result.worst.push.units, piece.push.height,
  )

  // No arrangement tips in any direction with a smaller push than the worst one's.
  claim stands_up_to(piece, piece.body, piece.anchor, edges, result.worst.push)

  pivot_lines = pivots.list(edges, piece.anchor)
  rows = pivot_lines.map(edge => weakest(piece, combinations, edge))
  worst = rows.min_by(tipping => tipping.push) else panic("an outline has edges")
  prove every tenths in 0..=worst.push.units {
    never_tips(piece.body, piece.parts, piece.anchor, edges, tenths, piece.push.height)
  } by {
    arrangements.check_is_enough(piece, combinations, edges, pivot_lines, tenths)
  }

  Balance { rows, worst }
}

// A push that exactly balances the piece counts as tipping it.
pub fn Tipping.resists(self, force: Newtons) -> Bool { @push > force }

pub fn Tipping.needs_no_push(self) -> Bool { @resistance <= 0 }
