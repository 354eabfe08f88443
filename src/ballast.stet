// Sizes the ballast that makes a piece resist its push.
import ./arrangements { is_complete, never_tips, passes_with }
import ./balance { Balance, Tipping }
import ./combinations { Combination }
import ./footprint { Edge, is_loop }
import ./geometry { Block, Point }
import ./moments
import ./piece { Bag, Kilograms, Piece, Space, Weight, micrograms_per_gram }

const step_micrograms = 100 * micrograms_per_gram

fn in_micrograms(kilograms: Kilograms) -> i128 { i128(kilograms.units) * step_micrograms }

pub data Filling {
  kilograms: Kilograms,
  weighed: Weight,
  worst: Tipping,  // with `weighed` in

  // What a builder gets by filling to a depth in whole millimetres, which can weigh much more. It's
  // none if that would fail, or if the ballast is in bags.
  layer: Weight?,
  packing: Packing = :loose,
}

// The last two are loose as well, since no number of bags would do.
pub type Packing = loose | bags(count: Int) | bags_overfill | bags_tip(Edge)

pub type Advice =
  | add(Filling)
  | too_much(Kilograms)  // this is the least that would pass, and it doesn't fit
  | badly_placed(Edge)   // the space isn't inside this edge, so no amount would do

// What this much of the space's material weighs, in micrograms.
pub spec fn when_full(place: Block, space: Space) -> Int {
  (low, high) = (place.low, place.high)
  (high.x - low.x) * (high.y - low.y) * (high.z - low.z) * space.density
}

// The ballast lies within the space, and is no denser there than its material.
pub spec fn fits(ballast: Weight, space: Space) -> Bool {
  (low, high) = (ballast.place.low, ballast.place.high)
  low == space.place.low
    and high.x == space.place.high.x
    and high.y == space.place.high.y
    and low.z <= high.z <= space.place.high.z
    and 0 <= ballast.micrograms <= when_full(ballast.place, space)
}

// The ballast fits, and with it in, the piece's push doesn't tip it, however it's left.
pub spec fn is_enough(ballast: Weight, piece: Piece, space: Space, edges: [Edge]) -> Bool {
  fits(ballast, space)
    and never_tips(
      piece.body + [ballast],
      piece.parts,
      piece.anchor,
      edges,
      piece.push.force.units,
      piece.push.height,
    )
}

// A builder may go by either figure that's printed: the weight, or the depth if there is one.
pub spec fn is_sound(filling: Filling, piece: Piece, space: Space, edges: [Edge]) -> Bool {
  filling.weighed.micrograms == filling.kilograms.units * 100_000_000
    and is_enough(filling.weighed, piece, space, edges)
    and passes_with(piece.body + [filling.weighed], piece, edges, filling.worst.push)
    and if filling.layer is some(layer) {
      layer.micrograms == when_full(layer.place, space) and is_enough(layer, piece, space, edges)
    }
}

// With this much ballast in the space, the row's combination still fails over the row's edge.
pub spec fn is_too_little(micrograms: Int, row: Tipping, piece: Piece, space: Space) -> Bool {
  moment = row.moment + micrograms * moments.exact_lever(row.edge, space.place)
  moments.falls_short(
    moments.exact_resistance(moment, piece.anchor, row.edge),
    row.edge,
    piece.push,
  )
}

// The row fails with any ballast that's less than so many steps.
spec fn needs(steps: Int, row: Tipping, piece: Piece, space: Space) -> Bool {
  every fewer in 0..steps { is_too_little(fewer * 100_000_000, row, piece, space) }
}

pub spec fn fails_bare(row: Tipping, piece: Piece, space: Space) -> Bool {
  not row.resists(piece.push.force) and is_too_little(0, row, piece, space)
}

// Bags come with no depth, and weigh just what's printed. One fewer would fail.
pub spec fn is_well_packed(filling: Filling, piece: Piece, space: Space, bare: Balance) -> Bool {
  bag = space.bag else return filling.packing is :loose
  :bags(count) = filling.packing else return filling.packing is not :loose
  count >= 1
    and filling.kilograms.units == count * bag.units
    and filling.layer is none
    and any row in bare.by_edge {
      is_too_little((count - 1) * bag.units * 100_000_000, row, piece, space)
    }
}

// Spreads the ballast over the floor of the space. Returns none if it would overflow.
fn fill(space: Space, micrograms: i128) -> Weight? {
  require micrograms >= 0
  claim (result is none) == (micrograms > space.capacity())
  claim if result is some(ballast) { fits(ballast, space) and ballast.micrograms == micrograms }

  if micrograms > space.capacity() { return none }
  depth = Int(micrograms).ceil_div(space.place.floor_area() * space.density)
  place = Block {
    low: space.place.low,
    high: Point { ..space.place.high, z: space.place.low.z + depth },
  }

  // Spelling this out saves the prover a long search.
  prove when_full(place, space) == space.place.floor_area() * depth * space.density
  Weight { name: space.material, kind: :fitting, micrograms: Int(micrograms), place }
}

// Returns how many steps of ballast this edge needs, or none if ballast there can't help it.
fn steps_needed(piece: Piece, space: Space, tipping: Tipping) -> i128? {
  claim if result is some(steps) and steps > 0 { needs(steps, tipping, piece, space) }
  claim if result is some(steps) and fails_bare(tipping, piece, space) { steps > 0 }

  if tipping.resists(piece.push.force) { return 0 }
  lever = moments.lever(tipping.edge, space.place)
  if lever <= 0 { return none }
  shortfall = moments.least_to_resist(piece.push, piece.anchor, tipping.edge) - tipping.moment
  shortfall.div_round(i128(lever) * step_micrograms, :ceiling) else panic("the lever is positive")
}

// More room, or a denser material, is only worth finding if that much ballast would then pass.
fn without_room(piece: Piece, space: Space, bare: Balance, kilograms: Kilograms) -> Advice {
  for tipping in bare.by_edge {
    moment = tipping.moment + in_micrograms(kilograms) * moments.lever(tipping.edge, space.place)
    if moment < moments.least_to_resist(piece.push, piece.anchor, tipping.edge) {
      return :badly_placed(tipping.edge)
    }
  }

  :too_much(kilograms)
}

// Finds the least ballast that's enough. `bare` is the piece's balance without any.
pub fn size(
  piece: Piece,
  space: Space,
  combinations: [Combination],
  edges: [Edge],
  bare: Balance,
) -> Advice {
  proved require is_complete(combinations, piece.parts) and is_loop(edges)
  proved require bare.by_edge.has(bare.worst) and fails_bare(bare.worst, piece, space)
  claim if result is :add(filling) { is_sound(filling, piece, space, edges) }
  claim if result is :add(filling) { is_well_packed(filling, piece, space, bare) }

  var steps: i128 = 0
  for at, tipping in bare.by_edge {
    invariant steps == 0
      or (steps > 0 and any row in bare.by_edge { needs(steps, row, piece, space) })
    invariant if bare.by_edge[..at].has(bare.worst) { steps > 0 }

    needed = steps_needed(piece, space, tipping) else return :badly_placed(tipping.edge)
    steps = max(steps, needed)
  }

  kilograms = Kilograms.units(Int(steps))
  weighed =
    fill(space, in_micrograms(kilograms)) else return without_room(piece, space, bare, kilograms)

  // Ballast that overhangs an edge can tip the piece that way, so everything is checked afresh.
  worst = worst_with(weighed, piece, combinations, edges)
  if not worst.resists(piece.push.force) { return :badly_placed(worst.edge) }

  layer = Weight { ..weighed, micrograms: weighed.place.volume() * space.density }
  is_safe = worst_with(layer, piece, combinations, edges).resists(piece.push.force)
  loose = Filling { kilograms, weighed, worst, layer: if is_safe { layer } else { none } }
  bag = space.bag else return :add(loose)
  :add(in_bags(loose, bag, piece, space, combinations, edges))
}

// Rounds the ballast up to whole bags. It stays loose if the extra weight wouldn't fit or pass.
fn in_bags(
  take loose: Filling,
  bag: Bag,
  piece: Piece,
  space: Space,
  combinations: [Combination],
  edges: [Edge],
) -> Filling {
  proved require is_complete(combinations, piece.parts) and is_loop(edges)

  count = loose.kilograms.units.ceil_div(bag.units)
  kilograms: Kilograms = bag * count
  weighed = fill(space, in_micrograms(kilograms))
    else return Filling { ..loose, packing: :bags_overfill }

  worst = worst_with(weighed, piece, combinations, edges)
  if not worst.resists(piece.push.force) {
    return Filling { ..loose, packing: :bags_tip(worst.edge) }
  }

  Filling { kilograms, weighed, worst, layer: none, packing: :bags(count) }
}

fn worst_with(
  ballast: Weight,
  piece: Piece,
  combinations: [Combination],
  edges: [Edge],
) -> Tipping {
  proved require is_complete(combinations, piece.parts) and is_loop(edges)
  claim if result.resists(piece.push.force) {
    never_tips(
      piece.body + [ballast],
      piece.parts,
      piece.anchor,
      edges,
      piece.push.force.units,
      piece.push.height,
    ) and passes_with(piece.body + [ballast], piece, edges, result.push)
  }

  ballasted = Piece { ..piece, body: piece.body + [ballast] }
  balance.check(ballasted, combinations, edges).worst
}
