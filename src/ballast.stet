// Sizes the ballast that makes a piece resist its push.
import ./arrangements { is_complete, passes_with }
import ./balance { Balance, Tipping }
import ./combinations { Combination }
import ./footprint { Edge, is_loop }
import ./geometry { Block, Point }
import ./moments
import ./piece { Kilograms, Piece, Space, Weight, micrograms_per_gram }

const step_micrograms = 100 * micrograms_per_gram

fn in_micrograms(kilograms: Kilograms) -> i128 { i128(kilograms.units) * step_micrograms }

// Some ballast that's spread over the floor of the space, and the piece's worst with it in.
pub data Ballasted { ballast: Weight, worst: Tipping }

// Why some amount of ballast won't do.
pub type Snag = overfills | tips(Edge)

pub data Filling { kilograms: Kilograms, weighed: Ballasted, packing: Packing }

pub type Packing = bags(count: Int) | loose(Loose)

pub data Loose {
  // What a builder gets by filling to a depth in whole millimetres, which can weigh much more. It's
  // none if that would fail.
  layer: Ballasted?,
  why_not_bags: Snag? = none,  // none if the description gives no bag's weight
}

pub type Advice =
  | add(Filling)
  | too_much(Kilograms)  // this is the least that would pass, and it doesn't fit
  | badly_placed(Edge)   // the space isn't inside this edge, so no amount would do

// The micrograms in so many tenths of a kilogram. The claims don't use `step_micrograms`, so that
// they'd catch a slip in it.
spec fn exact_micrograms(tenths: Int) -> Int { tenths * 100_000_000 }

// What this much of the space's material weighs, in micrograms.
pub spec fn when_full(place: Block, space: Space) -> Int {
  (low, high) = (place.low, place.high)
  (high.x - low.x) * (high.y - low.y) * (high.z - low.z) * space.density
}

// The ballast lies within the space, and is no denser there than its material.
pub spec fn fits(ballast: Weight, space: Space) -> Bool {
  (low, high) = (ballast.place.low, ballast.place.high)
  low == space.place.low
    and high.x == space.place.high.x
    and high.y == space.place.high.y
    and low.z <= high.z <= space.place.high.z
    and 0 <= ballast.micrograms <= when_full(ballast.place, space)
}

// The ballast fits, and the piece passes with it in.
pub spec fn is_enough(found: Ballasted, piece: Piece, space: Space, edges: [Edge]) -> Bool {
  fits(found.ballast, space)
    and passes_with(piece, piece.body + [found.ballast], piece.anchor, edges, found.worst.push)
}

// A builder may go by either figure that's printed: the weight, or the depth if there is one.
pub spec fn is_sound(filling: Filling, piece: Piece, space: Space, edges: [Edge]) -> Bool {
  filling.weighed.ballast.micrograms == exact_micrograms(filling.kilograms.units)
    and is_enough(filling.weighed, piece, space, edges)
    and if filling.packing is :loose(loose) and loose.layer is some(layer) {
      layer.ballast.micrograms == when_full(layer.ballast.place, space)
        and is_enough(layer, piece, space, edges)
    }
}

// With this much ballast in the space, the row's combination still fails over the row's edge.
pub spec fn is_too_little(micrograms: Int, row: Tipping, piece: Piece, space: Space) -> Bool {
  moment = row.moment + micrograms * moments.exact_lever(row.edge, space.place)
  moments.falls_short(
    moments.exact_resistance(moment, piece.anchor, row.edge),
    row.edge,
    piece.push,
  )
}

// The row fails with any ballast that's less than so many steps.
spec fn needs(steps: Int, row: Tipping, piece: Piece, space: Space) -> Bool {
  every fewer in 0..steps { is_too_little(exact_micrograms(fewer), row, piece, space) }
}

pub spec fn fails_bare(row: Tipping, piece: Piece, space: Space) -> Bool {
  not row.resists(piece.push.force) and is_too_little(0, row, piece, space)
}

// Bags weigh just what's printed, and one fewer would fail. They're only suggested if the space has
// a bag's weight, and then loose ballast has to come with a reason.
pub spec fn is_well_packed(filling: Filling, piece: Piece, space: Space, bare: Balance) -> Bool {
  match filling.packing {
    :loose(loose) => (loose.why_not_bags is none) == (space.bag is none)
    :bags(count) => space.bag is some(bag)
      and count >= 1
      and filling.kilograms.units == count * bag.units
      and any row in bare.rows {
        is_too_little(exact_micrograms((count - 1) * bag.units), row, piece, space)
      }
  }
}

// Spreads the ballast over the floor of the space. Returns none if it would overflow.
fn fill(space: Space, micrograms: i128) -> Weight? {
  require micrograms >= 0
  claim (result is none) == (micrograms > space.capacity())
  claim if result is some(ballast) { fits(ballast, space) and ballast.micrograms == micrograms }

  if micrograms > space.capacity() { return none }
  depth = Int(micrograms).ceil_div(space.place.floor_area() * space.density)
  place = Block {
    low: space.place.low,
    high: Point { ..space.place.high, z: space.place.low.z + depth },
  }

  // Spelling this out saves the prover a long search.
  prove when_full(place, space) == space.place.floor_area() * depth * space.density
  Weight { name: space.material, kind: :fitting, micrograms: Int(micrograms), place }
}

// Returns how many steps of ballast this edge needs, or none if ballast there can't help it.
fn steps_needed(piece: Piece, space: Space, tipping: Tipping) -> i128? {
  claim if result is some(steps) and steps > 0 { needs(steps, tipping, piece, space) }
  claim if result is some(steps) and fails_bare(tipping, piece, space) { steps > 0 }

  if tipping.resists(piece.push.force) { return 0 }
  lever = moments.lever(tipping.edge, space.place)
  if lever <= 0 { return none }
  shortfall = moments.least_to_resist(piece.push, piece.anchor, tipping.edge) - tipping.moment
  shortfall.div_round(i128(lever) * step_micrograms, :ceiling) else panic("the lever is positive")
}

// More room, or a denser material, is only worth finding if that much ballast would then pass.
fn without_room(piece: Piece, space: Space, bare: Balance, kilograms: Kilograms) -> Advice {
  for tipping in bare.rows {
    moment = tipping.moment + in_micrograms(kilograms) * moments.lever(tipping.edge, space.place)
    if moment < moments.least_to_resist(piece.push, piece.anchor, tipping.edge) {
      return :badly_placed(tipping.edge)
    }
  }

  :too_much(kilograms)
}

// Finds the least ballast that's enough. `bare` is the piece's balance without any.
pub fn size(
  piece: Piece,
  space: Space,
  combinations: [Combination],
  edges: [Edge],
  bare: Balance,
) -> Advice {
  proved require is_complete(combinations, piece.parts) and is_loop(edges)
  proved require bare.rows.has(bare.worst) and fails_bare(bare.worst, piece, space)
  claim if result is :add(filling) { is_sound(filling, piece, space, edges) }
  claim if result is :add(filling) { is_well_packed(filling, piece, space, bare) }

  var steps: i128 = 0
  for at, tipping in bare.rows {
    invariant steps == 0 or (steps > 0 and any row in bare.rows { needs(steps, row, piece, space) })
    invariant if bare.rows[..at].has(bare.worst) { steps > 0 }

    needed = steps_needed(piece, space, tipping) else return :badly_placed(tipping.edge)
    steps = max(steps, needed)
  }

  kilograms = Kilograms.units(Int(steps))
  weighed = attempt(piece, space, combinations, edges, in_micrograms(kilograms)) catch snag {
    return match snag {
      :overfills => without_room(piece, space, bare, kilograms)
      :tips(edge) => :badly_placed(edge)
    }
  }

  :add(pack(piece, space, combinations, edges, kilograms, weighed))
}

// Rounds the least ballast up to whole bags, if it comes in them and they'd do. Otherwise it's
// loose.
fn pack(
  piece: Piece,
  space: Space,
  combinations: [Combination],
  edges: [Edge],
  least: Kilograms,
  weighed: Ballasted,
) -> Filling {
  proved require is_complete(combinations, piece.parts) and is_loop(edges)

  full = Weight { ..weighed.ballast, micrograms: weighed.ballast.place.volume() * space.density }
  to_depth = with_ballast(piece, combinations, edges, full)
  layer: Ballasted? = if to_depth.worst.resists(piece.push.force) { to_depth } else { none }
  bag = space.bag
    else return Filling { kilograms: least, weighed, packing: :loose(Loose { layer }) }

  count = least.units.ceil_div(bag.units)
  kilograms: Kilograms = bag * count
  bagged = attempt(piece, space, combinations, edges, in_micrograms(kilograms)) catch snag {
    return Filling {
      kilograms: least,
      weighed,
      packing: :loose(Loose { layer, why_not_bags: snag }),
    }
  }

  Filling { kilograms, weighed: bagged, packing: :bags(count) }
}

// Fails with a Snag unless this much ballast fits and passes.
fn attempt(
  piece: Piece,
  space: Space,
  combinations: [Combination],
  edges: [Edge],
  micrograms: i128,
) -> Ballasted {
  proved require is_complete(combinations, piece.parts) and is_loop(edges)

  ballast = fill(space, micrograms) else fail Snag.overfills
  found = with_ballast(piece, combinations, edges, ballast)
  if not found.worst.resists(piece.push.force) { fail Snag.tips(found.worst.edge) }
  found
}

// Ballast that overhangs an edge can tip the piece that way, so everything is checked afresh.
fn with_ballast(
  piece: Piece,
  combinations: [Combination],
  edges: [Edge],
  ballast: Weight,
) -> Ballasted {
  proved require is_complete(combinations, piece.parts) and is_loop(edges)
  claim result.ballast == ballast
  claim if result.worst.resists(piece.push.force) {
    passes_with(piece, piece.body + [ballast], piece.anchor, edges, result.worst.push)
  }

  ballasted = Piece { ..piece, body: piece.body + [ballast] }
  Ballasted { ballast, worst: balance.check(ballasted, combinations, edges).worst }
}
