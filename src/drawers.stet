// Finds where an open drawer holds the piece down least about an edge.
//
// All that it carries moves the same way, so it's worst at one end of its travel. That can be its
// shut place, since its `when open` loads are on it as soon as it's ajar.
import ./footprint { Edge }
import ./geometry { Block, Point }
import ./moments { counted_moment, exact_lever }
import ./piece { Slide, Weight }

// What opening the drawer fully adds to each of its levers.
fn lever_gain(slide: Slide, edge: Edge) -> Int {
  claim result == exact_gain(slide, edge)

  2 * edge.inset(edge.from.shifted(slide.direction, slide.distance))
}

// It slides away from the edge. One that slides along it ties, and counts as fully open.
pub fn is_worst_ajar(slide: Slide, edge: Edge) -> Bool { lever_gain(slide, edge) > 0 }

fn worst_lever(slide: Slide, edge: Edge, place: Block) -> Int {
  claim result == slid_lever(place, slide, edge, worst_extent(slide, edge))

  moments.lever(edge, place) + if is_worst_ajar(slide, edge) { 0 } else { lever_gain(slide, edge) }
}

// Returns the least moment that the drawer has while it's open. A load counts if it overhangs.
pub fn least_moment(slide: Slide, edge: Edge) -> i128 {
  claim result == exact_least(slide, edge)

  var sum: i128 = 0
  for at, weight in slide.weights {
    invariant sum == slid_total(slide.weights[..at], slide, edge, worst_extent(slide, edge))

    lever = worst_lever(slide, edge, weight.place)
    if moments.counts(weight, lever) { sum += i128(weight.micrograms) * lever }
  }

  sum
}

// Returns all that it carries at its worst, without the loads that don't overhang.
pub fn counted(slide: Slide, edge: Edge) -> List<Weight> {
  slide.weights.filter(weight => moments.counts(weight, worst_lever(slide, edge, weight.place)))
}

// The drawer is out by this fraction of its travel. The numbers have no limit, so there's one as
// close as you like to any place from shut to fully open.
pub spec data Extent { out: Int, scale: Int } where 0 <= out <= scale and scale > 0

pub spec fn ajar() -> Extent { Extent { out: 0, scale: 1 } }
pub spec fn fully() -> Extent { Extent { out: 1, scale: 1 } }

// Slides a point of the shut drawer out, and gives its x and y, times the extent's scale.
pub spec fn slid_point(point: Point, slide: Slide, extent: Extent) -> (Int, Int) {
  x = point.x * extent.scale + slide.direction.x * slide.distance * extent.out
  y = point.y * extent.scale + slide.direction.y * slide.distance * extent.out
  (x, y)
}

spec fn slid_inset(point: Point, slide: Slide, edge: Edge, extent: Extent) -> Int {
  (x, y) = slid_point(point, slide, extent)
  (edge.to.x - edge.from.x) * (y - edge.from.y * extent.scale)
    - (edge.to.y - edge.from.y) * (x - edge.from.x * extent.scale)
}

pub spec fn slid_lever(place: Block, slide: Slide, edge: Edge, extent: Extent) -> Int {
  opaque
  slid_inset(place.low, slide, edge, extent) + slid_inset(place.high, slide, edge, extent)
}

// The moment of these weights at this extent, times its scale.
pub spec fn slid_total(weights: [Weight], slide: Slide, edge: Edge, extent: Extent) -> Int {
  weights.sum(weight => counted_moment(weight, slid_lever(weight.place, slide, edge, extent)))
}

spec fn exact_gain(slide: Slide, edge: Edge) -> Int {
  (run, rise) = (edge.to.x - edge.from.x, edge.to.y - edge.from.y)
  2 * slide.distance * (run * slide.direction.y - rise * slide.direction.x)
}

spec fn worst_extent(slide: Slide, edge: Edge) -> Extent {
  if exact_gain(slide, edge) > 0 { ajar() } else { fully() }
}

// The moment that's counted for an open drawer.
pub spec fn exact_least(slide: Slide, edge: Edge) -> Int {
  slid_total(slide.weights, slide, edge, worst_extent(slide, edge))
}

// However far the drawer is out, its moment is no lower.
pub proof fn least_is_never_high(slide: Slide, edge: Edge, extent: Extent) {
  claim extent.scale * exact_least(slide, edge) <= slid_total(slide.weights, slide, edge, extent)

  totals_are_no_lower(slide.weights, slide, edge, extent)
}

proof fn totals_are_no_lower(weights: [Weight], slide: Slide, edge: Edge, extent: Extent) {
  claim extent.scale * slid_total(weights, slide, edge, worst_extent(slide, edge))
    <= slid_total(weights, slide, edge, extent)
  decreases weights.size

  last = weights.last() else return
  totals_are_no_lower(weights[..weights.size - 1], slide, edge, extent)
  lever_is_linear(last.place, slide, edge, extent)
  lever_is_linear(last.place, slide, edge, worst_extent(slide, edge))
  moment_is_no_lower(
    last,
    slid_lever(last.place, slide, edge, worst_extent(slide, edge)),
    slid_lever(last.place, slide, edge, extent),
    extent.scale,
  )
}

proof fn lever_is_linear(place: Block, slide: Slide, edge: Edge, extent: Extent) {
  claim slid_lever(place, slide, edge, extent)
    == exact_lever(edge, place) * extent.scale + exact_gain(slide, edge) * extent.out
}

proof fn moment_is_no_lower(weight: Weight, worst: Int, lever: Int, scale: Int) {
  require scale > 0 and scale * worst <= lever
  claim scale * counted_moment(weight, worst) <= counted_moment(weight, lever)
}
