// An open drawer's moment, however far out it is.
import ./footprint { Edge }
import ./geometry { Block, Point }
import ./piece { Slide }

// The drawer is out by this fraction of its travel. The numbers have no limit, so there's one as
// close as you like to any place from shut to fully open.
pub spec data Extent { out: Int, scale: Int } where 0 <= out <= scale and scale > 0

pub spec fn fully() -> Extent { Extent { out: 1, scale: 1 } }

// Slides a point of the shut drawer out, and gives its x and y, times the extent's scale.
pub spec fn slid_point(point: Point, slide: Slide, extent: Extent) -> (Int, Int) {
  x = point.x * extent.scale + slide.direction.x * slide.distance * extent.out
  y = point.y * extent.scale + slide.direction.y * slide.distance * extent.out
  (x, y)
}

spec fn slid_inset(point: Point, slide: Slide, edge: Edge, extent: Extent) -> Int {
  (x, y) = slid_point(point, slide, extent)
  (edge.to.x - edge.from.x) * (y - edge.from.y * extent.scale)
    - (edge.to.y - edge.from.y) * (x - edge.from.x * extent.scale)
}

pub spec fn slid_lever(place: Block, slide: Slide, edge: Edge, extent: Extent) -> Int {
  opaque
  slid_inset(place.low, slide, edge, extent) + slid_inset(place.high, slide, edge, extent)
}
