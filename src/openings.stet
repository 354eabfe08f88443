// An open part at its worst for one edge. drawers.stet finds that for a drawer, and angles.stet for
// a leaf, and this is the only running code that chooses between them.
import ./angles
import ./arcs
import ./drawers { slid_total }
import ./footprint { Edge }
import ./moments { exact_total }
import ./piece { Part, Weight }

// Where an open part stands.
pub type Position =
  | fully_open
  | ajar                              // a drawer in its shut place, with its `when open` loads on
  | swung(degrees: F64, widest: F64)  // a leaf's angle from shut, and what that is when fully open

// The moment that's counted for an open part. `least_is_reached` says that it's never too low, and
// `least_is_never_high`, in drawers.stet and arcs.stet, that it's never too high.
pub spec fn exact_least(part: Part, edge: Edge) -> Int {
  opaque
  match part.travel {
    :slide(slide) => drawers.exact_least(slide, edge)
    :sweep(sweep) => arcs.exact_least(sweep, part.open, edge)
  }
}

// Returns the least moment that a part has while it's open, however far.
pub fn least_moment(part: Part, edge: Edge) -> i128 {
  claim result == exact_least(part, edge)

  match part.travel {
    :slide(slide) => drawers.least_moment(slide, edge)
    :sweep(sweep) => angles.least_moment(sweep, part.open, edge)
  }
}

// Of positions that tie, this takes the widest.
pub fn worst_position(part: Part, edge: Edge) -> Position {
  match part.travel {
    :slide(slide) => if drawers.is_worst_ajar(slide, edge) { :ajar } else { :fully_open }
    :sweep(sweep) => {
      degrees = angles.worst_degrees(sweep, part.open, edge) else return :fully_open
      :swung(degrees, if sweep.swing.is_half_turn { 180.0 } else { 90.0 })
    }
  }
}

// Returns all that a part carries at its worst, without the loads that don't overhang.
pub fn counted(part: Part, edge: Edge) -> List<Weight> {
  match part.travel {
    :slide(slide) => drawers.counted(slide, edge)
    :sweep(sweep) => angles.counted(sweep, part.open, edge)
  }
}

// The counted moment is a drawer's at one end of its travel. It's a leaf's when fully open, or at
// some angle, give or take the allowance.
pub proof fn least_is_reached(part: Part, edge: Edge) {
  claim if part.travel is :slide(slide) {
    exact_least(part, edge) == slid_total(slide.weights, slide, edge, drawers.ajar())
      or exact_least(part, edge) == slid_total(slide.weights, slide, edge, drawers.fully())
  }

  claim if part.travel is :sweep(sweep) {
    exact_least(part, edge) == exact_total(part.open, edge)
      or arcs.is_reached(exact_least(part, edge), sweep, edge)
  }

  if part.travel is :sweep(sweep) { arcs.least_is_reached(sweep, part.open, edge) }
}
