// Refuses a piece that can't be built as it's described, since a slip could pass one that tips.
//
// Only the first fault is reported. description.stet makes these checks in this order:
// 1. `check_joints`, at each board's line.
// 2. `check_part`, at each part's `end`.
// 3. `check_layout`, once every line is read. Its faults have no line.
// 4. `check_anchor`, once it has seen that there's a board, a foot, a push and a wall.
import ./carrying
import ./geometry { Block, Direction, Point, Swing }
import ./piece { Part, Push, Space, Weight, boards_in }
import ./values { Mistake }
import ./wall { Wall, max_gap }

// Boards that overlap are both weighed in full, so more than a joint would hold the piece down with
// timber that isn't there.
pub fn check_joints(board: Weight, earlier: [Weight]) {
  for other in earlier {
    if other.kind != :board { continue }
    if board.place.is_mostly_inside(other.place) { fail mostly_inside(board, other) }
    if other.place.is_mostly_inside(board.place) { fail mostly_inside(other, board) }
  }
}

fn mostly_inside(inner: Weight, outer: Weight) -> Mistake {
  Mistake { message: "the board \"{inner.name}\" is mostly inside the board \"{outer.name}\"" }
}

// `when_open` has the part's `when open` loads, as they were described.
pub fn check_part(part: Part, when_open: [Weight]) {
  // Its boards say which way it points and what room it needs, so the other checks rely on them.
  boards = boards_in(part.shut)
  if boards.is_empty() { fail Mistake { message: "\"{part.name}\" has no boards" } }

  // These two catch a swing that's written backward, which could swing a leaf inward.
  if part.travel is :sweep(sweep) and not points_from_hinge(boards, sweep.swing) {
    way = sweep.swing.from.name
    fail Mistake { message: "\"{part.name}\" doesn't point {way} from its hinge when it's shut" }
  }

  if opened_boards(part).any(board => board.place.low.z < 0) {
    fail Mistake { message: "\"{part.name}\" would open through the floor" }
  }

  // Everything else is placed with its part shut. A `when open` load that's placed that way too
  // would be inside the feet, and wouldn't count.
  for load in when_open {
    if boards.any(board => board.place.covers(load.place)) {
      fault = "the load \"{load.name}\" is on \"{part.name}\" when that's shut"
      fail Mistake { message: "{fault}; give its place with the part fully open" }
    }
  }
}

// Measures how far the boards' weight lies from the hinge, in one direction.
fn moment_toward(boards: [Weight], hinge: Point, direction: Direction) -> i128 {
  var moment: i128 = 0
  for board in boards {
    for corner in [board.place.low, board.place.high] {
      moment += i128(board.micrograms) * corner.distance_past(hinge, direction)
    }
  }

  moment
}

// A leaf's thickness puts it a little to one side of its hinge, which isn't pointing that way.
fn points_from_hinge(boards: [Weight], swing: Swing) -> Bool {
  along = moment_toward(boards, swing.hinge, swing.from)
  along > 0 and along >= moment_toward(boards, swing.hinge, swing.toward).abs()
}

// Returns a part's weights where they need room: fully open, and half way through a half turn.
fn opened_weights(part: Part) -> List<Weight> { part.open + part.half_way() }

fn opened_boards(part: Part) -> List<Weight> { boards_in(opened_weights(part)) }

// Checks that the ballast, the parts and the wall all have room.
pub fn check_layout(feet: [Block], body: [Weight], parts: [Part], space: Space?, wall: Wall?) {
  claim if succeeds and space is some(given) {
    every part in parts { carrying.stays_put(given.place, part, body) }
  }

  if space is some(given) { check_space(given.place, body, parts) }
  check_openings(body, parts)
  if wall is some(given) { check_wall(given, feet, body, parts, space) }
}

// Ballast is sized as part of the body, so its space has to be empty, and stay where it is.
fn check_space(place: Block, body: [Weight], parts: [Part]) {
  claim if succeeds {
    every part in parts { carrying.stays_put(place, part, body) }
  }

  // Ballast would jam a part that only passes through it, so a half turn's half way counts here.
  boards = boards_in(body) + parts.flat_map(part => boards_in(part.shut) + opened_boards(part))
  if boards.first_where(board => board.place.overlaps(place)) is some(board) {
    fail Mistake { message: "the board \"{board.name}\" is in the space for ballast" }
  }

  for part in parts {
    if carrying.carries(part, place, body) {
      fail Mistake { message: "the space for ballast is in or on \"{part.name}\", which moves" }
    }
  }
}

// A part that's said to open the wrong way would be counted as holding the piece down. A board that
// it overlaps when it's shut is let off, as that's just a rough drawing.
fn check_openings(body: [Weight], parts: [Part]) {
  fixed = boards_in(body)
  for part in parts {
    (shut, opened) = (boards_in(part.shut), opened_boards(part))
    for board in fixed {
      if any_overlaps(opened, board.place) and not any_overlaps(shut, board.place) {
        fail Mistake { message: "\"{part.name}\" would open through the board \"{board.name}\"" }
      }
    }
  }
}

fn any_overlaps(boards: [Weight], place: Block) -> Bool {
  boards.any(board => board.place.overlaps(place))
}

fn check_wall(wall: Wall, feet: [Block], body: [Weight], parts: [Part], space: Space?) {
  if feet.any(foot => wall.gap(foot) < 0) { fail past_the_wall("a foot is") }
  if first_past(wall, body) is some(what) { fail past_the_wall("{what} is") }
  for part in parts {
    if first_past(wall, part.shut) is some(what) {
      fail past_the_wall("{what} of \"{part.name}\" is")
    }

    if first_past(wall, opened_weights(part)) is not none {
      fail past_the_wall("\"{part.name}\" would open")
    }
  }

  if space is some(given) and wall.gap(given.place) < 0 {
    fail past_the_wall("the space for ballast is")
  }
}

// Names the first board or fitting that's past the wall.
fn first_past(wall: Wall, weights: [Weight]) -> Text? {
  weight = try weights.first_where(weight => weight.kind != :load and wall.gap(weight.place) < 0)
  "the {weight.kind.name} \"{weight.name}\""
}

fn past_the_wall(start: Str) -> Mistake { Mistake { message: "{start} past the wall" } }

// An anchor needs a fixed board to go on, and has to be high enough that the feet don't kick out.
pub fn check_anchor(height: Int, wall: Wall, body: [Weight], push: Push) {
  if not wall.boards_in_reach(body).any(place => place.low.z <= height <= place.high.z) {
    fail nothing_to_fix("no fixed board is within {max_gap} mm of the wall at {height} mm up")
  }

  if height < push.lowest_anchor() {
    least = "{push.lowest_anchor()} mm or higher, which is half the push's height"
    fail Mistake { message: "the anchor is too low; it has to be fixed at {least}" }
  }
}

pub fn nothing_to_fix(reason: Str) -> Mistake {
  Mistake { message: "there's nothing to fix the anchor to, as {reason}" }
}
