// Reads the text that describes a piece. Each line is "KEYWORD NAME: DETAILS", and README.md lists
// them.
import ./carrying
import ./geometry { Block, Direction, Motion, Point, Swing }
import ./piece { Friction, Kind, Newtons, Part, Piece, Push, Space, Weight, micrograms_per_gram }
import ./values { Mistake }
import ./wall { Anchor, Wall, max_gap }

// Why a description can't be used. It has no line if the fault is in the whole.
pub data Invalid { line: Int?, message: Text }

table Keyword | is_named: Bool | form: Str {
  piece       | false          | "piece: NAME"
  push        | false          | "push: FORCE N, or push: FORCE N at HEIGHT"
  friction    | false          | "friction: COEFFICIENT"
  material    | true           | "material NAME: DENSITY kg/m3"
  foot        | false          | "foot: WIDTH x DEPTH at X Y"
  board       | true           | "board NAME: MATERIAL WIDTH x DEPTH x HEIGHT at X Y Z"
  fitting     | true           | "fitting NAME: MASS kg at X Y Z"
  load        | true           | "load NAME: MASS kg at X Y Z"
  drawer      | true           | "drawer NAME: slides DISTANCE to DIRECTION"
  leaf        | true           | "leaf NAME: hinge at X Y Z swings DIRECTION to DIRECTION"
  end         | false          | "end, on a line by itself"
  interlock   | false          | "interlock: NAME, NAME, ..."
  ballast     | true           | "ballast NAME: MATERIAL WIDTH x DEPTH x HEIGHT at X Y Z"
  wall        | false          | "wall: SIDE at POSITION"
  anchor      | false          | "anchor: RATING N at HEIGHT"
}

data Line { keyword: Keyword, name: Text, details: Str }

// Returns none for a line that's blank or only a comment.
fn split_line(text: Str) -> Line? {
  // A comment is checked too, since an editor may show what follows such a character as a new line.
  if text.chars.any(c => c != '\t' and c.is_unsafe_to_print()) {
    fail Mistake { message: "this line has a control character in it" }
  }

  (content, _) = text.cut('#')
  if content.is_blank() { return none }

  (head, details) = content.cut(':')
  words = head.words().list()
  keyword = Keyword.from_name(words.first() else "") else fail Mistake {
    message: "a line must start with one of: {Keyword.all.map(each => each.name).join(", ")}",
  }

  Line { keyword, name: words[1..].join(" "), details: details else "" }
}

fn Line.misshapen(self) -> Mistake { Mistake { message: "expected {@keyword.form}" } }

fn tidy(name: Str) -> Text { name.words().list().join(" ") }

fn boards_in(weights: [Weight]) -> List<Weight> { weights.filter(weight => weight.kind == :board) }

// Returns a part's weights where they need room: fully open, and half way through a half turn.
fn opened_weights(part: Part) -> List<Weight> { part.open + part.half_way() }

fn opened_boards(part: Part) -> List<Weight> { boards_in(opened_weights(part)) }

// A drawer or a leaf whose `end` hasn't been reached.
data PartDraft {
  name: Text,
  motion: Motion,
  carried: List<Weight> = [],    // placed with the part shut
  when_open: List<Weight> = [],  // placed with the part open
}

// Measures how far the boards' weight lies from the hinge, in one direction.
fn moment_toward(boards: [Weight], hinge: Point, direction: Direction) -> i128 {
  var moment: i128 = 0
  for board in boards {
    for corner in [board.place.low, board.place.high] {
      moment += i128(board.micrograms) * corner.distance_past(hinge, direction)
    }
  }

  moment
}

// A leaf's thickness puts it a little to one side of its hinge, which isn't pointing that way.
fn points_from_hinge(boards: [Weight], swing: Swing) -> Bool {
  along = moment_toward(boards, swing.hinge, swing.from)
  along > 0 and along >= moment_toward(boards, swing.hinge, swing.toward).abs()
}

// These refusals catch a swing that's written backward, which could swing a leaf inward and so pass
// a piece that tips.
fn PartDraft.finish(self) -> Part {
  boards = boards_in(@carried)
  if boards.is_empty() { fail Mistake { message: "\"{@name}\" has no boards" } }
  if @motion is :swing(swing) and not points_from_hinge(boards, swing) {
    fail Mistake {
      message: "\"{@name}\" doesn't point {swing.from.name} from its hinge when it's shut",
    }
  }

  part = Part(@name, @motion, @carried, @when_open)
  if opened_boards(part).any(board => board.place.low.z < 0) {
    fail Mistake { message: "\"{@name}\" would open through the floor" }
  }

  @check_open_loads(boards)
  part
}

// Everything else is placed with its part shut. A `when open` load that's placed that way too would
// be inside the feet, and wouldn't count.
fn PartDraft.check_open_loads(self, boards: [Weight]) {
  for load in @when_open {
    if boards.any(board => board.place.covers(load.place)) {
      fault = "the load \"{load.name}\" is on \"{@name}\" when that's shut"
      fail Mistake { message: "{fault}; give its place with the part fully open" }
    }
  }
}

// An anchor whose wall may still be to come.
data AnchorDraft { rating: Newtons, height: Int }

// What has been read so far.
type Draft {
  name: Text? = none,
  force: Newtons? = none,
  push_height: Int? = none,
  friction: Friction? = none,
  densities: Map<Text, Int> = Map(),
  feet: List<Block> = [],
  body: List<Weight> = [],
  parts: Map<Text, Part> = Map(),
  current_part: PartDraft? = none,
  interlock_count: Int = 0,
  space: Space? = none,
  wall: Wall? = none,
  anchor: AnchorDraft? = none,
  micrograms: Int = 0,
}

fn Draft.add(edit self, line: Line) {
  if @current_part is some(part) and line.keyword is not :board | :fitting | :load | :end {
    fail Mistake { message: "\"{part.name}\" needs an end before this line" }
  }

  has_name = not line.name.is_empty()
  if has_name != line.keyword.is_named { fail line.misshapen() }

  words = line.details.words().list()
  match line.keyword {
    :piece => @set_name(line)
    :push => @set_push(line, words)
    :friction => @set_friction(line, words)
    :material => @add_material(line, words)
    :foot => @feet.push(values.floor_patch(words) else fail line.misshapen())
    :board => @add_board(line, words)
    :fitting => @add_weight(line.point_mass(words, :fitting))
    :load => @add_load(line, words)
    :drawer => @start_part(line, values.slide(words) else fail line.misshapen())
    :leaf => @start_part(line, values.swing(words) else fail line.misshapen())
    :end => @end_part(line)
    :interlock => @add_interlock(line)
    :ballast => @set_space(line, words)
    :wall => @set_wall(line, words)
    :anchor => @set_anchor(line, words)
  }
}

fn Draft.set_name(edit self, line: Line) {
  if line.details.is_blank() { fail line.misshapen() }
  if @name is not none { fail Mistake { message: "the piece already has a name" } }
  @name = tidy(line.details)
}

fn Draft.set_push(edit self, line: Line, words: [Str]) {
  if @force is not none { fail Mistake { message: "the push has already been given" } }
  match words {
    [force, "N"] => @force = values.force(force, "a push")
    [force, "N", "at", height] => {
      @force = values.force(force, "a push")
      @push_height = values.length(height, "a height", 1)
    }
    else => fail line.misshapen()
  }
}

fn Draft.set_friction(edit self, line: Line, words: [Str]) {
  [coefficient] = words else fail line.misshapen()
  if @friction is not none {
    fail Mistake { message: "the friction has already been given" }
  }

  @friction = values.friction(coefficient)
}

fn Draft.add_material(edit self, line: Line, words: [Str]) {
  name = line.name
  [density, "kg/m3"] = words else fail line.misshapen()
  if @densities.has(name) { fail Mistake { message: "\"{name}\" already has a density" } }
  @densities[name] = values.density(density)
}

data Solid { material: Text, density: Int, place: Block }

// Reads "MATERIAL WIDTH x DEPTH x HEIGHT at X Y Z", where the material's name may be several words.
fn Draft.read_solid(self, line: Line, words: [Str]) -> Solid {
  place_words = 9
  if words.size <= place_words { fail line.misshapen() }
  place = values.block(words.last_items(place_words)) else fail line.misshapen()
  material = words[..words.size - place_words].join(" ")
  density = @densities.get(material)
    else fail Mistake { message: "no material named \"{material}\" comes before this line" }
  Solid { material, density, place }
}

fn Draft.add_board(edit self, line: Line, words: [Str]) {
  Solid { density, place, .. } = @read_solid(line, words)
  @add_weight(Weight { name: line.name, kind: :board, micrograms: place.volume() * density, place })
}

fn Line.point_mass(self, words: [Str], kind: Kind) -> Weight {
  [mass, "kg", "at", x, y, z] = words else fail @misshapen()
  at = values.point(x, y, z)
  place = Block { low: at, high: at }
  Weight { name: @name, kind, micrograms: values.micrograms(mass), place }
}

fn Draft.add_load(edit self, line: Line, words: [Str]) {
  if words.last_items(2) is not ["when", "open"] {
    return @add_weight(line.point_mass(words, :load))
  }

  load = line.point_mass(words[..words.size - 2], :load)
  @count_mass(load)
  edit part = @current_part
    else fail Mistake { message: "\"when open\" is only for a load in a drawer or on a leaf" }
  part.when_open.push(load)
}

fn Draft.add_weight(edit self, take weight: Weight) {
  @count_mass(weight)
  edit weights = if edit @current_part is some(part) { part.carried } else { @body }
  if weight.kind == :board { check_joints(weight, weights) }
  weights.push(weight)
}

// Boards that overlap are both weighed in full, so more than a joint would hold the piece down with
// timber that isn't there.
fn check_joints(board: Weight, earlier: [Weight]) {
  for other in earlier {
    if other.kind != :board { continue }
    if board.place.is_mostly_inside(other.place) { fail mostly_inside(board, other) }
    if other.place.is_mostly_inside(board.place) { fail mostly_inside(other, board) }
  }
}

fn mostly_inside(inner: Weight, outer: Weight) -> Mistake {
  Mistake { message: "the board \"{inner.name}\" is mostly inside the board \"{outer.name}\"" }
}

fn Draft.count_mass(edit self, weight: Weight) {
  @micrograms += weight.micrograms
  if @micrograms > values.max_kilograms * 1000 * micrograms_per_gram {
    fail Mistake { message: "this takes the piece over {values.max_kilograms} kg; check the units" }
  }
}

fn Draft.start_part(edit self, line: Line, motion: Motion) {
  name = line.name
  if @parts.has(name) {
    fail Mistake { message: "there's already a part named \"{name}\"" }
  }

  @current_part = PartDraft { name, motion }
}

fn Draft.end_part(edit self, line: Line) {
  if not line.details.is_blank() { fail line.misshapen() }
  part = @current_part.take() else fail Mistake { message: "there's no drawer or leaf to end" }
  @parts[part.name] = part.finish()
}

fn Draft.add_interlock(edit self, line: Line) {
  names = line.details.split(',').map(name => tidy(name))
  if names.size < 2 { fail line.misshapen() }
  for name in names {
    edit part = @parts.get(name)
      else fail Mistake { message: "no drawer or leaf named \"{name}\" comes before this line" }
    if part.interlocks.has(@interlock_count) {
      fail Mistake { message: "\"{name}\" is listed twice" }
    }

    part.interlocks.push(@interlock_count)
  }

  @interlock_count += 1
}

fn Draft.set_space(edit self, line: Line, words: [Str]) {
  if @space is not none {
    fail Mistake { message: "there's already a space for ballast" }
  }

  bags_at = start_of_bags(words)
  solid = @read_solid(line, words[..bags_at else words.size])
  @space = Space {
    name: line.name,
    place: solid.place,
    material: solid.material,
    density: solid.density,
    bag: bags_at.map(start => values.bag(words[start..])),
  }
}

// Finds an "in" that comes after the place, since a material's name may have one too.
fn start_of_bags(words: [Str]) -> Int? {
  start = try words.find_last_where(word => word == "in")
  place = try words.find_last_where(word => word == "at")
  if start > place { start } else { none }
}

fn Draft.set_wall(edit self, line: Line, words: [Str]) {
  if @wall is not none { fail Mistake { message: "there's already a wall" } }
  @wall = values.wall(words) else fail line.misshapen()
}

fn Draft.set_anchor(edit self, line: Line, words: [Str]) {
  if @anchor is not none { fail Mistake { message: "there's already an anchor" } }
  [rating, "N", "at", height] = words else fail line.misshapen()
  @anchor = AnchorDraft {
    rating: values.force(rating, "a rating"),
    height: values.length(height, "a height", 1),
  }
}

// Returns every board, both shut and fully open.
fn Draft.boards(self) -> List<Weight> {
  boards_in(@body + @parts.values().flat_map(part => part.shut + part.open))
}

// Ballast is sized as part of the body, so its space has to be empty, and stay where it is.
fn Draft.check_space(self, place: Block) {
  claim if succeeds {
    every _, part in @parts { carrying.stays_put(place, part, @body) }
  }

  boards =
    boards_in(@body) + @parts.values().flat_map(part => boards_in(part.shut) + opened_boards(part))
  if boards.first_where(board => board.place.overlaps(place)) is some(board) {
    fail Invalid { line: none, message: "the board \"{board.name}\" is in the space for ballast" }
  }

  for name, part in @parts {
    if carrying.carries(part, place, @body) {
      fail Invalid {
        line: none,
        message: "the space for ballast is in or on \"{name}\", which moves",
      }
    }
  }
}

// A part that's said to open the wrong way would be counted as holding the piece down. A board that
// it overlaps when it's shut is let off, as that's just a rough drawing.
fn Draft.check_openings(self) {
  fixed = boards_in(@body)
  for name, part in @parts {
    (shut, opened) = (boards_in(part.shut), opened_boards(part))
    for board in fixed {
      if any_overlaps(opened, board.place) and not any_overlaps(shut, board.place) {
        fail Invalid {
          line: none,
          message: "\"{name}\" would open through the board \"{board.name}\"",
        }
      }
    }
  }
}

fn any_overlaps(boards: [Weight], place: Block) -> Bool {
  boards.any(board => board.place.overlaps(place))
}

fn Draft.check_wall(self, wall: Wall) {
  if @feet.any(foot => wall.gap(foot) < 0) { fail past_the_wall("a foot is") }
  if first_past(wall, @body) is some(what) { fail past_the_wall("{what} is") }
  for name, part in @parts {
    if first_past(wall, part.shut) is some(what) { fail past_the_wall("{what} of \"{name}\" is") }
    if first_past(wall, opened_weights(part)) is not none {
      fail past_the_wall("\"{name}\" would open")
    }
  }

  if @space is some(space) and wall.gap(space.place) < 0 {
    fail past_the_wall("the space for ballast is")
  }
}

// Names the first board or fitting that's past the wall.
fn first_past(wall: Wall, weights: [Weight]) -> Text? {
  weight = try weights.first_where(weight => weight.kind != :load and wall.gap(weight.place) < 0)
  "the {weight.kind.name} \"{weight.name}\""
}

fn past_the_wall(start: Str) -> Invalid { Invalid { line: none, message: "{start} past the wall" } }

fn Draft.fixed_anchor(self, push: Push) -> Anchor? {
  claim if succeeds and result is some(anchor) { 2 * anchor.height >= push.height }

  AnchorDraft { rating, height } = try @anchor
  wall = @wall else fail nothing_to_fix("there's no wall; add a line like {Keyword.wall.form}")
  if not wall.boards_in_reach(@body).any(place => place.low.z <= height <= place.high.z) {
    fail nothing_to_fix("no fixed board is within {max_gap} mm of the wall at {height} mm up")
  }

  if height < push.lowest_anchor() {
    least = "{push.lowest_anchor()} mm or higher, which is half the push's height"
    fail Invalid { line: none, message: "the anchor is too low; it has to be fixed at {least}" }
  }

  Anchor { side: wall.side, rating, height }
}

fn nothing_to_fix(reason: Str) -> Invalid {
  Invalid { line: none, message: "there's nothing to fix the anchor to, as {reason}" }
}

fn Draft.finish(self) -> Piece {
  if @current_part is some(part) {
    fail Invalid { line: none, message: "\"{part.name}\" has no end" }
  }

  if @space is some(space) { @check_space(space.place) }
  @check_openings()
  if @wall is some(wall) { @check_wall(wall) }

  top = @boards().map(board => board.place.high.z).max() else fail lacking(:board)
  if @feet.is_empty() { fail lacking(:foot) }
  push = Push { force: @force else fail lacking(:push), height: @push_height else top }
  Piece {
    name: @name else "The piece",
    feet: @feet,
    body: @body,
    parts: @parts.values(),
    push,
    friction: @friction else piece.timber_on_a_hard_floor,
    space: @space,
    wall: @wall,
    anchor: @fixed_anchor(push),
  }
}

fn lacking(keyword: Keyword) -> Invalid {
  Invalid { line: none, message: "there's no {keyword.name}; add a line like {keyword.form}" }
}

pub fn read(text: Str) -> Piece {
  // Ballast never goes in or on a shut part.
  claim if succeeds and result.space is some(space) {
    every part in result.parts { carrying.stays_put(space.place, part, result.body) }
  }

  var draft = Draft {}

  // Windows editors may start a file with a byte-order mark.
  for index, line_text in text.trim_prefix("\u{feff}").lines() {
    {
      if split_line(line_text) is some(line) { draft.add(line) }
    } catch mistake {
      fail Invalid { line: index + 1, message: mistake.message }
    }
  }

  draft.finish()
}
