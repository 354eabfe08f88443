// Reads the text that describes a piece. Each line is "KEYWORD NAME: DETAILS", and README.md lists
// them. This refuses lines that are misworded, repeated or missing, and asks vetting.stet whether
// what they describe makes sense.
import ./carrying
import ./geometry { Block, Motion }
import ./piece {
  Friction, Kind, Newtons, Part, Piece, Push, Space, Weight, boards_in, micrograms_per_gram,
}
import ./values { Mistake }
import ./vetting
import ./wall { Anchor, Wall }

// Why a description can't be used. It has no line if the fault is in the whole.
pub data Invalid { line: Int? = none, message: Text }

table Keyword | is_named: Bool | form: Str {
  piece       | false          | "piece: NAME"
  push        | false          | "push: FORCE N, or push: FORCE N at HEIGHT"
  friction    | false          | "friction: COEFFICIENT"
  material    | true           | "material NAME: DENSITY kg/m3"
  foot        | false          | "foot: WIDTH x DEPTH at X Y"
  board       | true           | "board NAME: MATERIAL WIDTH x DEPTH x HEIGHT at X Y Z"
  fitting     | true           | "fitting NAME: MASS kg at X Y Z"
  load        | true           | "load NAME: MASS kg at X Y Z"
  drawer      | true           | "drawer NAME: slides DISTANCE to DIRECTION"
  leaf        | true           | "leaf NAME: hinge at X Y Z swings DIRECTION to DIRECTION"
  end         | false          | "end, on a line by itself"
  interlock   | false          | "interlock: NAME, NAME, ..."
  ballast     | true           | "ballast NAME: MATERIAL WIDTH x DEPTH x HEIGHT at X Y Z"
  wall        | false          | "wall: SIDE at POSITION"
  anchor      | false          | "anchor: RATING N at HEIGHT"
}

data Line { keyword: Keyword, name: Text, details: Str }

// Returns none for a line that's blank or only a comment.
fn split_line(text: Str) -> Line? {
  // A comment is checked too, since an editor may show what follows such a character as a new line.
  if text.chars.any(c => c != '\t' and c.is_unsafe_to_print()) {
    fail Mistake { message: "this line has a control character in it" }
  }

  (content, _) = text.cut('#')
  if content.is_blank() { return none }

  (head, details) = content.cut(':')
  words = head.words().list()
  keyword = Keyword.from_name(words.first() else "") else fail Mistake {
    message: "a line must start with one of: {Keyword.all.map(each => each.name).join(", ")}",
  }

  Line { keyword, name: words[1..].join(" "), details: details else "" }
}

fn Line.misshapen(self) -> Mistake { Mistake { message: "expected {@keyword.form}" } }

fn tidy(name: Str) -> Text { name.words().list().join(" ") }

// A drawer or a leaf whose `end` hasn't been reached.
data PartDraft {
  name: Text,
  motion: Motion,
  carried: List<Weight> = [],    // placed with the part shut
  when_open: List<Weight> = [],  // placed with the part open
}

// An anchor whose wall may still be to come.
data AnchorDraft { rating: Newtons, height: Int }

// What has been read so far.
type Draft {
  name: Text? = none,
  force: Newtons? = none,
  push_height: Int? = none,
  friction: Friction? = none,
  densities: Map<Text, Int> = Map(),
  feet: List<Block> = [],
  body: List<Weight> = [],
  parts: Map<Text, Part> = Map(),
  current_part: PartDraft? = none,
  interlock_count: Int = 0,
  space: Space? = none,
  wall: Wall? = none,
  anchor: AnchorDraft? = none,
  micrograms: Int = 0,
}

fn Draft.add(edit self, line: Line) {
  if @current_part is some(part) and line.keyword is not :board | :fitting | :load | :end {
    fail Mistake { message: "\"{part.name}\" needs an end before this line" }
  }

  has_name = not line.name.is_empty()
  if has_name != line.keyword.is_named { fail line.misshapen() }

  words = line.details.words().list()
  match line.keyword {
    :piece => @set_name(line)
    :push => @set_push(line, words)
    :friction => @set_friction(line, words)
    :material => @add_material(line, words)
    :foot => @feet.push(values.floor_patch(words) else fail line.misshapen())
    :board => @add_board(line, words)
    :fitting => @add_weight(line.point_mass(words, :fitting))
    :load => @add_load(line, words)
    :drawer => @start_part(line, values.slide(words) else fail line.misshapen())
    :leaf => @start_part(line, values.swing(words) else fail line.misshapen())
    :end => @end_part(line)
    :interlock => @add_interlock(line)
    :ballast => @set_space(line, words)
    :wall => @set_wall(line, words)
    :anchor => @set_anchor(line, words)
  }
}

fn Draft.set_name(edit self, line: Line) {
  if line.details.is_blank() { fail line.misshapen() }
  if @name is not none { fail Mistake { message: "the piece already has a name" } }
  @name = tidy(line.details)
}

fn Draft.set_push(edit self, line: Line, words: [Str]) {
  if @force is not none { fail Mistake { message: "the push has already been given" } }
  match words {
    [force, "N"] => @force = values.force(force, "a push")
    [force, "N", "at", height] => {
      @force = values.force(force, "a push")
      @push_height = values.length(height, "a height", 1)
    }
    else => fail line.misshapen()
  }
}

fn Draft.set_friction(edit self, line: Line, words: [Str]) {
  [coefficient] = words else fail line.misshapen()
  if @friction is not none {
    fail Mistake { message: "the friction has already been given" }
  }

  @friction = values.friction(coefficient)
}

fn Draft.add_material(edit self, line: Line, words: [Str]) {
  name = line.name
  [density, "kg/m3"] = words else fail line.misshapen()
  if @densities.has(name) { fail Mistake { message: "\"{name}\" already has a density" } }
  @densities[name] = values.density(density)
}

data Solid { material: Text, density: Int, place: Block }

// Reads "MATERIAL WIDTH x DEPTH x HEIGHT at X Y Z", where the material's name may be several words.
fn Draft.read_solid(self, line: Line, words: [Str]) -> Solid {
  place_words = 9
  if words.size <= place_words { fail line.misshapen() }
  place = values.block(words.last_items(place_words)) else fail line.misshapen()
  material = words[..words.size - place_words].join(" ")
  density = @densities.get(material)
    else fail Mistake { message: "no material named \"{material}\" comes before this line" }
  Solid { material, density, place }
}

fn Draft.add_board(edit self, line: Line, words: [Str]) {
  Solid { density, place, .. } = @read_solid(line, words)
  @add_weight(Weight { name: line.name, kind: :board, micrograms: place.volume() * density, place })
}

fn Line.point_mass(self, words: [Str], kind: Kind) -> Weight {
  [mass, "kg", "at", x, y, z] = words else fail @misshapen()
  at = values.point(x, y, z)
  place = Block { low: at, high: at }
  Weight { name: @name, kind, micrograms: values.micrograms(mass), place }
}

fn Draft.add_load(edit self, line: Line, words: [Str]) {
  if words.last_items(2) is not ["when", "open"] {
    return @add_weight(line.point_mass(words, :load))
  }

  load = line.point_mass(words[..words.size - 2], :load)
  @count_mass(load)
  edit part = @current_part
    else fail Mistake { message: "\"when open\" is only for a load in a drawer or on a leaf" }
  part.when_open.push(load)
}

fn Draft.add_weight(edit self, take weight: Weight) {
  @count_mass(weight)
  edit weights = if edit @current_part is some(part) { part.carried } else { @body }
  if weight.kind == :board { vetting.check_joints(weight, weights) }
  weights.push(weight)
}

fn Draft.count_mass(edit self, weight: Weight) {
  @micrograms += weight.micrograms
  if @micrograms > values.max_kilograms * 1000 * micrograms_per_gram {
    fail Mistake { message: "this takes the piece over {values.max_kilograms} kg; check the units" }
  }
}

fn Draft.start_part(edit self, line: Line, motion: Motion) {
  name = line.name
  if @parts.has(name) {
    fail Mistake { message: "there's already a part named \"{name}\"" }
  }

  @current_part = PartDraft { name, motion }
}

fn Draft.end_part(edit self, line: Line) {
  if not line.details.is_blank() { fail line.misshapen() }
  draft = @current_part.take() else fail Mistake { message: "there's no drawer or leaf to end" }
  part = Part(draft.name, draft.motion, draft.carried, draft.when_open)
  vetting.check_part(part, draft.when_open)
  @parts[draft.name] = part
}

fn Draft.add_interlock(edit self, line: Line) {
  names = line.details.split(',').map(name => tidy(name))
  if names.size < 2 { fail line.misshapen() }
  for name in names {
    edit part = @parts.get(name)
      else fail Mistake { message: "no drawer or leaf named \"{name}\" comes before this line" }
    if part.interlocks.has(@interlock_count) {
      fail Mistake { message: "\"{name}\" is listed twice" }
    }

    part.interlocks.push(@interlock_count)
  }

  @interlock_count += 1
}

fn Draft.set_space(edit self, line: Line, words: [Str]) {
  if @space is not none {
    fail Mistake { message: "there's already a space for ballast" }
  }

  bags_at = start_of_bags(words)
  solid = @read_solid(line, words[..bags_at else words.size])
  @space = Space {
    name: line.name,
    place: solid.place,
    material: solid.material,
    density: solid.density,
    bag: bags_at.map(start => values.bag(words[start..])),
  }
}

// Finds an "in" that comes after the place, since a material's name may have one too.
fn start_of_bags(words: [Str]) -> Int? {
  start = try words.find_last_where(word => word == "in")
  place = try words.find_last_where(word => word == "at")
  if start > place { start } else { none }
}

fn Draft.set_wall(edit self, line: Line, words: [Str]) {
  if @wall is not none { fail Mistake { message: "there's already a wall" } }
  @wall = values.wall(words) else fail line.misshapen()
}

fn Draft.set_anchor(edit self, line: Line, words: [Str]) {
  if @anchor is not none { fail Mistake { message: "there's already an anchor" } }
  [rating, "N", "at", height] = words else fail line.misshapen()
  @anchor = AnchorDraft {
    rating: values.force(rating, "a rating"),
    height: values.length(height, "a height", 1),
  }
}

// The default height for the push. It goes by where parts come to rest, shut or fully open, so it
// leaves out a half turn's upright position.
fn top_of_boards(body: [Weight], parts: [Part]) -> Int? {
  weights = body + parts.flat_map(part => part.shut + part.open)
  boards_in(weights).map(board => board.place.high.z).max()
}

fn Draft.finish(self) -> Piece {
  if @current_part is some(part) { fail Mistake { message: "\"{part.name}\" has no end" } }

  parts = @parts.values()
  vetting.check_layout(@feet, @body, parts, @space, @wall)

  top = top_of_boards(@body, parts) else fail lacking(:board)
  if @feet.is_empty() { fail lacking(:foot) }
  push = Push { force: @force else fail lacking(:push), height: @push_height else top }
  Piece {
    name: @name else "The piece",
    feet: @feet,
    body: @body,
    parts,
    push,
    friction: @friction else piece.timber_on_a_hard_floor,
    space: @space,
    wall: @wall,
    anchor: @fixed_anchor(push),
  }
}

fn Draft.fixed_anchor(self, push: Push) -> Anchor? {
  claim if succeeds and result is some(anchor) { 2 * anchor.height >= push.height }

  AnchorDraft { rating, height } = try @anchor
  wall =
    @wall else fail vetting.nothing_to_fix("there's no wall; add a line like {Keyword.wall.form}")
  vetting.check_anchor(height, wall, @body, push)
  Anchor { side: wall.side, rating, height }
}

fn lacking(keyword: Keyword) -> Mistake {
  Mistake { message: "there's no {keyword.name}; add a line like {keyword.form}" }
}

pub fn read(text: Str) -> Piece {
  // Ballast never goes in or on a shut part.
  claim if succeeds and result.space is some(space) {
    every part in result.parts { carrying.stays_put(space.place, part, result.body) }
  }

  var draft = Draft {}

  // Windows editors may start a file with a byte-order mark.
  for index, line_text in text.trim_prefix("\u{feff}").lines() {
    {
      if split_line(line_text) is some(line) { draft.add(line) }
    } catch mistake {
      fail Invalid { line: index + 1, message: mistake.message }
    }
  }

  draft.finish() catch mistake { fail Invalid { message: mistake.message } }
}
