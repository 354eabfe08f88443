// Reads the text that describes a piece. Each line is "KEYWORD NAME: DETAILS", and README.md lists
// them.
import ./geometry { Block }
import ./piece { Kind, Newtons, Piece, Push, Weight, micrograms_per_gram }
import ./values { Mistake }

// Why a description can't be used. It has no line if the fault is in the whole.
pub data Invalid { line: Int?, message: Text }

table Keyword | form: Str {
  piece       | "piece: NAME"
  push        | "push: FORCE N, or push: FORCE N at HEIGHT"
  material    | "material NAME: DENSITY kg/m3"
  foot        | "foot: WIDTH x DEPTH at X Y"
  board       | "board NAME: MATERIAL WIDTH x DEPTH x HEIGHT at X Y Z"
  fitting     | "fitting NAME: MASS kg at X Y Z"
  load        | "load NAME: MASS kg at X Y Z"
}

data Line { keyword: Keyword, name: Text, details: Str }

// Returns none for a line that's blank or only a comment.
fn split_line(text: Str) -> Line? {
  (content, _) = text.cut('#')
  if content.is_blank() { return none }
  if content.chars.any(c => c != '\t' and c.is_unsafe_to_print()) {
    fail Mistake { message: "this line has a control character in it" }
  }

  (head, details) = content.cut(':')
  words = head.words().list()
  keyword = Keyword.from_name(words.first() else "") else fail Mistake {
    message: "a line must start with one of: {Keyword.all.map(each => each.name).join(", ")}",
  }

  Line { keyword, name: words[1..].join(" "), details: details else "" }
}

fn Line.misshapen(self) -> Mistake { Mistake { message: "expected {@keyword.form}" } }

fn Line.needed_name(self) -> Text {
  if @name.is_empty() { fail @misshapen() }
  @name
}

fn tidy(name: Str) -> Text { name.words().list().join(" ") }

// What has been read so far.
type Draft {
  name: Text? = none,
  force: Newtons? = none,
  push_height: Int? = none,
  densities: Map<Text, Int> = Map(),
  feet: List<Block> = [],
  body: List<Weight> = [],
  micrograms: Int = 0,
}

fn Draft.add(edit self, line: Line) {
  words = line.details.words().list()
  match line.keyword {
    :piece => @set_name(line)
    :push => @set_push(line, words)
    :material => @add_material(line, words)
    :foot => @feet.push(values.floor_patch(words) else fail line.misshapen())
    :board => @add_board(line, words)
    :fitting => @add_mass(line, words, :fitting)
    :load => @add_mass(line, words, :load)
  }
}

fn Draft.set_name(edit self, line: Line) {
  if line.details.is_blank() { fail line.misshapen() }
  if @name is not none { fail Mistake { message: "the piece already has a name" } }
  @name = tidy(line.details)
}

fn Draft.set_push(edit self, line: Line, words: [Str]) {
  if @force is not none { fail Mistake { message: "the push has already been given" } }
  match words {
    [force, "N"] => @force = values.force(force)
    [force, "N", "at", height] => {
      @force = values.force(force)
      @push_height = values.length(height, "a height", 1)
    }
    else => fail line.misshapen()
  }
}

fn Draft.add_material(edit self, line: Line, words: [Str]) {
  name = line.needed_name()
  [density, "kg/m3"] = words else fail line.misshapen()
  if @densities.has(name) { fail Mistake { message: "\"{name}\" already has a density" } }
  @densities[name] = values.density(density)
}

// Reads "MATERIAL WIDTH x DEPTH x HEIGHT at X Y Z", where the material's name may be several words.
fn Draft.density_and_place(self, line: Line, words: [Str]) -> (Int, Block) {
  place_words = 9
  if words.size <= place_words { fail line.misshapen() }
  place = values.block(words.last_items(place_words)) else fail line.misshapen()
  material = words[..words.size - place_words].join(" ")
  density = @densities.get(material)
    else fail Mistake { message: "no material named \"{material}\" comes before this line" }
  (density, place)
}

fn Draft.add_board(edit self, line: Line, words: [Str]) {
  (density, place) = @density_and_place(line, words)
  name = line.needed_name()
  @add_weight(Weight { name, kind: :board, micrograms: place.volume() * density, place })
}

fn Draft.add_mass(edit self, line: Line, words: [Str], kind: Kind) {
  [mass, "kg", "at", x, y, z] = words else fail line.misshapen()
  at = values.point(x, y, z)
  place = Block { low: at, high: at }
  @add_weight(Weight { name: line.needed_name(), kind, micrograms: values.micrograms(mass), place })
}

fn Draft.add_weight(edit self, take weight: Weight) {
  @micrograms += weight.micrograms
  if @micrograms > values.max_kilograms * 1000 * micrograms_per_gram {
    fail Mistake { message: "this takes the piece over {values.max_kilograms} kg; check the units" }
  }

  @body.push(weight)
}

// Returns none if there are no boards.
fn Draft.highest_board(self) -> Int? {
  @body.filter(weight => weight.kind == :board).map(board => board.place.high.z).max()
}

fn Draft.finish(self) -> Piece {
  top = @highest_board() else fail lacking(:board)
  if @feet.is_empty() { fail lacking(:foot) }
  push = Push { force: @force else fail lacking(:push), height: @push_height else top }
  Piece { name: @name else "The piece", feet: @feet, body: @body, parts: [], push }
}

fn lacking(keyword: Keyword) -> Invalid {
  Invalid { line: none, message: "there's no {keyword.name}; add a line like {keyword.form}" }
}

pub fn read(text: Str) -> Piece {
  var draft = Draft {}

  // Windows editors may start a file with a byte-order mark.
  for index, line_text in text.trim_prefix("\u{feff}").lines() {
    {
      if split_line(line_text) is some(line) { draft.add(line) }
    } catch mistake {
      fail Invalid { line: index + 1, message: mistake.message }
    }
  }

  draft.finish()
}
