import ./geometry { Point }
import ./pieces { chest, play_table }
import ./stool { flap, refusal, refusal_of, stool, tray }

test "a board's mass comes from its size and its timber" {
  place = Block { low: Point { x: 0, y: 0, z: 400 }, high: Point { x: 300, y: 200, z: 420 } }
  expect read(stool).body == [Weight { name: "seat", kind: :board, micrograms: 600_000_000, place }]
}

test "the push is at the top of the boards, unless a height is given" {
  expect read("{stool}\nload lamp: 1 kg at 0 0 900").push == Push { force: 50, height: 420 }
  expect read(stool.replace("50 N", "44.5 N at 300")).push == Push { force: 44.5, height: 300 }
}

test "fittings and loads have a mass and a place" {
  body = read("{stool}\nfitting bolt: 0.025 kg at 1 2 3\nload the cat: 4 kg at -5 6 420").body
  expect body[1..].map(each => "{each.kind} {each.name} {each.micrograms} {each.place.low.x}")
    == ["fitting bolt 25000000 1", "load the cat 4000000000 -5"]
}

test "comments, spacing and a Windows editor's habits make no difference" {
  messy = "\u{feff}# A stool\r\n\r\n" + stool.replace(" ", " \t").replace("\n", "  # note\r\n  ")
  expect read(messy) == read(stool)
}

test "a comment doesn't swallow the line after a lone carriage return" {
  expect refusal_of("# A child leans on it.\rload child: 30 kg at -300 100 420")
    == "5: this line has a control character in it"
}

test "a line of the wrong shape is refused, with the right one" {
  expect refusal_of("foot: 40 40") == "5: expected foot: WIDTH x DEPTH at X Y"
  expect refusal_of("load: 4 kg at 0 0 0") == "5: expected load NAME: MASS kg at X Y Z"
  expect refusal_of("load cat: 4 lb at 0 0 0") == "5: expected load NAME: MASS kg at X Y Z"
  expect refusal_of("board leg: 1 x 1 x 1 at 0 0 0") == "5: expected {Keyword.board.form}"
  expect refusal_of(each("shelf: 1", ": 1")).starts_with("5: a line must start with one of: piece")
  expect refusal_of("piece: a\u{1b}[2J") == "5: this line has a control character in it"
}

test "a line with words missing or left over is refused, and not partly read" {
  line = each("piece:", "friction: 0.4 0.5", "material oak: 700", "end of drawer")
  expect refusal_of(line).starts_with("5: expected {line.words().list()[0].trim_suffix(":")}")
  expect refusal_of(flap("right to up left")) == "5: expected {Keyword.leaf.form}"
}

test "a push's height or an interlocked part isn't dropped for coming before the colon" {
  expect refusal(stool.replace("push:", "push at 1200:")) == "1: expected {Keyword.push.form}"
  expect refusal_of("{tray("a")}{tray("b")}{tray("c")}interlock a: b, c")
    == "14: expected {Keyword.interlock.form}"
}

test "a number out of range is refused" {
  expect refusal_of("foot: 4.5 x 40 at 0 0")
    == `5: a width must be a whole number from 0 to 10000 mm, not "4.5"`
  expect refusal_of("load cat: 4 kg at 0 0 -1")
    == `5: Z must be a whole number from 0 to 10000 mm, not "-1"`
  expect refusal_of("load cat: {each("0", "-4", "0.0001", "1e30")} kg at 0 0 0")
    .starts_with("5: a mass must be 0.001 to 10000 kg")
  expect refusal_of("material oak: 0.7 kg/m3").starts_with("5: a density must be")
  expect refusal("push: 0 N").starts_with("1: a push must be 0.1 to 10000 N")
  expect refusal("push: 1 N at 0").starts_with("1: a height must be")
  expect refusal_of("board slab: radiata pine 10000 x 10000 x 10000 at 0 0 0")
    == "5: this takes the piece over 10000 kg; check the units"
}

test "nothing may be unknown, missing or given twice" {
  expect refusal_of("board leg: oak 1 x 1 x 1 at 0 0 0")
    == `5: no material named "oak" comes before this line`
  expect refusal_of("material radiata pine: 9 kg/m3") == `5: "radiata pine" already has a density`
  expect refusal_of("push: 9 N") == "5: the push has already been given"
  expect refusal_of("piece: a\npiece: b") == "6: the piece already has a name"
  keyword = each(Keyword.push, Keyword.foot, Keyword.board)
  expect refusal(stool.replace(keyword.name, "#")).starts_with("there's no {keyword.name}; add")
}

test "a drawer carries its loads, and some are only there when it's open" {
  loads = "load socks: 1 kg at 150 100 390\nload cat: 4 kg at 150 -150 390 when open\nend"
  piece = read("{stool}\n{tray("tray").replace("end", loads)}")
  expect piece.body.size == 1
  expect piece.parts[0].shut.map(weight => weight.place.low.y) == [0, 100]
  expect piece.parts[0].open.map(weight => weight.place.low.y) == [-150, -50, -150]
}

test "a raised lid lifts the push, and a flipped one lies outside" {
  expect read("{stool}\n{flap("right to up")}").push.height == 720
  expect read("{stool}\n{flap("right to up to left")}").parts[0].open[0].place.low
    == Point { x: -300, y: 0, z: 400 }
}

test "interlocks name their parts" {
  trays = ["top one", "b", "c", "d"].map(name => tray(name)).join("")
  piece = read("{stool}\n{trays}interlock: top  one,b\ninterlock: d, b")
  expect piece.parts.map(part => part.interlocks) == [[0], [0, 1], [], [1]]
  expect refusal_of("{tray("a")}interlock: a") == "8: expected interlock: NAME, NAME, ..."
  expect refusal_of("{tray("a")}interlock: a, a") == `8: "a" is listed twice`
  expect refusal_of("{tray("a")}interlock: a, b")
    == `8: no drawer or leaf named "b" comes before this line`
}

test "a part needs its own name, some boards and an end" {
  expect refusal_of(tray("a") + tray("a")) == `8: there's already a part named "a"`
  expect refusal_of("drawer a: slides 9 to left\nend") == `6: "a" has no boards`
  expect refusal_of(tray("a").replace("end", "")) == `"a" has no end`
  expect refusal_of(tray("a").replace("end\n", tray("b"))) == `7: "a" needs an end before this line`
  expect refusal_of("end") == "5: there's no drawer or leaf to end"
  expect refusal_of("load cat: 4 kg at 0 0 0 when open").starts_with(`5: "when open" is only for`)
}

test "a motion that can't be meant is refused" {
  expect refusal_of("drawer a: slides 9 to up").starts_with("5: a drawer must slide to left")
  expect refusal_of("drawer a: slides 9 to north").starts_with("5: a direction must be")
  expect refusal_of(flap("right to left")).starts_with("5: each step of a swing must be a quarter")
  expect refusal_of(flap("right to up to back")).starts_with("5: a half turn must end opposite")
  expect refusal_of(flap("left to up"))
    == `7: "flap" doesn't point left from its hinge when it's shut`
  expect refusal_of(flap("right to down", "200 0 420")) == `7: "flap" would open through the floor`
}

test "friction has a default, a range and one line" {
  expect read(stool).friction == 0.4 and read("{stool}\nfriction: .65").friction == 0.65
  expect refusal_of("friction: {each("0", "2.01", "0.333")}").starts_with("5: friction must be")
  expect refusal_of("friction: 1\nfriction: 1") == "6: the friction has already been given"
}

const base = "ballast base: radiata pine 300 x 100 x 400 at 0 0 0"

fn bag_in(lines: Str) -> Text {
  bag = read("{stool}\n{lines}").space?.bag else return "loose"
  "{bag} kg"
}

test "a ballast line may end with the weight of a bag" {
  expect bag_in(base) == "loose"
  expect bag_in("{base} in 5 kg bags") == "5.0 kg"
  expect bag_in("{base} in 0.1 kg bags") == "0.1 kg"
  expect bag_in("{base} in 100 kg bags") == "100.0 kg"
}

test "any other weight of bag is refused" {
  weight = each("0", "0.0", "0.05", "2.55", "100.1", "-5", "five", "2,5", "99999999999999999999")
  expect refusal_of("{base} in {weight} kg bags")
    == "5: a bag must be 0.1 to 100 kg, to one place at most, not \"{weight}\""
}

test "bags are given in just one way, and only for ballast" {
  ending = each("in 500 g bags", "in 5kg bags", "in 5 kg", "in bags of 5 kg", "in bags", "in")
  expect refusal_of("{base} {ending}") == "5: expected the line to end with: in MASS kg bags"
  expect refusal_of("{base.replace("ballast", "board")} in 5 kg bags")
    == "5: expected {Keyword.board.form}"
}

test "a material's name isn't taken for a bag's weight" {
  name = each("sand in 2 kg bags", "sand at home in tins")
  lines = "material {name}: 1500 kg/m3\n{base.replace("radiata pine", name)}"
  expect bag_in(lines) == "loose"
  expect bag_in("{lines} in 5 kg bags") == "5.0 kg"
}

test "there's one wall, which has a side and a position" {
  expect read(stool).wall is none
  expect read("wall: left at -20\n{stool}").wall == Wall { side: :left, at: -20 }
  expect refusal_of(
    each("wall: back", "wall: back 320", "wall: back at 3 20", "wall a: back at 320")
  ) == "5: expected wall: SIDE at POSITION"
  expect refusal_of("wall: {each("up", "down", "north")} at 900")
    .starts_with("5: a wall's side must be left, right, front or back")
  expect refusal_of("wall: back at 10001").starts_with("5: Y must be a whole number from -10000")
  expect refusal_of("wall: left at -0.5").starts_with("5: X must be a whole number from -10000")
  expect refusal_of("wall: back at 200\nwall: left at 0") == "6: there's already a wall"
}

test "there's one anchor, whose rating and height are limited as a push's are" {
  expect read("{stool}\nwall: back at 200").anchor is none
  expect read("anchor: 80.5 N at 410\n{stool}\nwall: left at 0").anchor
    == Anchor { side: :left, rating: 80.5, height: 410 }
  expect refusal_of(each("anchor: 80 N", "anchor: at 410", "anchor a: 80 N at 410"))
    == "5: expected anchor: RATING N at HEIGHT"
  expect refusal_of("anchor: {each("0", "0.05", "10000.1")} N at 410")
    .starts_with("5: a rating must be 0.1 to 10000 N")
  expect refusal_of("anchor: 80 N at {each(0, 10_001)}")
    .starts_with("5: a height must be a whole number from 1 to 10000 mm")
  expect refusal_of("anchor: 1 N at 410\nanchor: 1 N at 410") == "6: there's already an anchor"
}

fn is_read_as(text: Str, piece: Piece) -> Bool {
  (read(text) catch _ { return false }) == piece
}

test "a word that's added anywhere outside a comment changes the piece, or is refused" {
  text = each(chest, play_table)
  piece = read(text)
  var ignored = Set<Text>()
  for at, byte in text.bytes {
    if byte is not ' ' | ':' | '\n' { continue }
    (before, after) = (text[..at], text[at..])
    line = before.cut_last('\n').1 else before
    if not line.has('#') and is_read_as("{before} extra{after}", piece) {
      ignored.add("{line} extra")
    }
  }

  expect ignored.keys() == []
}

test "whichever of Unicode's line breaks ends a line, the next is read or the piece is refused" {
  text = each(chest, play_table).replace("\n", "  # note\n")
  line_break = each("\r\n", "\r", "\u{b}", "\u{c}", "\u{85}", "\u{2028}", "\u{2029}")
  piece = read(text)
  for at, byte in text.bytes {
    if byte != '\n' { continue }
    changed = "{text[..at]}{line_break}{text[at + 1..]}"
    expect is_read_as(changed, piece) or refusal(changed).ends_with("a control character in it")
  }
}
