import random
import ./geometry { Direction, Point }
import ./sketches { Way, random_sketch }

// It has four lines, so a test's own lines start at the fifth.
const stool = """
  push: 50 N
  material radiata pine: 500 kg/m3
  foot: 300 x 200 at 0 0
  board seat: radiata pine 300 x 200 x 20 at 0 0 400
  """

fn refusal(text: Str) -> Text {
  _ = read(text) catch e {
    return if e.line is some(line) { "{line}: {e.message}" } else { e.message }
  }

  "accepted"
}

fn refusal_of(lines: Str) -> Text { refusal("{stool}\n{lines}") }

test "a board's mass comes from its size and its timber" {
  place = Block { low: Point { x: 0, y: 0, z: 400 }, high: Point { x: 300, y: 200, z: 420 } }
  expect read(stool).body == [Weight { name: "seat", kind: :board, micrograms: 600_000_000, place }]
}

test "the push is at the top of the boards, unless a height is given" {
  expect read("{stool}\nload lamp: 1 kg at 0 0 900").push == Push { force: 50, height: 420 }
  expect read(stool.replace("50 N", "44.5 N at 300")).push == Push { force: 44.5, height: 300 }
}

test "fittings and loads have a mass and a place" {
  body = read("{stool}\nfitting bolt: 0.025 kg at 1 2 3\nload the cat: 4 kg at -5 6 420").body
  expect body[1..].map(each => "{each.kind} {each.name} {each.micrograms} {each.place.low.x}")
    == ["fitting bolt 25000000 1", "load the cat 4000000000 -5"]
}

test "comments, spacing and a Windows editor's habits make no difference" {
  messy = "\u{feff}# A stool\r\n\r\n" + stool.replace(" ", " \t").replace("\n", "  # note\r\n  ")
  expect read(messy) == read(stool)
}

test "a comment doesn't swallow the line after a lone carriage return" {
  expect refusal_of("# A child leans on it.\rload child: 30 kg at -300 100 420")
    == "5: this line has a control character in it"
}

test "a line of the wrong shape is refused, with the right one" {
  expect refusal_of("foot: 40 40") == "5: expected foot: WIDTH x DEPTH at X Y"
  expect refusal_of("load: 4 kg at 0 0 0") == "5: expected load NAME: MASS kg at X Y Z"
  expect refusal_of("load cat: 4 lb at 0 0 0") == "5: expected load NAME: MASS kg at X Y Z"
  expect refusal_of("board leg: 1 x 1 x 1 at 0 0 0") == "5: expected {Keyword.board.form}"
  expect refusal_of(each("shelf: 1", ": 1")).starts_with("5: a line must start with one of: piece")
  expect refusal_of("piece: a\u{1b}[2J") == "5: this line has a control character in it"
}

test "a line with words missing or left over is refused, and not partly read" {
  line = each("piece:", "friction: 0.4 0.5", "material oak: 700", "end of drawer")
  expect refusal_of(line).starts_with("5: expected {line.words().list()[0].trim_suffix(":")}")
  expect refusal_of(flap("right to up left")) == "5: expected {Keyword.leaf.form}"
}

test "a push's height or an interlocked part isn't dropped for coming before the colon" {
  expect refusal(stool.replace("push:", "push at 1200:")) == "1: expected {Keyword.push.form}"
  expect refusal_of("{tray("a")}{tray("b")}{tray("c")}interlock a: b, c")
    == "14: expected {Keyword.interlock.form}"
}

test "a number out of range is refused" {
  expect refusal_of("foot: 4.5 x 40 at 0 0")
    == `5: a width must be a whole number from 0 to 10000 mm, not "4.5"`
  expect refusal_of("load cat: 4 kg at 0 0 -1")
    == `5: Z must be a whole number from 0 to 10000 mm, not "-1"`
  expect refusal_of("load cat: {each("0", "-4", "0.0001", "1e30")} kg at 0 0 0")
    .starts_with("5: a mass must be 0.001 to 10000 kg")
  expect refusal_of("material oak: 0.7 kg/m3").starts_with("5: a density must be")
  expect refusal("push: 0 N").starts_with("1: a push must be 0.1 to 10000 N")
  expect refusal("push: 1 N at 0").starts_with("1: a height must be")
  expect refusal_of("board slab: radiata pine 10000 x 10000 x 10000 at 0 0 0")
    == "5: this takes the piece over 10000 kg; check the units"
}

test "nothing may be unknown, missing or given twice" {
  expect refusal_of("board leg: oak 1 x 1 x 1 at 0 0 0")
    == `5: no material named "oak" comes before this line`
  expect refusal_of("material radiata pine: 9 kg/m3") == `5: "radiata pine" already has a density`
  expect refusal_of("push: 9 N") == "5: the push has already been given"
  expect refusal_of("piece: a\npiece: b") == "6: the piece already has a name"
  keyword = each(Keyword.push, Keyword.foot, Keyword.board)
  expect refusal(stool.replace(keyword.name, "#")).starts_with("there's no {keyword.name}; add")
}

// It takes three lines.
fn tray(name: Str) -> Text {
  "drawer {name}: slides 150 to front\nboard base: radiata pine 200 x 200 x 10 at 50 0 380\nend\n"
}

fn flap(swings: Str, at: Str = "0 0 420") -> Text {
  "leaf flap: hinge at 0 0 420 swings {swings}\nboard flap: radiata pine 300 x 200 x 20 at {at}\nend"
}

test "a drawer carries its loads, and some are only there when it's open" {
  loads = "load socks: 1 kg at 150 100 390\nload cat: 4 kg at 150 -150 390 when open\nend"
  piece = read("{stool}\n{tray("tray").replace("end", loads)}")
  expect piece.body.size == 1
  expect piece.parts[0].shut.map(weight => weight.place.low.y) == [0, 100]
  expect piece.parts[0].open.map(weight => weight.place.low.y) == [-150, -50, -150]
}

test "a raised lid lifts the push, and a flipped one lies outside" {
  expect read("{stool}\n{flap("right to up")}").push.height == 720
  expect read("{stool}\n{flap("right to up to left")}").parts[0].open[0].place.low
    == Point { x: -300, y: 0, z: 400 }
}

test "interlocks name their parts" {
  trays = ["top one", "b", "c", "d"].map(name => tray(name)).join("")
  piece = read("{stool}\n{trays}interlock: top  one,b\ninterlock: d, b")
  expect piece.parts.map(part => part.interlocks) == [[0], [0, 1], [], [1]]
  expect refusal_of("{tray("a")}interlock: a") == "8: expected interlock: NAME, NAME, ..."
  expect refusal_of("{tray("a")}interlock: a, a") == `8: "a" is listed twice`
  expect refusal_of("{tray("a")}interlock: a, b")
    == `8: no drawer or leaf named "b" comes before this line`
}

test "a part needs its own name, some boards and an end" {
  expect refusal_of(tray("a") + tray("a")) == `8: there's already a part named "a"`
  expect refusal_of("drawer a: slides 9 to left\nend") == `6: "a" has no boards`
  expect refusal_of(tray("a").replace("end", "")) == `"a" has no end`
  expect refusal_of(tray("a").replace("end\n", tray("b"))) == `7: "a" needs an end before this line`
  expect refusal_of("end") == "5: there's no drawer or leaf to end"
  expect refusal_of("load cat: 4 kg at 0 0 0 when open").starts_with(`5: "when open" is only for`)
}

test "a motion that can't be meant is refused" {
  expect refusal_of("drawer a: slides 9 to up").starts_with("5: a drawer must slide to left")
  expect refusal_of("drawer a: slides 9 to north").starts_with("5: a direction must be")
  expect refusal_of(flap("right to left")).starts_with("5: each step of a swing must be a quarter")
  expect refusal_of(flap("right to up to back")).starts_with("5: a half turn must end opposite")
  expect refusal_of(flap("left to up"))
    == `7: "flap" doesn't point left from its hinge when it's shut`
  expect refusal_of(flap("right to down", "200 0 420")) == `7: "flap" would open through the floor`
}

// A leaf that points one way from its hinge, and lies `offset` toward `side` of it.
fn leaf(points: Direction, side: Direction, offset: Int, swings: Str) -> Text {
  axis = Direction.all.first_where(way => way.alignment(points) == 0 and way.alignment(side) == 0)
    else panic("there are three axes")
  near = Point { x: 0, y: 0, z: 1100 }.shifted(side, offset)
  Block { low, high } =
    Block.between(near, near.shifted(points, 250).shifted(side, 20).shifted(axis, 600))
  size = "{high.x - low.x} x {high.y - low.y} x {high.z - low.z}"
  """
    leaf flap: hinge at 0 0 1100 swings {swings}
    board flap: radiata pine {size} at {low.x} {low.y} {low.z}
    end
    """
}

test "of all the quarter turns about its hinge, a leaf takes just those that start its way" {
  (points, side, offset) = (each(Direction.all), each(Direction.all), each(-10, 0, 50))
  if points.alignment(side) != 0 { return }
  ways = Direction.all.filter(way => way.alignment(points) != 0 or way.alignment(side) != 0)
  for from in ways {
    for toward in ways.filter(way => way.alignment(from) == 0) {
      outcome = refusal_of(leaf(points, side, offset, "{from.name} to {toward.name}"))
      wrong_way = "7: \"flap\" doesn't point {from.name} from its hinge when it's shut"
      expect outcome == if from == points { "accepted" } else { wrong_way }
    }
  }
}

test "a leaf takes any half turn that starts its way" {
  (from, toward) = (each(Direction.all), each(Direction.all))
  if from.alignment(toward) != 0 { return }
  last =
    Direction.all.first_where(way => way.alignment(from) == -1) else panic("it has an opposite")
  expect refusal_of(leaf(from, toward, 0, "{from.name} to {toward.name} to {last.name}"))
    == "accepted"
}

test "friction has a default, a range and one line" {
  expect read(stool).friction == 0.4 and read("{stool}\nfriction: .65").friction == 0.65
  expect refusal_of("friction: {each("0", "2.01", "0.333")}").starts_with("5: friction must be")
  expect refusal_of("friction: 1\nfriction: 1") == "6: the friction has already been given"
}

test "there's one space for ballast, which no board is in, open or shut" {
  space = "ballast base: radiata pine 300 x 100 x 400 at 0"
  expect refusal_of("{space} 0 0") == "accepted"
  expect refusal_of("{space} 0 1") == `the board "seat" is in the space for ballast`
  expect refusal_of("{space} -100 0\n{tray("a")}") == `the board "base" is in the space for ballast`
  expect refusal_of("{space} 0 0\n{space} 100 0") == "6: there's already a space for ballast"
}

const base = "ballast base: radiata pine 300 x 100 x 400 at 0 0 0"

fn bag_in(lines: Str) -> Text {
  bag = read("{stool}\n{lines}").space?.bag else return "loose"
  "{bag} kg"
}

test "a ballast line may end with the weight of a bag" {
  expect bag_in(base) == "loose"
  expect bag_in("{base} in 5 kg bags") == "5.0 kg"
  expect bag_in("{base} in 0.1 kg bags") == "0.1 kg"
  expect bag_in("{base} in 100 kg bags") == "100.0 kg"
}

test "any other weight of bag is refused" {
  weight = each("0", "0.0", "0.05", "2.55", "100.1", "-5", "five", "2,5", "99999999999999999999")
  expect refusal_of("{base} in {weight} kg bags")
    == "5: a bag must be 0.1 to 100 kg, to one place at most, not \"{weight}\""
}

test "bags are given in just one way, and only for ballast" {
  ending = each("in 500 g bags", "in 5kg bags", "in 5 kg", "in bags of 5 kg", "in bags", "in")
  expect refusal_of("{base} {ending}") == "5: expected the line to end with: in MASS kg bags"
  expect refusal_of("{base.replace("ballast", "board")} in 5 kg bags")
    == "5: expected {Keyword.board.form}"
}

test "a material's name isn't taken for a bag's weight" {
  name = each("sand in 2 kg bags", "sand at home in tins")
  lines = "material {name}: 1500 kg/m3\n{base.replace("radiata pine", name)}"
  expect bag_in(lines) == "loose"
  expect bag_in("{lines} in 5 kg bags") == "5.0 kg"
}

// Its floor is 200 mm square, from 600 to 610 mm up. Its front runs from 500 to 700 mm up.
fn bin(start: Str) -> Text {
  """
    {start}
    board floor: radiata pine 200 x 200 x 10 at 0 0 600
    board front: radiata pine 200 x 10 x 200 at 0 -10 500
    end
    """
}

fn space_at(x: Int, z: Int) -> Text { "ballast box: radiata pine 100 x 100 x 50 at {x} 50 {z}" }

test "a space that any part would carry is refused, and one that stays put is accepted" {
  part = bin(
    each(
      "drawer bin: slides 900 to {each("front", "back", "left", "right")}",
      "leaf bin: hinge at 0 200 610 swings front to up",
    )
  )
  moves = `the space for ballast is in or on "bin", which moves`

  // These rest on its floor, or hang inside it, by as little as a millimetre.
  for x in [-99, 50, 199] {
    for z in [610, 611, 700] {
      expect refusal_of("{part}\n{space_at(x, z)}") == moves
      expect refusal_of("{space_at(x, z)}\n{tray("a")}{part}") == moves
    }
  }

  // These are under it, over it, and to each side.
  for (x, z) in [(50, 550), (50, 701), (-100, 610), (200, 610)] {
    expect refusal_of("{part}\n{space_at(x, z)}") == "accepted"
  }

  // A fixed shelf carries a space if it comes between, but not if it's level with the part.
  shelf = "{part}\nboard shelf: radiata pine 100 x 100 x 10 at"
  expect refusal_of("{shelf} 50 50 620\n{space_at(50, 630)}") == "accepted"
  expect refusal_of("{shelf} 200 50 600\n{space_at(150, 610)}") == moves
}

// A board's corner and size, a few millimetres each way, so that two of them often meet.
data Small { x: Int, y: Int, z: Int, width: Int, depth: Int, height: Int }

fn Small.line(self, name: Str, keyword: Str = "board") -> Text {
  size = "{@width + 1} x {@depth + 1} x {@height + 1}"
  "{keyword} {name}: radiata pine {size} at {@x} {@y} {@z}\n"
}

// Lists the cubic millimetres that it fills.
fn Small.cubes(self) -> List<(Int, Int, Int)> {
  var cubes = List<(Int, Int, Int)>()
  for x in 0..=@width {
    for y in 0..=@depth {
      for z in 0..=@height { cubes.push((@x + x, @y + y, @z + z)) }
    }
  }

  cubes
}

fn random_small(edit rng: random.Rng, spread: Int = 3) -> Small {
  [x, y, z] = [rng.below(spread), rng.below(spread), rng.below(spread)]
  Small { x, y, z, width: rng.below(4), depth: rng.below(4), height: rng.below(4) }
}

test "a board is refused just when most of it is in one other that it moves or stays with" {
  var rng = random.new(1), refused = 0, exactly_half = 0
  for _ in 0..1000 {
    (a, b) = (random_small(edit rng), random_small(edit rng))
    shared = a.cubes().count(cube => b.cubes().has(cube))
    expected = if 2 * shared > b.cubes().size {
      `8: the board "b" is mostly inside the board "a"`
    } else if 2 * shared > a.cubes().size {
      `8: the board "a" is mostly inside the board "b"`
    } else {
      "accepted"
    }

    (first, second) = (a.line("a"), b.line("b"))
    apart = "board apart: radiata pine 1 x 1 x 1 at 50 0 1000\n"
    (drawer, other) = ("drawer d: slides 900 to front\n", "drawer e: slides 900 to front\n")
    expect refusal_of("\n{first}{apart}{second}") == expected
    expect refusal_of("{drawer}{first}{apart}{second}end") == expected
    expect refusal_of("{first}{drawer}{second}end") == "accepted"
    expect refusal_of("{drawer}{first}end\n{second}") == "accepted"
    expect refusal_of("{drawer}{first}end\n{other}{second}end") == "accepted"

    if expected != "accepted" { refused += 1 }
    if 2 * shared == min(a.cubes().size, b.cubes().size) { exactly_half += 1 }
  }

  expect refused >= 50 and exactly_half >= 20
}

test "a board may be half in each of two others, and a fitting or a load may be inside one" {
  twin = "board twin: radiata pine 300 x 200 x 20 at 0 0 420"
  expect refusal_of("{twin}\nboard dowel: radiata pine 8 x 8 x 20 at 9 9 410") == "accepted"
  expect refusal_of("{each("fitting", "load")} lump: 1 kg at 9 9 430\n{twin}") == "accepted"
}

type Square = (Int, Int)

// Lists the square millimetres that it covers, seen from above.
fn Small.squares(self) -> List<Square> {
  @cubes().filter(cube => cube.2 == @z).map(cube => (cube.0, cube.1))
}

fn Small.top(self) -> Int { @z + @height + 1 }

// How a space lies to one of a part's boards or fittings.
type Lie = apart | shelved | lapped | over | around

fn lie_over_board(space: Small, board: Small, shelves: [Small]) -> Lie {
  shared = board.squares().filter(square => space.squares().has(square))
  if shared.is_empty() or board.top() > space.z { return :apart }
  between = shelves.filter(shelf => board.top() < shelf.top() <= space.z)
  covered = between.map(shelf => shared.count(square => shelf.squares().has(square)))
  if covered.has(shared.size) { return :shelved }
  if covered.any(count => count > 0) { :lapped } else { :over }
}

// A fitting is where four squares meet.
fn lie_over_fitting(space: Small, at: Point, shelves: [Small]) -> Lie {
  squares = [(at.x - 1, at.y - 1), (at.x - 1, at.y), (at.x, at.y - 1), (at.x, at.y)]
  if not squares.all(square => space.squares().has(square)) or at.z >= space.top() { return :apart }
  if at.z > space.z { return :around }
  between = shelves.filter(shelf => at.z < shelf.top() <= space.z)
  is_shelved = between.any(shelf => squares.any(square => shelf.squares().has(square)))
  if is_shelved { :shelved } else { :over }
}

test "a space is refused just when it's in or on a part, and no one fixed board covers all of that" {
  var rng = random.new(3), outcomes = Map<Text, Int>()
  for _ in 0..6000 {
    space = Small { ..random_small(edit rng), z: 4 }
    boards = List.filled_by(1 + rng.below(2), _ => random_small(edit rng, 4))
    shelves = List.filled_by(rng.below(4), _ => {
      Small { ..random_small(edit rng), z: rng.below(4) + 8 * (rng.below(6) / 5), height: 0 }
    })

    at = Point { x: 1 + rng.below(4), y: 1 + rng.below(4), z: rng.below(9) }
    part = "drawer it: slides 900 to front\n{boards.map(board => board.line("a")).join("")}"
      + "fitting knob: 1 kg at {at.x} {at.y} {at.z}\nload toy: 1 kg at 2 2 {rng.below(9)}\nend\n"
    fixed = shelves.map(shelf => shelf.line("shelf")).join("") + "fitting plate: 1 kg at 2 2 4\n"
    outcome = refusal_of(part + fixed + space.line("box", "ballast"))
    if outcome.contains("mostly inside") or outcome.contains("the board \"a\" is in") { continue }

    of_fitting = lie_over_fitting(space, at, shelves)
    of_boards = boards.map(board => lie_over_board(space, board, shelves))
    reaches = at.z >= space.z or boards.any(board => board.top() >= space.z)
    moves = reaches and (of_boards + [of_fitting]).any(lie => lie is :lapped | :over | :around)
    expect outcome
      == if moves { `the space for ballast is in or on "it", which moves` } else { "accepted" }
    outcomes.increment("board {of_boards[0]} {reaches}")
    outcomes.increment("fitting {of_fitting} {reaches}")
  }

  expect outcomes.size == 15 and outcomes.all((_, count) => count >= 10)
}

type Cube = (Int, Int, Int)

fn meet(a: [Cube], b: [Cube]) -> Bool { a.any(cube => b.has(cube)) }

// Turns each cube's centre a quarter turn about the hinge at 4 4 4, by a cross product.
fn turned(cubes: [Cube], from: Direction, to: Direction) -> List<Cube> {
  (a, b, c) =
    (from.y * to.z - from.z * to.y, from.z * to.x - from.x * to.z, from.x * to.y - from.y * to.x)
  cubes.map(cube => {
    (x, y, z) = (2 * cube.0 - 7, 2 * cube.1 - 7, 2 * cube.2 - 7)
    arm = (a * a * x + b * z - c * y, b * b * y + c * x - a * z, c * c * z + a * y - b * x)
    ((arm.0 + 7) / 2, (arm.1 + 7) / 2, (arm.2 + 7) / 2)
  })
}

// `stops` has the cubes that it fills when it's fully open, and half way through a half turn.
data Mover { line: Text, stops: List<Cube> }

fn random_mover(shut: [Cube], edit rng: random.Rng) -> Mover {
  from = Direction.all[rng.below(6)]
  toward = Direction.all.filter(way => way.alignment(from) == 0)[rng.below(4)]
  last = Direction.all.filter(way => way.alignment(from) == -1)[0]
  start = "leaf it: hinge at 4 4 4 swings {from.name} to {toward.name}"
  half_way = turned(shut, from, toward)
  kind = rng.below(4)
  if kind == 0 and from.is_level() {
    stops = shut.map(((x, y, z)) => (x + 3 * from.x, y + 3 * from.y, z))
    Mover { line: "drawer it: slides 3 to {from.name}", stops }
  } else if kind <= 1 {
    Mover { line: start, stops: half_way }
  } else {
    Mover { line: "{start} to {last.name}", stops: half_way + turned(half_way, from, toward) }
  }
}

test "a part is refused just when it opens through the floor, the space or a board it's clear of" {
  var rng = random.new(2), outcomes = Map<Text, Int>()
  for _ in 0..6000 {
    [a, b, other] = [
      random_small(edit rng, 7),
      random_small(edit rng, 7),
      random_small(edit rng, 7),
    ]
    shut = a.cubes() + b.cubes()
    mover = random_mover(shut, edit rng)
    part = "{mover.line}\n{a.line("a")}{b.line("a")}end\n"
    alone = refusal_of(part)
    if alone.contains("doesn't point") or alone.contains("mostly inside") { continue }

    if mover.stops.any(cube => cube.2 < 0) {
      expect alone == `8: "it" would open through the floor`
      outcomes.increment("floor")
      continue
    }

    (is_met_shut, is_met_open) = (meet(shut, other.cubes()), meet(mover.stops, other.cubes()))
    through = `"it" would open through the board "post"`
    expected = if is_met_open and not is_met_shut { through } else { "accepted" }
    expect refusal_of(part + other.line("post")) == expected
    expect refusal_of(other.line("post") + part) == expected
    expect refusal_of("{part}drawer next: slides 900 to left\n{other.line("post")}end")
      == "accepted"
    expect (refusal_of(part + other.line("box", "ballast"))
        == `the board "a" is in the space for ballast`)
      == (is_met_shut or is_met_open)
    outcomes.increment("{is_met_shut} {is_met_open}")
  }

  expect outcomes.size == 5 and outcomes.all((_, count) => count >= 20)
}

test "a when open load is refused just when it's on its own part's shut boards, seen from above" {
  var rng = random.new(4), outcomes = Map<Text, Int>()
  for _ in 0..6000 {
    (a, b) = (random_small(edit rng, 7), random_small(edit rng, 7))
    start = random_mover([], edit rng).line
    boards = a.line("a") + b.line("b")
    if refusal_of("{start}\n{boards}end") != "accepted" { continue }

    // It's where four squares meet, so it's on a board's edge if just some of them are the board's.
    (x, y) = (rng.below(11), rng.below(11))
    touched = [(x - 1, y - 1), (x - 1, y), (x, y - 1), (x, y)].count(
      square => a.squares().has(square) or b.squares().has(square)
    )
    place = "1 kg at {x} {y} {rng.below(12)}"
    (cat, dog) = ("load cat: {place} when open\n", "load dog: 1 kg at 50 50 0 when open\n")
    expected = if touched == 0 {
      "accepted"
    } else {
      `10: the load "cat" is on "it" when that's shut; give its place with the part fully open`
    }

    expect refusal_of("{start}\n{boards}{dog}{cat}end") == expected
    expect refusal_of("{start}\n{cat}{dog}{boards}end") == expected

    // It may be over the seat, a fitting or another part, and other loads may be anywhere.
    expect refusal_of("{start}\n{boards}load cat: {place}\nend") == "accepted"
    other = tray("other").replace("end", "fitting knob: {place}\n{cat}end")
    expect refusal_of("{start}\n{boards}end\n{other}") == "accepted"
    outcomes.increment("{start.cut(' ').0} {touched == 0} {touched == 4}")
  }

  expect outcomes.size == 6 and outcomes.all((_, count) => count >= 20)
}

test "there's one wall, which has a side and a position" {
  expect read(stool).wall is none
  expect read("wall: left at -20\n{stool}").wall == Wall { side: :left, at: -20 }
  expect refusal_of(
    each("wall: back", "wall: back 320", "wall: back at 3 20", "wall a: back at 320")
  ) == "5: expected wall: SIDE at POSITION"
  expect refusal_of("wall: {each("up", "down", "north")} at 900")
    .starts_with("5: a wall's side must be left, right, front or back")
  expect refusal_of("wall: back at 10001").starts_with("5: Y must be a whole number from -10000")
  expect refusal_of("wall: left at -0.5").starts_with("5: X must be a whole number from -10000")
  expect refusal_of("wall: back at 200\nwall: left at 0") == "6: there's already a wall"
}

test "anything but a load may touch the wall, and no more" {
  (side, touching, inward) =
    each(("left", -100, 1), ("right", 500, -1), ("front", -200, 1), ("back", 600, -1))
  slab = "radiata pine 600 x 800 x 10 at -100 -200 0"
  (low, high) = ("nail: 1 kg at -100 -200 0", "nail: 1 kg at 500 600 0")
  (lines, start) = each(
    ("foot: 600 x 800 at -100 -200", "a foot is"),
    ("board slab: {slab}", `the board "slab" is`),
    ("fitting {low}\nfitting {high}", `the fitting "nail" is`),
    ("ballast base: {slab}", "the space for ballast is"),
  )
  expect refusal_of("{lines}\nwall: {side} at {touching}") == "accepted"
  expect refusal_of("wall: {side} at {touching + inward}\n{lines}") == "{start} past the wall"
  expect refusal_of("load {low}\nload {high}\nwall: {side} at {touching + inward}") == "accepted"
}

test "a part is checked against the wall shut, fully open, and half way through a half turn" {
  knob = tray("a").replace("end", "fitting knob: 0.1 kg at 150 -30 390\nend")
  expect refusal_of("{knob}wall: front at -180") == "accepted"
  expect refusal_of("{knob}wall: front at -179") == `"a" would open past the wall`
  expect refusal_of("{knob}wall: front at -29") == `the fitting "knob" of "a" is past the wall`
  expect refusal_of("{knob.replace("fitting", "load")}wall: front at -150") == "accepted"

  door = leaf(:right, :back, 0, "right to front to left")
  expect refusal_of("{door}\nwall: front at -250") == "accepted"
  expect refusal_of("{door}\nwall: front at -249") == `"flap" would open past the wall`
}

test "any piece is refused just when the wall is nearer than it reaches" (seed: u64) {
  sketch = random_sketch(seed)
  for side in Way.all.filter(way => way.z == 0) {
    var wall = sketch.nearest_wall(side)
    expect refusal(sketch.text + wall.line()) == "accepted"
    wall.distance -= 1.0
    expect refusal(sketch.text + wall.line()).ends_with(" past the wall")
  }
}

test "there's one anchor, whose rating and height are limited as a push's are" {
  expect read("{stool}\nwall: back at 200").anchor is none
  expect read("anchor: 80.5 N at 410\n{stool}\nwall: left at 0").anchor
    == Anchor { side: :left, rating: 80.5, height: 410 }
  expect refusal_of(each("anchor: 80 N", "anchor: at 410", "anchor a: 80 N at 410"))
    == "5: expected anchor: RATING N at HEIGHT"
  expect refusal_of("anchor: {each("0", "0.05", "10000.1")} N at 410")
    .starts_with("5: a rating must be 0.1 to 10000 N")
  expect refusal_of("anchor: 80 N at {each(0, 10_001)}")
    .starts_with("5: a height must be a whole number from 1 to 10000 mm")
  expect refusal_of("anchor: 1 N at 410\nanchor: 1 N at 410") == "6: there's already an anchor"
}

// The seat is from 400 to 420 mm up.
test "an anchor needs a fixed board at its height, within 50 mm of the wall" {
  (side, furthest, outward) =
    each(("left", -50, -1), ("right", 350, 1), ("front", -50, -1), ("back", 250, 1))
  (gap, height) = (each(0, 50, 51), each(399, 400, 420, 421))
  outcome =
    refusal_of("wall: {side} at {furthest + outward * (gap - 50)}\nanchor: 80 N at {height}")
  expect outcome
    == if gap <= 50 and 400 <= height <= 420 {
      "accepted"
    } else {
      "there's nothing to fix the anchor to, as no fixed board is within 50 mm of the wall at {height} mm up"
    }
}

test "an anchor isn't fixed without a wall, or to a part, a fitting or a board that's too far off" {
  expect refusal_of("anchor: 80 N at 410")
    .starts_with("there's nothing to fix the anchor to, as there's no wall")
  other = each(
    tray("a"),
    "fitting plate: 1 kg at 150 200 385",
    "board leg: radiata pine 20 x 20 x 400 at 0 0 0",
  )
  expect refusal_of("{other}\nwall: back at 200\nanchor: 80 N at 385").contains("nothing to fix")
}

// The seat is from 400 to 420 mm up. Without a height, the push is at the top of the mast.
test "an anchor is refused just when it's below half the push's height, if it has a board" {
  (top, height) = (each(797..844), each(399..422))
  outcome = refusal("""
    anchor: 80 N at {height}
    wall: back at 200
    {stool.replace("50 N", each("50 N", "50 N at {top}"))}
    board mast: radiata pine 9 x 9 x {top} at 0 -50 0
    """)
  if height < 400 or height > 420 {
    expect outcome.contains("nothing to fix")
  } else if 2 * height < top {
    expect outcome.contains("too low") and outcome.contains(" {(top + 1) / 2} mm or higher")
  } else {
    expect outcome == "accepted"
  }
}

const chest: [u8] = embed "../examples/chest.txt"
const play_table: [u8] = embed "../examples/play-table.txt"

fn is_read_as(text: Str, piece: Piece) -> Bool {
  (read(text) catch _ { return false }) == piece
}

test "a word that's added anywhere outside a comment changes the piece, or is refused" {
  text = each(chest, play_table).utf8_lossy()
  piece = read(text)
  var ignored = Set<Text>()
  for at, byte in text.bytes {
    if byte is not ' ' | ':' | '\n' { continue }
    (before, after) = (text[..at], text[at..])
    line = before.cut_last('\n').1 else before
    if not line.has('#') and is_read_as("{before} extra{after}", piece) {
      ignored.add("{line} extra")
    }
  }

  expect ignored.keys() == []
}

test "whichever of Unicode's line breaks ends a line, the next is read or the piece is refused" {
  text = each(chest, play_table).utf8_lossy().replace("\n", "  # note\n")
  line_break = each("\r\n", "\r", "\u{b}", "\u{c}", "\u{85}", "\u{2028}", "\u{2029}")
  piece = read(text)
  for at, byte in text.bytes {
    if byte != '\n' { continue }
    changed = "{text[..at]}{line_break}{text[at + 1..]}"
    expect is_read_as(changed, piece) or refusal(changed).ends_with("a control character in it")
  }
}
