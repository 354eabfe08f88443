// These go through `description.read`, and come in the order of the checks.
import random
import ./sketches { Way, random_sketch }
import ./stool { flap, refusal, refusal_of, stool, tray }

// A board's corner and size, a few millimetres each way, so that two of them often meet.
data Small { x: Int, y: Int, z: Int, width: Int, depth: Int, height: Int }

fn Small.line(self, name: Str, keyword: Str = "board") -> Text {
  size = "{@width + 1} x {@depth + 1} x {@height + 1}"
  "{keyword} {name}: radiata pine {size} at {@x} {@y} {@z}\n"
}

// Lists the cubic millimetres that it fills.
fn Small.cubes(self) -> List<(Int, Int, Int)> {
  var cubes = List<(Int, Int, Int)>()
  for x in 0..=@width {
    for y in 0..=@depth {
      for z in 0..=@height { cubes.push((@x + x, @y + y, @z + z)) }
    }
  }

  cubes
}

type Square = (Int, Int)

// Lists the square millimetres that it covers, seen from above.
fn Small.squares(self) -> List<Square> {
  @cubes().filter(cube => cube.2 == @z).map(cube => (cube.0, cube.1))
}

fn Small.top(self) -> Int { @z + @height + 1 }

fn random_small(edit rng: random.Rng, spread: Int = 3) -> Small {
  [x, y, z] = [rng.below(spread), rng.below(spread), rng.below(spread)]
  Small { x, y, z, width: rng.below(4), depth: rng.below(4), height: rng.below(4) }
}

test "a board is refused just when most of it is in one other that it moves or stays with" {
  var rng = random.new(1), refused = 0, exactly_half = 0
  for _ in 0..1000 {
    (a, b) = (random_small(edit rng), random_small(edit rng))
    shared = a.cubes().count(cube => b.cubes().has(cube))
    expected = if 2 * shared > b.cubes().size {
      `8: the board "b" is mostly inside the board "a"`
    } else if 2 * shared > a.cubes().size {
      `8: the board "a" is mostly inside the board "b"`
    } else {
      "accepted"
    }

    (first, second) = (a.line("a"), b.line("b"))
    apart = "board apart: radiata pine 1 x 1 x 1 at 50 0 1000\n"
    (drawer, other) = ("drawer d: slides 900 to front\n", "drawer e: slides 900 to front\n")
    expect refusal_of("\n{first}{apart}{second}") == expected
    expect refusal_of("{drawer}{first}{apart}{second}end") == expected
    expect refusal_of("{first}{drawer}{second}end") == "accepted"
    expect refusal_of("{drawer}{first}end\n{second}") == "accepted"
    expect refusal_of("{drawer}{first}end\n{other}{second}end") == "accepted"

    if expected != "accepted" { refused += 1 }
    if 2 * shared == min(a.cubes().size, b.cubes().size) { exactly_half += 1 }
  }

  expect refused >= 50 and exactly_half >= 20
}

test "a board may be half in each of two others, and a fitting or a load may be inside one" {
  twin = "board twin: radiata pine 300 x 200 x 20 at 0 0 420"
  expect refusal_of("{twin}\nboard dowel: radiata pine 8 x 8 x 20 at 9 9 410") == "accepted"
  expect refusal_of("{each("fitting", "load")} lump: 1 kg at 9 9 430\n{twin}") == "accepted"
}

// A leaf that points one way from its hinge, and lies `offset` toward `side` of it.
fn leaf(points: Direction, side: Direction, offset: Int, swings: Str) -> Text {
  axis = Direction.all.first_where(way => way.alignment(points) == 0 and way.alignment(side) == 0)
    else panic("there are three axes")
  near = Point { x: 0, y: 0, z: 1100 }.shifted(side, offset)
  Block { low, high } =
    Block.between(near, near.shifted(points, 250).shifted(side, 20).shifted(axis, 600))
  size = "{high.x - low.x} x {high.y - low.y} x {high.z - low.z}"
  """
    leaf flap: hinge at 0 0 1100 swings {swings}
    board flap: radiata pine {size} at {low.x} {low.y} {low.z}
    end
    """
}

test "of all the quarter turns about its hinge, a leaf takes just those that start its way" {
  (points, side, offset) = (each(Direction.all), each(Direction.all), each(-10, 0, 50))
  if points.alignment(side) != 0 { return }
  ways = Direction.all.filter(way => way.alignment(points) != 0 or way.alignment(side) != 0)
  for from in ways {
    for toward in ways.filter(way => way.alignment(from) == 0) {
      outcome = refusal_of(leaf(points, side, offset, "{from.name} to {toward.name}"))
      wrong_way = "7: \"flap\" doesn't point {from.name} from its hinge when it's shut"
      expect outcome == if from == points { "accepted" } else { wrong_way }
    }
  }
}

test "a leaf takes any half turn that starts its way" {
  (from, toward) = (each(Direction.all), each(Direction.all))
  if from.alignment(toward) != 0 { return }
  last =
    Direction.all.first_where(way => way.alignment(from) == -1) else panic("it has an opposite")
  expect refusal_of(leaf(from, toward, 0, "{from.name} to {toward.name} to {last.name}"))
    == "accepted"
}

type Cube = (Int, Int, Int)

fn meet(a: [Cube], b: [Cube]) -> Bool { a.any(cube => b.has(cube)) }

// Turns each cube's centre a quarter turn about the hinge at 4 4 4, by a cross product.
fn turned(cubes: [Cube], from: Direction, to: Direction) -> List<Cube> {
  (a, b, c) =
    (from.y * to.z - from.z * to.y, from.z * to.x - from.x * to.z, from.x * to.y - from.y * to.x)
  cubes.map(cube => {
    (x, y, z) = (2 * cube.0 - 7, 2 * cube.1 - 7, 2 * cube.2 - 7)
    arm = (a * a * x + b * z - c * y, b * b * y + c * x - a * z, c * c * z + a * y - b * x)
    ((arm.0 + 7) / 2, (arm.1 + 7) / 2, (arm.2 + 7) / 2)
  })
}

// `stops` has the cubes that it fills when it's fully open, and half way through a half turn.
data Mover { line: Text, stops: List<Cube> }

fn random_mover(shut: [Cube], edit rng: random.Rng) -> Mover {
  from = Direction.all[rng.below(6)]
  toward = Direction.all.filter(way => way.alignment(from) == 0)[rng.below(4)]
  last = Direction.all.filter(way => way.alignment(from) == -1)[0]
  start = "leaf it: hinge at 4 4 4 swings {from.name} to {toward.name}"
  half_way = turned(shut, from, toward)
  kind = rng.below(4)
  if kind == 0 and from.is_level() {
    stops = shut.map(((x, y, z)) => (x + 3 * from.x, y + 3 * from.y, z))
    Mover { line: "drawer it: slides 3 to {from.name}", stops }
  } else if kind <= 1 {
    Mover { line: start, stops: half_way }
  } else {
    Mover { line: "{start} to {last.name}", stops: half_way + turned(half_way, from, toward) }
  }
}

test "a part is refused just when it opens through the floor, the space or a board it's clear of" {
  var rng = random.new(2), outcomes = Map<Text, Int>()
  for _ in 0..6000 {
    [a, b, other] = [
      random_small(edit rng, 7),
      random_small(edit rng, 7),
      random_small(edit rng, 7),
    ]
    shut = a.cubes() + b.cubes()
    mover = random_mover(shut, edit rng)
    part = "{mover.line}\n{a.line("a")}{b.line("a")}end\n"
    alone = refusal_of(part)
    if alone.contains("doesn't point") or alone.contains("mostly inside") { continue }

    if mover.stops.any(cube => cube.2 < 0) {
      expect alone == `8: "it" would open through the floor`
      outcomes.increment("floor")
      continue
    }

    (is_met_shut, is_met_open) = (meet(shut, other.cubes()), meet(mover.stops, other.cubes()))
    through = `"it" would open through the board "post"`
    expected = if is_met_open and not is_met_shut { through } else { "accepted" }
    expect refusal_of(part + other.line("post")) == expected
    expect refusal_of(other.line("post") + part) == expected
    expect refusal_of("{part}drawer next: slides 900 to left\n{other.line("post")}end")
      == "accepted"
    expect (refusal_of(part + other.line("box", "ballast"))
        == `the board "a" is in the space for ballast`)
      == (is_met_shut or is_met_open)
    outcomes.increment("{is_met_shut} {is_met_open}")
  }

  expect outcomes.size == 5 and outcomes.all((_, count) => count >= 20)
}

test "a when open load is refused just when it's on its own part's shut boards, seen from above" {
  var rng = random.new(4), outcomes = Map<Text, Int>()
  for _ in 0..6000 {
    (a, b) = (random_small(edit rng, 7), random_small(edit rng, 7))
    start = random_mover([], edit rng).line
    boards = a.line("a") + b.line("b")
    if refusal_of("{start}\n{boards}end") != "accepted" { continue }

    // It's where four squares meet, so it's on a board's edge if just some of them are the board's.
    (x, y) = (rng.below(11), rng.below(11))
    touched = [(x - 1, y - 1), (x - 1, y), (x, y - 1), (x, y)].count(
      square => a.squares().has(square) or b.squares().has(square)
    )
    place = "1 kg at {x} {y} {rng.below(12)}"
    (cat, dog) = ("load cat: {place} when open\n", "load dog: 1 kg at 50 50 0 when open\n")
    expected = if touched == 0 {
      "accepted"
    } else {
      `10: the load "cat" is on "it" when that's shut; give its place with the part fully open`
    }

    expect refusal_of("{start}\n{boards}{dog}{cat}end") == expected
    expect refusal_of("{start}\n{cat}{dog}{boards}end") == expected

    // It may be over the seat, a fitting or another part, and other loads may be anywhere.
    expect refusal_of("{start}\n{boards}load cat: {place}\nend") == "accepted"
    other = tray("other").replace("end", "fitting knob: {place}\n{cat}end")
    expect refusal_of("{start}\n{boards}end\n{other}") == "accepted"
    outcomes.increment("{start.cut(' ').0} {touched == 0} {touched == 4}")
  }

  expect outcomes.size == 6 and outcomes.all((_, count) => count >= 20)
}

test "there's one space for ballast, which no board is in, open or shut" {
  space = "ballast base: radiata pine 300 x 100 x 400 at 0"
  expect refusal_of("{space} 0 0") == "accepted"
  expect refusal_of("{space} 0 1") == `the board "seat" is in the space for ballast`
  expect refusal_of("{space} -100 0\n{tray("a")}") == `the board "base" is in the space for ballast`
  expect refusal_of("{space} 0 0\n{space} 100 0") == "6: there's already a space for ballast"
}

// Its floor is 200 mm square, from 600 to 610 mm up. Its front runs from 500 to 700 mm up.
fn bin(start: Str) -> Text {
  """
    {start}
    board floor: radiata pine 200 x 200 x 10 at 0 0 600
    board front: radiata pine 200 x 10 x 200 at 0 -10 500
    end
    """
}

fn space_at(x: Int, z: Int) -> Text { "ballast box: radiata pine 100 x 100 x 50 at {x} 50 {z}" }

test "a space that any part would carry is refused, and one that stays put is accepted" {
  part = bin(
    each(
      "drawer bin: slides 900 to {each("front", "back", "left", "right")}",
      "leaf bin: hinge at 0 200 610 swings front to up",
    )
  )
  moves = `the space for ballast is in or on "bin", which moves`

  // These rest on its floor, or hang inside it, by as little as a millimetre.
  for x in [-99, 50, 199] {
    for z in [610, 611, 700] {
      expect refusal_of("{part}\n{space_at(x, z)}") == moves
      expect refusal_of("{space_at(x, z)}\n{tray("a")}{part}") == moves
    }
  }

  // These are under it, over it, and to each side.
  for (x, z) in [(50, 550), (50, 701), (-100, 610), (200, 610)] {
    expect refusal_of("{part}\n{space_at(x, z)}") == "accepted"
  }

  // A fixed shelf carries a space if it comes between, but not if it's level with the part.
  shelf = "{part}\nboard shelf: radiata pine 100 x 100 x 10 at"
  expect refusal_of("{shelf} 50 50 620\n{space_at(50, 630)}") == "accepted"
  expect refusal_of("{shelf} 200 50 600\n{space_at(150, 610)}") == moves
}

// How a space lies to one of a part's boards or fittings.
type Lie = apart | shelved | lapped | over | around

fn lie_over_board(space: Small, board: Small, shelves: [Small]) -> Lie {
  shared = board.squares().filter(square => space.squares().has(square))
  if shared.is_empty() or board.top() > space.z { return :apart }
  between = shelves.filter(shelf => board.top() < shelf.top() <= space.z)
  covered = between.map(shelf => shared.count(square => shelf.squares().has(square)))
  if covered.has(shared.size) { return :shelved }
  if covered.any(count => count > 0) { :lapped } else { :over }
}

// A fitting is where four squares meet.
fn lie_over_fitting(space: Small, at: Point, shelves: [Small]) -> Lie {
  squares = [(at.x - 1, at.y - 1), (at.x - 1, at.y), (at.x, at.y - 1), (at.x, at.y)]
  if not squares.all(square => space.squares().has(square)) or at.z >= space.top() { return :apart }
  if at.z > space.z { return :around }
  between = shelves.filter(shelf => at.z < shelf.top() <= space.z)
  is_shelved = between.any(shelf => squares.any(square => shelf.squares().has(square)))
  if is_shelved { :shelved } else { :over }
}

test "a space is refused just when it's in or on a part, and no one fixed board covers all of that" {
  var rng = random.new(3), outcomes = Map<Text, Int>()
  for _ in 0..6000 {
    space = Small { ..random_small(edit rng), z: 4 }
    boards = List.filled_by(1 + rng.below(2), _ => random_small(edit rng, 4))
    shelves = List.filled_by(rng.below(4), _ => {
      Small { ..random_small(edit rng), z: rng.below(4) + 8 * (rng.below(6) / 5), height: 0 }
    })

    at = Point { x: 1 + rng.below(4), y: 1 + rng.below(4), z: rng.below(9) }
    part = "drawer it: slides 900 to front\n{boards.map(board => board.line("a")).join("")}"
      + "fitting knob: 1 kg at {at.x} {at.y} {at.z}\nload toy: 1 kg at 2 2 {rng.below(9)}\nend\n"
    fixed = shelves.map(shelf => shelf.line("shelf")).join("") + "fitting plate: 1 kg at 2 2 4\n"
    outcome = refusal_of(part + fixed + space.line("box", "ballast"))
    if outcome.contains("mostly inside") or outcome.contains("the board \"a\" is in") { continue }

    of_fitting = lie_over_fitting(space, at, shelves)
    of_boards = boards.map(board => lie_over_board(space, board, shelves))
    reaches = at.z >= space.z or boards.any(board => board.top() >= space.z)
    moves = reaches and (of_boards + [of_fitting]).any(lie => lie is :lapped | :over | :around)
    expect outcome
      == if moves { `the space for ballast is in or on "it", which moves` } else { "accepted" }
    outcomes.increment("board {of_boards[0]} {reaches}")
    outcomes.increment("fitting {of_fitting} {reaches}")
  }

  expect outcomes.size == 15 and outcomes.all((_, count) => count >= 10)
}

test "anything but a load may touch the wall, and no more" {
  (side, touching, inward) =
    each(("left", -100, 1), ("right", 500, -1), ("front", -200, 1), ("back", 600, -1))
  slab = "radiata pine 600 x 800 x 10 at -100 -200 0"
  (low, high) = ("nail: 1 kg at -100 -200 0", "nail: 1 kg at 500 600 0")
  (lines, start) = each(
    ("foot: 600 x 800 at -100 -200", "a foot is"),
    ("board slab: {slab}", `the board "slab" is`),
    ("fitting {low}\nfitting {high}", `the fitting "nail" is`),
    ("ballast base: {slab}", "the space for ballast is"),
  )
  expect refusal_of("{lines}\nwall: {side} at {touching}") == "accepted"
  expect refusal_of("wall: {side} at {touching + inward}\n{lines}") == "{start} past the wall"
  expect refusal_of("load {low}\nload {high}\nwall: {side} at {touching + inward}") == "accepted"
}

test "a part is checked against the wall shut, fully open, and half way through a half turn" {
  knob = tray("a").replace("end", "fitting knob: 0.1 kg at 150 -30 390\nend")
  expect refusal_of("{knob}wall: front at -180") == "accepted"
  expect refusal_of("{knob}wall: front at -179") == `"a" would open past the wall`
  expect refusal_of("{knob}wall: front at -29") == `the fitting "knob" of "a" is past the wall`
  expect refusal_of("{knob.replace("fitting", "load")}wall: front at -150") == "accepted"

  door = leaf(:right, :back, 0, "right to front to left")
  expect refusal_of("{door}\nwall: front at -250") == "accepted"
  expect refusal_of("{door}\nwall: front at -249") == `"flap" would open past the wall`
}

test "any piece is refused just when the wall is nearer than it reaches" (seed: u64) {
  sketch = random_sketch(seed)
  for side in Way.all.filter(way => way.z == 0) {
    var wall = sketch.nearest_wall(side)
    expect refusal(sketch.text + wall.line()) == "accepted"
    wall.distance -= 1.0
    expect refusal(sketch.text + wall.line()).ends_with(" past the wall")
  }
}

// The seat is from 400 to 420 mm up.
test "an anchor needs a fixed board at its height, within 50 mm of the wall" {
  (side, furthest, outward) =
    each(("left", -50, -1), ("right", 350, 1), ("front", -50, -1), ("back", 250, 1))
  (gap, height) = (each(0, 50, 51), each(399, 400, 420, 421))
  outcome =
    refusal_of("wall: {side} at {furthest + outward * (gap - 50)}\nanchor: 80 N at {height}")
  expect outcome
    == if gap <= 50 and 400 <= height <= 420 {
      "accepted"
    } else {
      "there's nothing to fix the anchor to, as no fixed board is within 50 mm of the wall at {height} mm up"
    }
}

test "an anchor isn't fixed without a wall, or to a part, a fitting or a board that's too far off" {
  expect refusal_of("anchor: 80 N at 410")
    .starts_with("there's nothing to fix the anchor to, as there's no wall")
  other = each(
    tray("a"),
    "fitting plate: 1 kg at 150 200 385",
    "board leg: radiata pine 20 x 20 x 400 at 0 0 0",
  )
  expect refusal_of("{other}\nwall: back at 200\nanchor: 80 N at 385").contains("nothing to fix")
}

// The seat is from 400 to 420 mm up. Without a height, the push is at the top of the mast.
test "an anchor is refused just when it's below half the push's height, if it has a board" {
  (top, height) = (each(797..844), each(399..422))
  outcome = refusal("""
    anchor: 80 N at {height}
    wall: back at 200
    {stool.replace("50 N", each("50 N", "50 N at {top}"))}
    board mast: radiata pine 9 x 9 x {top} at 0 -50 0
    """)
  if height < 400 or height > 420 {
    expect outcome.contains("nothing to fix")
  } else if 2 * height < top {
    expect outcome.contains("too low") and outcome.contains(" {(top + 1) / 2} mm or higher")
  } else {
    expect outcome == "accepted"
  }
}

test "of several faults in the whole, the first that's checked is reported" {
  var text = """
    material radiata pine: 500 kg/m3
    board seat: radiata pine 300 x 200 x 20 at 0 0 400
    board post: radiata pine 20 x 20 x 400 at 50 -100 0
    {tray("a")}ballast box: radiata pine 10 x 10 x 10 at 0 0 400
    wall: back at 199
    anchor: 80 N at 100
    # foot: 300 x 200 at 0 0
    # push: 50 N at 900
    """
  for (fault, wrong, right) in [
    ("is in the space for ballast", "ballast box", "#"),
    ("would open through the board", "board post", "#"),
    ("past the wall", "back at 199", "back at 200"),
    ("there's no foot", "# foot", "foot"),
    ("there's no push", "# push", "push"),
    ("nothing to fix", "N at 100", "N at 410"),
    ("too low", "N at 900", "N at 820"),
  ] {
    expect refusal(text).contains(fault)
    text = text.replace(wrong, right)
  }

  expect refusal(text) == "accepted"
}
