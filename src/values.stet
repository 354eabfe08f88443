// Reads the numbers and places in a description. Their ranges are far beyond any furniture. They
// catch slips of unit, and keep the exact arithmetic from overflowing.
import ./geometry { Block, Direction, Motion, Point, Swing }
import ./piece { Bag, Friction, Kilograms, Newtons, micrograms_per_gram }
import ./wall { Wall }

pub const max_length = 10_000
pub const max_kilograms = 10_000
const max_bag_kilograms = 100
const max_density = 25_000
pub const max_newtons = 10_000

// A fitting or a load is weighed to the gram.
type PreciseKilograms = Decimal(3)

// What's wrong with a description, in words for its author.
pub data Mistake { message: Text }

fn whole_number(word: Str, what: Str, low: Int, high: Int, unit: Str) -> Int {
  if word.to_int() is some(number) and low <= number <= high { return number }
  fail Mistake {
    message: "{what} must be a whole number from {low} to {high} {unit}, not \"{word}\"",
  }
}

pub fn length(word: Str, what: Str, least: Int) -> Int {
  whole_number(word, what, least, max_length, "mm")
}

pub fn density(word: Str) -> Int { whole_number(word, "a density", 1, max_density, "kg/m3") }

pub fn micrograms(word: Str) -> Int {
  if PreciseKilograms.read(word) is some(mass) and 0 < mass <= max_kilograms {
    return mass.units * micrograms_per_gram
  }

  fail Mistake {
    message: "a mass must be 0.001 to {max_kilograms} kg, to three places at most, not \"{word}\"",
  }
}

// Reads "in MASS kg bags".
pub fn bag(words: [Str]) -> Bag {
  ["in", word, "kg", "bags"] = words
    else fail Mistake { message: "expected the line to end with: in MASS kg bags" }
  if Kilograms.read(word) is some(mass) and 0 < mass <= max_bag_kilograms { return mass }
  fail Mistake {
    message: "a bag must be 0.1 to {max_bag_kilograms} kg, to one place at most, not \"{word}\"",
  }
}

pub fn force(word: Str, what: Str) -> Newtons {
  if Newtons.read(word) is some(newtons) and 0 < newtons <= max_newtons { return newtons }
  fail Mistake {
    message: "{what} must be 0.1 to {max_newtons} N, to one place at most, not \"{word}\"",
  }
}

pub fn friction(word: Str) -> Friction {
  if Friction.read(word) is some(coefficient) and 0 < coefficient <= 2 { return coefficient }
  fail Mistake { message: "friction must be 0.01 to 2, to two places at most, not \"{word}\"" }
}

pub fn point(x: Str, y: Str, z: Str) -> Point {
  Point { x: length(x, "X", -max_length), y: length(y, "Y", -max_length), z: length(z, "Z", 0) }
}

// Reads "WIDTH x DEPTH x HEIGHT at X Y Z". Returns none if the words have another shape.
pub fn block(words: [Str]) -> Block? {
  [width, "x", depth, "x", height, "at", x, y, z] = words else return none
  low = point(x, y, z)
  high = low
    .shifted(:right, length(width, "a width", 1))
    .shifted(:back, length(depth, "a depth", 1))
    .shifted(:up, length(height, "a height", 1))
  Block { low, high }
}

// Reads "WIDTH x DEPTH at X Y". A castor or a glide touches at a point, so a size may be 0.
pub fn floor_patch(words: [Str]) -> Block? {
  [width, "x", depth, "at", x, y] = words else return none
  low = point(x, y, "0")
  high =
    low.shifted(:right, length(width, "a width", 0)).shifted(:back, length(depth, "a depth", 0))
  Block { low, high }
}

fn direction(word: Str) -> Direction {
  Direction.from_name(word) else fail Mistake {
    message: "a direction must be left, right, front, back, up or down, not \"{word}\"",
  }
}

// Reads "SIDE at POSITION".
pub fn wall(words: [Str]) -> Wall? {
  [name, "at", position] = words else return none
  if Direction.from_name(name) is some(side) and side.is_level() {
    return Wall { side, at: length(position, if side.x == 0 { "Y" } else { "X" }, -max_length) }
  }

  fail Mistake { message: "a wall's side must be left, right, front or back, not \"{name}\"" }
}

// Reads "slides DISTANCE to DIRECTION".
pub fn slide(words: [Str]) -> Motion? {
  ["slides", distance, "to", toward] = words else return none
  if not direction(toward).is_level() {
    fail Mistake { message: "a drawer must slide to left, right, front or back" }
  }

  :slide(direction(toward), length(distance, "a drawer's travel", 1))
}

// Reads "hinge at X Y Z swings DIRECTION to DIRECTION", with a third direction for a half turn.
pub fn swing(words: [Str]) -> Motion? {
  ["hinge", "at", x, y, z, "swings", from, "to", toward, ..] = words else return none
  turn = Swing { hinge: point(x, y, z), from: direction(from), toward: direction(toward) }
  if turn.from.alignment(turn.toward) != 0 {
    fail Mistake {
      message: "each step of a swing must be a quarter turn, as in right to up to left",
    }
  }

  match words[9..] {
    [] => :swing(turn)
    ["to", last] => half_turn(turn, direction(last))
    else => none
  }
}

fn half_turn(turn: Swing, last: Direction) -> Motion {
  if turn.from.alignment(last) != -1 {
    fail Mistake { message: "a half turn must end opposite to where it starts" }
  }

  :swing(Swing { ..turn, is_half_turn: true })
}
