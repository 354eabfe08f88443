// Does what a report's printed advice says, by rewriting the description, and checks the piece
// again.
import random
import ./model { Model, tie }
import ./pieces { chest }
import ./printed { figures, report_on }
import ./sketches { Sketch, random_sketch }

fn first_line(text: Str, keyword: Str) -> Str {
  text.lines().first_where(line => line.starts_with(keyword)) else panic("no {keyword}")
}

// Ballast that's built in as a board mustn't move a push that was left at the top of the boards.
fn with_push_fixed(text: Str, report: Str) -> Text {
  [newtons, height] = figures(report.lines()[1]) else panic("a verdict has two figures")
  text.replace(first_line(text, "push:"), "push: {newtons} N at {height}")
}

// Puts a line in place of the space, given the space's material and its six figures.
fn with_space_filled(text: Str, filling: fn(Str, [F64]) -> Text) -> Text {
  line = first_line(text, "ballast ")
  words = (line.cut(':').1 else "").words().list()
  text.replace(line, filling(words[..words.size - 9].join(" "), figures(line)))
}

// A fitting is placed to the millimetre, so each half goes on an opposite corner of the space.
fn with_ballast_weighed(text: Str, kilograms: F64) -> Text {
  with_space_filled(text, (_, space) => {
    [width, depth, _, x, y, z] = space else panic("a space has six figures")
    half = "fitting ballast: {(kilograms / 2.0).to_fixed(3)} kg"
    "{half} at {x} {y} {z}\n{half} at {x + width} {y + depth} {z}"
  })
}

fn with_ballast_layer(text: Str, layer_depth: F64) -> Text {
  with_space_filled(text, (material, space) => {
    [width, depth, height, x, y, z] = space else panic("a space has six figures")
    expect layer_depth <= height
    "board ballast: {material} {width} x {depth} x {layer_depth} at {x} {y} {z}"
  })
}

fn extension(advice: Str, side: Str) -> F64 {
  (before, some(_)) = advice.cut_text(" mm to the {side}") else return 0.0
  figures(before).last() else panic("an extension has a length")
}

fn with_feet_extended(text: Str, advice: Str) -> Text {
  (front, back) = (extension(advice, "front"), extension(advice, "back"))
  (left, right) = (extension(advice, "left"), extension(advice, "right"))
  lines = text.lines().map(line => {
    if not line.starts_with("foot:") { return "{line}" }
    [width, depth, x, y] = figures(line) else panic("a foot has four figures")
    "foot: {width + left + right} x {depth + front + back} at {x - left} {y - front}"
  })

  lines.join("\n")
}

// `promise` is the advice's last line, which says what it then takes to tip the piece.
fn expect_pass(report: Str, promise: Str) {
  expect report.lines()[1].starts_with("PASSES")
  worst = printed.rows(report).min_by(row => row.push else 0.0) else panic("an outline has rows")
  push = (worst.push else 0.0).to_fixed(1)
  expect promise.ends_with("It then takes {push} N to tip, to the {worst.side}.")
}

type Remedy = ballast_by_weight | ballast_by_depth | feet | anchor

fn follow_ballast(text: Str, advice: [Text]) -> List<Remedy> {
  [order, .., promise] = advice else return []
  expect_pass(report_on(with_ballast_weighed(text, figures(order)[0])), promise)
  [_, depth] = figures(order) else return [:ballast_by_weight]
  expect report_on(with_ballast_layer(text, depth)).lines()[1].starts_with("PASSES")
  [:ballast_by_weight, :ballast_by_depth]
}

fn follow_feet(text: Str, advice: [Text]) -> List<Remedy> {
  [order, outline, promise] = advice else return []
  rebuilt = report_on(with_feet_extended(text, order))
  expect_pass(rebuilt, promise)
  edges = printed.rows(rebuilt).filter(row => row.ends[..2] != row.ends[2..])
  expect edges.flat_map(row => row.ends[..2]) == figures(outline)
  [:feet]
}

fn with_anchor(text: Str, rating: F64, height: F64) -> Text {
  "{text.replace("anchor:", "#")}\nanchor: {rating} N at {height}"
}

// Any stronger anchor passes too. A weaker one fails, and a higher one is refused.
fn follow_anchor(text: Str, advice: [Text]) -> List<Remedy> {
  [order, promise] = advice else return []
  [height, rating] = figures(order) else panic("an anchor has two figures")
  expect_pass(report_on(with_anchor(text, rating, height)), promise)
  expect report_on(with_anchor(text, 10_000.0, height)).lines()[1].starts_with("PASSES")
  expect rating == 10.0
    or report_on(with_anchor(text, rating - 10.0, height)).lines()[1].starts_with("FAILS")
  expect printed.try_report_on(with_anchor(text, rating, height + 1.0)) is none
  [:anchor]
}

// Returns the remedies that were built.
fn follow_advice(described: Str) -> List<Remedy> {
  report = report_on(described)
  text = with_push_fixed(described, report)
  follow_ballast(text, printed.section(report, "To pass with ballast"))
    + follow_feet(text, printed.section(report, "To pass with wider feet"))
    + follow_anchor(text, printed.section(report, "To pass with an anchor"))
}

test "the chest passes once its advice is followed" {
  expect follow_advice(chest) == [:ballast_by_weight, :ballast_by_depth, :feet]
  expect follow_advice("{chest}wall: back at 500") == Remedy.all
}

// It needs 0.1 kg in the box. But a layer 1 mm deep is 4.7 kg, which tips it backward at 87.6 N.
test "no depth is given for ballast if filling to that depth would fail" {
  text = """
    push: 99 N at 1000
    material cork: 200 kg/m3
    material steel: 7850 kg/m3
    foot: 600 x 400 at 0 0
    board block: cork 600 x 400 x 1000 at 0 0 0
    fitting weight: 3 kg at 300 150 0
    ballast the box: steel 1000 x 600 x 50 at -200 400 0
    """
  expect follow_advice(text) == [:ballast_by_weight, :feet]
  expect printed.section(report_on(text), "To pass with ballast")[0]
    == "Fix 0.1 kg of steel in the box, spread evenly. Weigh it, as a little more would fail."
}

test "pieces pass once their advice is followed, for every remedy" {
  (seeds, has_wall) = (List.filled_by(800, seed => u64(seed)), each(false, true))
  built = seeds.flat_map(seed => follow_advice(random_sketch(seed, has_wall).text))
  for remedy in Remedy.all.filter(remedy => has_wall or remedy != :anchor) {
    expect built.count(each => each == remedy) >= 100
  }
}

test "any piece passes once its advice is followed" (seed: u64, has_wall: Bool) {
  _ = follow_advice(random_sketch(seed, has_wall).text)
}

test "an anchor is only suggested at half the push's height or higher" {
  var too_low = 0, suggested = 0
  for seed in 0..300 {
    sketch = random_sketch(u64(seed), has_wall: true)
    top = model.highest_fixing(sketch) else continue
    for height in [top, 2 * top - 1, 2 * top, 2 * top + 1, 2 * top + 2, 3 * top] {
      push = "push: {sketch.newtons} N at {height}"
      text = sketch.text.replace("anchor:", "#").replace(first_line(sketch.text, "push:"), push)
      advice = printed.section(report_on(text), "To pass with an anchor")
      first = advice.first() else continue
      if 2 * top < height {
        expect advice
          == ["An anchor would be too low. It has to be fixed at {(height + 1) / 2} mm or higher."]
        too_low += 1
      } else if not first.starts_with("No anchor will do") {
        expect first.starts_with("Fix it to the wall at {top} mm")
        suggested += 1
      }
    }
  }

  expect too_low >= 100 and suggested >= 100
}

type Bagging = no_ballast | bags | overfill | tip

// A builder can do as it says, and one bag fewer fails, by the command and by the slow model.
fn follow_bags(sketch: Sketch, text: Str, advice: [Text], tenths: Int) {
  [order, promise] = advice else panic("advice on bags has two lines")
  [count, kilograms] = figures(order) else panic("bags have a number and a weight, and no depth")
  (slow, fewer) = (Model(sketch), (count - 1.0) * F64(tenths) / 10.0)
  expect count >= 1.0 and count == count.round() and kilograms == count * F64(tenths) / 10.0
  expect kilograms <= sketch.space_kilograms + tie
  expect slow.may_pass(slow.least_push(kilograms)) and slow.may_fail_with_up_to(fewer, tenths)

  expect_pass(report_on(with_ballast_weighed(text, kilograms)), promise)
  with_one_fewer = if count == 1.0 { "{text}" } else { with_ballast_weighed(text, fewer) }
  expect report_on(with_one_fewer).lines()[1].starts_with("FAILS")
}

// Compares the report for bags of so many tenths of a kilogram with the one for loose ballast.
fn try_bags(sketch: Sketch, tenths: Int) -> Bagging {
  line = first_line(sketch.text, "ballast ")
  loose = report_on(sketch.text)
  bagged = report_on(sketch.text.replace(line, "{line} in {F64(tenths) / 10.0} kg bags"))
  was = printed.section(loose, "To pass with ballast")
  now = printed.section(bagged, "To pass with ballast")
  if was.size < 2 {
    expect bagged == loose
    return :no_ballast
  }

  expect bagged == loose.replace(was.join("\n  "), now.join("\n  "))
  if now[0].starts_with("Fix ") {
    follow_bags(sketch, with_push_fixed(sketch.text, loose), now, tenths)
    return :bags
  }

  // It's only left loose if every number of bags that fits would fail.
  slow = Model(sketch)
  expect now[1..] == was and slow.may_fail_with_up_to(sketch.space_kilograms, tenths)
  kilograms = ((figures(was[0])[0] * 10.0).round() / F64(tenths)).ceil() * F64(tenths) / 10.0
  if kilograms > sketch.space_kilograms {
    expect now[0] == "Whole bags won't fit, so use loose ballast."
    return :overfill
  }

  expect model.pivots(sketch).any(pivot => {
    now[0] == "With whole bags it would tip to the {pivot.side()}, so use loose ballast."
      and slow.may_fail(slow.push_over(pivot) + slow.ballast_adds(kilograms, pivot))
  })

  :tip
}

test "pieces pass with the bags that they're told to use, and fail with one fewer" {
  set_time_limit(120s)
  var rng = random.new(3), endings = Map<Bagging, Int>()
  has_wall = each(false, true)
  for seed in 0..1500 {
    sketch = random_sketch(u64(seed), has_wall)

    // The heaviest bag that fits is the likeliest to tip the piece another way.
    heaviest = (sketch.space_kilograms * 10.0).floor().to_int_clamped(1, 1000)
    for tenths in [1 + rng.below(30), 1 + rng.below(1000), heaviest] {
      ending = try_bags(sketch, tenths)
      endings.increment(ending)
      if ending == :no_ballast { break }
    }
  }

  for ending in Bagging.all { expect (endings.get(ending) else 0) >= 5 }
}

type Tenths = Int where 1 <= it <= 1000

test "any piece passes with its bags, and fails with one fewer" (
  seed: u64,
  has_wall: Bool,
  tenths: Tenths,
) {
  _ = try_bags(random_sketch(seed, has_wall), tenths)
}
