// Compares the printed report on random descriptions with the slow model.
import math { tau }
import random
import ./model { Model, Pivot, gravity, slack, tie }
import ./printed { Row, figures, report_on }
import ./sketches { Movement, Sketch, random_sketch }

// A door that's worst when it's barely ajar gains far less than a `tie` by opening.
const slightest_gain = 1e-11

fn is_rounded_down(shown: F64, exact: F64, within: F64 = slack) -> Bool {
  shown - within <= exact < shown + 0.1 + within
}

fn check_summary(slow: Model, report: Str) {
  sketch = slow.sketch
  [_, verdict, totals, ..] = report.lines() else panic("a report starts with three lines")
  expect figures(verdict) == [F64(sketch.newtons), F64(sketch.height)]
  if verdict.starts_with("PASSES") {
    expect slow.may_pass(slow.least_push())
  } else {
    expect verdict.starts_with("FAILS") and slow.may_fail(slow.least_push())
  }

  expect is_rounded_down(figures(totals)[0], model.arrange(sketch.masses, Map(), []).kilograms, tie)
  expect figures(totals)[1] == F64(model.combinations(sketch).size)
}

// The fourth line says what the report would, if the description had no anchor.
fn check_unanchored(sketch: Sketch, line: Str) {
  if sketch.anchor is none {
    expect line == ""
    return
  }

  left_off = report_on(sketch.text.replace("anchor:", "#"))
  ending = printed.section(left_off, "Worst arrangement")[2]
  expect line == match ending.words().list() {
    ["It", "falls", ..] => ending.replace("It", "Without its anchor, it")
    ["It", "tips", "to", "the", side, "with", "a", "push", "of", push, ..] =>
      "Without its anchor, it takes {push} N to tip, to the {side}."
    else => panic("a piece falls or tips")
  }
}

fn check_row(slow: Model, row: Row, pivot: Pivot) {
  to = if pivot.is_corner { pivot.from } else { pivot.to }
  expect row.side == pivot.side() and row.ends == [pivot.from.x, pivot.from.y, to.x, to.y]
  least = slow.push_over(pivot)
  expect if row.push is some(push) { is_rounded_down(push, least) } else { least <= tie }
  expect row.push is none or least > -tie

  // The parts are an allowed combination, and the worst, and each of them has to be open for that.
  parts = row.parts()
  expect slow.push_over(pivot, parts) <= least + tie
  for part in parts {
    expect slow.push_over(pivot, parts.filter(other => other != part)) > least + slightest_gain
  }

  // An angle that's within a hundredth of a degree of half way may be rounded either way.
  openings = model.worst_openings(slow.sketch, parts, pivot)
  for at, part in parts {
    expect [-0.01, 0.01].any(off => row.open[at] == label(slow.sketch, part, openings[part] + off))
  }
}

fn movement_of(sketch: Sketch, part: Text) -> Movement {
  sketch.masses.first_where(mass => mass.part == part)?.movement else panic("a part has a board")
}

fn label(sketch: Sketch, part: Text, opening: F64) -> Text {
  movement = movement_of(sketch, part)
  shown = if movement is :slide(_, _) { opening.round() } else { (opening / 15.0).round() * 15.0 }
  if shown == movement.widest() { return part }
  if shown == 0.0 { "{part} (ajar)" } else { "{part} ({shown} degrees)" }
}

fn overhanging(sketch: Sketch, row: Row, pivot: Pivot) -> List<Text> {
  model.overhanging(sketch, model.worst_openings(sketch, row.parts(), pivot), pivot)
}

type HowItGoes = falls | tips | slides | held

// The worst arrangement is one of the rows. If none falls, it's the first with the least push.
fn check_worst(slow: Model, rows: [Row], pivots: [Pivot], lines: [Text]) -> HowItGoes {
  open = printed.names(lines[0].trim_prefix("Open: "))
  loads = printed.names(lines[1].trim_prefix("Overhanging loads: "))
  if rows.any(row => row.push is none) {
    var is_a_row = false
    for at, row in rows {
      is_a_row = is_a_row
        or (lines[2..] == ["It falls to the {row.side} with no push at all."]
          and row.push is none
          and row.open == open
          and loads == overhanging(slow.sketch, row, pivots[at])
          and slow.push_over(pivots[at]) < slow.least_push() + 0.1 + slack)
    }

    expect is_a_row
    return :falls
  }

  at = rows.find_min_by(row => row.push else 0.0) else panic("an outline has rows")
  expect open == rows[at].open and loads == overhanging(slow.sketch, rows[at], pivots[at])
  expect lines[2].starts_with("It tips to the {rows[at].side} with a push of ")
  [push, on_a_scale] = figures(lines[2]) else panic("a push is given in two units")
  expect rows[at].push == push and is_rounded_down(on_a_scale, push / gravity, tie)
  expect lines.size == if slow.anchor_adds(pivots[at]) > tie { 3 } else { 4 }
  if lines.size == 3 { return :held }

  openings = model.worst_openings(slow.sketch, rows[at].parts(), pivots[at])
  check_sliding(
    slow.sketch,
    model.arrange(slow.sketch.masses, openings, loads).kilograms,
    push,
    lines[3],
  )
}

fn check_sliding(sketch: Sketch, kilograms: F64, tipping: F64, line: Str) -> HowItGoes {
  [sliding, friction] = figures(line) else panic("sliding has two figures")
  expect friction == sketch.friction
  expect is_rounded_down(sliding, kilograms * gravity * friction, 1e-6)
  expect line.starts_with(if sliding < tipping { "It slides first" } else { "It tips first" })
  if sliding < tipping { :slides } else { :tips }
}

// Returns whether the report says that the ballast won't fit.
fn check_at_least(slow: Model, report: Str) -> Bool {
  [line] = printed.section(report, "To pass with ballast") else return false
  if not line.starts_with("It won't fit. At least ") { return false }
  [needed, capacity] = figures(line) else panic("the refusal has two figures")
  expect is_rounded_down(capacity, slow.sketch.space_kilograms, tie)
  expect needed > slow.sketch.space_kilograms
  expect slow.may_fail(slow.least_push(needed - 0.1))
  expect slow.may_pass(slow.least_push(needed))
  true
}

// Returns how the piece goes over, and whether its ballast won't fit.
fn compare(sketch: Sketch) -> (HowItGoes, Bool) {
  report = report_on(sketch.text)
  (slow, rows, pivots) = (Model(sketch), printed.rows(report), model.table_pivots(sketch))
  check_summary(slow, report)
  check_unanchored(sketch, report.lines()[3])
  expect rows.size == pivots.size
  for at, row in rows { check_row(slow, row, pivots[at]) }
  how = check_worst(slow, rows, pivots, printed.section(report, "Worst arrangement"))
  (how, check_at_least(slow, report))
}

test "the report matches a slow model, on pieces that go over in every way" {
  var seen = Map<HowItGoes, Int>(), without_room = 0
  has_wall = each(false, true)
  for seed in 0..600 {
    (how, has_no_room) = compare(random_sketch(u64(seed), has_wall))
    seen.increment(how)
    if has_no_room { without_room += 1 }
  }

  for how in HowItGoes.all.filter(how => has_wall or how != :held) {
    expect (seen.get(how) else 0) >= 20
  }

  expect without_room >= 20
}

test "the report matches a slow model, on any piece" (seed: u64, has_wall: Bool) {
  _ = compare(random_sketch(seed, has_wall))
}

test "the sketches have drawers that are worst when they're ajar" {
  var ajar = 0
  has_wall = each(false, true)
  for seed in 0..600 {
    sketch = random_sketch(u64(seed), has_wall)
    rows = printed.rows(report_on(sketch.text))
    drawers = sketch.parts.filter(part => movement_of(sketch, part) is :slide(_, _))
    if drawers.any(part => rows.any(row => row.open.has("{part} (ajar)"))) { ajar += 1 }
  }

  expect ajar >= 20
}

// This doesn't rely on the model's idea of the worst opening.
test "however far its parts are open, a piece doesn't tip with less than the push in the table" {
  var rng = random.new(1)
  for seed in 0..600 {
    sketch = random_sketch(u64(seed))
    rows = printed.rows(report_on(sketch.text))
    (slow, pivots) = (Model(sketch), model.table_pivots(sketch))
    for _ in 0..50 {
      open = slow.combinations[rng.below(slow.combinations.size)]
      openings = Map.of(open, part => (part, rng.float() * movement_of(sketch, part).widest()))
      for at, pivot in pivots {
        left = model.arrange(sketch.masses, openings, model.overhanging(sketch, openings, pivot))
        if rows[at].push is some(push) { expect slow.push_to_lift(left, pivot) >= push - tie }
      }
    }
  }
}

// This doesn't rely on the model's idea of which edges and corners matter.
test "anchored or not, a piece doesn't tip in any direction with less than the worst push" {
  var rng = random.new(2)
  for seed in 0..600 {
    sketch = random_sketch(u64(seed), has_wall: true)
    rows = printed.rows(report_on(sketch.text))
    if rows.any(row => row.push is none) { continue }
    worst = rows.filter_map(row => row.push).min_by(push => push) else panic("an outline has rows")
    slow = Model(sketch)
    for quarters in [0.0, 1.0, 2.0, 3.0] + List.filled_by(12, _ => 4.0 * rng.float()) {
      expect slow.push_over(model.pivot_toward(sketch, quarters * tau / 4.0)) >= worst - tie
    }
  }
}
