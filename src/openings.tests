import random
import ./geometry { Direction, Motion, Point, Swing }
import ./samples { drawer, kilograms_at, spot }

// It's hinged at the origin, and swings from the right toward the front.
const door = Swing { hinge: Point { x: 0, y: 0, z: 0 }, from: :right, toward: :front }
const folding_door = Swing { ..door, is_half_turn: true }

// The front edge, this far in front of the hinge.
fn front(distance: Int) -> Edge { Edge { from: spot(0, -distance), to: spot(1, -distance) } }

fn degrees(part: Part, edge: Edge) -> Text {
  match worst_position(part, edge) {
    :fully_open => "fully"
    :ajar => "ajar"
    :swung(angle, _) => angle.to_fixed(2)
  }
}

fn carried(part: Part, edge: Edge) -> List<Text> { counted(part, edge).map(weight => weight.name) }

// The moment of a kilogram that's a millimetre inside an edge that's a millimetre long.
const kilogram_millimetre = 2_000_000_000

test "a drawer is worst ajar just when it slides away from the edge" {
  direction = each(Direction.front, :back, :left, :right)
  tray = drawer("tray", direction, 300, kilograms_at(:board, 1, 0, 0))
  expect degrees(tray, front(0)) == if direction == :back { "ajar" } else { "fully" }
}

test "a leaf is worst where its weight points straight out over the edge" {
  leaf = Part("door", :swing(door), [kilograms_at(:board, 1, 300, -400)])
  expect degrees(leaf, front(0)) == "36.87"
  expect -500 * kilogram_millimetre - 2
    <= least_moment(leaf, front(0))
    <= -500 * kilogram_millimetre
}

test "a leaf that's worst at an end, or square to its start, gets no allowance" {
  board = kilograms_at(:board, 1, 300, 0)
  (quarter, half) =
    (Part("door", :swing(door), [board]), Part("door", :swing(folding_door), [board]))
  right = Edge { from: spot(0, 0), to: spot(0, 1) }
  for (leaf, edge, angle) in [
    (quarter, front(0), "fully"),
    (half, front(0), "90.00"),
    (half, right, "0.00"),
  ] {
    expect degrees(leaf, edge) == angle and least_moment(leaf, edge) == -300 * kilogram_millimetre
  }
}

test "a door carries a child at any angle, and a flap only when it's fully open" {
  (board, child) = (kilograms_at(:board, 1, 300, 0), kilograms_at(:load, 10, -300, 0))
  swung = Part("door", :swing(folding_door), [board], when_open: [child])
  expect degrees(swung, front(0)) == "90.00" and carried(swung, front(0)) == ["board", "load"]

  // This one starts upright, and lies out to the front half way.
  flip = Swing { ..folding_door, from: :up }
  upright = Weight { ..board, place: Swing { ..door, toward: :up }.after_quarter_turn(board.place) }

  for (y, angle, names) in [(-29, "90.00", 1), (-30, "fully", 2)] {
    flap = Part("flap", :swing(flip), [upright], when_open: [kilograms_at(:load, 10, 0, y)])
    expect degrees(flap, front(0)) == angle and carried(flap, front(0)).size == names
  }
}

test "a load counts if it overhangs at the worst angle, and not if it only reaches the edge" {
  leaf = Part("door", :swing(folding_door), [
    kilograms_at(:board, 1, 300, 0),
    kilograms_at(:load, 9, 200, 0),
  ])
  expect carried(leaf, front(199)) == ["board", "load"] and carried(leaf, front(200)) == ["board"]
}

// The loads are mirror images, and are too far apart to overhang together.
test "of two angles that tie, the wider is taken, however the edge slants" {
  (run, rise) = (each(5, 7, 100), each(-4, -3, -1, 0, 1, 2))
  loads = [kilograms_at(:load, 7, 400, 300), kilograms_at(:load, 7, 400, -300)]
  leaf = Part("door", :swing(folding_door), [kilograms_at(:board, 1, 0, 0)] + loads)
  distance = (450.0 * F64(run).hypot(F64(rise)) / F64(run)).to_int_clamped(0, 1000)
  edge = Edge { from: spot(0, -distance), to: spot(run, rise - distance) }
  wider = 90.0 - F64(rise).atan2(F64(run)).to_degrees() + 3.0.atan2(4.0).to_degrees()
  expect worst_position(leaf, edge) is :swung(found, _) and (found - wider).abs() < 0.001
}

// Returns a door's moment, if it reached so many times as far from its hinge.
fn sampled(weights: [Weight], edge: Edge, degrees: F64, reach: F64 = 1.0) -> F64 {
  (cosine, sine) = (degrees.to_radians().cos() * reach, degrees.to_radians().sin() * reach)
  var sum = 0.0
  for weight in weights {
    (x, y) = (F64(weight.place.low.x), F64(weight.place.low.y))
    inset = F64(edge.to.x - edge.from.x) * (y * cosine - x * sine - F64(edge.from.y))
      - F64(edge.to.y - edge.from.y) * (x * cosine + y * sine - F64(edge.from.x))
    sum += 2.0 * F64(weight.micrograms) * if weight.kind == :load { min(inset, 0.0) } else { inset }
  }

  sum
}

fn within(size: Int, edit rng: random.Rng) -> Int { rng.below(2 * size + 1) - size }

test "with many loads, no sampled angle is worse than the one that's found" {
  var rng = random.new(1), part_way = 0
  for _ in 0..500 {
    var weights: List<Weight> = [kilograms_at(:board, 1 + rng.below(5), 300, 10)]
    for _ in 0..rng.below(12) {
      weights.push(
        kilograms_at(:load, 1 + rng.below(20), within(500, edit rng), within(500, edit rng))
      )
    }

    from = spot(within(400, edit rng), within(400, edit rng))
    edge = Edge { from, to: spot(from.x + within(500, edit rng), from.y + within(500, edit rng)) }
    (motion, widest) = [(Motion.swing(door), 90), (Motion.swing(folding_door), 180)][rng.below(2)]
    leaf = Part("door", motion, weights)

    // The floats are good to far less than this, and the moments are some 10^15.
    (least, noise) = (F64(Int(least_moment(leaf, edge))), 1000.0)
    for fifth in 0..=5 * widest {
      expect sampled(weights, edge, F64(fifth) / 5.0) >= least - noise
    }

    position = worst_position(leaf, edge)
    worst = if position is :swung(angle, _) { angle } else { F64(widest) }
    expect min(sampled(weights, edge, worst), sampled(weights, edge, worst, 1.0001))
      <= least + noise
    if position is :swung(found, _) and found > 1.0 { part_way += 1 }
  }

  expect part_way >= 100
}
