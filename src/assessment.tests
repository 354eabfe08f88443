// Compares the assessment of random descriptions with a slow model.
import ./description
import ./model { Model, slack }
import ./sketches { Anchor, Sketch, random_sketch }

type Ending = passes | ballasted | no_room | badly_placed

fn compare(sketch: Sketch) -> Ending {
  (found, slow) = (assess(description.read(sketch.text)), Model(sketch))
  (push, reported) = (slow.least_push(), F64(found.balance.worst.push.units) / 10.0)
  expect reported - slack <= push < reported + 0.1 + slack
  expect if found.passes() { slow.may_pass(push) } else { slow.may_fail(push) }
  remedies = found.remedies else return :passes

  compare_feet(slow, remedies.feet)
  expect (remedies.anchor is none) == (sketch.wall is none)
  if remedies.anchor is some(advice) { compare_anchor(sketch, advice) }
  compare_ballast(slow, remedies.ballast else panic("a sketch has a space"))
}

fn compare_feet(slow: Model, found: Widened?) {
  room = model.room(slow.sketch)
  reach = found?.reach else {
    // Without a wall, feet can save any sketch.
    expect slow.sketch.wall is not none and slow.may_fail(slow.least_push(reach: room))
    return
  }

  expect slow.may_pass(slow.least_push(reach: reach))
  for side in 0..4 {
    var shorter = copy reach
    shorter[side] -= 1
    expect reach[side] == 0 or slow.may_fail(slow.least_push(reach: shorter))
    expect reach[side] <= room[side]
  }
}

fn compare_anchor(sketch: Sketch, advice: anchoring.Advice) {
  height = model.highest_fixing(sketch) else {
    expect advice is :no_board
    return
  }

  if 2 * height < sketch.height {
    expect advice is :too_low(least) and 2 * (least - 1) < sketch.height <= 2 * least
    return
  }

  newtons = if advice is :fix(fixing) { fixing.anchor.rating.units / 10 } else { 10_000 }
  slow = Model(Sketch { ..sketch, anchor: Anchor { newtons, height } })
  push = slow.least_push()
  match advice {
    :fix(fixing) => {
      weaker = Model(Sketch { ..sketch, anchor: Anchor { newtons: newtons - 10, height } })
      expect fixing.anchor.height == height and newtons % 10 == 0
      expect slow.may_pass(push) and slow.may_fail(weaker.least_push())
    }
    :no_board | :too_low(_) => panic("a board is near enough, and high enough")
    :still_tips(edge) => {
      named = model.pivots(slow.sketch).filter(pivot => pivot.side() == edge.side())
      expect slow.may_fail(push) and named.any(pivot => slow.push_over(pivot) < push + 0.1 + slack)
    }
  }
}

fn compare_ballast(slow: Model, advice: ballast.Advice) -> Ending {
  if advice is :add(filling) {
    kilograms = F64(filling.weighed.ballast.micrograms) / 1e9
    expect kilograms <= slow.sketch.space_kilograms + 1e-9
    expect slow.may_pass(slow.least_push(kilograms))
    expect slow.may_fail(slow.least_push(kilograms - 0.1))
    layer = F64(filling.weighed.ballast.place.volume() * slow.sketch.space_density) / 1e9
    push = slow.least_push(layer)
    :loose(loose) = filling.packing else panic("a sketch has no bags")
    expect if loose.layer is none { slow.may_fail(push) } else { slow.may_pass(push) }
    return :ballasted
  }

  expect slow.may_fail_with_up_to(slow.sketch.space_kilograms)
  if advice is :too_much(_) { :no_room } else { :badly_placed }
}

test "matches a slow model, on pieces that end in every way" {
  var endings = Map<Ending, Int>()
  has_wall = each(false, true)
  for seed in 0..600 {
    endings.increment(compare(random_sketch(u64(seed), has_wall)))
  }

  for ending in Ending.all { expect (endings.get(ending) else 0) >= 20 }
}

test "matches a slow model, on any piece" (seed: u64, has_wall: Bool) {
  _ = compare(random_sketch(seed, has_wall))
}
