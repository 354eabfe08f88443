// Puts an assessment into words.
import unicode
import ./anchoring { Fixing }
import ./assessment { Assessment }
import ./balance { Tipping }
import ./ballast { Filling, Loose, Snag }
import ./footprint { Edge }
import ./geometry { Point }
import ./moments
import ./openings
import ./piece { Newtons, Part, Piece, Space, micrograms_per_gram }
import ./sliding
import ./wall { max_gap }
import ./wider_feet { Widened }

pub fn write(piece: Piece, found: Assessment) -> Text {
  var sections: List<Text> = [
    summary(piece, found),
    outline(piece, found),
    worst(piece, found.balance.worst),
  ]
  if found.remedies is some(remedies) {
    sections.push(section("To pass with ballast", ballast_advice(piece, remedies.ballast)))
    sections.push(section("To pass with wider feet", feet_advice(piece, remedies.feet)))
    if remedies.anchor is some(advice) {
      sections.push(section("To pass with an anchor", anchor_advice(advice)))
    }
  }

  sections.join("\n")
}

fn summary(piece: Piece, found: Assessment) -> Text {
  verdict = if found.passes() { "PASSES: it resists" } else { "FAILS: it doesn't resist" }
  force = piece.push.force.text().without_trailing_zeros()
  checked = found.combinations.size.with_noun("combination", "combinations")
  opening = """
    {piece.name}
    {verdict} a push of {force} N at {piece.push.height} mm above the floor.
    It weighs {kilograms(piece.empty_micrograms())} empty. Checked {checked} of open and shut parts.

    """
  unanchored = found.unanchored else return opening
  "{opening}Without its anchor, {without_anchor(unanchored)}.\n"
}

fn without_anchor(worst: Tipping) -> Text {
  side = worst.edge.side()
  if worst.needs_no_push() { return "it falls to the {side} with no push at all" }
  "it takes {worst.push} N to tip, to the {side}"
}

fn outline(piece: Piece, found: Assessment) -> Text {
  var rows: List<List<Text>> = [["Edge", "From", "To", "Tips with", "Open"]]
  for tipping in found.balance.rows {
    edge = tipping.edge
    rows.push([
      edge.side(),
      corner(edge.from),
      corner(if edge.is_corner { edge.from } else { edge.to }),
      if tipping.needs_no_push() { "no push" } else { "{tipping.push} N" },
      open_parts(piece, tipping),
    ])
  }

  section(
    "Footprint outline",
    unicode.format_table(rows, [:left, :left, :left, :right]).lines().map(line => "{line}"),
  )
}

fn worst(piece: Piece, tipping: Tipping) -> Text {
  loads = sliding.weights_in(piece, tipping).filter(weight => weight.kind == :load)
  arrangement: List<Text> = [
    "Open: {open_parts(piece, tipping)}",
    "Overhanging loads: {listed(loads.map(load => load.name))}",
  ]
  section("Worst arrangement", arrangement + how_it_goes(piece, tipping))
}

fn how_it_goes(piece: Piece, tipping: Tipping) -> List<Text> {
  side = tipping.edge.side()
  if tipping.needs_no_push() { return ["It falls to the {side} with no push at all."] }

  tips = "It tips to the {side} with a push of {felt(tipping.push)}."
  if moments.hold(piece.anchor, tipping.edge) > 0 { return [tips] }

  slides = "Sliding takes {sliding.push(piece, tipping)} N, with friction of {piece.friction}."
  if sliding.comes_first(piece, tipping) {
    [tips, "It slides first, unless a foot catches. {slides}"]
  } else {
    [tips, "It tips first. {slides}"]
  }
}

fn ballast_advice(piece: Piece, found: ballast.Advice?) -> List<Text> {
  advice = found else return ["No space is described. Add a ballast line to have it sized."]
  space = piece.space else panic("ballast is only sized for a space")
  capacity = kilograms(space.capacity())
  match advice {
    :add(filling) => what_to_fix(filling, space)
      + ["The space holds {capacity}. {then_tips(filling.weighed.worst)}"]
    :too_much(needed) => {
      room = "{space.name} holds {capacity} of {space.material}"
      ["It won't fit. At least {needed} kg is needed, and {room}."]
    }
    :badly_placed(edge) => [
      "No amount in {space.name} will do, as its centre isn't inside the {edge.side()} edge.",
    ]
  }
}

fn what_to_fix(filling: Filling, space: Space) -> List<Text> {
  match filling.packing {
    :bags(count) => [fix_bags(count, filling, space)]
    :loose(loose) => {
      order = fix_loose(loose, filling, space)
      if loose.why_not_bags is some(snag) { [why_not_bags(snag), order] } else { [order] }
    }
  }
}

fn why_not_bags(snag: Snag) -> Text {
  match snag {
    :overfills => "Whole bags won't fit, so use loose ballast."
    :tips(edge) => "With whole bags it would tip to the {edge.side()}, so use loose ballast."
  }
}

fn fix_loose(loose: Loose, filling: Filling, space: Space) -> Text {
  order = "Fix {filling.kilograms} kg of {space.material} in {space.name}, spread evenly"
  layer = loose.layer else return "{order}. Weigh it, as a little more would fail."
  "{order}, {layer.ballast.place.height()} mm deep."
}

fn fix_bags(count: Int, filling: Filling, space: Space) -> Text {
  bags = if count == 1 { "1 bag" } else { "{count} bags" }  // `with_noun` would add commas.
  "Fix {bags} of {space.material} in {space.name}, {filling.kilograms} kg in all, spread evenly."
}

fn feet_advice(piece: Piece, found: Widened?) -> List<Text> {
  if found is none and piece.wall is not none { return ["No feet that stop at the wall will do."] }
  feet = found else return ["Even {wider_feet.max_reach} mm more on every side wouldn't do."]
  var extensions = List<Text>()
  for at, side in wider_feet.sides {
    if feet.reach[at] > 0 { extensions.push("{feet.reach[at]} mm to the {side.name}") }
  }

  [
    "Extend the feet {listed(extensions)}.",
    "The outline becomes {listed(feet.edges.map(edge => corner(edge.from)))}.",
    then_tips(feet.worst),
  ]
}

fn anchor_advice(advice: anchoring.Advice) -> List<Text> {
  match advice {
    :fix(Fixing { anchor, worst }) => {
      rating = anchor.rating.text().without_trailing_zeros()
      [
        "Fix it to the wall at {anchor.height} mm, with an anchor rated for {rating} N or more.",
        then_tips(worst),
      ]
    }
    :no_board => ["No fixed board is within {max_gap} mm of the wall."]
    :too_low(least) => ["An anchor would be too low. It has to be fixed at {least} mm or higher."]
    :still_tips(edge) => ["No anchor will do, as it would still tip to the {edge.side()}."]
  }
}

fn corner(point: Point) -> Text { "({point.x}, {point.y})" }

fn then_tips(worst: Tipping) -> Text {
  "It then takes {worst.push} N to tip, to the {worst.edge.side()}."
}

fn section(title: Str, lines: [Text]) -> Text {
  "{title}\n" + lines.map(line => "  {line}\n").join("")
}

fn open_parts(piece: Piece, tipping: Tipping) -> Text {
  listed(tipping.open.map(number => open_part(piece.parts[number], tipping.edge)))
}

// A leaf's angle is rounded to the nearest 15 degrees, which may make it ajar or fully open.
fn open_part(part: Part, edge: Edge) -> Text {
  match openings.worst_position(part, edge) {
    :fully_open => part.name
    :ajar => "{part.name} (ajar)"
    :swung(exact, widest) => {
      degrees = (exact / 15.0).round() * 15.0
      if degrees == widest { return part.name }
      if degrees == 0.0 { "{part.name} (ajar)" } else { "{part.name} ({degrees} degrees)" }
    }
  }
}

fn listed(names: [Text]) -> Text {
  if names.is_empty() { "nothing" } else { names.join(", ") }
}

// It's rounded down to 100 g, so it's not for an amount that a builder has to add.
fn kilograms(micrograms: i128) -> Text {
  tenths = micrograms / (100 * micrograms_per_gram)
  "{tenths / 10}.{tenths % 10} kg"
}

// A luggage scale is the force gauge that a shed is likely to have.
fn felt(force: Newtons) -> Text {
  "{force} N ({kilograms(moments.micrograms_weighing(force))} on a luggage scale)"
}
