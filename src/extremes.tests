// Damaged descriptions, and numbers at the ends of their ranges, mustn't make the checks panic.
import ./pieces { chest, play_table }
import ./printed { try_report_on }

test "damaged input is reported on or refused" (is_chest: Bool, position: u16, new_byte: u8?) {
  var input = if is_chest { copy chest.bytes } else { copy play_table.bytes }
  index = Int(position) % input.size
  if new_byte is some(byte) { input[index] = byte } else { input.truncate(index) }
  _ = try_report_on(input.utf8_lossy())
}

test "numbers at the ends of their ranges don't overflow" {
  (far, size) = (each(-10_000, 10_000), each(1, 10_000))
  text = """
    push: {each("0.1", "10000")} N at {each(1, 10_000)}
    material heavy: 25000 kg/m3
    foot: 0 x 0 at -10000 -10000
    foot: 0 x 0 at -9999 -10000
    foot: {each(0, 10_000)} x 0 at 10000 9999
    ballast space: heavy {size} x {size} x 9999 at -10000 -9999 1
    leaf flap: hinge at {-far} {-far} 0 swings {if far > 0 { "right" } else { "left" }} to up
      board speck: heavy 1 x 1 x 1 at {far} {far} 0
    end
    drawer tray: slides 10000 to back
      board speck: heavy 1 x 1 x 1 at {far} {-far} 0
      {each("load", "fitting")} lump: {each("0.001", "9999.999")} kg at {far} {each(far, -far)} 10000
    end
    """
  expect try_report_on(text) is not none
}

test "the heaviest load on the longest drawer doesn't overflow at either end" {
  (x, y) = (each(-10_000, 10_000), each(-10_000, 10_000))
  text = """
    push: 10000 N at {each(1, 10_000)}
    material heavy: 25000 kg/m3
    foot: 0 x 0 at -10000 -10000
    foot: 0 x 0 at -9999 -10000
    foot: 10000 x 10000 at 10000 9999
    drawer tray: slides 10000 to {each("front", "back", "left", "right")}
      board speck: heavy 1 x 1 x 1 at 0 0 0
      load lump: 9999.999 kg at {x} {y} 0 when open
    end
    """
  expect try_report_on(text) is not none
}

test "walls and anchors at the ends of their ranges don't overflow" {
  (side, x, y) = each(("left", -10_000, 0), ("front", 0, -10_000))
  text = """
    push: {each("0.1", "10000")} N at {each(1, 10_000)}
    material heavy: 25000 kg/m3
    foot: 0 x 0 at -10000 -10000
    foot: 0 x 0 at -9999 -10000
    foot: {each(0, 10_000)} x {each(0, 10_000)} at 10000 9999
    board post: heavy 1 x 1 x 10000 at {x} {y} {each(1, 10_000)}
    {each("load", "fitting")} lump: 9999 kg at 10000 {each(-10_000, 10_000)} 0
    ballast space: heavy 1 x 1 x 1 at 0 1 0
    wall: {side} at -10000
    anchor: {each("0.1", "10000")} N at 10000
    """
  expect try_report_on(text) is not none
}

// The space's centre is 1 mm inside the front edge, so it takes 10,197,263.98 kg.
test "the most bags don't overflow" {
  (bag, count) = each(("0.1", 101_972_640), ("100", 101_973))
  text = """
    push: 10000 N at 10000
    material heavy: 25000 kg/m3
    foot: 10000 x 10000 at 0 0
    board speck: heavy 1 x 1 x 1 at 5000 5000 0
    ballast space: heavy 10000 x 10000 x 10000 at 0 -4999 1 in {bag} kg bags
    """
  expect try_report_on(text) is some(report) and report.contains("Fix {count} bags of heavy")
}

test "the heaviest leaves, furthest from their hinges, don't overflow at any angle" {
  (far, swing) = (each(-10_000, 10_000), each("to front", "to back", "to up"))
  (from, last) = if far > 0 { ("right", "left") } else { ("left", "right") }
  (mass, ending) = each(("fitting", ""), ("load", ""), ("load", " when open"))
  text = """
    push: 10000 N at {each(1, 10_000)}
    material heavy: 25000 kg/m3
    foot: 0 x 0 at -10000 -10000
    foot: 0 x 0 at -9999 -10000
    foot: 10000 x 10000 at 10000 9999
    leaf door: hinge at {-far} {-far} 10000 swings {from} {swing}{each("", " to {last}")}
      board speck: heavy 1 x 1 x 1 at {far} {2 * far.sign() - far} 10000
      {mass} lump: 9999.999 kg at {far} {each(far, -far)} 0{ending}
    end
    """
  expect try_report_on(text) is not none
}
