// What the command reports for open drawers and leaves.
import server/scenarios { CommandResult, run_command }
import /src/main { refused, with_tool }
import /src/pieces { cupboard, play_table, plinth, stand }

// Each drawer weighs 1 kg. Its centre is 200 mm inside the front edge, or 100 mm outside when open.
fn with_drawers(count: Int) -> Text {
  var text = copy plinth
  for number in 1..=count {
    text += "\ndrawer d{number}: slides 300 to front"
    text += "\nboard tray: cork 500 x 400 x 25 at 50 0 500\nend"
  }

  text
}

test "open drawers tip a piece that an interlock saves" with scenarios {
  with_tool(() => {
    free = run_command("-", input: with_drawers(5))
    expect free.exit_code == 1 and free.stdout.contains("Checked 32 combinations")
    expect free.stdout.contains("Open: d1, d2, d3, d4, d5\n") and free.stdout.contains("of 89.2 N")

    locked = run_command("-", input: with_drawers(5) + "\ninterlock: d1, d2, d3, d4, d5")
    expect locked.exit_code == 0 and locked.stdout.contains("Checked 6 combinations")
  })
}

test "a piece with too many combinations is refused" with scenarios {
  with_tool(() => {
    expect run_command("-", input: with_drawers(17)) == refused(
      "-: there are more than 65,536 combinations of open and shut parts, which is too many to check"
    )
  })
}

test "seventeen drawers, one above another, are too many" with scenarios {
  var text = """
    push: 45 N
    material pine: 500 kg/m3
    material dry sand: 1500 kg/m3
    foot: 600 x 400 at 0 0
    board carcass: pine 600 x 400 x 200 at 0 0 600
    """
  for number in 1..=17 {
    text += "\ndrawer d{number}: slides 300 to front"
    text += "\n  board tray: pine 500 x 400 x 5 at 50 0 {30 * number}\nend"
  }

  with_tool(() => {
    expect run_command("-", input: text) == refused(
      "-: there are more than 65,536 combinations of open and shut parts, which is too many to check"
    )
  })
}

// With its drawer only shut or fully open, it takes 78.5 N.
test "a stand fails when a child is on its drawer, and that's only part way open" with scenarios {
  text = """
    piece: Stand with a drawer
    push: 70 N
    material pine: 500 kg/m3
    foot: 0 x 0 at 150 50
    foot: 0 x 0 at 650 50
    foot: 0 x 0 at 400 550
    board body: pine 800 x 600 x 200 at 0 0 500
    drawer tray: slides 300 to front
      board tray: pine 760 x 400 x 10 at 20 0 480
      load child: 15 kg at 20 -310 490 when open
    end
    """
  expected = """
    Stand with a drawer
    FAILS: it doesn't resist a push of 70 N at 700 mm above the floor.
    It weighs 49.5 kg empty. Checked 2 combinations of open and shut parts.

    Footprint outline
      Edge        From        To          Tips with  Open
      front       (150, 50)   (650, 50)      89.2 N  tray
      back-right  (650, 50)   (400, 550)     78.5 N  nothing
      back-left   (400, 550)  (150, 50)      59.7 N  tray (ajar)

    Worst arrangement
      Open: tray (ajar)
      Overhanging loads: child
      It tips to the back-left with a push of 59.7 N (6.0 kg on a luggage scale).
      It tips first. Sliding takes 253.0 N, with friction of 0.40.

    To pass with ballast
      No space is described. Add a ballast line to have it sized.

    To pass with wider feet
      Extend the feet 8 mm to the back, 9 mm to the left.
      The outline becomes (141, 50), (650, 50), (650, 58), (400, 558), (391, 558), (141, 58).
      It then takes 70.2 N to tip, to the back-left.

    """
  with_tool(() => {
    expect run_command("-", input: text) == CommandResult { exit_code: 1, stdout: expected }
  })
}

// Each child is 100 mm outside the left edge when its drawer is ajar. The shut plinth has 15.0 kg m
// there, and the two of them take away 1 and 2.
test "a drawer is ajar only if that's worse than fully open, and is then open for its interlock"
    with scenarios {
  text = """
    {plinth}
    drawer along: slides 100 to front
      board tray: cork 500 x 400 x 25 at 50 0 500
      load child: 10 kg at -100 100 525 when open
    end
    drawer away: slides 100 to right
      board tray: cork 500 x 400 x 25 at 50 0 600
      load child: 20 kg at 0 200 625 when open
    end
    """
  with_tool(() => {
    expect run_command("-", input: text).stdout.contains("117.6 N  along, away (ajar)\n")
    locked = run_command("-", input: "{text}\ninterlock: along, away").stdout
    expect locked.contains("127.4 N  away (ajar)\n") and locked.contains("Checked 3 combinations")
  })
}

// With its door fully open, it takes 57.3 N.
test "a stand fails when its door is worst part way open" with scenarios {
  expected = """
    Three-footed stand
    FAILS: it doesn't resist a push of 45 N at 640 mm above the floor.
    It weighs 36.2 kg empty. Checked 2 combinations of open and shut parts.

    Footprint outline
      Edge         From        To          Tips with  Open
      front        (230, 0)    (270, 0)      103.4 N  door
      front-right  (270, 0)    (500, 460)     61.7 N  door
      right        (500, 460)  (500, 500)    138.7 N  door
      back         (500, 500)  (0, 500)      127.0 N  nothing
      left         (0, 500)    (0, 460)      135.3 N  nothing
      front-left   (0, 460)    (230, 0)       32.9 N  door (30 degrees)

    Worst arrangement
      Open: door (30 degrees)
      Overhanging loads: child
      It tips to the front-left with a push of 32.9 N (3.3 kg on a luggage scale).
      It tips first. Sliding takes 189.4 N, with friction of 0.40.

    To pass with ballast
      Fix 4.6 kg of steel in the base, spread evenly, 15 mm deep.
      The space holds 12.5 kg. It then takes 45.2 N to tip, to the front-left.

    To pass with wider feet
      Extend the feet 11 mm to the front, 13 mm to the left.
      The outline becomes (217, -11), (270, -11), (500, 449), (500, 500), (-13, 500), (-13, 449).
      It then takes 45.2 N to tip, to the front-left.

    """
  with_tool(() => {
    expect run_command("-", input: stand) == CommandResult { exit_code: 1, stdout: expected }
  })
}

test "a door that folds right back is checked in one run" with scenarios {
  expected = """
    Cupboard
    FAILS: it doesn't resist a push of 45 N at 819 mm above the floor.
    It weighs 18.3 kg empty. Checked 2 combinations of open and shut parts.

    Footprint outline
      Edge   From        To          Tips with  Open
      front  (0, 0)      (600, 0)       12.3 N  door (90 degrees)
      right  (600, 0)    (600, 450)     69.5 N  nothing
      back   (600, 450)  (0, 450)       43.6 N  door
      left   (0, 450)    (0, 0)         15.9 N  door

    Worst arrangement
      Open: door (90 degrees)
      Overhanging loads: child
      It tips to the front with a push of 12.3 N (1.2 kg on a luggage scale).
      It tips first. Sliding takes 118.9 N, with friction of 0.40.

    To pass with ballast
      Fix 12.6 kg of dry sand in the plinth, spread evenly, 37 mm deep.
      The space holds 33.1 kg. It then takes 45.3 N to tip, to the front.

    To pass with wider feet
      Extend the feet 91 mm to the front, 7 mm to the back, 81 mm to the left.
      The outline becomes (-81, -91), (600, -91), (600, 457), (-81, 457).
      It then takes 45.2 N to tip, to the back.

    """
  with_tool(() => {
    expect run_command("-", input: cupboard) == CommandResult { exit_code: 1, stdout: expected }
    expect run_command("-", input: cupboard.replace("to front to", "to back to"))
      == refused(`-: "door" would open through the board "left side"`)
  })
}

test "each leaf has its own worst angle, and a door may be worst when it's barely ajar"
    with scenarios {
  text = """
    piece: Sideboard
    push: 45 N
    material jarrah: 820 kg/m3
    foot: 500 x 500 at 50 0
    board left side: jarrah 30 x 500 x 680 at 0 0 20
    board right side: jarrah 30 x 500 x 680 at 570 0 20
    board plinth: jarrah 500 x 500 x 20 at 50 0 0
    board base: jarrah 540 x 500 x 20 at 30 0 20
    board back: jarrah 540 x 30 x 660 at 30 470 40
    board top: jarrah 600 x 500 x 40 at 0 0 700
    leaf door: hinge at 0 0 40 swings right to front
      board door: jarrah 600 x 19 x 450 at 0 -19 40
      load child: 8 kg at -40 -590 400 when open
    end
    drawer cutlery: slides 400 to front
      board tray: jarrah 530 x 450 x 12 at 35 0 520
      load knives: 3 kg at 300 225 560
    end
    leaf flap: hinge at 619 0 700 swings down to right to up
      board flap: jarrah 19 x 500 x 300 at 600 0 400
    end
    interlock: door, cutlery
    """
  expected = """
    Sideboard
    PASSES: it resists a push of 45 N at 1000 mm above the floor.
    It weighs 52.7 kg empty. Checked 6 combinations of open and shut parts.

    Footprint outline
      Edge   From        To          Tips with  Open
      front  (50, 0)     (550, 0)       79.8 N  door
      right  (550, 0)    (550, 500)    115.4 N  door (ajar), flap (90 degrees)
      back   (550, 500)  (50, 500)     120.4 N  nothing
      left   (50, 500)   (50, 0)       116.5 N  door

    Worst arrangement
      Open: door
      Overhanging loads: child
      It tips to the front with a push of 79.8 N (8.1 kg on a luggage scale).
      It tips first. Sliding takes 238.3 N, with friction of 0.40.

    """
  with_tool(() => {
    expect run_command("-", input: text) == CommandResult { stdout: expected }
  })
}

// The child would overhang by more with the flap part way up, but is only on it when it's level.
test "nobody sits on a falling flap" with scenarios {
  text = play_table.replace("300 499 when open", "300 800 when open")
  with_tool(() => {
    expect run_command("-", input: text) == run_command("-", input: play_table)
  })
}

test "one row may have a drawer that's ajar, one that's fully open and a door" with scenarios {
  text = """
    piece: Craft stand
    push: 45 N
    material pine: 500 kg/m3
    material dry sand: 1500 kg/m3
    foot: 600 x 400 at 0 0
    board carcass: pine 600 x 400 x 200 at 0 0 600
    drawer along: slides 200 to front
      board tray: pine 500 x 400 x 10 at 50 0 500
      load cat: 4 kg at -100 -100 510 when open
    end
    drawer away: slides 200 to right
      board tray: pine 500 x 400 x 10 at 50 0 550
      load basket: 3 kg at 0 200 560 when open
    end
    leaf door: hinge at 0 0 600 swings right to front to left
      board door: pine 300 x 20 x 200 at 0 -20 600
    end
    """
  expected = """
    Craft stand
    PASSES: it resists a push of 45 N at 800 mm above the floor.
    It weighs 26.6 kg empty. Checked 8 combinations of open and shut parts.

    Footprint outline
      Edge   From        To          Tips with  Open
      front  (0, 0)      (600, 0)       55.2 N  along, door (90 degrees)
      right  (600, 0)    (600, 400)     96.4 N  away
      back   (600, 400)  (0, 400)       66.6 N  door
      left   (0, 400)    (0, 0)         82.2 N  along, away (ajar), door

    Worst arrangement
      Open: along, door (90 degrees)
      Overhanging loads: cat
      It tips to the front with a push of 55.2 N (5.6 kg on a luggage scale).
      It tips first. Sliding takes 120.0 N, with friction of 0.40.

    """
  with_tool(() => {
    expect run_command("-", input: text) == CommandResult { stdout: expected }
  })
}
