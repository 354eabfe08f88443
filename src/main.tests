// These tests run the real main on a simulated machine.
import server/scenarios { CommandResult, run_command, start_command, write_file }
import ./pieces { chest, cupboard, play_table, plinth, plinth_with, stand }
import ./printed { try_report_on }

fn with_tool(scene: fn()) {
  scenarios.run(main, autostart: false, files: [("plinth", plinth)], scene)
}

fn refused(message: Str) -> CommandResult {
  CommandResult { exit_code: 2, stderr: "tipcheck: {message}\n" }
}

test "a piece that passes gets its report, and exits with 0" with scenarios {
  expected = """
    Plinth
    PASSES: it resists a push of 90 N at 1000 mm above the floor.
    It weighs 48.0 kg empty. Checked 1 combination of open and shut parts.

    Footprint outline
      Edge   From        To          Tips with  Open
      front  (0, 0)      (600, 0)       94.1 N  nothing
      right  (600, 0)    (600, 400)    141.2 N  nothing
      back   (600, 400)  (0, 400)       94.1 N  nothing
      left   (0, 400)    (0, 0)        141.2 N  nothing

    Worst arrangement
      Open: nothing
      Overhanging loads: nothing
      It tips to the front with a push of 94.1 N (9.5 kg on a luggage scale).
      It tips first. Sliding takes 188.2 N, with friction of 0.40.

    """
  with_tool(() => {
    expect run_command("plinth") == CommandResult { stdout: expected }
    expect run_command("-", input: plinth) == CommandResult { stdout: expected }
  })
}

test "a piece that fails exits with 1" with scenarios {
  with_tool(() => {
    pushed = run_command("-", input: plinth.replace("90 N", "94.1 N"))
    expect pushed.exit_code == 1
      and pushed.stdout.contains("FAILS: it doesn't resist a push of 94.1 N")
    loaded = run_command("-", input: "{plinth}\nload child: 25 kg at 1300 0 0")
    expect loaded.exit_code == 1 and loaded.stdout.contains("It falls to the right with no push")
  })
}

test "a piece that can't be checked exits with 2, and gets no report" with scenarios {
  with_tool(() => {
    expect run_command("x") == refused("x: no such file or folder")
    write_file("photo", [0xff, 0xd8])
    expect run_command("photo") == refused("photo: it isn't text; save it as UTF-8")
    expect run_command("-", input: "\nfoot: 1")
      == refused("-: line 2: expected foot: WIDTH x DEPTH at X Y")
    expect run_command("-", input: plinth.replace("foot: 600 x 400", "foot: 600 x 0"))
      == refused("-: the feet are all in one line, so the piece can't stand")
    expect run_command("").exit_code == 2
  })
}

test "a reader that goes away ends the tool with 141" with scenarios {
  with_tool(() => {
    process = start_command("plinth")
    process.close_output()
    expect process.wait_for_exit(1m) == 141
  })
}

// Each drawer weighs 1 kg. Its centre is 200 mm inside the front edge, or 100 mm outside when open.
fn with_drawers(count: Int) -> Text {
  var text = copy plinth
  for number in 1..=count {
    text += "\ndrawer d{number}: slides 300 to front"
    text += "\nboard tray: cork 500 x 400 x 25 at 50 0 500\nend"
  }

  text
}

test "open drawers tip a piece that an interlock saves" with scenarios {
  with_tool(() => {
    free = run_command("-", input: with_drawers(5))
    expect free.exit_code == 1 and free.stdout.contains("Checked 32 combinations")
    expect free.stdout.contains("Open: d1, d2, d3, d4, d5\n") and free.stdout.contains("of 89.2 N")

    locked = run_command("-", input: with_drawers(5) + "\ninterlock: d1, d2, d3, d4, d5")
    expect locked.exit_code == 0 and locked.stdout.contains("Checked 6 combinations")
  })
}

test "a piece with too many combinations is refused" with scenarios {
  with_tool(() => {
    expect run_command("-", input: with_drawers(17)) == refused(
      "-: there are more than 65,536 combinations of open and shut parts, which is too many to check"
    )
  })
}

test "sliding first is reported, and doesn't make a piece pass" with scenarios {
  with_tool(() => {
    result = run_command("-", input: plinth.replace("90 N", "100 N\nfriction: 0.1"))
    expect result.exit_code == 1
    expect result.stdout.contains("It slides first, unless a foot catches. Sliding takes 47.0 N")
  })
}

fn ballast_report(line: Str) -> Text { run_command("-", input: plinth_with(line)).stdout }

test "a piece that fails is told what ballast would do, or why none would" with scenarios {
  with_tool(() => {
    expect ballast_report("ballast the tray: sand 200 x 200 x 60 at 200 100 1000").contains("""
      To pass with ballast
        Fix 3.1 kg of sand in the tray, spread evenly, 52 mm deep.
        The space holds 3.6 kg. It then takes 100.2 N to tip, to the front.
      """)
    expect ballast_report("ballast the tray: sand 200 x 200 x 50 at 200 100 1000")
      .contains("It won't fit. At least 3.1 kg is needed, and the tray holds 3.0 kg of sand.")
    expect ballast_report("ballast the box: sand 200 x 200 x 900 at 200 400 0")
      .contains("No amount in the box will do, as its centre isn't inside the back edge.")
    expect ballast_report("").contains("No space is described.")
  })
}

test "a piece that fails is told how much wider its feet must be" with scenarios {
  with_tool(() => {
    expect run_command("-", input: plinth.replace("90 N", "100 N")).stdout.ends_with("""
      To pass with wider feet
        Extend the feet 13 mm to the front, 13 mm to the back.
        The outline becomes (0, -13), (600, -13), (600, 413), (0, 413).
        It then takes 100.2 N to tip, to the front.

      """)
    expect run_command("-", input: plinth.replace("90 N", "9000 N")).stdout
      .ends_with("Even 10000 mm more on every side wouldn't do.\n")
  })
}

test "feet aren't suggested past the wall" with scenarios {
  text = plinth.replace("90 N", "100 N")
  with_tool(() => {
    expect run_command("-", input: "{text}\nwall: back at 413").stdout
      .contains("  The outline becomes (0, -13), (600, -13), (600, 413), (0, 413).\n")
    expect run_command("-", input: "{text}\nwall: back at 412").stdout
      .contains("To pass with wider feet\n  No feet that stop at the wall will do.\n")
  })
}

test "the examples" with scenarios {
  with_tool(() => {
    // The frame's 12.88 kg at 400 mm hold 5.151 kg m. The shut flap adds 2.284, and the open one
    // takes away 0.353, and the child 2.5. That leaves 4.582 kg m, or 90.0 N at 499 mm.
    table_result = run_command("-", input: play_table)
    expect table_result.exit_code == 0
    expect table_result.stdout.contains("It tips to the right with a push of 90.0 N")

    chest_result = run_command("-", input: chest)
    expect chest_result.exit_code == 1 and chest_result.stdout.contains("Open: top, bottom\n")
    expect chest_result.stdout.contains("Fix 18.9 kg of dry sand")
    expect chest_result.stdout.contains("Extend the feet 119 mm to the front.")
  })
}

// The flaps hang down, and tip the table at 90.0 N. Written backward, they'd swing in under it.
test "a table doesn't pass because its swings are written backward" with scenarios {
  text = play_table.replace("45 N", "95 N")
  backward = text.replace("down to left", "left to down").replace("down to right", "right to down")
  with_tool(() => {
    expect run_command("-", input: text).exit_code == 1
    expect run_command("-", input: backward)
      == refused(`-: line 21: "left flap" doesn't point left from its hinge when it's shut`)
  })
}

test "a table doesn't pass because its flaps are said to swing in through its legs" with scenarios {
  text = play_table
    .replace("45 N", "95 N")
    .replace("at 0 0 480 swings down to left", "at 0 0 480 swings down to right")
    .replace("at 800 0 480 swings down to right", "at 800 0 480 swings down to left")
  with_tool(() => {
    expect run_command("-", input: text)
      == refused(`-: "left flap" would open through the board "leg"`)
  })
}

// Sand that's sized as if it stayed put goes out with the drawer, and the chest still fails.
test "ballast isn't suggested in a drawer" with scenarios {
  text = chest.replace(
    "the plinth: dry sand 762 x 200 x 140 at 19 243 39",
    "the bottom drawer: dry sand 700 x 170 x 180 at 40 243 197",
  )
  with_tool(() => {
    expect run_command("-", input: text)
      == refused(`-: the space for ballast is in or on "bottom", which moves`)
  })
}

const plinth_space = "ballast the plinth: dry sand 762 x 200 x 140 at 19 243 39"

test "nor if a fixed runner laps the drawer's tray, or the tray is a fitting" with scenarios {
  text =
    chest.replace(plinth_space, "ballast the bottom drawer: dry sand 736 x 400 x 140 at 32 19 200")
  input = each(
    "{text}board runner: pine 19 x 400 x 3 at 19 19 197",
    text.replace(
      "board tray:  ply 736 x 400 x 12 at 32 19 185",
      "fitting tray: 2.12 kg at 400 219 191",
    ),
  )
  with_tool(() => {
    expect run_command("-", input: input)
      == refused(`-: the space for ballast is in or on "bottom", which moves`)
  })
}

test "a chest doesn't pass because its toddler is placed with the drawer shut" with scenarios {
  text = chest.replace("45 N", "10 N")
  with_tool(() => {
    expect run_command("-", input: text).stdout.contains("It falls to the front with no push")
    expect run_command("-", input: text.replace("400 -340 385", "400 10 385")) == refused(
      `-: line 38: the load "toddler" is on "bottom" when that's shut; give its place with the part fully open`
    )
  })
}

test "a table isn't held down by a top that's pasted twice" with scenarios {
  top = "board top: spotted gum 800 x 600 x 19 at 0 0 480\n"
  with_tool(() => {
    expect run_command("-", input: play_table.replace(top, top + top))
      == refused(`-: line 17: the board "top" is mostly inside the board "top"`)
  })
}

// The legs run through the top, and exactly half of the rail is in it.
test "boards that meet in a joint are both weighed in full" with scenarios {
  text = play_table.replace("45 x 45 x 480", "45 x 45 x 499")
    + "board rail: spotted gum 710 x 20 x 20 at 45 290 470"
  with_tool(() => {
    result = run_command("-", input: text)
    expect result.exit_code == 0 and result.stdout.contains("It weighs 18.9 kg empty.")
    expect result.stdout.contains("It tips to the right with a push of 93.4 N")
  })
}

// With its door fully open, it takes 57.3 N.
test "a stand fails when its door is worst part way open" with scenarios {
  expected = """
    Three-footed stand
    FAILS: it doesn't resist a push of 45 N at 640 mm above the floor.
    It weighs 36.2 kg empty. Checked 2 combinations of open and shut parts.

    Footprint outline
      Edge         From        To          Tips with  Open
      front        (230, 0)    (270, 0)      103.4 N  door
      front-right  (270, 0)    (500, 460)     61.7 N  door
      right        (500, 460)  (500, 500)    138.7 N  door
      back         (500, 500)  (0, 500)      127.0 N  nothing
      left         (0, 500)    (0, 460)      135.3 N  nothing
      front-left   (0, 460)    (230, 0)       32.9 N  door (30 degrees)

    Worst arrangement
      Open: door (30 degrees)
      Overhanging loads: child
      It tips to the front-left with a push of 32.9 N (3.3 kg on a luggage scale).
      It tips first. Sliding takes 189.4 N, with friction of 0.40.

    To pass with ballast
      Fix 4.6 kg of steel in the base, spread evenly, 15 mm deep.
      The space holds 12.5 kg. It then takes 45.2 N to tip, to the front-left.

    To pass with wider feet
      Extend the feet 11 mm to the front, 13 mm to the left.
      The outline becomes (217, -11), (270, -11), (500, 449), (500, 500), (-13, 500), (-13, 449).
      It then takes 45.2 N to tip, to the front-left.

    """
  with_tool(() => {
    expect run_command("-", input: stand) == CommandResult { exit_code: 1, stdout: expected }
  })
}

test "an anchor saves the stand, and the report says what it takes without one" with scenarios {
  expected = """
    Three-footed stand
    PASSES: it resists a push of 45 N at 640 mm above the floor.
    It weighs 36.2 kg empty. Checked 2 combinations of open and shut parts.
    Without its anchor, it takes 32.9 N to tip, to the front-left.

    Footprint outline
      Edge         From        To          Tips with  Open
      front        (230, 0)    (270, 0)      138.6 N  door
      front-right  (270, 0)    (500, 460)     77.4 N  door
      right        (500, 460)  (500, 500)    138.7 N  door
      back         (500, 500)  (0, 500)      162.1 N  nothing
      left         (0, 500)    (0, 460)      135.3 N  nothing
      front-left   (0, 460)    (230, 0)       48.7 N  door (30 degrees)

    Worst arrangement
      Open: door (30 degrees)
      Overhanging loads: child
      It tips to the front-left with a push of 48.7 N (4.9 kg on a luggage scale).

    """
  with_tool(() => {
    expect run_command("-", input: "{stand}\nwall: back at 520\nanchor: 150 N at 600")
      == CommandResult { stdout: expected }
  })
}

test "a door that folds right back is checked in one run" with scenarios {
  expected = """
    Cupboard
    FAILS: it doesn't resist a push of 45 N at 819 mm above the floor.
    It weighs 18.3 kg empty. Checked 2 combinations of open and shut parts.

    Footprint outline
      Edge   From        To          Tips with  Open
      front  (0, 0)      (600, 0)       12.3 N  door (90 degrees)
      right  (600, 0)    (600, 450)     69.5 N  nothing
      back   (600, 450)  (0, 450)       43.6 N  door
      left   (0, 450)    (0, 0)         15.9 N  door

    Worst arrangement
      Open: door (90 degrees)
      Overhanging loads: child
      It tips to the front with a push of 12.3 N (1.2 kg on a luggage scale).
      It tips first. Sliding takes 118.9 N, with friction of 0.40.

    To pass with ballast
      Fix 12.6 kg of dry sand in the plinth, spread evenly, 37 mm deep.
      The space holds 33.1 kg. It then takes 45.3 N to tip, to the front.

    To pass with wider feet
      Extend the feet 91 mm to the front, 7 mm to the back, 81 mm to the left.
      The outline becomes (-81, -91), (600, -91), (600, 457), (-81, 457).
      It then takes 45.2 N to tip, to the back.

    """
  with_tool(() => {
    expect run_command("-", input: cupboard) == CommandResult { exit_code: 1, stdout: expected }
    expect run_command("-", input: cupboard.replace("to front to", "to back to"))
      == refused(`-: "door" would open through the board "left side"`)
  })
}

test "each leaf has its own worst angle, and a door may be worst when it's barely ajar"
    with scenarios {
  text = """
    piece: Sideboard
    push: 45 N
    material jarrah: 820 kg/m3
    foot: 500 x 500 at 50 0
    board left side: jarrah 30 x 500 x 680 at 0 0 20
    board right side: jarrah 30 x 500 x 680 at 570 0 20
    board plinth: jarrah 500 x 500 x 20 at 50 0 0
    board base: jarrah 540 x 500 x 20 at 30 0 20
    board back: jarrah 540 x 30 x 660 at 30 470 40
    board top: jarrah 600 x 500 x 40 at 0 0 700
    leaf door: hinge at 0 0 40 swings right to front
      board door: jarrah 600 x 19 x 450 at 0 -19 40
      load child: 8 kg at -40 -590 400 when open
    end
    drawer cutlery: slides 400 to front
      board tray: jarrah 530 x 450 x 12 at 35 0 520
      load knives: 3 kg at 300 225 560
    end
    leaf flap: hinge at 619 0 700 swings down to right to up
      board flap: jarrah 19 x 500 x 300 at 600 0 400
    end
    interlock: door, cutlery
    """
  expected = """
    Sideboard
    PASSES: it resists a push of 45 N at 1000 mm above the floor.
    It weighs 52.7 kg empty. Checked 6 combinations of open and shut parts.

    Footprint outline
      Edge   From        To          Tips with  Open
      front  (50, 0)     (550, 0)       79.8 N  door
      right  (550, 0)    (550, 500)    115.4 N  door (ajar), flap (90 degrees)
      back   (550, 500)  (50, 500)     120.4 N  nothing
      left   (50, 500)   (50, 0)       116.5 N  door

    Worst arrangement
      Open: door
      Overhanging loads: child
      It tips to the front with a push of 79.8 N (8.1 kg on a luggage scale).
      It tips first. Sliding takes 238.3 N, with friction of 0.40.

    """
  with_tool(() => {
    expect run_command("-", input: text) == CommandResult { stdout: expected }
  })
}

// With its drawer only shut or fully open, it takes 78.5 N.
test "a stand fails when a child is on its drawer, and that's only part way open" with scenarios {
  text = """
    piece: Stand with a drawer
    push: 70 N
    material pine: 500 kg/m3
    foot: 0 x 0 at 150 50
    foot: 0 x 0 at 650 50
    foot: 0 x 0 at 400 550
    board body: pine 800 x 600 x 200 at 0 0 500
    drawer tray: slides 300 to front
      board tray: pine 760 x 400 x 10 at 20 0 480
      load child: 15 kg at 20 -310 490 when open
    end
    """
  expected = """
    Stand with a drawer
    FAILS: it doesn't resist a push of 70 N at 700 mm above the floor.
    It weighs 49.5 kg empty. Checked 2 combinations of open and shut parts.

    Footprint outline
      Edge        From        To          Tips with  Open
      front       (150, 50)   (650, 50)      89.2 N  tray
      back-right  (650, 50)   (400, 550)     78.5 N  nothing
      back-left   (400, 550)  (150, 50)      59.7 N  tray (ajar)

    Worst arrangement
      Open: tray (ajar)
      Overhanging loads: child
      It tips to the back-left with a push of 59.7 N (6.0 kg on a luggage scale).
      It tips first. Sliding takes 253.0 N, with friction of 0.40.

    To pass with ballast
      No space is described. Add a ballast line to have it sized.

    To pass with wider feet
      Extend the feet 8 mm to the back, 9 mm to the left.
      The outline becomes (141, 50), (650, 50), (650, 58), (400, 558), (391, 558), (141, 58).
      It then takes 70.2 N to tip, to the back-left.

    """
  with_tool(() => {
    expect run_command("-", input: text) == CommandResult { exit_code: 1, stdout: expected }
  })
}

// Each child is 100 mm outside the left edge when its drawer is ajar. The shut plinth has 15.0 kg m
// there, and the two of them take away 1 and 2.
test "a drawer is ajar only if that's worse than fully open, and is then open for its interlock"
    with scenarios {
  text = """
    {plinth}
    drawer along: slides 100 to front
      board tray: cork 500 x 400 x 25 at 50 0 500
      load child: 10 kg at -100 100 525 when open
    end
    drawer away: slides 100 to right
      board tray: cork 500 x 400 x 25 at 50 0 600
      load child: 20 kg at 0 200 625 when open
    end
    """
  with_tool(() => {
    expect run_command("-", input: text).stdout.contains("117.6 N  along, away (ajar)\n")
    locked = run_command("-", input: "{text}\ninterlock: along, away").stdout
    expect locked.contains("127.4 N  away (ajar)\n") and locked.contains("Checked 3 combinations")
  })
}

// The child would overhang by more with the flap part way up, but is only on it when it's level.
test "nobody sits on a falling flap" with scenarios {
  text = play_table.replace("300 499 when open", "300 800 when open")
  with_tool(() => {
    expect run_command("-", input: text) == run_command("-", input: play_table)
  })
}

// The lid is 19 mm thick, and stands behind its hinge when it's up.
test "a toy box is refused if its lid would open into the wall" with scenarios {
  text = """
    piece: Toy box
    push: 100 N
    material pine: 510 kg/m3
    material sand: 1550 kg/m3
    foot: 800 x 450 at 0 0
    board f: pine 800 x 19 x 450 at 0 0 0
    board b: pine 800 x 19 x 450 at 0 431 0
    board l: pine 19 x 412 x 450 at 0 19 0
    board r: pine 19 x 412 x 450 at 781 19 0
    board base: pine 762 x 412 x 19 at 19 19 60
    leaf lid: hinge at 0 450 450 swings front to up
      board lid: pine 800 x 450 x 19 at 0 0 450
    end
    ballast plinth: sand 762 x 412 x 55 at 19 19 5
    """
  with_tool(() => {
    expect run_command("-", input: "{text}\nwall: back at 460")
      == refused(`-: "lid" would open past the wall`)
    expect run_command("-", input: "{text}\nwall: back at 469").exit_code == 1
  })
}

test "a chest that's 51 mm from the wall can't be anchored" with scenarios {
  text = "{chest}wall: back at 501\nanchor: 400 N at 819"
  with_tool(() => {
    expect run_command("-", input: text) == refused(
      "-: there's nothing to fix the anchor to, as no fixed board is within 50 mm of the wall at 819 mm up"
    )
  })
}

// With an anchor at 60 mm, its feet would have to grip with 446 N.
test "a screen isn't told to fix an anchor near the floor" with scenarios {
  text = """
    piece: Screen
    push: 45 N
    material pine: 500 kg/m3
    foot: 800 x 300 at 0 0
    board plinth: pine 800 x 300 x 60 at 0 0 0
    board panel: pine 800 x 40 x 1740 at 0 130 60
    wall: back at 350
    """
  expected = """
    Screen
    FAILS: it doesn't resist a push of 45 N at 1800 mm above the floor.
    It weighs 35.0 kg empty. Checked 1 combination of open and shut parts.

    Footprint outline
      Edge   From        To          Tips with  Open
      front  (0, 0)      (800, 0)       28.6 N  nothing
      right  (800, 0)    (800, 300)     76.3 N  nothing
      back   (800, 300)  (0, 300)       28.6 N  nothing
      left   (0, 300)    (0, 0)         76.3 N  nothing

    Worst arrangement
      Open: nothing
      Overhanging loads: nothing
      It tips to the front with a push of 28.6 N (2.9 kg on a luggage scale).
      It tips first. Sliding takes 137.4 N, with friction of 0.40.

    To pass with ballast
      No space is described. Add a ballast line to have it sized.

    To pass with wider feet
      No feet that stop at the wall will do.

    To pass with an anchor
      An anchor would be too low. It has to be fixed at 900 mm or higher.

    """
  with_tool(() => {
    expect run_command("-", input: text) == CommandResult { exit_code: 1, stdout: expected }
  })
}

test "a chest's anchor isn't counted below half the push's height" with scenarios {
  with_tool(() => {
    expect run_command("-", input: "{chest}wall: back at 500\nanchor: 120 N at 409") == refused(
      "-: the anchor is too low; it has to be fixed at 410 mm or higher, which is half the push's height"
    )
  })
}

test "an anchor at half the push's height counts, and so does sand on a shelf" with scenarios {
  text = chest.replace(plinth_space, """
    board shelf: pine 762 x 400 x 12 at 19 19 250
    ballast the shelf: dry sand 736 x 200 x 100 at 32 219 262
    wall: back at 500
    anchor: 120 N at 410
    """)
  expected = """
    Three-drawer chest
    FAILS: it doesn't resist a push of 45 N at 819 mm above the floor.
    It weighs 31.3 kg empty. Checked 6 combinations of open and shut parts.
    Without its anchor, it falls to the front with no push at all.

    Footprint outline
      Edge   From        To          Tips with  Open
      front  (0, 0)      (800, 0)      no push  top, bottom
      right  (800, 0)    (800, 450)    149.9 N  nothing
      back   (800, 450)  (0, 450)      104.6 N  nothing
      left   (0, 450)    (0, 0)        149.9 N  nothing

    Worst arrangement
      Open: top, bottom
      Overhanging loads: clothes, clothes, toddler
      It falls to the front with no push at all.

    To pass with ballast
      Fix 15.1 kg of dry sand in the shelf, spread evenly, 67 mm deep.
      The space holds 22.8 kg. It then takes 45.1 N to tip, to the front.

    To pass with wider feet
      Extend the feet 86 mm to the front.
      The outline becomes (0, -86), (800, -86), (800, 450), (0, 450).
      It then takes 45.4 N to tip, to the front.

    To pass with an anchor
      Fix it to the wall at 819 mm, with an anchor rated for 300 N or more.
      It then takes 47.4 N to tip, to the front.

    """
  with_tool(() => {
    expect run_command("-", input: text) == CommandResult { exit_code: 1, stdout: expected }
  })
}

test "a wall alone holds nothing" with scenarios {
  with_tool(() => {
    expect run_command("-", input: "{plinth}\nwall: front at 0") == run_command("plinth")
  })
}

const bookcase = """
  piece: Bookcase
  push: 50 N at 1400
  material pine: 510 kg/m3
  material ply: 600 kg/m3
  material steel: 7850 kg/m3
  foot: 800 x 300 at 0 0
  board l: pine 19 x 300 x 1800 at 0 0 0
  board r: pine 19 x 300 x 1800 at 781 0 0
  board top: pine 762 x 293 x 19 at 19 0 1781
  board s1: pine 762 x 293 x 19 at 19 0 100
  board s2: pine 762 x 293 x 19 at 19 0 600
  board s3: pine 762 x 293 x 19 at 19 0 1200
  board back: ply 762 x 7 x 1800 at 19 293 0
  load books: 40 kg at 400 150 700
  ballast plinth: steel 762 x 270 x 90 at 19 19 5
  """

test "a bookcase against the wall is told to use an anchor, and not to grow feet" with scenarios {
  expected = """
    Bookcase
    FAILS: it doesn't resist a push of 50 N at 1400 mm above the floor.
    It weighs 24.8 kg empty. Checked 1 combination of open and shut parts.

    Footprint outline
      Edge   From        To          Tips with  Open
      front  (0, 0)      (800, 0)       31.8 N  nothing
      right  (800, 0)    (800, 300)     69.7 N  nothing
      back   (800, 300)  (0, 300)       20.4 N  nothing
      left   (0, 300)    (0, 0)         69.7 N  nothing

    Worst arrangement
      Open: nothing
      Overhanging loads: nothing
      It tips to the back with a push of 20.4 N (2.0 kg on a luggage scale).
      It tips first. Sliding takes 97.5 N, with friction of 0.40.

    To pass with ballast
      Fix 29.0 kg of steel in plinth, spread evenly, 18 mm deep.
      The space holds 145.3 kg. It then takes 50.1 N to tip, to the back.

    To pass with wider feet
      No feet that stop at the wall will do.

    To pass with an anchor
      Fix it to the wall at 1800 mm, with an anchor rated for 100 N or more.
      It then takes 52.5 N to tip, to the back.

    """
  with_tool(() => {
    expect run_command("-", input: "{bookcase}\nwall: back at 300")
      == CommandResult { exit_code: 1, stdout: expected }
  })
}

test "a bookcase that stands well off the wall has room for feet, but no anchor" with scenarios {
  expected = """
    Bookcase
    FAILS: it doesn't resist a push of 50 N at 1400 mm above the floor.
    It weighs 24.8 kg empty. Checked 1 combination of open and shut parts.

    Footprint outline
      Edge   From        To          Tips with  Open
      front  (0, 0)      (800, 0)       31.8 N  nothing
      right  (800, 0)    (800, 300)     69.7 N  nothing
      back   (800, 300)  (0, 300)       20.4 N  nothing
      left   (0, 300)    (0, 0)         69.7 N  nothing

    Worst arrangement
      Open: nothing
      Overhanging loads: nothing
      It tips to the back with a push of 20.4 N (2.0 kg on a luggage scale).
      It tips first. Sliding takes 97.5 N, with friction of 0.40.

    To pass with ballast
      Fix 29.0 kg of steel in plinth, spread evenly, 18 mm deep.
      The space holds 145.3 kg. It then takes 50.1 N to tip, to the back.

    To pass with wider feet
      Extend the feet 105 mm to the front, 171 mm to the back.
      The outline becomes (0, -105), (800, -105), (800, 471), (0, 471).
      It then takes 50.1 N to tip, to the front.

    To pass with an anchor
      No fixed board is within 50 mm of the wall.

    """
  with_tool(() => {
    expect run_command("-", input: "{bookcase}\nwall: back at 471")
      == CommandResult { exit_code: 1, stdout: expected }
  })
}

test "an anchor to a side wall doesn't stop a bookcase tipping backward" with scenarios {
  expected = """
    Bookcase
    FAILS: it doesn't resist a push of 50 N at 1400 mm above the floor.
    It weighs 24.8 kg empty. Checked 1 combination of open and shut parts.
    Without its anchor, it takes 20.4 N to tip, to the back.

    Footprint outline
      Edge   From        To          Tips with  Open
      front  (0, 0)      (800, 0)       31.8 N  nothing
      right  (800, 0)    (800, 300)    130.4 N  nothing
      back   (800, 300)  (0, 300)       20.4 N  nothing
      left   (0, 300)    (0, 0)        130.4 N  nothing

    Worst arrangement
      Open: nothing
      Overhanging loads: nothing
      It tips to the back with a push of 20.4 N (2.0 kg on a luggage scale).
      It tips first. Sliding takes 97.5 N, with friction of 0.40.

    To pass with ballast
      Fix 29.0 kg of steel in plinth, spread evenly, 18 mm deep.
      The space holds 145.3 kg. It then takes 50.1 N to tip, to the back.

    To pass with wider feet
      Extend the feet 105 mm to the front, 171 mm to the back.
      The outline becomes (0, -105), (800, -105), (800, 471), (0, 471).
      It then takes 50.1 N to tip, to the front.

    To pass with an anchor
      No anchor will do, as it would still tip to the back.

    """
  with_tool(() => {
    expect run_command("-", input: "{bookcase}\nwall: left at -20\nanchor: 200 N at 1700")
      == CommandResult { exit_code: 1, stdout: expected }
  })
}

test "a weak anchor counts toward ballast and feet, or is replaced" with scenarios {
  expected = """
    Three-drawer chest
    FAILS: it doesn't resist a push of 45 N at 819 mm above the floor.
    It weighs 29.4 kg empty. Checked 6 combinations of open and shut parts.
    Without its anchor, it falls to the front with no push at all.

    Footprint outline
      Edge   From        To          Tips with  Open
      front  (0, 0)      (800, 0)      no push  top, bottom
      right  (800, 0)    (800, 450)    141.0 N  nothing
      back   (800, 450)  (0, 450)      110.1 N  nothing
      left   (0, 450)    (0, 0)        141.0 N  nothing

    Worst arrangement
      Open: top, bottom
      Overhanging loads: clothes, clothes, toddler
      It falls to the front with no push at all.

    To pass with ballast
      Fix 12.7 kg of dry sand in the plinth, spread evenly, 54 mm deep.
      The space holds 33.0 kg. It then takes 45.3 N to tip, to the front.

    To pass with wider feet
      Extend the feet 80 mm to the front.
      The outline becomes (0, -80), (800, -80), (800, 450), (0, 450).
      It then takes 45.3 N to tip, to the front.

    To pass with an anchor
      Fix it to the wall at 819 mm, with an anchor rated for 320 N or more.
      It then takes 47.5 N to tip, to the front.

    """
  with_tool(() => {
    expect run_command("-", input: "{chest}wall: back at 500\nanchor: 120 N at 700")
      == CommandResult { exit_code: 1, stdout: expected }
  })
}

test "an anchored stand on three castors tips along the wall, about a corner" with scenarios {
  text = """
    piece: Stand on three castors
    push: 60 N
    material pine: 510 kg/m3
    material steel: 7850 kg/m3
    foot: 0 x 0 at 250 30
    foot: 0 x 0 at 40 370
    foot: 0 x 0 at 470 370
    board base: pine 500 x 400 x 30 at 0 0 60
    board left side: pine 19 x 400 x 900 at 0 0 90
    board right side: pine 19 x 400 x 900 at 481 0 90
    board back: pine 462 x 19 x 900 at 19 381 90
    board top: pine 500 x 400 x 19 at 0 0 990
    ballast the base: steel 300 x 200 x 40 at 100 150 90
    wall: back at 420
    anchor: 2000 N at 1000
    """
  expected = """
    Stand on three castors
    FAILS: it doesn't resist a push of 60 N at 1009 mm above the floor.
    It weighs 16.0 kg empty. Checked 1 combination of open and shut parts.
    Without its anchor, it takes 17.8 N to tip, to the front-left.

    Footprint outline
      Edge         From        To          Tips with  Open
      front-right  (250, 30)   (470, 370)    287.6 N  nothing
      back         (470, 370)  (40, 370)     514.5 N  nothing
      front-left   (40, 370)   (250, 30)     278.2 N  nothing
      left         (40, 370)   (40, 370)      32.6 N  nothing
      right        (470, 370)  (470, 370)     34.2 N  nothing

    Worst arrangement
      Open: nothing
      Overhanging loads: nothing
      It tips to the left with a push of 32.6 N (3.3 kg on a luggage scale).
      It tips first. Sliding takes 62.7 N, with friction of 0.40.

    To pass with ballast
      Fix 13.5 kg of steel in the base, spread evenly, 29 mm deep.
      The space holds 18.8 kg. It then takes 60.2 N to tip, to the left.

    To pass with wider feet
      Extend the feet 177 mm to the left, 167 mm to the right.
      The outline becomes (73, 30), (417, 30), (637, 370), (-137, 370).
      It then takes 60.1 N to tip, to the left.

    To pass with an anchor
      No anchor will do, as it would still tip to the left.

    """
  with_tool(() => {
    expect run_command("-", input: text) == CommandResult { exit_code: 1, stdout: expected }
  })
}

// The ballast line is the description's last.
fn in_bags(text: Str, kilograms: Str) -> Text { "{text.trim_end()} in {kilograms} kg bags" }

// Returns the advice on ballast. All else has to be just as it is for loose ballast.
fn advice_in_bags(text: Str, kilograms: Str) -> List<Text> {
  (loose, bagged) =
    (run_command("-", input: text), run_command("-", input: in_bags(text, kilograms)))
  (was, now) = (ballast_lines(loose.stdout), ballast_lines(bagged.stdout))
  expect bagged
    == CommandResult { ..loose, stdout: loose.stdout.replace(was.join("\n  "), now.join("\n  ")) }
  now
}

fn ballast_lines(report: Str) -> List<Text> { printed.section(report, "To pass with ballast") }

// The chest needs 18.9 kg.
test "ballast is rounded up to whole bags, and an exact multiple gets no extra one" with scenarios {
  with_tool(() => {
    expect advice_in_bags(chest, "5") == [
      "Fix 4 bags of dry sand in the plinth, 20.0 kg in all, spread evenly.",
      "The space holds 33.0 kg. It then takes 49.6 N to tip, to the front.",
    ]
    expect advice_in_bags(chest, "6.3") == [
      "Fix 3 bags of dry sand in the plinth, 18.9 kg in all, spread evenly.",
      "The space holds 33.0 kg. It then takes 45.1 N to tip, to the front.",
    ]
    expect advice_in_bags(cupboard, "20") == [
      "Fix 1 bag of dry sand in the plinth, 20.0 kg in all, spread evenly.",
      "The space holds 33.1 kg. It then takes 64.7 N to tip, to the front.",
    ]
  })
}

test "bags count a weak anchor, and a door at its worst angle" with scenarios {
  with_tool(() => {
    anchored = "wall: back at 500\nanchor: 120 N at 700\n{chest}"
    expect advice_in_bags(anchored, "2.5") == [
      "Fix 6 bags of dry sand in the plinth, 15.0 kg in all, spread evenly.",
      "The space holds 33.0 kg. It then takes 54.7 N to tip, to the front.",
    ]
    expect advice_in_bags(stand.replace("steel", "steel shot").replace("7850", "4600"), "1") == [
      "Fix 5 bags of steel shot in the base, 5.0 kg in all, spread evenly.",
      "The space holds 7.3 kg. It then takes 46.3 N to tip, to the front-left.",
    ]
  })
}

test "a number of bags has no comma" with scenarios {
  text = plinth_with("ballast the tray: sand 600 x 400 x 500 at 0 0 1000").replace("100 N", "300 N")
  with_tool(() => {
    expect advice_in_bags(text, "0.1")[0]
      == "Fix 1051 bags of sand in the tray, 105.1 kg in all, spread evenly."
  })
}

test "bags may fill the space, but if they'd overfill it the ballast is loose" with scenarios {
  text = plinth_with("ballast the tray: sand 200 x 200 x 60 at 200 100 1000")
  with_tool(() => {
    expect advice_in_bags(text, "1.8") == [
      "Fix 2 bags of sand in the tray, 3.6 kg in all, spread evenly.",
      "The space holds 3.6 kg. It then takes 101.2 N to tip, to the front.",
    ]
    expect advice_in_bags(text, each("1.9", "3.7", "100")) == [
      "Whole bags won't fit, so use loose ballast.",
      "Fix 3.1 kg of sand in the tray, spread evenly, 52 mm deep.",
      "The space holds 3.6 kg. It then takes 100.2 N to tip, to the front.",
    ]
  })
}

test "the chest's ballast is loose if its bags are 17 kg" with scenarios {
  with_tool(() => {
    expect advice_in_bags(chest, "17") == [
      "Whole bags won't fit, so use loose ballast.",
      "Fix 18.9 kg of dry sand in the plinth, spread evenly, 81 mm deep.",
      "The space holds 33.0 kg. It then takes 45.1 N to tip, to the front.",
    ]
  })
}

// It has 9.6 kg m at the front and 14.4 at the back. The tray's centre is 200 mm behind the feet,
// so more than 20.9 kg there takes the back under the 10.21 kg m that's needed.
test "if whole bags would tip the piece another way, the ballast is loose" with scenarios {
  text = plinth_with("ballast the tray: sand 500 x 200 x 200 at 50 600 0")
    .replace("foot: 600 x 400", "foot: 600 x 500")
  with_tool(() => {
    expect advice_in_bags(text, "20.9") == [
      "Fix 1 bag of sand in the tray, 20.9 kg in all, spread evenly.",
      "The space holds 30.0 kg. It then takes 100.2 N to tip, to the back.",
    ]
    expect advice_in_bags(text, "21") == [
      "With whole bags it would tip to the back, so use loose ballast.",
      "Fix 0.9 kg of sand in the tray, spread evenly, 6 mm deep.",
      "The space holds 30.0 kg. It then takes 100.3 N to tip, to the front.",
    ]
    expect advice_in_bags(text, "31")[0] == "Whole bags won't fit, so use loose ballast."
  })
}

test "bags change nothing where no ballast is suggested" with scenarios {
  (text, exit_code) = each(
    (cupboard.replace("45 N", "10 N"), 0),
    (plinth_with("ballast the tray: sand 200 x 200 x 50 at 200 100 1000"), 1),
    (plinth_with("ballast the tray: sand 200 x 200 x 900 at 200 400 0"), 1),
  )
  with_tool(() => {
    loose = run_command("-", input: text)
    expect loose.exit_code == exit_code and not loose.stdout.contains("Fix ")
    expect run_command("-", input: in_bags(text, "10")) == loose
  })
}

test "a piece whose bags have an impossible weight gets no report" with scenarios {
  weight = each("0", "2.55")
  with_tool(() => {
    expect run_command("-", input: in_bags(chest, weight))
      == refused("-: line 42: a bag must be 0.1 to 100 kg, to one place at most, not \"{weight}\"")
  })
}

test "a stand whose bags would tip it backward is told to use loose ballast" with scenarios {
  text = """
    piece: Stand with a rear box
    push: 60 N
    material pine: 500 kg/m3
    material dry sand: 1500 kg/m3
    foot: 600 x 400 at 0 0
    board carcass: pine 600 x 400 x 200 at 0 0 600
    fitting lock: 4 kg at 300 0 700
    ballast the rear box: dry sand 600 x 200 x 200 at 0 400 0 in 20 kg bags
    """
  expected = """
    Stand with a rear box
    FAILS: it doesn't resist a push of 60 N at 800 mm above the floor.
    It weighs 28.0 kg empty. Checked 1 combination of open and shut parts.

    Footprint outline
      Edge   From        To          Tips with  Open
      front  (0, 0)      (600, 0)       58.8 N  nothing
      right  (600, 0)    (600, 400)    102.9 N  nothing
      back   (600, 400)  (0, 400)       78.4 N  nothing
      left   (0, 400)    (0, 0)        102.9 N  nothing

    Worst arrangement
      Open: nothing
      Overhanging loads: nothing
      It tips to the front with a push of 58.8 N (5.9 kg on a luggage scale).
      It tips first. Sliding takes 109.8 N, with friction of 0.40.

    To pass with ballast
      With whole bags it would tip to the back, so use loose ballast.
      Fix 0.3 kg of dry sand in the rear box, spread evenly, 2 mm deep.
      The space holds 36.0 kg. It then takes 60.6 N to tip, to the front.

    To pass with wider feet
      Extend the feet 4 mm to the front.
      The outline becomes (0, -4), (600, -4), (600, 400), (0, 400).
      It then takes 60.2 N to tip, to the front.

    """
  with_tool(() => {
    expect run_command("-", input: text) == CommandResult { exit_code: 1, stdout: expected }
  })
}

test "a stand whose ballast would fail at a whole millimetre's depth is told to weigh it"
    with scenarios {
  text = """
    piece: Stand with a rear tray
    push: 60 N
    material pine: 500 kg/m3
    material dry sand: 1500 kg/m3
    foot: 600 x 400 at 0 0
    board carcass: pine 600 x 400 x 200 at 0 0 600
    material steel: 7850 kg/m3
    fitting lock: 1 kg at 300 0 700
    ballast the rear tray: steel 1000 x 600 x 10 at -200 400 0
    """
  expected = """
    Stand with a rear tray
    FAILS: it doesn't resist a push of 60 N at 800 mm above the floor.
    It weighs 25.0 kg empty. Checked 1 combination of open and shut parts.

    Footprint outline
      Edge   From        To          Tips with  Open
      front  (0, 0)      (600, 0)       58.8 N  nothing
      right  (600, 0)    (600, 400)     91.9 N  nothing
      back   (600, 400)  (0, 400)       63.7 N  nothing
      left   (0, 400)    (0, 0)         91.9 N  nothing

    Worst arrangement
      Open: nothing
      Overhanging loads: nothing
      It tips to the front with a push of 58.8 N (5.9 kg on a luggage scale).
      It tips first. Sliding takes 98.0 N, with friction of 0.40.

    To pass with ballast
      Fix 0.2 kg of steel in the rear tray, spread evenly. Weigh it, as a little more would fail.
      The space holds 47.1 kg. It then takes 60.5 N to tip, to the front.

    To pass with wider feet
      Extend the feet 5 mm to the front.
      The outline becomes (0, -5), (600, -5), (600, 400), (0, 400).
      It then takes 60.3 N to tip, to the front.

    """
  with_tool(() => {
    expect run_command("-", input: text) == CommandResult { exit_code: 1, stdout: expected }
  })
}

test "a stand that's read from a file slides first, and its ballast won't fit" with scenarios {
  text = """
    push: 80 N
    friction: 0.2
    material pine: 500 kg/m3
    material dry sand: 1500 kg/m3
    foot: 600 x 400 at 0 0
    board carcass: pine 600 x 400 x 200 at 0 0 600
    ballast the base: dry sand 400 x 200 x 50 at 100 100 0
    """
  expected = """
    The piece
    FAILS: it doesn't resist a push of 80 N at 800 mm above the floor.
    It weighs 24.0 kg empty. Checked 1 combination of open and shut parts.

    Footprint outline
      Edge   From        To          Tips with  Open
      front  (0, 0)      (600, 0)       58.8 N  nothing
      right  (600, 0)    (600, 400)     88.2 N  nothing
      back   (600, 400)  (0, 400)       58.8 N  nothing
      left   (0, 400)    (0, 0)         88.2 N  nothing

    Worst arrangement
      Open: nothing
      Overhanging loads: nothing
      It tips to the front with a push of 58.8 N (5.9 kg on a luggage scale).
      It slides first, unless a foot catches. Sliding takes 47.0 N, with friction of 0.20.

    To pass with ballast
      It won't fit. At least 8.7 kg is needed, and the base holds 6.0 kg of dry sand.

    To pass with wider feet
      Extend the feet 73 mm to the front, 73 mm to the back.
      The outline becomes (0, -73), (600, -73), (600, 473), (0, 473).
      It then takes 80.3 N to tip, to the front.

    """
  with_tool(() => {
    write_file("stand.txt", text)
    expect run_command("stand.txt") == CommandResult { exit_code: 1, stdout: expected }
  })
}

test "a stand that's pushed far too hard has no remedy" with scenarios {
  text = """
    piece: Stand, pushed far too hard
    push: 4500 N
    material pine: 500 kg/m3
    material dry sand: 1500 kg/m3
    foot: 600 x 400 at 0 0
    board carcass: pine 600 x 400 x 200 at 0 0 600
    ballast the front step: dry sand 600 x 200 x 100 at 0 -100 0
    """
  expected = """
    Stand, pushed far too hard
    FAILS: it doesn't resist a push of 4500 N at 800 mm above the floor.
    It weighs 24.0 kg empty. Checked 1 combination of open and shut parts.

    Footprint outline
      Edge   From        To          Tips with  Open
      front  (0, 0)      (600, 0)       58.8 N  nothing
      right  (600, 0)    (600, 400)     88.2 N  nothing
      back   (600, 400)  (0, 400)       58.8 N  nothing
      left   (0, 400)    (0, 0)         88.2 N  nothing

    Worst arrangement
      Open: nothing
      Overhanging loads: nothing
      It tips to the front with a push of 58.8 N (5.9 kg on a luggage scale).
      It tips first. Sliding takes 94.1 N, with friction of 0.40.

    To pass with ballast
      No amount in the front step will do, as its centre isn't inside the front edge.

    To pass with wider feet
      Even 10000 mm more on every side wouldn't do.

    """
  with_tool(() => {
    expect run_command("-", input: text) == CommandResult { exit_code: 1, stdout: expected }
  })
}

test "one row may have a drawer that's ajar, one that's fully open and a door" with scenarios {
  text = """
    piece: Craft stand
    push: 45 N
    material pine: 500 kg/m3
    material dry sand: 1500 kg/m3
    foot: 600 x 400 at 0 0
    board carcass: pine 600 x 400 x 200 at 0 0 600
    drawer along: slides 200 to front
      board tray: pine 500 x 400 x 10 at 50 0 500
      load cat: 4 kg at -100 -100 510 when open
    end
    drawer away: slides 200 to right
      board tray: pine 500 x 400 x 10 at 50 0 550
      load basket: 3 kg at 0 200 560 when open
    end
    leaf door: hinge at 0 0 600 swings right to front to left
      board door: pine 300 x 20 x 200 at 0 -20 600
    end
    """
  expected = """
    Craft stand
    PASSES: it resists a push of 45 N at 800 mm above the floor.
    It weighs 26.6 kg empty. Checked 8 combinations of open and shut parts.

    Footprint outline
      Edge   From        To          Tips with  Open
      front  (0, 0)      (600, 0)       55.2 N  along, door (90 degrees)
      right  (600, 0)    (600, 400)     96.4 N  away
      back   (600, 400)  (0, 400)       66.6 N  door
      left   (0, 400)    (0, 0)         82.2 N  along, away (ajar), door

    Worst arrangement
      Open: along, door (90 degrees)
      Overhanging loads: cat
      It tips to the front with a push of 55.2 N (5.6 kg on a luggage scale).
      It tips first. Sliding takes 120.0 N, with friction of 0.40.

    """
  with_tool(() => {
    expect run_command("-", input: text) == CommandResult { stdout: expected }
  })
}

test "three feet on a slanted line are refused" with scenarios {
  text = """
    push: 45 N
    material pine: 500 kg/m3
    foot: 0 x 0 at 0 0
    foot: 0 x 0 at 300 200
    foot: 0 x 0 at 600 400
    board carcass: pine 600 x 400 x 200 at 0 0 600
    """
  with_tool(() => {
    expect run_command("-", input: text)
      == refused("-: the feet are all in one line, so the piece can't stand")
  })
}

test "seventeen drawers, one above another, are too many" with scenarios {
  var text = """
    push: 45 N
    material pine: 500 kg/m3
    material dry sand: 1500 kg/m3
    foot: 600 x 400 at 0 0
    board carcass: pine 600 x 400 x 200 at 0 0 600
    """
  for number in 1..=17 {
    text += "\ndrawer d{number}: slides 300 to front"
    text += "\n  board tray: pine 500 x 400 x 5 at 50 0 {30 * number}\nend"
  }

  with_tool(() => {
    expect run_command("-", input: text) == refused(
      "-: there are more than 65,536 combinations of open and shut parts, which is too many to check"
    )
  })
}

test "a part that opens past the wall is reported before an anchor that's too low" with scenarios {
  text = """
    anchor: 200 N at 700
    wall: back at 420
    push: 45 N at 1500
    material pine: 500 kg/m3
    material dry sand: 1500 kg/m3
    foot: 600 x 400 at 0 0
    board carcass: pine 600 x 400 x 200 at 0 0 600
    drawer rear: slides 100 to back
      board tray: pine 500 x 400 x 10 at 50 0 500
    end
    """
  with_tool(() => {
    expect run_command("-", input: text) == refused(`-: "rear" would open past the wall`)
  })
}

test "damaged input is reported on or refused" (is_chest: Bool, position: u16, new_byte: u8?) {
  var input = if is_chest { copy chest.bytes } else { copy play_table.bytes }
  index = Int(position) % input.size
  if new_byte is some(byte) { input[index] = byte } else { input.truncate(index) }
  _ = try_report_on(input.utf8_lossy())
}

test "numbers at the ends of their ranges don't overflow" {
  (far, size) = (each(-10_000, 10_000), each(1, 10_000))
  text = """
    push: {each("0.1", "10000")} N at {each(1, 10_000)}
    material heavy: 25000 kg/m3
    foot: 0 x 0 at -10000 -10000
    foot: 0 x 0 at -9999 -10000
    foot: {each(0, 10_000)} x 0 at 10000 9999
    ballast space: heavy {size} x {size} x 9999 at -10000 -9999 1
    leaf flap: hinge at {-far} {-far} 0 swings {if far > 0 { "right" } else { "left" }} to up
      board speck: heavy 1 x 1 x 1 at {far} {far} 0
    end
    drawer tray: slides 10000 to back
      board speck: heavy 1 x 1 x 1 at {far} {-far} 0
      {each("load", "fitting")} lump: {each("0.001", "9999.999")} kg at {far} {each(far, -far)} 10000
    end
    """
  expect try_report_on(text) is not none
}

test "the heaviest load on the longest drawer doesn't overflow at either end" {
  (x, y) = (each(-10_000, 10_000), each(-10_000, 10_000))
  text = """
    push: 10000 N at {each(1, 10_000)}
    material heavy: 25000 kg/m3
    foot: 0 x 0 at -10000 -10000
    foot: 0 x 0 at -9999 -10000
    foot: 10000 x 10000 at 10000 9999
    drawer tray: slides 10000 to {each("front", "back", "left", "right")}
      board speck: heavy 1 x 1 x 1 at 0 0 0
      load lump: 9999.999 kg at {x} {y} 0 when open
    end
    """
  expect try_report_on(text) is not none
}

test "walls and anchors at the ends of their ranges don't overflow" {
  (side, x, y) = each(("left", -10_000, 0), ("front", 0, -10_000))
  text = """
    push: {each("0.1", "10000")} N at {each(1, 10_000)}
    material heavy: 25000 kg/m3
    foot: 0 x 0 at -10000 -10000
    foot: 0 x 0 at -9999 -10000
    foot: {each(0, 10_000)} x {each(0, 10_000)} at 10000 9999
    board post: heavy 1 x 1 x 10000 at {x} {y} {each(1, 10_000)}
    {each("load", "fitting")} lump: 9999 kg at 10000 {each(-10_000, 10_000)} 0
    ballast space: heavy 1 x 1 x 1 at 0 1 0
    wall: {side} at -10000
    anchor: {each("0.1", "10000")} N at 10000
    """
  expect try_report_on(text) is not none
}

// The space's centre is 1 mm inside the front edge, so it takes 10,197,263.98 kg.
test "the most bags don't overflow" {
  (bag, count) = each(("0.1", 101_972_640), ("100", 101_973))
  text = """
    push: 10000 N at 10000
    material heavy: 25000 kg/m3
    foot: 10000 x 10000 at 0 0
    board speck: heavy 1 x 1 x 1 at 5000 5000 0
    ballast space: heavy 10000 x 10000 x 10000 at 0 -4999 1 in {bag} kg bags
    """
  expect try_report_on(text) is some(report) and report.contains("Fix {count} bags of heavy")
}

test "the heaviest leaves, furthest from their hinges, don't overflow at any angle" {
  (far, swing) = (each(-10_000, 10_000), each("to front", "to back", "to up"))
  (from, last) = if far > 0 { ("right", "left") } else { ("left", "right") }
  (mass, ending) = each(("fitting", ""), ("load", ""), ("load", " when open"))
  text = """
    push: 10000 N at {each(1, 10_000)}
    material heavy: 25000 kg/m3
    foot: 0 x 0 at -10000 -10000
    foot: 0 x 0 at -9999 -10000
    foot: 10000 x 10000 at 10000 9999
    leaf door: hinge at {-far} {-far} 10000 swings {from} {swing}{each("", " to {last}")}
      board speck: heavy 1 x 1 x 1 at {far} {2 * far.sign() - far} 10000
      {mass} lump: 9999.999 kg at {far} {each(far, -far)} 0{ending}
    end
    """
  expect try_report_on(text) is not none
}
