// What the command does with a wall and an anchor.
import server/scenarios { CommandResult, run_command }
import /src/main { refused, with_tool }
import /src/pieces { chest, plinth, plinth_space, stand }

test "a wall alone holds nothing" with scenarios {
  with_tool(() => {
    expect run_command("-", input: "{plinth}\nwall: front at 0") == run_command("plinth")
  })
}

// The lid is 19 mm thick, and stands behind its hinge when it's up.
test "a toy box is refused if its lid would open into the wall" with scenarios {
  text = """
    piece: Toy box
    push: 100 N
    material pine: 510 kg/m3
    material sand: 1550 kg/m3
    foot: 800 x 450 at 0 0
    board f: pine 800 x 19 x 450 at 0 0 0
    board b: pine 800 x 19 x 450 at 0 431 0
    board l: pine 19 x 412 x 450 at 0 19 0
    board r: pine 19 x 412 x 450 at 781 19 0
    board base: pine 762 x 412 x 19 at 19 19 60
    leaf lid: hinge at 0 450 450 swings front to up
      board lid: pine 800 x 450 x 19 at 0 0 450
    end
    ballast plinth: sand 762 x 412 x 55 at 19 19 5
    """
  with_tool(() => {
    expect run_command("-", input: "{text}\nwall: back at 460")
      == refused(`-: "lid" would open past the wall`)
    expect run_command("-", input: "{text}\nwall: back at 469").exit_code == 1
  })
}

test "a part that opens past the wall is reported before an anchor that's too low" with scenarios {
  text = """
    anchor: 200 N at 700
    wall: back at 420
    push: 45 N at 1500
    material pine: 500 kg/m3
    material dry sand: 1500 kg/m3
    foot: 600 x 400 at 0 0
    board carcass: pine 600 x 400 x 200 at 0 0 600
    drawer rear: slides 100 to back
      board tray: pine 500 x 400 x 10 at 50 0 500
    end
    """
  with_tool(() => {
    expect run_command("-", input: text) == refused(`-: "rear" would open past the wall`)
  })
}

test "feet aren't suggested past the wall" with scenarios {
  text = plinth.replace("90 N", "100 N")
  with_tool(() => {
    expect run_command("-", input: "{text}\nwall: back at 413").stdout
      .contains("  The outline becomes (0, -13), (600, -13), (600, 413), (0, 413).\n")
    expect run_command("-", input: "{text}\nwall: back at 412").stdout
      .contains("To pass with wider feet\n  No feet that stop at the wall will do.\n")
  })
}

test "a chest that's 51 mm from the wall can't be anchored" with scenarios {
  text = "{chest}wall: back at 501\nanchor: 400 N at 819"
  with_tool(() => {
    expect run_command("-", input: text) == refused(
      "-: there's nothing to fix the anchor to, as no fixed board is within 50 mm of the wall at 819 mm up"
    )
  })
}

test "a chest's anchor isn't counted below half the push's height" with scenarios {
  with_tool(() => {
    expect run_command("-", input: "{chest}wall: back at 500\nanchor: 120 N at 409") == refused(
      "-: the anchor is too low; it has to be fixed at 410 mm or higher, which is half the push's height"
    )
  })
}

test "an anchor saves the stand, and the report says what it takes without one" with scenarios {
  expected = """
    Three-footed stand
    PASSES: it resists a push of 45 N at 640 mm above the floor.
    It weighs 36.2 kg empty. Checked 2 combinations of open and shut parts.
    Without its anchor, it takes 32.9 N to tip, to the front-left.

    Footprint outline
      Edge         From        To          Tips with  Open
      front        (230, 0)    (270, 0)      138.6 N  door
      front-right  (270, 0)    (500, 460)     77.4 N  door
      right        (500, 460)  (500, 500)    138.7 N  door
      back         (500, 500)  (0, 500)      162.1 N  nothing
      left         (0, 500)    (0, 460)      135.3 N  nothing
      front-left   (0, 460)    (230, 0)       48.7 N  door (30 degrees)

    Worst arrangement
      Open: door (30 degrees)
      Overhanging loads: child
      It tips to the front-left with a push of 48.7 N (4.9 kg on a luggage scale).

    """
  with_tool(() => {
    expect run_command("-", input: "{stand}\nwall: back at 520\nanchor: 150 N at 600")
      == CommandResult { stdout: expected }
  })
}

test "an anchor at half the push's height counts, and so does sand on a shelf" with scenarios {
  text = chest.replace(plinth_space, """
    board shelf: pine 762 x 400 x 12 at 19 19 250
    ballast the shelf: dry sand 736 x 200 x 100 at 32 219 262
    wall: back at 500
    anchor: 120 N at 410
    """)
  expected = """
    Three-drawer chest
    FAILS: it doesn't resist a push of 45 N at 819 mm above the floor.
    It weighs 31.3 kg empty. Checked 6 combinations of open and shut parts.
    Without its anchor, it falls to the front with no push at all.

    Footprint outline
      Edge   From        To          Tips with  Open
      front  (0, 0)      (800, 0)      no push  top, bottom
      right  (800, 0)    (800, 450)    149.9 N  nothing
      back   (800, 450)  (0, 450)      104.6 N  nothing
      left   (0, 450)    (0, 0)        149.9 N  nothing

    Worst arrangement
      Open: top, bottom
      Overhanging loads: clothes, clothes, toddler
      It falls to the front with no push at all.

    To pass with ballast
      Fix 15.1 kg of dry sand in the shelf, spread evenly, 67 mm deep.
      The space holds 22.8 kg. It then takes 45.1 N to tip, to the front.

    To pass with wider feet
      Extend the feet 86 mm to the front.
      The outline becomes (0, -86), (800, -86), (800, 450), (0, 450).
      It then takes 45.4 N to tip, to the front.

    To pass with an anchor
      Fix it to the wall at 819 mm, with an anchor rated for 300 N or more.
      It then takes 47.4 N to tip, to the front.

    """
  with_tool(() => {
    expect run_command("-", input: text) == CommandResult { exit_code: 1, stdout: expected }
  })
}

test "a weak anchor counts toward ballast and feet, or is replaced" with scenarios {
  expected = """
    Three-drawer chest
    FAILS: it doesn't resist a push of 45 N at 819 mm above the floor.
    It weighs 29.4 kg empty. Checked 6 combinations of open and shut parts.
    Without its anchor, it falls to the front with no push at all.

    Footprint outline
      Edge   From        To          Tips with  Open
      front  (0, 0)      (800, 0)      no push  top, bottom
      right  (800, 0)    (800, 450)    141.0 N  nothing
      back   (800, 450)  (0, 450)      110.1 N  nothing
      left   (0, 450)    (0, 0)        141.0 N  nothing

    Worst arrangement
      Open: top, bottom
      Overhanging loads: clothes, clothes, toddler
      It falls to the front with no push at all.

    To pass with ballast
      Fix 12.7 kg of dry sand in the plinth, spread evenly, 54 mm deep.
      The space holds 33.0 kg. It then takes 45.3 N to tip, to the front.

    To pass with wider feet
      Extend the feet 80 mm to the front.
      The outline becomes (0, -80), (800, -80), (800, 450), (0, 450).
      It then takes 45.3 N to tip, to the front.

    To pass with an anchor
      Fix it to the wall at 819 mm, with an anchor rated for 320 N or more.
      It then takes 47.5 N to tip, to the front.

    """
  with_tool(() => {
    expect run_command("-", input: "{chest}wall: back at 500\nanchor: 120 N at 700")
      == CommandResult { exit_code: 1, stdout: expected }
  })
}

test "an anchored stand on three castors tips along the wall, about a corner" with scenarios {
  text = """
    piece: Stand on three castors
    push: 60 N
    material pine: 510 kg/m3
    material steel: 7850 kg/m3
    foot: 0 x 0 at 250 30
    foot: 0 x 0 at 40 370
    foot: 0 x 0 at 470 370
    board base: pine 500 x 400 x 30 at 0 0 60
    board left side: pine 19 x 400 x 900 at 0 0 90
    board right side: pine 19 x 400 x 900 at 481 0 90
    board back: pine 462 x 19 x 900 at 19 381 90
    board top: pine 500 x 400 x 19 at 0 0 990
    ballast the base: steel 300 x 200 x 40 at 100 150 90
    wall: back at 420
    anchor: 2000 N at 1000
    """
  expected = """
    Stand on three castors
    FAILS: it doesn't resist a push of 60 N at 1009 mm above the floor.
    It weighs 16.0 kg empty. Checked 1 combination of open and shut parts.
    Without its anchor, it takes 17.8 N to tip, to the front-left.

    Footprint outline
      Edge         From        To          Tips with  Open
      front-right  (250, 30)   (470, 370)    287.6 N  nothing
      back         (470, 370)  (40, 370)     514.5 N  nothing
      front-left   (40, 370)   (250, 30)     278.2 N  nothing
      left         (40, 370)   (40, 370)      32.6 N  nothing
      right        (470, 370)  (470, 370)     34.2 N  nothing

    Worst arrangement
      Open: nothing
      Overhanging loads: nothing
      It tips to the left with a push of 32.6 N (3.3 kg on a luggage scale).
      It tips first. Sliding takes 62.7 N, with friction of 0.40.

    To pass with ballast
      Fix 13.5 kg of steel in the base, spread evenly, 29 mm deep.
      The space holds 18.8 kg. It then takes 60.2 N to tip, to the left.

    To pass with wider feet
      Extend the feet 177 mm to the left, 167 mm to the right.
      The outline becomes (73, 30), (417, 30), (637, 370), (-137, 370).
      It then takes 60.1 N to tip, to the left.

    To pass with an anchor
      No anchor will do, as it would still tip to the left.

    """
  with_tool(() => {
    expect run_command("-", input: text) == CommandResult { exit_code: 1, stdout: expected }
  })
}

// With an anchor at 60 mm, its feet would have to grip with 446 N.
test "a screen isn't told to fix an anchor near the floor" with scenarios {
  text = """
    piece: Screen
    push: 45 N
    material pine: 500 kg/m3
    foot: 800 x 300 at 0 0
    board plinth: pine 800 x 300 x 60 at 0 0 0
    board panel: pine 800 x 40 x 1740 at 0 130 60
    wall: back at 350
    """
  expected = """
    Screen
    FAILS: it doesn't resist a push of 45 N at 1800 mm above the floor.
    It weighs 35.0 kg empty. Checked 1 combination of open and shut parts.

    Footprint outline
      Edge   From        To          Tips with  Open
      front  (0, 0)      (800, 0)       28.6 N  nothing
      right  (800, 0)    (800, 300)     76.3 N  nothing
      back   (800, 300)  (0, 300)       28.6 N  nothing
      left   (0, 300)    (0, 0)         76.3 N  nothing

    Worst arrangement
      Open: nothing
      Overhanging loads: nothing
      It tips to the front with a push of 28.6 N (2.9 kg on a luggage scale).
      It tips first. Sliding takes 137.4 N, with friction of 0.40.

    To pass with ballast
      No space is described. Add a ballast line to have it sized.

    To pass with wider feet
      No feet that stop at the wall will do.

    To pass with an anchor
      An anchor would be too low. It has to be fixed at 900 mm or higher.

    """
  with_tool(() => {
    expect run_command("-", input: text) == CommandResult { exit_code: 1, stdout: expected }
  })
}

const bookcase = """
  piece: Bookcase
  push: 50 N at 1400
  material pine: 510 kg/m3
  material ply: 600 kg/m3
  material steel: 7850 kg/m3
  foot: 800 x 300 at 0 0
  board l: pine 19 x 300 x 1800 at 0 0 0
  board r: pine 19 x 300 x 1800 at 781 0 0
  board top: pine 762 x 293 x 19 at 19 0 1781
  board s1: pine 762 x 293 x 19 at 19 0 100
  board s2: pine 762 x 293 x 19 at 19 0 600
  board s3: pine 762 x 293 x 19 at 19 0 1200
  board back: ply 762 x 7 x 1800 at 19 293 0
  load books: 40 kg at 400 150 700
  ballast plinth: steel 762 x 270 x 90 at 19 19 5
  """

test "a bookcase against the wall is told to use an anchor, and not to grow feet" with scenarios {
  expected = """
    Bookcase
    FAILS: it doesn't resist a push of 50 N at 1400 mm above the floor.
    It weighs 24.8 kg empty. Checked 1 combination of open and shut parts.

    Footprint outline
      Edge   From        To          Tips with  Open
      front  (0, 0)      (800, 0)       31.8 N  nothing
      right  (800, 0)    (800, 300)     69.7 N  nothing
      back   (800, 300)  (0, 300)       20.4 N  nothing
      left   (0, 300)    (0, 0)         69.7 N  nothing

    Worst arrangement
      Open: nothing
      Overhanging loads: nothing
      It tips to the back with a push of 20.4 N (2.0 kg on a luggage scale).
      It tips first. Sliding takes 97.5 N, with friction of 0.40.

    To pass with ballast
      Fix 29.0 kg of steel in plinth, spread evenly, 18 mm deep.
      The space holds 145.3 kg. It then takes 50.1 N to tip, to the back.

    To pass with wider feet
      No feet that stop at the wall will do.

    To pass with an anchor
      Fix it to the wall at 1800 mm, with an anchor rated for 100 N or more.
      It then takes 52.5 N to tip, to the back.

    """
  with_tool(() => {
    expect run_command("-", input: "{bookcase}\nwall: back at 300")
      == CommandResult { exit_code: 1, stdout: expected }
  })
}

test "a bookcase that stands well off the wall has room for feet, but no anchor" with scenarios {
  expected = """
    Bookcase
    FAILS: it doesn't resist a push of 50 N at 1400 mm above the floor.
    It weighs 24.8 kg empty. Checked 1 combination of open and shut parts.

    Footprint outline
      Edge   From        To          Tips with  Open
      front  (0, 0)      (800, 0)       31.8 N  nothing
      right  (800, 0)    (800, 300)     69.7 N  nothing
      back   (800, 300)  (0, 300)       20.4 N  nothing
      left   (0, 300)    (0, 0)         69.7 N  nothing

    Worst arrangement
      Open: nothing
      Overhanging loads: nothing
      It tips to the back with a push of 20.4 N (2.0 kg on a luggage scale).
      It tips first. Sliding takes 97.5 N, with friction of 0.40.

    To pass with ballast
      Fix 29.0 kg of steel in plinth, spread evenly, 18 mm deep.
      The space holds 145.3 kg. It then takes 50.1 N to tip, to the back.

    To pass with wider feet
      Extend the feet 105 mm to the front, 171 mm to the back.
      The outline becomes (0, -105), (800, -105), (800, 471), (0, 471).
      It then takes 50.1 N to tip, to the front.

    To pass with an anchor
      No fixed board is within 50 mm of the wall.

    """
  with_tool(() => {
    expect run_command("-", input: "{bookcase}\nwall: back at 471")
      == CommandResult { exit_code: 1, stdout: expected }
  })
}

test "an anchor to a side wall doesn't stop a bookcase tipping backward" with scenarios {
  expected = """
    Bookcase
    FAILS: it doesn't resist a push of 50 N at 1400 mm above the floor.
    It weighs 24.8 kg empty. Checked 1 combination of open and shut parts.
    Without its anchor, it takes 20.4 N to tip, to the back.

    Footprint outline
      Edge   From        To          Tips with  Open
      front  (0, 0)      (800, 0)       31.8 N  nothing
      right  (800, 0)    (800, 300)    130.4 N  nothing
      back   (800, 300)  (0, 300)       20.4 N  nothing
      left   (0, 300)    (0, 0)        130.4 N  nothing

    Worst arrangement
      Open: nothing
      Overhanging loads: nothing
      It tips to the back with a push of 20.4 N (2.0 kg on a luggage scale).
      It tips first. Sliding takes 97.5 N, with friction of 0.40.

    To pass with ballast
      Fix 29.0 kg of steel in plinth, spread evenly, 18 mm deep.
      The space holds 145.3 kg. It then takes 50.1 N to tip, to the back.

    To pass with wider feet
      Extend the feet 105 mm to the front, 171 mm to the back.
      The outline becomes (0, -105), (800, -105), (800, 471), (0, 471).
      It then takes 50.1 N to tip, to the front.

    To pass with an anchor
      No anchor will do, as it would still tip to the back.

    """
  with_tool(() => {
    expect run_command("-", input: "{bookcase}\nwall: left at -20\nanchor: 200 N at 1700")
      == CommandResult { exit_code: 1, stdout: expected }
  })
}
