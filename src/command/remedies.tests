// What the command suggests for loose ballast and wider feet.
import server/scenarios { CommandResult, run_command, write_file }
import /src/main { with_tool }
import /src/pieces { plinth, plinth_with }

fn ballast_report(line: Str) -> Text { run_command("-", input: plinth_with(line)).stdout }

test "a piece that fails is told what ballast would do, or why none would" with scenarios {
  with_tool(() => {
    expect ballast_report("ballast the tray: sand 200 x 200 x 60 at 200 100 1000").contains("""
      To pass with ballast
        Fix 3.1 kg of sand in the tray, spread evenly, 52 mm deep.
        The space holds 3.6 kg. It then takes 100.2 N to tip, to the front.
      """)
    expect ballast_report("ballast the tray: sand 200 x 200 x 50 at 200 100 1000")
      .contains("It won't fit. At least 3.1 kg is needed, and the tray holds 3.0 kg of sand.")
    expect ballast_report("ballast the box: sand 200 x 200 x 900 at 200 400 0")
      .contains("No amount in the box will do, as its centre isn't inside the back edge.")
    expect ballast_report("").contains("No space is described.")
  })
}

test "a stand whose ballast would fail at a whole millimetre's depth is told to weigh it"
    with scenarios {
  text = """
    piece: Stand with a rear tray
    push: 60 N
    material pine: 500 kg/m3
    material dry sand: 1500 kg/m3
    foot: 600 x 400 at 0 0
    board carcass: pine 600 x 400 x 200 at 0 0 600
    material steel: 7850 kg/m3
    fitting lock: 1 kg at 300 0 700
    ballast the rear tray: steel 1000 x 600 x 10 at -200 400 0
    """
  expected = """
    Stand with a rear tray
    FAILS: it doesn't resist a push of 60 N at 800 mm above the floor.
    It weighs 25.0 kg empty. Checked 1 combination of open and shut parts.

    Footprint outline
      Edge   From        To          Tips with  Open
      front  (0, 0)      (600, 0)       58.8 N  nothing
      right  (600, 0)    (600, 400)     91.9 N  nothing
      back   (600, 400)  (0, 400)       63.7 N  nothing
      left   (0, 400)    (0, 0)         91.9 N  nothing

    Worst arrangement
      Open: nothing
      Overhanging loads: nothing
      It tips to the front with a push of 58.8 N (5.9 kg on a luggage scale).
      It tips first. Sliding takes 98.0 N, with friction of 0.40.

    To pass with ballast
      Fix 0.2 kg of steel in the rear tray, spread evenly. Weigh it, as a little more would fail.
      The space holds 47.1 kg. It then takes 60.5 N to tip, to the front.

    To pass with wider feet
      Extend the feet 5 mm to the front.
      The outline becomes (0, -5), (600, -5), (600, 400), (0, 400).
      It then takes 60.3 N to tip, to the front.

    """
  with_tool(() => {
    expect run_command("-", input: text) == CommandResult { exit_code: 1, stdout: expected }
  })
}

test "a stand that's read from a file slides first, and its ballast won't fit" with scenarios {
  text = """
    push: 80 N
    friction: 0.2
    material pine: 500 kg/m3
    material dry sand: 1500 kg/m3
    foot: 600 x 400 at 0 0
    board carcass: pine 600 x 400 x 200 at 0 0 600
    ballast the base: dry sand 400 x 200 x 50 at 100 100 0
    """
  expected = """
    The piece
    FAILS: it doesn't resist a push of 80 N at 800 mm above the floor.
    It weighs 24.0 kg empty. Checked 1 combination of open and shut parts.

    Footprint outline
      Edge   From        To          Tips with  Open
      front  (0, 0)      (600, 0)       58.8 N  nothing
      right  (600, 0)    (600, 400)     88.2 N  nothing
      back   (600, 400)  (0, 400)       58.8 N  nothing
      left   (0, 400)    (0, 0)         88.2 N  nothing

    Worst arrangement
      Open: nothing
      Overhanging loads: nothing
      It tips to the front with a push of 58.8 N (5.9 kg on a luggage scale).
      It slides first, unless a foot catches. Sliding takes 47.0 N, with friction of 0.20.

    To pass with ballast
      It won't fit. At least 8.7 kg is needed, and the base holds 6.0 kg of dry sand.

    To pass with wider feet
      Extend the feet 73 mm to the front, 73 mm to the back.
      The outline becomes (0, -73), (600, -73), (600, 473), (0, 473).
      It then takes 80.3 N to tip, to the front.

    """
  with_tool(() => {
    write_file("stand.txt", text)
    expect run_command("stand.txt") == CommandResult { exit_code: 1, stdout: expected }
  })
}

test "a piece that fails is told how much wider its feet must be" with scenarios {
  with_tool(() => {
    expect run_command("-", input: plinth.replace("90 N", "100 N")).stdout.ends_with("""
      To pass with wider feet
        Extend the feet 13 mm to the front, 13 mm to the back.
        The outline becomes (0, -13), (600, -13), (600, 413), (0, 413).
        It then takes 100.2 N to tip, to the front.

      """)
    expect run_command("-", input: plinth.replace("90 N", "9000 N")).stdout
      .ends_with("Even 10000 mm more on every side wouldn't do.\n")
  })
}

test "a stand that's pushed far too hard has no remedy" with scenarios {
  text = """
    piece: Stand, pushed far too hard
    push: 4500 N
    material pine: 500 kg/m3
    material dry sand: 1500 kg/m3
    foot: 600 x 400 at 0 0
    board carcass: pine 600 x 400 x 200 at 0 0 600
    ballast the front step: dry sand 600 x 200 x 100 at 0 -100 0
    """
  expected = """
    Stand, pushed far too hard
    FAILS: it doesn't resist a push of 4500 N at 800 mm above the floor.
    It weighs 24.0 kg empty. Checked 1 combination of open and shut parts.

    Footprint outline
      Edge   From        To          Tips with  Open
      front  (0, 0)      (600, 0)       58.8 N  nothing
      right  (600, 0)    (600, 400)     88.2 N  nothing
      back   (600, 400)  (0, 400)       58.8 N  nothing
      left   (0, 400)    (0, 0)         88.2 N  nothing

    Worst arrangement
      Open: nothing
      Overhanging loads: nothing
      It tips to the front with a push of 58.8 N (5.9 kg on a luggage scale).
      It tips first. Sliding takes 94.1 N, with friction of 0.40.

    To pass with ballast
      No amount in the front step will do, as its centre isn't inside the front edge.

    To pass with wider feet
      Even 10000 mm more on every side wouldn't do.

    """
  with_tool(() => {
    expect run_command("-", input: text) == CommandResult { exit_code: 1, stdout: expected }
  })
}
