// What the command suggests for ballast that comes in bags.
import server/scenarios { CommandResult, run_command }
import /src/main { refused, with_tool }
import /src/pieces { chest, cupboard, plinth_with, stand }
import /src/printed

// The ballast line is the description's last.
fn in_bags(text: Str, kilograms: Str) -> Text { "{text.trim_end()} in {kilograms} kg bags" }

// Returns the advice on ballast. All else has to be just as it is for loose ballast.
fn advice_in_bags(text: Str, kilograms: Str) -> List<Text> {
  (loose, bagged) =
    (run_command("-", input: text), run_command("-", input: in_bags(text, kilograms)))
  (was, now) = (ballast_lines(loose.stdout), ballast_lines(bagged.stdout))
  expect bagged
    == CommandResult { ..loose, stdout: loose.stdout.replace(was.join("\n  "), now.join("\n  ")) }
  now
}

fn ballast_lines(report: Str) -> List<Text> { printed.section(report, "To pass with ballast") }

// The chest needs 18.9 kg.
test "ballast is rounded up to whole bags, and an exact multiple gets no extra one" with scenarios {
  with_tool(() => {
    expect advice_in_bags(chest, "5") == [
      "Fix 4 bags of dry sand in the plinth, 20.0 kg in all, spread evenly.",
      "The space holds 33.0 kg. It then takes 49.6 N to tip, to the front.",
    ]
    expect advice_in_bags(chest, "6.3") == [
      "Fix 3 bags of dry sand in the plinth, 18.9 kg in all, spread evenly.",
      "The space holds 33.0 kg. It then takes 45.1 N to tip, to the front.",
    ]
    expect advice_in_bags(cupboard, "20") == [
      "Fix 1 bag of dry sand in the plinth, 20.0 kg in all, spread evenly.",
      "The space holds 33.1 kg. It then takes 64.7 N to tip, to the front.",
    ]
  })
}

test "bags count a weak anchor, and a door at its worst angle" with scenarios {
  with_tool(() => {
    anchored = "wall: back at 500\nanchor: 120 N at 700\n{chest}"
    expect advice_in_bags(anchored, "2.5") == [
      "Fix 6 bags of dry sand in the plinth, 15.0 kg in all, spread evenly.",
      "The space holds 33.0 kg. It then takes 54.7 N to tip, to the front.",
    ]
    expect advice_in_bags(stand.replace("steel", "steel shot").replace("7850", "4600"), "1") == [
      "Fix 5 bags of steel shot in the base, 5.0 kg in all, spread evenly.",
      "The space holds 7.3 kg. It then takes 46.3 N to tip, to the front-left.",
    ]
  })
}

test "a number of bags has no comma" with scenarios {
  text = plinth_with("ballast the tray: sand 600 x 400 x 500 at 0 0 1000").replace("100 N", "300 N")
  with_tool(() => {
    expect advice_in_bags(text, "0.1")[0]
      == "Fix 1051 bags of sand in the tray, 105.1 kg in all, spread evenly."
  })
}

test "bags may fill the space, but if they'd overfill it the ballast is loose" with scenarios {
  text = plinth_with("ballast the tray: sand 200 x 200 x 60 at 200 100 1000")
  with_tool(() => {
    expect advice_in_bags(text, "1.8") == [
      "Fix 2 bags of sand in the tray, 3.6 kg in all, spread evenly.",
      "The space holds 3.6 kg. It then takes 101.2 N to tip, to the front.",
    ]
    expect advice_in_bags(text, each("1.9", "3.7", "100")) == [
      "Whole bags won't fit, so use loose ballast.",
      "Fix 3.1 kg of sand in the tray, spread evenly, 52 mm deep.",
      "The space holds 3.6 kg. It then takes 100.2 N to tip, to the front.",
    ]
  })
}

test "the chest's ballast is loose if its bags are 17 kg" with scenarios {
  with_tool(() => {
    expect advice_in_bags(chest, "17") == [
      "Whole bags won't fit, so use loose ballast.",
      "Fix 18.9 kg of dry sand in the plinth, spread evenly, 81 mm deep.",
      "The space holds 33.0 kg. It then takes 45.1 N to tip, to the front.",
    ]
  })
}

// It has 9.6 kg m at the front and 14.4 at the back. The tray's centre is 200 mm behind the feet,
// so more than 20.9 kg there takes the back under the 10.21 kg m that's needed.
test "if whole bags would tip the piece another way, the ballast is loose" with scenarios {
  text = plinth_with("ballast the tray: sand 500 x 200 x 200 at 50 600 0")
    .replace("foot: 600 x 400", "foot: 600 x 500")
  with_tool(() => {
    expect advice_in_bags(text, "20.9") == [
      "Fix 1 bag of sand in the tray, 20.9 kg in all, spread evenly.",
      "The space holds 30.0 kg. It then takes 100.2 N to tip, to the back.",
    ]
    expect advice_in_bags(text, "21") == [
      "With whole bags it would tip to the back, so use loose ballast.",
      "Fix 0.9 kg of sand in the tray, spread evenly, 6 mm deep.",
      "The space holds 30.0 kg. It then takes 100.3 N to tip, to the front.",
    ]
    expect advice_in_bags(text, "31")[0] == "Whole bags won't fit, so use loose ballast."
  })
}

test "a stand whose bags would tip it backward is told to use loose ballast" with scenarios {
  text = """
    piece: Stand with a rear box
    push: 60 N
    material pine: 500 kg/m3
    material dry sand: 1500 kg/m3
    foot: 600 x 400 at 0 0
    board carcass: pine 600 x 400 x 200 at 0 0 600
    fitting lock: 4 kg at 300 0 700
    ballast the rear box: dry sand 600 x 200 x 200 at 0 400 0 in 20 kg bags
    """
  expected = """
    Stand with a rear box
    FAILS: it doesn't resist a push of 60 N at 800 mm above the floor.
    It weighs 28.0 kg empty. Checked 1 combination of open and shut parts.

    Footprint outline
      Edge   From        To          Tips with  Open
      front  (0, 0)      (600, 0)       58.8 N  nothing
      right  (600, 0)    (600, 400)    102.9 N  nothing
      back   (600, 400)  (0, 400)       78.4 N  nothing
      left   (0, 400)    (0, 0)        102.9 N  nothing

    Worst arrangement
      Open: nothing
      Overhanging loads: nothing
      It tips to the front with a push of 58.8 N (5.9 kg on a luggage scale).
      It tips first. Sliding takes 109.8 N, with friction of 0.40.

    To pass with ballast
      With whole bags it would tip to the back, so use loose ballast.
      Fix 0.3 kg of dry sand in the rear box, spread evenly, 2 mm deep.
      The space holds 36.0 kg. It then takes 60.6 N to tip, to the front.

    To pass with wider feet
      Extend the feet 4 mm to the front.
      The outline becomes (0, -4), (600, -4), (600, 400), (0, 400).
      It then takes 60.2 N to tip, to the front.

    """
  with_tool(() => {
    expect run_command("-", input: text) == CommandResult { exit_code: 1, stdout: expected }
  })
}

test "bags change nothing where no ballast is suggested" with scenarios {
  (text, exit_code) = each(
    (cupboard.replace("45 N", "10 N"), 0),
    (plinth_with("ballast the tray: sand 200 x 200 x 50 at 200 100 1000"), 1),
    (plinth_with("ballast the tray: sand 200 x 200 x 900 at 200 400 0"), 1),
  )
  with_tool(() => {
    loose = run_command("-", input: text)
    expect loose.exit_code == exit_code and not loose.stdout.contains("Fix ")
    expect run_command("-", input: in_bags(text, "10")) == loose
  })
}

test "a piece whose bags have an impossible weight gets no report" with scenarios {
  weight = each("0", "2.55")
  with_tool(() => {
    expect run_command("-", input: in_bags(chest, weight))
      == refused("-: line 42: a bag must be 0.1 to 100 kg, to one place at most, not \"{weight}\"")
  })
}
