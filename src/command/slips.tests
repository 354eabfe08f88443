// The command refuses slips in a description that could pass a piece that tips.
import server/scenarios { run_command }
import /src/main { refused, with_tool }
import /src/pieces { chest, play_table, plinth_space }

// The flaps hang down, and tip the table at 90.0 N. Written backward, they'd swing in under it.
test "a table doesn't pass because its swings are written backward" with scenarios {
  text = play_table.replace("45 N", "95 N")
  backward = text.replace("down to left", "left to down").replace("down to right", "right to down")
  with_tool(() => {
    expect run_command("-", input: text).exit_code == 1
    expect run_command("-", input: backward)
      == refused(`-: line 21: "left flap" doesn't point left from its hinge when it's shut`)
  })
}

test "a table doesn't pass because its flaps are said to swing in through its legs" with scenarios {
  text = play_table
    .replace("45 N", "95 N")
    .replace("at 0 0 480 swings down to left", "at 0 0 480 swings down to right")
    .replace("at 800 0 480 swings down to right", "at 800 0 480 swings down to left")
  with_tool(() => {
    expect run_command("-", input: text)
      == refused(`-: "left flap" would open through the board "leg"`)
  })
}

test "a chest doesn't pass because its toddler is placed with the drawer shut" with scenarios {
  text = chest.replace("45 N", "10 N")
  with_tool(() => {
    expect run_command("-", input: text).stdout.contains("It falls to the front with no push")
    expect run_command("-", input: text.replace("400 -340 385", "400 10 385")) == refused(
      `-: line 38: the load "toddler" is on "bottom" when that's shut; give its place with the part fully open`
    )
  })
}

test "a table isn't held down by a top that's pasted twice" with scenarios {
  top = "board top: spotted gum 800 x 600 x 19 at 0 0 480\n"
  with_tool(() => {
    expect run_command("-", input: play_table.replace(top, top + top))
      == refused(`-: line 17: the board "top" is mostly inside the board "top"`)
  })
}

// The legs run through the top, and exactly half of the rail is in it.
test "boards that meet in a joint are both weighed in full" with scenarios {
  text = play_table.replace("45 x 45 x 480", "45 x 45 x 499")
    + "board rail: spotted gum 710 x 20 x 20 at 45 290 470"
  with_tool(() => {
    result = run_command("-", input: text)
    expect result.exit_code == 0 and result.stdout.contains("It weighs 18.9 kg empty.")
    expect result.stdout.contains("It tips to the right with a push of 93.4 N")
  })
}

// Sand that's sized as if it stayed put goes out with the drawer, and the chest still fails.
test "ballast isn't suggested in a drawer" with scenarios {
  text = chest.replace(
    "the plinth: dry sand 762 x 200 x 140 at 19 243 39",
    "the bottom drawer: dry sand 700 x 170 x 180 at 40 243 197",
  )
  with_tool(() => {
    expect run_command("-", input: text)
      == refused(`-: the space for ballast is in or on "bottom", which moves`)
  })
}

test "nor if a fixed runner laps the drawer's tray, or the tray is a fitting" with scenarios {
  text =
    chest.replace(plinth_space, "ballast the bottom drawer: dry sand 736 x 400 x 140 at 32 19 200")
  input = each(
    "{text}board runner: pine 19 x 400 x 3 at 19 19 197",
    text.replace(
      "board tray:  ply 736 x 400 x 12 at 32 19 185",
      "fitting tray: 2.12 kg at 400 219 191",
    ),
  )
  with_tool(() => {
    expect run_command("-", input: input)
      == refused(`-: the space for ballast is in or on "bottom", which moves`)
  })
}
