// These tests run the real main on a simulated machine, for its input, output and exit codes. Those
// in command/ do too, with a file for each subject.
import server/scenarios { CommandResult, run_command, start_command, write_file }
import ./pieces { chest, play_table, plinth }

pub fn with_tool(scene: fn()) {
  scenarios.run(main, autostart: false, files: [("plinth", plinth)], scene)
}

pub fn refused(message: Str) -> CommandResult {
  CommandResult { exit_code: 2, stderr: "tipcheck: {message}\n" }
}

test "a piece that passes gets its report, and exits with 0" with scenarios {
  expected = """
    Plinth
    PASSES: it resists a push of 90 N at 1000 mm above the floor.
    It weighs 48.0 kg empty. Checked 1 combination of open and shut parts.

    Footprint outline
      Edge   From        To          Tips with  Open
      front  (0, 0)      (600, 0)       94.1 N  nothing
      right  (600, 0)    (600, 400)    141.2 N  nothing
      back   (600, 400)  (0, 400)       94.1 N  nothing
      left   (0, 400)    (0, 0)        141.2 N  nothing

    Worst arrangement
      Open: nothing
      Overhanging loads: nothing
      It tips to the front with a push of 94.1 N (9.5 kg on a luggage scale).
      It tips first. Sliding takes 188.2 N, with friction of 0.40.

    """
  with_tool(() => {
    expect run_command("plinth") == CommandResult { stdout: expected }
    expect run_command("-", input: plinth) == CommandResult { stdout: expected }
  })
}

test "a piece that fails exits with 1" with scenarios {
  with_tool(() => {
    pushed = run_command("-", input: plinth.replace("90 N", "94.1 N"))
    expect pushed.exit_code == 1
      and pushed.stdout.contains("FAILS: it doesn't resist a push of 94.1 N")
    loaded = run_command("-", input: "{plinth}\nload child: 25 kg at 1300 0 0")
    expect loaded.exit_code == 1 and loaded.stdout.contains("It falls to the right with no push")
  })
}

test "sliding first is reported, and doesn't make a piece pass" with scenarios {
  with_tool(() => {
    result = run_command("-", input: plinth.replace("90 N", "100 N\nfriction: 0.1"))
    expect result.exit_code == 1
    expect result.stdout.contains("It slides first, unless a foot catches. Sliding takes 47.0 N")
  })
}

test "a piece that can't be checked exits with 2, and gets no report" with scenarios {
  with_tool(() => {
    expect run_command("x") == refused("x: no such file or folder")
    write_file("photo", [0xff, 0xd8])
    expect run_command("photo") == refused("photo: it isn't text; save it as UTF-8")
    expect run_command("-", input: "\nfoot: 1")
      == refused("-: line 2: expected foot: WIDTH x DEPTH at X Y")
    expect run_command("-", input: plinth.replace("foot: 600 x 400", "foot: 600 x 0"))
      == refused("-: the feet are all in one line, so the piece can't stand")
    expect run_command("").exit_code == 2
  })
}

test "three feet on a slanted line are refused" with scenarios {
  text = """
    push: 45 N
    material pine: 500 kg/m3
    foot: 0 x 0 at 0 0
    foot: 0 x 0 at 300 200
    foot: 0 x 0 at 600 400
    board carcass: pine 600 x 400 x 200 at 0 0 600
    """
  with_tool(() => {
    expect run_command("-", input: text)
      == refused("-: the feet are all in one line, so the piece can't stand")
  })
}

test "a reader that goes away ends the tool with 141" with scenarios {
  with_tool(() => {
    process = start_command("plinth")
    process.close_output()
    expect process.wait_for_exit(1m) == 141
  })
}

test "the examples" with scenarios {
  with_tool(() => {
    // The frame's 12.88 kg at 400 mm hold 5.151 kg m. The shut flap adds 2.284, and the open one
    // takes away 0.353, and the child 2.5. That leaves 4.582 kg m, or 90.0 N at 499 mm.
    table_result = run_command("-", input: play_table)
    expect table_result.exit_code == 0
    expect table_result.stdout.contains("It tips to the right with a push of 90.0 N")

    chest_result = run_command("-", input: chest)
    expect chest_result.exit_code == 1 and chest_result.stdout.contains("Open: top, bottom\n")
    expect chest_result.stdout.contains("Fix 18.9 kg of dry sand")
    expect chest_result.stdout.contains("Extend the feet 119 mm to the front.")
  })
}
