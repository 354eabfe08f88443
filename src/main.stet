// tipcheck FILE
//
// Reads the description of a piece of furniture, and reports the smallest push that tips it.
import cli
import io
import system
import ./assessment { Refusal }
import ./combinations { max_combinations }
import ./description { Invalid }
import ./report

// Finds the smallest push that tips a piece of furniture, with its drawers and leaves open.
// Exits with 0 if the piece passes, 1 if it fails, and 2 if it can't be checked.
data Options {
  file: cli.FileOrDash,  // the piece's description, or - for standard input
}

Options is cli.Cli { file as "FILE" }

table Outcome | exit_code: u8 {
  passed      | 0
  failed      | 1
  refused     | 2
  output_lost | 3
}

fn read_text(file: cli.FileOrDash) -> Text {
  bytes = io.reader_or_stdin(file.path()).read_all()
  bytes.into_text() else fail Invalid { message: "it isn't text; save it as UTF-8" }
}

// Returns the report, and whether the piece passes.
fn check(file: cli.FileOrDash) -> (Text, Bool) {
  piece = description.read(read_text(file))
  found = assessment.assess(piece)
  (report.write(piece, found), found.passes())
}

fn explain(refusal: Refusal) -> Text {
  match refusal {
    :feet_in_a_line => "the feet are all in one line, so the piece can't stand"
    :too_many_combinations => "there are more than {max_combinations.with_commas()} combinations of open and shut parts, which is too many to check"
  }
}

fn stop(outcome: Outcome, message: Str) -> u8 {
  io.report(outcome.exit_code, "tipcheck: {system.unquoted_line(message)}")
}

fn main() -> u8 {
  options = cli.read<Options>("tipcheck") catch e { return cli.report(e) }
  name = options.file.text()
  (text, passes) = check(options.file) catch e {
    return stop(:refused, match e {
      io.Error(error) => error.unquoted()
      Invalid { line: some(line), message } => "{name}: line {line}: {message}"
      Invalid { line: none, message } => "{name}: {message}"
      Refusal(refusal) => "{name}: {explain(refusal)}"
    })
  }

  io.with_stdout(add => add(text)) catch e {
    return stop(:output_lost, "the report is incomplete: {e}")
  }

  if passes { Outcome.passed.exit_code } else { Outcome.failed.exit_code }
}
