// Reads a report back, as a builder would.

import ./description
import ./assessment
import ./report

// Returns none if the description is refused. A panic fails the test that calls this.
pub fn try_report_on(text: Str) -> Text? {
  piece = description.read(text) catch _ { return none }
  found = assessment.assess(piece) catch _ { return none }
  report.write(piece, found)
}

pub fn report_on(text: Str) -> Text { try_report_on(text) else panic("refused:\n{text}") }

pub fn figures(text: Str) -> List<F64> {
  text.words().filter_map(word => word.trim_chars(ascii_set("(),.")).to_float())
}

// Returns the lines under a title, or no lines if the report has no such section.
pub fn section(report: Str, title: Str) -> List<Text> {
  (_, some(rest)) = report.cut_text("\n{title}\n") else return []
  rest.cut_text("\n\n").0.lines().map(line => "{line.trim()}")
}

pub fn names(listed: Str) -> List<Text> {
  if listed == "nothing" { [] } else { listed.split(',').map(name => "{name.trim()}") }
}

// A row of the outline's table. `push` is none for "no push". A part in `open` may say how far.
pub data Row { side: Text, ends: List<F64>, push: F64?, open: List<Text> }

pub fn Row.parts(self) -> List<Text> { @open.map(part => "{part.cut_text(" (").0}") }

pub fn rows(report: Str) -> List<Row> {
  section(report, "Footprint outline")[1..].map(line => {
    cells = line.split_text("  ").map(cell => "{cell.trim()}").filter(cell => not cell.is_empty())
    [side, from, to, push, open] = cells else panic("a row has five cells")
    Row {
      side,
      ends: figures(from) + figures(to),
      push: if push == "no push" { none } else { figures(push)[0] },
      open: names(open),
    }
  })
}
