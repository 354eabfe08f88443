// A small description that the tests of reading and of vetting add their own lines to.
import ./description { read }

// It has four lines, so a test's own lines start at the fifth.
pub const stool = """
  push: 50 N
  material radiata pine: 500 kg/m3
  foot: 300 x 200 at 0 0
  board seat: radiata pine 300 x 200 x 20 at 0 0 400
  """

pub fn refusal(text: Str) -> Text {
  _ = read(text) catch e {
    return if e.line is some(line) { "{line}: {e.message}" } else { e.message }
  }

  "accepted"
}

pub fn refusal_of(lines: Str) -> Text { refusal("{stool}\n{lines}") }

// It takes three lines.
pub fn tray(name: Str) -> Text {
  "drawer {name}: slides 150 to front\nboard base: radiata pine 200 x 200 x 10 at 50 0 380\nend\n"
}

pub fn flap(swings: Str, at: Str = "0 0 420") -> Text {
  "leaf flap: hinge at 0 0 420 swings {swings}\nboard flap: radiata pine 300 x 200 x 20 at {at}\nend"
}
