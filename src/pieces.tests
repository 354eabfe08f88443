// Descriptions that several files of tests share.

pub const chest: Str = embed "../examples/chest.txt"
pub const play_table: Str = embed "../examples/play-table.txt"

// The chest's last line.
pub const plinth_space = "ballast the plinth: dry sand 762 x 200 x 140 at 19 243 39"

// It weighs 48 kg, with its centre 200 mm inside the front edge: 9.6 kg m, or 94.14 N at a metre.
pub const plinth = """
  piece: Plinth
  push: 90 N
  material cork: 200 kg/m3
  foot: 600 x 400 at 0 0
  board block: cork 600 x 400 x 1000 at 0 0 0
  """

// The plinth has 9.6 kg m, and needs 10.21 kg m for this push, which takes 3.1 kg at its centre.
pub fn plinth_with(ballast_line: Str) -> Text {
  "{plinth.replace("90 N", "100 N at 1000")}\nmaterial sand: 1500 kg/m3\n{ballast_line}"
}

pub const stand = """
  piece: Three-footed stand
  push: 45 N
  material jarrah: 820 kg/m3
  material steel: 7850 kg/m3
  foot: 40 x 40 at 230 0
  foot: 40 x 40 at 0 460
  foot: 40 x 40 at 460 460
  board leg: jarrah 40 x 40 x 60 at 230 0 0
  board leg: jarrah 40 x 40 x 60 at 0 460 0
  board leg: jarrah 40 x 40 x 60 at 460 460 0
  board base: jarrah 500 x 500 x 40 at 0 0 60
  board left side: jarrah 30 x 470 x 500 at 0 0 100
  board right side: jarrah 30 x 470 x 500 at 470 0 100
  board back: jarrah 500 x 30 x 500 at 0 470 100
  board top: jarrah 500 x 500 x 40 at 0 0 600
  leaf door: hinge at 250 0 100 swings left to front
    board door: jarrah 250 x 19 x 500 at 0 -19 100
    load child: 12 kg at 235 -240 500 when open
  end
  ballast the base: steel 200 x 200 x 40 at 150 250 20
  """

pub const cupboard = """
  piece: Cupboard
  push: 45 N
  material pine: 510 kg/m3
  material dry sand: 1550 kg/m3
  foot: 600 x 450 at 0 0
  board left side: pine 19 x 450 x 800 at 0 0 0
  board right side: pine 19 x 450 x 800 at 581 0 0
  board top: pine 600 x 450 x 19 at 0 0 800
  board base: pine 562 x 431 x 19 at 19 0 100
  board back: pine 562 x 19 x 800 at 19 431 0
  leaf door: hinge at 0 0 100 swings right to front to left
    board door: pine 300 x 19 x 700 at 0 -19 100
    load child: 12 kg at -270 20 600 when open
  end
  ballast the plinth: dry sand 562 x 400 x 95 at 19 19 5
  """
