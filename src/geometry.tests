type Near = Int where -50 <= it <= 50
type Triple = (Near, Near, Near)

fn point(at: (Int, Int, Int)) -> Point { Point { x: at.0, y: at.1, z: at.2 } }
fn block(a: (Int, Int, Int), b: (Int, Int, Int)) -> Block { Block.between(point(a), point(b)) }

test "a drawer slides out of the front" {
  expect Motion.slide(:front, 300).move(block((0, 0, 500), (600, 400, 650)))
    == block((0, -300, 500), (600, 100, 650))
}

test "a drop leaf swings up level" {
  swing = Swing { hinge: point((0, 0, 700)), from: :down, toward: :left }
  expect Motion.swing(swing).move(block((-20, 0, 400), (0, 600, 700)))
    == block((-300, 0, 700), (0, 600, 720))
}

test "a door swings out to the front" {
  swing = Swing { hinge: point((0, -18, 0)), from: :right, toward: :front }
  expect Motion.swing(swing).move(block((0, -18, 100), (400, 0, 900)))
    == block((0, -418, 100), (18, -18, 900))
}

test "a folded top flips over to the side" {
  swing = Swing { hinge: point((0, 0, 720)), from: :right, toward: :up, is_half_turn: true }
  expect Motion.swing(swing).move(block((0, 0, 720), (500, 600, 740)))
    == block((-500, 0, 700), (0, 600, 720))
}

test "a swing keeps a board's size, and two half turns bring it back" (
  a: Triple,
  b: Triple,
  hinge: Triple,
  from: Direction,
  toward: Direction,
) {
  if from.alignment(toward) != 0 { return }
  swing = Swing { hinge: point(hinge), from, toward }
  (quarter, half) = (Motion.swing(swing), Motion.swing(Swing { ..swing, is_half_turn: true }))
  board = block(a, b)
  expect quarter.move(board).volume() == board.volume()
  expect half.move(half.move(board)) == board

  motion = each(Motion.slide(from, 7), quarter, half)
  expect motion.reversed().move(motion.move(board)) == board
}
