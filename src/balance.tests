import ./samples { cabinet, combinations_of, drawer, edges_of, kilograms_at }

fn balanced(piece: Piece) -> Balance { check(piece, combinations_of(piece), edges_of(piece)) }

// When it's open, its 10 kg are 100 mm in front of the feet.
fn front_drawer() -> Part {
  drawer("drawer", :front, 300, kilograms_at(:board, 10, 300, 200))
}

test "a plain cabinet tips most easily across its depth" {
  balance = balanced(cabinet())
  expect balance.rows.map(tipping => tipping.push) == [98.0, 147.0, 98.0, 147.0]
  expect balance.worst.edge.side() == "front"
}

test "each edge has its own worst combination" {
  balance = balanced(cabinet([front_drawer(), front_drawer()]))
  expect balance.rows.map(tipping => tipping.open) == [[0, 1], [], [], []]
  expect balance.worst.push == 78.4  // 50 x 0.2 - 20 x 0.1 = 8 kg m
}

test "an interlock keeps one drawer shut, where it helps" {
  locked = Part { ..front_drawer(), interlocks: [0] }
  worst = balanced(cabinet([locked, locked])).worst
  expect worst.open == [0] and worst.push == 107.8  // 50 x 0.2 + 10 x 0.2 - 10 x 0.1 = 11 kg m
}

test "everything open isn't the worst when parts open opposite ways" {
  rear = drawer("rear", :back, 350, kilograms_at(:board, 10, 300, 200))
  worst = balanced(cabinet([front_drawer(), rear])).worst
  expect worst.open == [1] and worst.edge.side() == "back"
}

test "a push that just balances the piece isn't resisted" {
  worst = balanced(cabinet()).worst
  expect worst.resists(97.9) and not worst.resists(98.0)
}
