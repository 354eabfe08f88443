import ./samples { cabinet, combinations_of, drawer, edges_of, kilograms_at }

// A space that's 500 mm wide and 100 mm deep, with its centre at this y.
fn space_at(y: Int, height: Int = 1000) -> Space {
  place = Block {
    low: Point { x: 50, y: y - 50, z: 0 },
    high: Point { x: 550, y: y + 50, z: height },
  }

  Space { name: "base", place, material: "sand", density: 1000 }
}

fn advice(piece: Piece, space: Space) -> Text {
  (combinations, edges) = (combinations_of(piece), edges_of(piece))
  match size(piece, space, combinations, edges, balance.check(piece, combinations, edges)) {
    :add(Filling { weighed: Ballasted { ballast, worst }, .. }) =>
      "{ballast.micrograms / micrograms_per_gram} g, {ballast.place.high.z} mm, {worst.push} N"
    :too_much(kilograms) => "no room for {kilograms.units * 100} g"
    :badly_placed(edge) => "tips to the {edge.side()}"
  }
}

// To reach 100.1 N takes 10.21 kg m. This has 8 kg m at the front, and 14 kg m at the back.
fn chest() -> Piece {
  cabinet([drawer("drawer", :front, 300, kilograms_at(:board, 20, 300, 200))])
}

test "ballast further from the edge can be lighter" {
  expect advice(chest(), space_at(200)) == "11100 g, 222 mm, 100.2 N"
  expect advice(chest(), space_at(350)) == "6400 g, 128 mm, 100.4 N"
}

test "ballast is sized for the edge that needs the most, which may not be the worst" {
  expect advice(cabinet(), space_at(390)) == "20800 g, 416 mm, 100.1 N"
}

test "ballast may fill its space, but no more" {
  expect advice(chest(), space_at(200, height: 222)) == "11100 g, 222 mm, 100.2 N"
  expect advice(chest(), space_at(200, height: 221)) == "no room for 11100 g"
}

test "a space on the edge or beyond it is no help" {
  expect advice(chest(), space_at(each(0, -100))) == "tips to the front"
}

test "ballast behind the feet is suggested only if the piece doesn't then tip backward" {
  expect advice(chest(), space_at(500)) == "4500 g, 90 mm, 100.5 N"
  heavier = cabinet([drawer("drawer", :front, 2000, kilograms_at(:board, 20, 300, 200))])
  expect advice(heavier, space_at(500, height: 2000)) == "tips to the back"
}

test "a builder isn't sent to find room for ballast that would tip the piece backward" {
  expect advice(chest(), space_at(500, height: 1)) == "no room for 4500 g"
  heavier = cabinet([drawer("drawer", :front, 2000, kilograms_at(:board, 20, 300, 200))])
  expect advice(heavier, space_at(500, height: 1)) == "tips to the back"
}
