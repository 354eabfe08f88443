fn free_parts(count: Size) -> List<Interlocks> { List.filled(count, Interlocks()) }

test "a piece with no parts has one combination" { expect list([]) == [[]] }

test "two free parts have four combinations" {
  expect list(free_parts(2)) == [[], [0], [1], [0, 1]]
}

test "interlocked drawers open one at a time, with or without a free leaf" {
  expect list([[0], [0], []]) == [[], [0], [1], [2], [0, 2], [1, 2]]
}

test "a drawer in two interlocks doesn't lock their other drawers to each other" {
  expect list([[0], [0, 1], [1]]) == [[], [0], [1], [2], [0, 2]]
}

test "16 free parts are accepted and 17 are refused" {
  expect list(free_parts(16))?.size == 65_536
  expect list(free_parts(17)) is none
  expect list(free_parts(1000)) is none
}

test "the limit counts allowed combinations, and not parts" {
  drawers: List<Interlocks> = List.filled_by(100, _ => [0])
  expect list(drawers, 101)?.size == 101
  expect list(drawers, 100) is none
}

type Lock = Int where 0 <= it <= 3
type FewParts = List<List<Lock>> where it.size <= 7

test "matches trying every pattern of open and shut" (drawn: FewParts) {
  parts: List<Interlocks> = drawn.map(locks => locks.map(lock => Int(lock)))
  var expected = List<Combination>()
  for pattern in 0..(1 << parts.size) {
    var open = Combination()
    for part in 0..parts.size {
      if ((pattern >> part) & 1) == 1 { open.push(part) }
    }

    if [0, 1, 2, 3].all(lock => open.count(part => parts[part].has(lock)) <= 1) {
      expected.push(open)
    }
  }

  expect list(parts) == expected
}
