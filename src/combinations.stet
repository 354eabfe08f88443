// The ways that a piece's drawers and leaves can be left open.

pub const max_combinations = 65_536

// The numbers of the parts that are open, in rising order. Every other part is shut.
pub type Combination = List<Int>

// The numbers of the interlocks that one part belongs to.
pub type Interlocks = List<Int>

// Parts are numbered below `part_count`, and no two open ones share an interlock.
pub spec fn is_allowed(open: [Int], parts: [Interlocks], part_count: Int) -> Bool {
  part_count <= parts.size
    and (every part in open { 0 <= part < part_count })
    and every j in 0..open.size {
      every i in 0..j {
        open[i] < open[j] and are_independent(parts[open[i]], parts[open[j]])
      }
    }
}

pub spec fn are_independent(a: [Int], b: [Int]) -> Bool {
  every lock in a { not b.has(lock) }
}

spec fn may_join(open: [Int], parts: [Interlocks], part: Int) -> Bool {
  0 <= part < parts.size and every other in open {
    0 <= other < parts.size and are_independent(parts[other], parts[part])
  }
}

// The allowed combinations of the first `part_count` parts.
pub spec fn allowed(parts: [Interlocks], part_count: Int) -> [[Int]] {
  if part_count <= 0 { return [[]] }
  earlier = allowed(parts, part_count - 1)
  earlier + joined(earlier, parts, part_count - 1)
}

spec fn joined(earlier: [[Int]], parts: [Interlocks], part: Int) -> [[Int]] {
  open = earlier.last() else return []
  joined(earlier[..earlier.size - 1], parts, part)
    + if may_join(open, parts, part) { [open + [part]] } else { [] }
}

fn can_join(open: [Int], parts: [Interlocks], part: Int) -> Bool {
  require 0 <= part < parts.size
  claim result == may_join(open, parts, part)

  open.all(other => parts[other].all(lock => not parts[part].has(lock)))
}

// Lists every allowed combination once, starting with everything shut. A combination comes before
// any that opens more besides. Returns none if there are more than `limit`.
pub fn list(parts: [Interlocks], limit: Int = max_combinations) -> List<Combination>? {
  require limit >= 1
  claim (result is none) == (allowed(parts, parts.size).size > limit)
  claim if result is some(found) { found == allowed(parts, parts.size) }
  claim if result is some(found) {
    every open: Combination {
      found.count_of(open) == if is_allowed(open, parts, parts.size) { 1 } else { 0 }
    }
  }

  // Interlocked drawers are never opened together.
  claim if result is some(found) {
    every open in found {
      every a in open {
        every b in open {
          a == b or every lock in parts[a] { not parts[b].has(lock) }
        }
      }
    }
  }

  var found: List<Combination> = [[]]
  for part in 0..parts.size {
    invariant found == allowed(parts, part) and found.size <= limit

    spec earlier = found
    earlier_count = found.size
    for at in 0..earlier_count {
      invariant found == earlier + joined(earlier[..at], parts, part)

      prove found[at] == earlier[at]
      if can_join(found[at], parts, part) { found.push(found[at] + [part]) }
    }

    if found.size > limit {
      proof more_parts_allow_more(parts, part + 1, parts.size)
      return none
    }
  }

  prove every open: Combination {
    found.count_of(open) == if is_allowed(open, parts, parts.size) { 1 } else { 0 }
  } by {
    each_is_listed_once(parts, parts.size, open)
  }

  prove every open in found { is_allowed(open, parts, parts.size) } by {
    each_is_listed_once(parts, parts.size, open)
  }

  found
}

proof fn more_parts_allow_more(parts: [Interlocks], fewer: Int, more: Int) {
  require 0 <= fewer <= more
  claim allowed(parts, fewer).size <= allowed(parts, more).size
  decreases more

  if fewer < more { more_parts_allow_more(parts, fewer, more - 1) }
}

proof fn count_joined(earlier: [[Int]], parts: [Interlocks], part: Int, open: [Int]) {
  claim joined(earlier, parts, part).count_of(open)
    == if open.size > 0
        and open[open.size - 1] == part
        and may_join(open[..open.size - 1], parts, part) {
          earlier.count_of(open[..open.size - 1])
        } else {
          0
        }

  if earlier.size > 0 { count_joined(earlier[..earlier.size - 1], parts, part, open) }
}

proof fn each_is_listed_once(parts: [Interlocks], part_count: Int, open: [Int]) {
  require 0 <= part_count <= parts.size
  claim allowed(parts, part_count).count_of(open)
    == if is_allowed(open, parts, part_count) { 1 } else { 0 }
  decreases part_count

  if part_count > 0 {
    each_is_listed_once(parts, part_count - 1, open)
    count_joined(allowed(parts, part_count - 1), parts, part_count - 1, open)
    if open.size > 0 {
      each_is_listed_once(parts, part_count - 1, open[..open.size - 1])
    }
  }
}
