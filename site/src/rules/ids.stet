// Ids for new places and withdrawals.

// It's above all the others, so that ids are in order of age, unless a hand-written file has left
// no room there.
pub fn unused(taken: [Int]) -> Int {
  claim not taken.has(result)
  claim taken.has(Int.max_value()) or every id in taken { id < result }

  var next = (taken.max() else 0).checked_add(1) else 1
  while taken.has(next) { next += 1 }
  next
}

expect unused([]) == 1
expect unused([4, 0, 2]) == 5
expect unused([1, Int.max_value(), 2]) == 3
