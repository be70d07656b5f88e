// Water mixes, so a part of it is seldom a whole number of units. This rounds the parts so that
// they still add up.

const precision = 1e9

// Divides `total` by `fractions`, which add up to about 1 unless `total` is 0.
pub fn by_fractions(total: Int, fractions: [F64]) -> List<Int> {
  require total >= 0
  require total == 0 or (fractions.sum() - 1.0).abs() < 1e-6
  claim result.size == fractions.size and result.sum() == total
  claim every share in result { share >= 0 }

  if total == 0 { return List.filled(fractions.size, 0) }
  apportion(
    total,
    fractions.map(part => (part * precision).round().to_int() else panic("it's at most 1")),
  )
}

// Each share is rounded down, and the units that are left go to those that lost the most.
pub fn apportion(total: Int, weights: [Int]) -> List<Int> {
  require total >= 0 and weights.sum() > 0 and weights.all(weight => weight >= 0)
  claim result.size == weights.size and result.sum() == total
  claim every share in result { share >= 0 }

  // Each share is less than one unit from its exact value.
  claim every i in 0..weights.size {
    (total * weights[i] - result[i] * weights.sum()).abs() < weights.sum()
  }

  whole = weights.sum()
  var shares = List<Int>(), owed = List<Int>()
  for at, weight in weights {
    invariant shares.size == at and owed.size == at
    invariant shares.sum() * whole + owed.sum() == total * weights[..at].sum()
    invariant every i in 0..at {
      owed[i] == total * weights[i] - shares[i] * whole and 0 <= owed[i] < whole
    }

    shares.push(total * weight / whole)
    owed.push(total * weight % whole)
  }

  var left = total - shares.sum()
  while left > 0 {
    invariant left >= 0 and shares.sum() + left == total and owed.sum() == left * whole
    invariant every i in 0..weights.size {
      owed[i] == total * weights[i] - shares[i] * whole and -whole < owed[i] < whole
    }

    next = position_of_largest(owed)
    prove owed.sum() > 0
    prove owed[next] > 0
    shares[next] += 1
    owed[next] -= whole
    left -= 1
  }

  shares
}

fn position_of_largest(numbers: [Int]) -> Int {
  require numbers.size > 0
  claim 0 <= result < numbers.size and every number in numbers { number <= numbers[result] }

  var best = 0
  for at, number in numbers {
    if number > numbers[best] { best = at }
  }

  best
}

expect apportion(10, [1, 1, 1]) == [4, 3, 3]
expect apportion(7, [0, 20, 79, 1]) == [0, 1, 6, 0]
expect by_fractions(0, [0.0, 0.0]) == [0, 0]
