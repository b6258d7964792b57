// Springs run for ever, so no proof can keep a count within its type. They'd need millions of years
// to fill one, and that's the only panic that the rules allow themselves.
must only panic explicitly

pub fn too_many() -> never { panic("there are too many drops or ticks to count") }

pub fn add_up(counts: [Int]) -> Int { checked_sum(counts) else too_many() }

pub fn checked_sum(counts: [Int]) -> Int? {
  claim if result is some(sum) { sum == counts.sum() }

  var total = 0
  for count in counts { total = try total.checked_add(count) }
  total
}

expect checked_sum([3, -1, 5]) == 7
expect checked_sum([Int.max_value(), 1]) is none
