part of reading

// An area's total grows with its crowd, by at least what the patch `at` adds by itself.
pub proof fn more_comes_to_more(
  weights: [Weight],
  side: Side,
  less: [Count],
  more: [Count],
  at: Int,
  count: Int,
) {
  require 0 <= count <= less.size == weights.size, more.size == less.size
  require every i in 0..less.size { less[i] <= more[i] }

  spec added = if 0 <= at < count {
    halves_on(side, weights[at]) * (more[at] - less[at])
  } else {
    0
  }

  claim comes_to(weights, side, less, count) + added <= comes_to(weights, side, more, count)

  if count > 0 { more_comes_to_more(weights, side, less, more, at, count - 1) }
}
