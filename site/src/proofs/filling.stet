part of filling

import ../scale { weigh_the_same }

// What the earlier patches weigh puts no limit on the next one.
proof fn any_count_can_follow(
  weights: [Weight],
  ranges: [Range],
  patch: Int,
  total: Int,
  count: Count,
) {
  require 0 <= patch < ranges.size == weights.size, ranges[patch].has(count)
  require can_weigh(weights, ranges, patch, total)
  claim can_weigh(weights, ranges, patch + 1, total + weights[patch] * count)

  prove every crowd: List<Count> {
    if is_within(crowd, ranges) and weighed(weights, crowd, patch) == total {
      can_weigh(weights, ranges, patch + 1, total + weights[patch] * count)
    }
  } by {
    spec other: List<Count> =
      range_list(0, crowd.size).map(i => if i == patch { count } else { crowd[i] })
    weigh_the_same(weights, crowd, other, patch)
    prove is_within(other, ranges)
      and weighed(weights, other, patch + 1) == total + weights[patch] * count
  }
}

// The least that the first `count` patches can weigh.
pub spec fn lightest(weights: [Weight], ranges: [Range], count: Int) -> Int {
  require 0 <= count <= ranges.size == weights.size

  if count == 0 { return 0 }
  last = count - 1
  worst = if weights[last] > 0 { ranges[last].low } else { ranges[last].high }
  lightest(weights, ranges, last) + weights[last] * worst
}

// Whether one of the first `count` patches counts by halves, and lacks an exact number.
pub spec fn has_open_half(weights: [Weight], ranges: [Range], count: Int) -> Bool {
  require 0 <= count <= ranges.size == weights.size

  any i in 0..count { weights[i].abs() == 1 and ranges[i].doubt() > 0 }
}

// Between their lightest and their heaviest, patches can weigh anything if a half is open, and
// otherwise every second total. The next two lemmas show that this is just what they can weigh.
pub spec fn is_in_reach(weights: [Weight], ranges: [Range], count: Int, total: Int) -> Bool {
  require 0 <= count <= ranges.size == weights.size

  most = heaviest(weights, ranges, count)
  lightest(weights, ranges, count) <= total <= most
    and (has_open_half(weights, ranges, count) or (most - total) % 2 == 0)
}

pub proof fn stays_in_reach(weights: [Weight], ranges: [Range], crowd: [Count], count: Int) {
  require 0 <= count <= ranges.size == weights.size, is_within(crowd, ranges)
  claim is_in_reach(weights, ranges, count, weighed(weights, crowd, count))

  if count > 0 { stays_in_reach(weights, ranges, crowd, count - 1) }
}

pub proof fn leaves_no_gap(weights: [Weight], ranges: [Range], count: Int, total: Int) {
  require 0 <= count <= ranges.size == weights.size, is_in_reach(weights, ranges, count, total)
  claim can_weigh(weights, ranges, count, total)

  if count == 0 {
    prove is_within(ranges.map(range => range.low), ranges)
  } else {
    // The last patch gives up as much as it can, unless that leaves a half that no other can.
    spec last = count - 1
    spec (weight, range) = (weights[last], ranges[last])
    spec excess = heaviest(weights, ranges, count) - total
    spec most = min(range.doubt(), if weight.abs() == 2 { excess / 2 } else { excess })
    spec is_stuck =
      weight.abs() == 1 and not has_open_half(weights, ranges, last) and (excess - most) % 2 == 1
    spec given_up = if is_stuck { most - 1 } else { most }
    spec number = if weight > 0 { range.high - given_up } else { range.low + given_up }
    ends_are_apart(weights, ranges, last)
    leaves_no_gap(weights, ranges, last, total - weight * number)
    any_count_can_follow(weights, ranges, last, total - weight * number, number)
  }
}

pub proof fn ends_are_apart(weights: [Weight], ranges: [Range], count: Int) {
  require 0 <= count <= ranges.size == weights.size

  spec gap = heaviest(weights, ranges, count) - lightest(weights, ranges, count)
  claim if has_open_half(weights, ranges, count) { gap > 0 } else { gap >= 0 and gap % 2 == 0 }

  if count > 0 { ends_are_apart(weights, ranges, count - 1) }
}

// How the heaviest and the lightest change when one patch gets another range.
pub proof fn one_range_differs(
  weights: [Weight],
  one: [Range],
  other: [Range],
  at: Int,
  count: Int,
) {
  require 0 <= count <= one.size == weights.size, other.size == one.size, 0 <= at < one.size
  require every i in 0..one.size { i == at or one[i] == other[i] }

  spec weight = if at < count { weights[at] } else { 0 }
  spec (low, high) =
    (weight * (other[at].low - one[at].low), weight * (other[at].high - one[at].high))
  claim heaviest(weights, other, count)
    == heaviest(weights, one, count) + if weight > 0 { high } else { low }
  claim lightest(weights, other, count)
    == lightest(weights, one, count) + if weight > 0 { low } else { high }

  if count > 0 { one_range_differs(weights, one, other, at, count - 1) }
}
