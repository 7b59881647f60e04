part of scale

// Tighter ranges weigh no more, and they lose at least what the patch `at` loses by itself.
proof fn tighter_is_lighter(
  weights: [Weight],
  inner: [Range],
  outer: [Range],
  at: Int,
  count: Int,
) {
  require are_inside(inner, outer), 0 <= count <= outer.size == weights.size, 0 <= at < outer.size

  spec lost = if at >= count {
    0
  } else if weights[at] > 0 {
    weights[at] * (outer[at].high - inner[at].high)
  } else {
    weights[at] * (outer[at].low - inner[at].low)
  }

  claim heaviest(weights, inner, count) + lost <= heaviest(weights, outer, count)

  if count > 0 { tighter_is_lighter(weights, inner, outer, at, count - 1) }
}

// Narrowing never cuts into ranges for which the scale is spent, such as a crowd that satisfies it.
pub proof fn narrowing_keeps(scale: Scale, inner: [Range], outer: [Range], slack: Int) {
  require scale.is_spent(inner), are_inside(inner, outer)
  require slack == heaviest(scale.weights, outer, outer.size) - scale.least <= Int.max_value()
  claim slack >= 0 and every i in 0..inner.size {
    inner[i].is_inside(outer[i].narrowed(scale.weights[i], slack))
  }

  prove every i in 0..inner.size {
    inner[i].is_inside(outer[i].narrowed(scale.weights[i], slack))
  } by {
    tighter_is_lighter(scale.weights, inner, outer, i, outer.size)
  }
}

// Ranges that are all known weigh just what their crowd does.
pub proof fn known_weight(weights: [Weight], crowd: [Count], count: Int) {
  require 0 <= count <= crowd.size == weights.size
  claim heaviest(weights, all_known(crowd), count) == weighed(weights, crowd, count)

  if count > 0 { known_weight(weights, crowd, count - 1) }
}

// Narrowing rules out no crowd that satisfies the scale.
pub proof fn narrowing_is_sound(scale: Scale, crowd: [Count], ranges: [Range], slack: Int) {
  require scale.holds_for(crowd), is_within(crowd, ranges)
  require slack == heaviest(scale.weights, ranges, ranges.size) - scale.least <= Int.max_value()
  claim slack >= 0
    and every i, range in ranges { range.narrowed(scale.weights[i], slack).has(crowd[i]) }

  narrowing_keeps(scale, all_known(crowd), ranges, slack)
}

// Crowds weigh the same if they only differ in patches that have no weight.
pub proof fn weigh_the_same(weights: [Weight], one: [Count], other: [Count], count: Int) {
  require 0 <= count <= one.size == weights.size, other.size == one.size
  require every i in 0..count { weights[i] == 0 or one[i] == other[i] }
  claim weighed(weights, one, count) == weighed(weights, other, count)

  if count > 0 { weigh_the_same(weights, one, other, count - 1) }
}
