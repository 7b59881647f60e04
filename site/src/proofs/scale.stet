part of scale

// Tighter ranges weigh no more, and they lose at least what the patch `at` loses by itself.
proof fn tighter_is_lighter(
  weights: [Weight],
  inner: [Range],
  outer: [Range],
  at: Int,
  count: Int,
) {
  require are_inside(inner, outer), 0 <= count <= outer.size == weights.size, 0 <= at < outer.size

  spec lost = if at >= count {
    0
  } else if weights[at] > 0 {
    weights[at] * (outer[at].high - inner[at].high)
  } else {
    weights[at] * (outer[at].low - inner[at].low)
  }

  claim heaviest(weights, inner, count) + lost <= heaviest(weights, outer, count)

  if count > 0 { tighter_is_lighter(weights, inner, outer, at, count - 1) }
}

// Narrowing never cuts into ranges for which the scale is spent.
proof fn narrowing_keeps_all(
  scale: Scale,
  inner: [Range],
  before: [Range],
  after: [Range],
  slack: Int,
) {
  require before.size == after.size == scale.weights.size
  require 0 <= slack == heaviest(scale.weights, before, before.size) - scale.least
  require every i in 0..after.size { after[i] == before[i].narrowed(scale.weights[i], slack) }
  claim if scale.is_spent(inner) and are_inside(inner, before) { are_inside(inner, after) }

  if scale.is_spent(inner) and are_inside(inner, before) {
    prove every i in 0..inner.size { inner[i].is_inside(after[i]) } by {
      tighter_is_lighter(scale.weights, inner, before, i, before.size)
    }
  }
}
