part of filling

proof fn opposites_cancel(weights: [Weight], opposite: [Weight], crowd: [Count], count: Int) {
  require 0 <= count <= crowd.size == weights.size, opposite.size == weights.size
  require every i, weight in weights { opposite[i] == -weight }
  claim weighed(opposite, crowd, count) == -weighed(weights, crowd, count)

  if count > 0 { opposites_cancel(weights, opposite, crowd, count - 1) }
}

proof fn none_is_heavier(weights: [Weight], ranges: [Range], crowd: [Count], count: Int) {
  require is_within(crowd, ranges), 0 <= count <= ranges.size == weights.size
  claim weighed(weights, crowd, count) <= heaviest(weights, ranges, count)

  if count > 0 { none_is_heavier(weights, ranges, crowd, count - 1) }
}

proof fn overspent_is_hopeless(scales: [Scale], ranges: [Range], rest: Rest) {
  require any slack in rest.slacks { slack < 0 }
  claim rest.is_hopeless(scales, ranges)

  prove every crowd: List<Count> {
    if rest.is_met(scales, ranges, crowd) { false }
  } by {
    if rest.slacks.find_where(slack => slack < 0) is some(k) {
      none_is_heavier(scales[k].weights, ranges, crowd, rest.patches)
    }
  }
}
