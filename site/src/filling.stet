// Whether some, or all, of the ways to fill in a player's marks satisfy several scales at once.
//
// It isn't enough to ask each scale by itself. Two may pull a patch in opposite directions, or
// takings may end in a half when only whole patches are left.
import ./beach { Count }
import ./scale { Range, Scale, heaviest, is_within, weighed }

pub spec fn all_hold(scales: [Scale], crowd: [Count]) -> Bool {
  every scale in scales { scale.holds_for(crowd) }
}

pub fn can_all_hold(scales: [Scale], ranges: [Range]) -> Bool {
  require every scale in scales { scale.weights.size == ranges.size }
  claim result == any crowd: List<Count> { is_within(crowd, ranges) and all_hold(scales, crowd) }

  var crowd: List<Count> = ranges.map(range => range.low)
  var dead_ends = Set<Rest>()
  whole = Rest { patches: ranges.size, slacks: scales.map(scale => scale.slack(ranges)) }
  fill(scales, ranges, whole, edit crowd, edit dead_ends)
}

pub fn must_hold(scale: Scale, ranges: [Range]) -> Bool {
  require scale.weights.size == ranges.size
  claim result == every crowd: List<Count> {
    if is_within(crowd, ranges) { scale.holds_for(crowd) }
  }

  opposite = Scale { weights: scale.weights.map(weight => -weight), least: 1 - scale.least }
  prove every crowd: List<Count> {
    if is_within(crowd, ranges) { all_hold([opposite], crowd) != scale.holds_for(crowd) }
  }

  not can_all_hold([opposite], ranges)
}

// What's left of a search: the first few patches, and how much slack each scale still has for them.
data Rest { patches: Size, slacks: List<Int> }

// Whether the crowd's first patches use up no more than the slack of any scale.
spec fn Rest.is_met(self, scales: [Scale], ranges: [Range], crowd: [Count]) -> Bool {
  is_within(crowd, ranges)
    and @patches <= ranges.size
    and @slacks.size == scales.size
    and every k, scale in scales {
      scale.weights.size == ranges.size
        and heaviest(scale.weights, ranges, @patches) - weighed(scale.weights, crowd, @patches)
          <= @slacks[k]
    }
}

spec fn Rest.is_hopeless(self, scales: [Scale], ranges: [Range]) -> Bool {
  every crowd: List<Count> { not @is_met(scales, ranges, crowd) }
}

// Tries each number in the last patch that's left. Many fillings leave the same slacks, so
// remembering the dead ends keeps it from trying millions of them.
fn fill(
  scales: [Scale],
  ranges: [Range],
  rest: Rest,
  edit crowd: List<Count>,
  edit dead_ends: Set<Rest>,
) -> Bool {
  proved require every scale in scales { scale.weights.size == ranges.size }
  proved require rest.patches <= ranges.size,
    rest.slacks.size == scales.size,
    is_within(crowd, ranges)
  proved require every dead in dead_ends { dead.is_hopeless(scales, ranges) }
  claim if result { rest.is_met(scales, ranges, crowd) } else { rest.is_hopeless(scales, ranges) }
  claim is_within(crowd, ranges)
    and every i in rest.patches..ranges.size { crowd[i] == (old crowd)[i] }
  claim every dead in dead_ends { dead.is_hopeless(scales, ranges) }

  if rest.slacks.any(slack => slack < 0) { return false }
  if rest.patches == 0 { return true }
  if dead_ends.has(rest) { return false }
  last = rest.patches - 1
  for count in ranges[last].low..ranges[last].high + 1 {
    invariant every other: List<Count> {
      if rest.is_met(scales, ranges, other) { other[last] >= count }
    }

    crowd[last] = count
    if fill(scales, ranges, rest.after(scales, ranges, count), edit crowd, edit dead_ends) {
      return true
    }
  }

  dead_ends.add(rest)
  false
}

// What's left once the last patch holds `count`.
fn Rest.after(self, scales: [Scale], ranges: [Range], count: Int) -> Rest {
  proved require every scale in scales { scale.weights.size == ranges.size }
  proved require 0 < @patches <= ranges.size, @slacks.size == scales.size
  claim result.patches == @patches - 1 and result.slacks.size == scales.size
  claim every crowd: List<Count> {
    if is_within(crowd, ranges) and crowd[@patches - 1] == count {
      result.is_met(scales, ranges, crowd) == @is_met(scales, ranges, crowd)
    }
  }

  last = @patches - 1
  slacks = List.filled_by(scales.size, k => {
    weight = scales[k].weights[last]
    best = if weight > 0 { ranges[last].high } else { ranges[last].low }
    @slacks[k] - weight * (best - count)
  })

  Rest { patches: last, slacks }
}
