// Questions about all the ways to fill in a player's marks: whether some satisfy several scales at
// once, whether all of them satisfy one, and which totals they can give it.
//
// A scale's slack isn't enough to answer them. Two scales may pull a patch in opposite directions,
// or takings may end in a half when only whole patches are left.
import ./beach { Count }
import ./scale { Range, Scale, Weight, heaviest, is_within, weighed }

part proofs/filling

pub spec fn all_hold(scales: [Scale], crowd: [Count]) -> Bool {
  every scale in scales { scale.holds_for(crowd) }
}

pub fn can_all_hold(scales: [Scale], ranges: [Range]) -> Bool {
  require every scale in scales { scale.weights.size == ranges.size }
  claim result == any crowd: List<Count> { is_within(crowd, ranges) and all_hold(scales, crowd) }

  var crowd: List<Count> = ranges.map(range => range.low)
  var dead_ends = Set<Rest>()
  whole = Rest { patches: ranges.size, slacks: scales.map(scale => scale.slack(ranges)) }
  fill(scales, ranges, whole, edit crowd, edit dead_ends)
}

pub fn must_hold(scale: Scale, ranges: [Range]) -> Bool {
  require scale.weights.size == ranges.size
  claim result == every crowd: List<Count> {
    if is_within(crowd, ranges) { scale.holds_for(crowd) }
  }

  negation = Scale { weights: scale.weights.map(weight => -weight), least: 1 - scale.least }
  prove every crowd: List<Count> {
    if is_within(crowd, ranges) { all_hold([negation], crowd) != scale.holds_for(crowd) }
  }

  not can_all_hold([negation], ranges)
}

// All that the patches can weigh together, however the ranges are filled in.
pub fn totals(weights: [Weight], ranges: [Range]) -> Set<Int> {
  require weights.size == ranges.size
  claim are_totals(result, weights, ranges, ranges.size)

  var found = Set.of([0])
  prove is_within(ranges.map(range => range.low), ranges)
  for patch in 0..ranges.size { found = add_patch(found, weights, ranges, patch) }

  found
}

// Whether these are just the weights that the first `count` patches can have.
spec fn are_totals(found: Set<Int>, weights: [Weight], ranges: [Range], count: Int) -> Bool {
  require 0 <= count <= ranges.size == weights.size

  is_whole = every crowd: List<Count> {
    if is_within(crowd, ranges) { found.has(weighed(weights, crowd, count)) }
  }

  is_whole and every total in found {
    -8 * count <= total <= 8 * count and can_weigh(weights, ranges, count, total)
  }
}

pub spec fn can_weigh(weights: [Weight], ranges: [Range], count: Int, total: Int) -> Bool {
  require 0 <= count <= ranges.size == weights.size

  any crowd: List<Count> {
    is_within(crowd, ranges) and weighed(weights, crowd, count) == total
  }
}

// Takes the totals of the patches before this one, and adds each number that it could hold.
fn add_patch(before: Set<Int>, weights: [Weight], ranges: [Range], patch: Int) -> Set<Int> {
  proved require 0 <= patch < ranges.size == weights.size,
    are_totals(before, weights, ranges, patch)
  claim are_totals(result, weights, ranges, patch + 1)

  var after = Set<Int>()
  for count in ranges[patch].low..ranges[patch].high + 1 {
    invariant every total in before {
      every n in ranges[patch].low..count { after.has(total + weights[patch] * n) }
    }

    spec earlier = after
    for total in before {
      invariant every t in earlier { after.has(t) }
      invariant every t in before { _rest.has(t) or after.has(t + weights[patch] * count) }
      invariant every t in after {
        -8 * (patch + 1) <= t <= 8 * (patch + 1) and can_weigh(weights, ranges, patch + 1, t)
      }

      proof any_count_can_follow(weights, ranges, patch, total, count)
      after.add(total + weights[patch] * count)
    }
  }

  prove every crowd: List<Count> {
    if is_within(crowd, ranges) { after.has(weighed(weights, crowd, patch + 1)) }
  } by {
    prove before.has(weighed(weights, crowd, patch))
    prove after.has(weighed(weights, crowd, patch) + weights[patch] * crowd[patch])
  }

  after
}

// What's left of a search: the first few patches, and how much slack each scale still has for them.
data Rest { patches: Size, slacks: List<Int> }

// Whether the crowd's first patches use up no more than the slack of any scale.
spec fn Rest.is_met(self, scales: [Scale], ranges: [Range], crowd: [Count]) -> Bool {
  is_within(crowd, ranges)
    and @patches <= ranges.size
    and @slacks.size == scales.size
    and every k, scale in scales {
      scale.weights.size == ranges.size
        and heaviest(scale.weights, ranges, @patches) - weighed(scale.weights, crowd, @patches)
          <= @slacks[k]
    }
}

spec fn Rest.is_hopeless(self, scales: [Scale], ranges: [Range]) -> Bool {
  every crowd: List<Count> { not @is_met(scales, ranges, crowd) }
}

// Tries each number in the last patch that's left. Many fillings leave the same slacks, so
// remembering the dead ends keeps it from trying millions of them.
fn fill(
  scales: [Scale],
  ranges: [Range],
  rest: Rest,
  edit crowd: List<Count>,
  edit dead_ends: Set<Rest>,
) -> Bool {
  proved require every scale in scales { scale.weights.size == ranges.size }
  proved require rest.patches <= ranges.size,
    rest.slacks.size == scales.size,
    is_within(crowd, ranges)
  proved require every dead in dead_ends { dead.is_hopeless(scales, ranges) }
  claim if result { rest.is_met(scales, ranges, crowd) } else { rest.is_hopeless(scales, ranges) }
  claim is_within(crowd, ranges)
    and every i in rest.patches..ranges.size { crowd[i] == (old crowd)[i] }
  claim every dead in dead_ends { dead.is_hopeless(scales, ranges) }

  if rest.slacks.any(slack => slack < 0) { return false }
  if rest.patches == 0 { return true }
  if dead_ends.has(rest) { return false }
  last = rest.patches - 1
  for count in ranges[last].low..ranges[last].high + 1 {
    invariant every other: List<Count> {
      if rest.is_met(scales, ranges, other) { other[last] >= count }
    }

    crowd[last] = count
    if fill(scales, ranges, rest.after(scales, ranges, count), edit crowd, edit dead_ends) {
      return true
    }
  }

  dead_ends.add(rest)
  false
}

// What's left once the last patch holds `count`.
fn Rest.after(self, scales: [Scale], ranges: [Range], count: Int) -> Rest {
  proved require every scale in scales { scale.weights.size == ranges.size }
  proved require 0 < @patches <= ranges.size, @slacks.size == scales.size
  claim result.patches == @patches - 1 and result.slacks.size == scales.size
  claim every crowd: List<Count> {
    if is_within(crowd, ranges) and crowd[@patches - 1] == count {
      result.is_met(scales, ranges, crowd) == @is_met(scales, ranges, crowd)
    }
  }

  last = @patches - 1
  slacks = List.filled_by(scales.size, k => {
    weight = scales[k].weights[last]
    best = if weight > 0 { ranges[last].high } else { ranges[last].low }
    @slacks[k] - weight * (best - count)
  })

  Rest { patches: last, slacks }
}
