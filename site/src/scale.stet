// Reasoning about a crowd, one comparison at a time.
import json { Json }
import ./beach { Count, most_in_patch }

part proofs/scale

// What's known of a patch: it holds from `low` to `high` sunbathers.
pub data Range { low: Count = 0, high: Count = most_in_patch } where low <= high
pub Range is Json

pub fn Range.exactly(count: Count) -> Range { Range { low: count, high: count } }

pub fn Range.has(self, count: Int) -> Bool { @low <= count <= @high }

// How many numbers are still to be ruled out.
pub fn Range.doubt(self) -> Int { @high - @low }

pub fn Range.is_inside(self, outer: Range) -> Bool { outer.low <= @low and @high <= outer.high }

pub fn nothing_known(patch_count: Size) -> List<Range> { List.filled(patch_count, Range {}) }

pub fn all_known(crowd: [Count]) -> List<Range> { crowd.map(count => Range.exactly(count)) }

// Whether the crowd is one of the ways to fill in the ranges.
pub spec fn is_within(crowd: [Count], ranges: [Range]) -> Bool {
  crowd.size == ranges.size and every i, range in ranges { range.low <= crowd[i] <= range.high }
}

// How many halves each of a patch's sunbathers adds to one pan of a scale. It's negative for the
// other pan.
pub type Weight = Int where -2 <= it <= 2

// One area weighed against another. It says that the sunbathers' weights, patch by patch, add up to
// `least` or more. The one Int that has no negative is left out, so that every scale has an
// opposite.
pub data Scale { weights: List<Weight>, least: Int } where least > Int.min_value()

pub spec fn Scale.holds_for(self, crowd: [Count]) -> Bool {
  crowd.size == @weights.size and weighed(@weights, crowd, crowd.size) >= @least
}

// The scale with its pans swapped, which says that the weights add up to `least` or less.
pub fn Scale.opposite(self) -> Scale {
  Scale { weights: @weights.map(weight => -weight), least: -@least }
}

// What the first `count` patches weigh.
pub spec fn weighed(weights: [Weight], crowd: [Count], count: Int) -> Int {
  require 0 <= count <= crowd.size == weights.size

  if count == 0 { return 0 }
  weighed(weights, crowd, count - 1) + weights[count - 1] * crowd[count - 1]
}

// How far the scale could go past `least`, if everything in doubt went its way. When that's
// negative, no crowd within the ranges can satisfy it.
pub inline fn Scale.slack(self, ranges: [Range]) -> Int {
  require ranges.size == @weights.size
  claim result == heaviest(@weights, ranges, ranges.size) - @least

  var total = 0
  for i, weight in @weights {
    total += weight * if weight > 0 { ranges[i].high } else { ranges[i].low }
  }

  total - @least
}

// The most that the first `count` patches can weigh.
pub spec fn heaviest(weights: [Weight], ranges: [Range], count: Int) -> Int {
  require 0 <= count <= ranges.size == weights.size
  claim -8 * count <= result <= 8 * count

  if count == 0 { return 0 }
  last = count - 1
  best = if weights[last] > 0 { ranges[last].high } else { ranges[last].low }
  heaviest(weights, ranges, last) + weights[last] * best
}

// Rules out the numbers that would use up more than the scale's slack by themselves.
pub fn Range.narrowed(self, weight: Weight, slack: Int) -> Range {
  require slack >= 0

  if weight.abs() * @doubt() <= slack { return self }
  if weight > 0 {
    Range { low: @high - slack / weight, high: @high }
  } else {
    Range { low: @low, high: @low + slack / -weight }
  }
}

// Whether the ranges agree with the scale, and it has nothing more to say about them. For a crowd
// that's all known, that just means that it satisfies the scale.
pub spec fn Scale.is_spent(self, ranges: [Range]) -> Bool {
  if ranges.size != @weights.size { return false }
  slack = heaviest(@weights, ranges, ranges.size) - @least
  slack >= 0 and every i, range in ranges { @weights[i].abs() * range.doubt() <= slack }
}

pub spec fn are_inside(inner: [Range], outer: [Range]) -> Bool {
  inner.size == outer.size and every i, range in inner { range.is_inside(outer[i]) }
}

// Rules out all that this scale can, and returns whether that was anything.
fn Scale.narrow(self, edit ranges: List<Range>) -> Bool {
  require ranges.size == @weights.size
  claim ranges.size == old ranges.size
  claim every inner: List<Range> {
    if @is_spent(inner) and are_inside(inner, old ranges) { are_inside(inner, ranges) }
  }

  slack = @slack(ranges)
  if slack < 0 { return false }
  var has_changed = false
  for i, weight in @weights {
    if weight.abs() * ranges[i].doubt() > slack {
      ranges[i] = ranges[i].narrowed(weight, slack)
      has_changed = true
    }
  }

  prove every inner: List<Range> {
    if @is_spent(inner) and are_inside(inner, old ranges) { are_inside(inner, ranges) }
  } by {
    narrowing_keeps(self, inner, old ranges, slack)
  }

  has_changed
}

// Uses each scale in turn, as a patient player would, until none has more to say.
pub fn deduce(scales: [Scale], start: [Range]) -> List<Range> {
  require every scale in scales { scale.weights.size == start.size }
  claim result.size == start.size

  // No crowd that satisfies the scales is ruled out, and nor is any place where a player could get
  // stuck.
  claim every inner: List<Range> {
    if are_spent(scales, inner) and are_inside(inner, start) { are_inside(inner, result) }
  }

  var ranges: List<Range> = start
  var has_changed = true
  while has_changed {
    has_changed = false
    for scale in scales {
      if scale.narrow(edit ranges) { has_changed = true }
    }
  }

  ranges
}

pub spec fn are_spent(scales: [Scale], ranges: [Range]) -> Bool {
  every scale in scales { scale.is_spent(ranges) }
}
