// The figures that explain a hint. They're all in halves.
import ./beach { Count }
import ./hint { Step }
import ./puzzle { Puzzle }
import ./reading { Side, comes_to, halves_on, span }
import ./scale { Range, is_within }

part proofs/argument

// The patch is on this `side`, where each of its sunbathers counts for `halves`. On the orange
// side, blue comes to at least `facing`, so orange needs at least `needed`. On the blue side, both
// of those are "at most". Takings have no blue area, and need exactly `needed`.
pub data Argument {
  side: Side,
  halves: Int,
  facing: Int,
  needed: Int,
  is_raised: Bool,
  reason: Reason,
}

// Why some numbers go, given what's known of the rest of the patch's area. Only takings can rule
// out one that's neither too few nor too many, since it would leave a half over or missing.
pub type Reason =
  | too_few(rest_at_most: Int)
  | too_many(rest_at_least: Int)
  | odd_or_even(rest_has_half: Bool)

pub fn argument_for(puzzle: Puzzle, marks: [Range], step: Step) -> Argument {
  spec is_hint = step.is_fullest(puzzle, marks) or step.is_nearest(puzzle, marks)
  claim if is_hint { result.leads_to(marks[step.patch], step.range) }
  claim if is_hint {
    every crowd: List<Count> {
      if is_within(crowd, marks) { result.is_true_of(puzzle, step, crowd) }
    }
  }

  // Only a lead's step ever rests on a half.
  claim if step.is_fullest(puzzle, marks) { result.reason is not :odd_or_even(_) }

  proof if is_hint {
    a_step_by_totals(puzzle, marks, step)
    ends_by_areas(puzzle, step.row, marks)
  }

  scale = step.row.scale
  (mark, weight) = (marks[step.patch], scale.weights[step.patch])
  side: Side = if weight > 0 { :orange } else { :blue }
  (orange, blue) = (span(scale, :orange, marks), span(scale, :blue, marks))
  (own, facing, needed) = if side == :orange {
    (orange, blue.0, blue.0 + scale.least)
  } else {
    (blue, orange.1, orange.1 - scale.least)
  }

  (halves, is_raised) = (Int(weight).abs(), step.range.low > mark.low)
  reason: Reason = if is_raised {
    most = own.1 - halves * mark.high
    if most + halves * mark.low < needed { :too_few(most) } else { :odd_or_even(most % 2 != 0) }
  } else {
    least = own.0 - halves * mark.low
    if least + halves * mark.high > needed {
      :too_many(least)
    } else {
      :odd_or_even(least % 2 != 0)
    }
  }

  argument = Argument { side, halves, facing, needed, is_raised, reason }
  prove every crowd: List<Count> {
    if is_hint and is_within(crowd, marks) { argument.is_true_of(puzzle, step, crowd) }
  } by {
    any_crowd_by_areas(puzzle, marks, step, crowd)
  }

  argument
}

// Whether these figures alone take the patch from the one range to the other. Each number that goes
// would leave its area short of what's needed, or over it, and no number that stays would. Or else
// just one end goes, which would leave a half over or missing, and the next number wouldn't.
spec fn Argument.leads_to(self, before: Range, after: Range) -> Bool {
  match @reason {
    :too_few(rest) => @is_raised and every count in 0..5 {
      after.has(count) == (before.has(count) and rest + @halves * count >= @needed)
    }
    :too_many(rest) => not @is_raised and every count in 0..5 {
      after.has(count) == (before.has(count) and rest + @halves * count <= @needed)
    }
    :odd_or_even(rest_has_half) => {
      gone = if @is_raised { before.low } else { before.high }
      @halves == 1
        and ((@needed - gone) % 2 != 0) != rest_has_half
        and every count in 0..5 { after.has(count) == (before.has(count) and count != gone) }
    }
  }
}

// Whether the figures are true of the areas that are outlined, with this crowd in them.
spec fn Argument.is_true_of(self, puzzle: Puzzle, step: Step, crowd: [Count]) -> Bool {
  row = step.row
  weights = row.scale.weights
  own = comes_to(weights, @side, crowd, crowd.size)
  other = comes_to(weights, if @side == :orange { :blue } else { :orange }, crowd, crowd.size)
  rest = own - @halves * crowd[step.patch]
  is_rest_right = match @reason {
    :too_few(most) => rest <= most
    :too_many(least) => rest >= least
    :odd_or_even(has_half) => row.fact == :takings and (rest % 2 != 0) == has_half
  }

  is_explained = puzzle.log[row.turn].is_explained(puzzle.beach, crowd)
  @halves == halves_on(@side, weights[step.patch])
    and is_rest_right
    and if row.fact == :takings {
      @side == :orange and if is_explained { own == @needed }
    } else if @side == :orange {
      @is_raised and other >= @facing and if is_explained { own >= @needed }
    } else {
      not @is_raised and other <= @facing and if is_explained { own <= @needed }
    }
}
