// The figures that explain a hint. They're all in halves.
import ./asking { is_nearest }
import ./beach { Count }
import ./filling {
  ends_are_apart, has_open_half, is_in_reach, leaves_no_gap, lightest, one_range_differs,
  stays_in_reach,
}
import ./hint { Step }
import ./lead { rules_out }
import ./puzzle { Puzzle }
import ./reading {
  Side, comes_to, emptiest, fullest, halves_on, is_row_true, more_comes_to_more, span,
}
import ./row { Row, row_says_its_fact, rows_say_it_all }
import ./scale { Range, Weight, heaviest, is_within, weighed }

part proofs/argument

// If the patch's mark is raised, the other area comes to at least `facing`, so the patch's own
// needs at least `needed`, and the rest of it comes to at most `rest`. If the mark is lowered, it's
// the other way round. Takings have no other area, and need exactly `needed`.
//
// Takings can also rule out a number that's neither too small nor too large. Then `is_odd_or_even`
// is set: the rest of the area ends in a half just if `rest` does, and the patch has to make up for
// it.
pub data Argument {
  side: Side,
  is_raised: Bool,
  facing: Int,
  needed: Int,
  rest: Int,
  halves: Int,
  is_odd_or_even: Bool,
}

pub fn argument_for(puzzle: Puzzle, marks: [Range], step: Step) -> Argument {
  spec is_hint = step.is_fullest(puzzle, marks) or is_nearest(step, puzzle, marks)
  claim if is_hint { result.leads_to(marks[step.patch], step.range) }
  claim if is_hint {
    every crowd: List<Count> {
      if is_within(crowd, marks) { result.is_true_of(puzzle, step, crowd) }
    }
  }

  // Only a lead's step ever rests on a half.
  claim if step.is_fullest(puzzle, marks) { not result.is_odd_or_even }

  row = step.row
  (mark, weight) = (marks[step.patch], row.scale.weights[step.patch])
  is_raised = step.range.low > mark.low
  side: Side = if weight > 0 { :orange } else { :blue }
  (orange, blue) = (span(row.scale, :orange, marks), span(row.scale, :blue, marks))
  (own, facing, needed) = if side == :orange {
    (orange, blue.0, blue.0 + row.scale.least)
  } else {
    (blue, orange.1, orange.1 - row.scale.least)
  }

  halves = Int(weight).abs()
  rest = if is_raised { own.1 - halves * mark.high } else { own.0 - halves * mark.low }
  is_odd_or_even = if is_raised {
    rest + halves * mark.low >= needed
  } else {
    rest + halves * mark.high <= needed
  }

  argument = Argument { side, is_raised, facing, needed, rest, halves, is_odd_or_even }
  prove if step.is_fullest(puzzle, marks) {
    not is_odd_or_even and argument.leads_to(mark, step.range)
  } by {
    if row.fact == :takings {
      nothing_is_blue(row.scale.weights, emptiest(marks), marks.size)
      nothing_is_blue(row.scale.weights, fullest(marks), marks.size)
    }

    heaviest_by_areas(row.scale.weights, row.scale.weights, 1, marks, marks.size)
    heaviest_by_areas(row.scale.opposite().weights, row.scale.weights, -1, marks, marks.size)
  }

  prove if is_nearest(step, puzzle, marks) {
    argument.leads_to(mark, step.range)
      and (row.fact == :takings or is_raised == (weight > 0))
      and if is_odd_or_even {
        row.fact == :takings and not has_other_half(row.scale.weights, marks, step.patch)
      }
  } by {
    if is_nearest(step, puzzle, marks) {
      nearest_by_totals(puzzle, marks, step)
      heaviest_by_areas(row.scale.weights, row.scale.weights, 1, marks, marks.size)
      lightest_by_areas(row.scale.weights, marks, marks.size)
      if row.fact == :takings {
        nothing_is_blue(row.scale.weights, emptiest(marks), marks.size)
        nothing_is_blue(row.scale.weights, fullest(marks), marks.size)
      }
    }
  }

  prove every crowd: List<Count> {
    if is_hint and is_within(crowd, marks) { argument.is_true_of(puzzle, step, crowd) }
  } by {
    row_is_true(puzzle, row, crowd)
    spec weights = row.scale.weights
    if row.fact == :takings {
      nothing_is_blue(weights, emptiest(marks), marks.size)
      nothing_is_blue(weights, crowd, marks.size)
    }

    if is_odd_or_even {
      rest_keeps_its_half(weights, marks, crowd, step.patch, marks.size)
      rest_keeps_its_half(weights, marks, fullest(marks), step.patch, marks.size)
    }

    more_comes_to_more(weights, :orange, emptiest(marks), crowd, step.patch, marks.size)
    more_comes_to_more(weights, :blue, emptiest(marks), crowd, step.patch, marks.size)
    more_comes_to_more(weights, :orange, crowd, fullest(marks), step.patch, marks.size)
    more_comes_to_more(weights, :blue, crowd, fullest(marks), step.patch, marks.size)
  }

  argument
}

// Whether these figures alone take the patch from the one range to the other. Each number that goes
// would leave its area short of what's needed, or over it, and no number that stays would. Or else
// just one end goes, which would leave a half over or missing, and the next number wouldn't.
spec fn Argument.leads_to(self, before: Range, after: Range) -> Bool {
  if @is_odd_or_even {
    gone = if @is_raised { before.low } else { before.high }
    return @halves == 1
      and (@rest + gone - @needed) % 2 != 0
      and every count in 0..5 { after.has(count) == (before.has(count) and count != gone) }
  }

  every count in 0..5 {
    total = @rest + @halves * count
    after.has(count)
      == (before.has(count) and if @is_raised { total >= @needed } else { total <= @needed })
  }
}

// Whether the figures are true of the areas that are outlined, with this crowd in them.
spec fn Argument.is_true_of(self, puzzle: Puzzle, step: Step, crowd: [Count]) -> Bool {
  row = step.row
  weights = row.scale.weights
  own = comes_to(weights, @side, crowd, crowd.size)
  other = comes_to(weights, if @side == :orange { :blue } else { :orange }, crowd, crowd.size)
  rest = own - @halves * crowd[step.patch]
  is_explained = puzzle.log[row.turn].is_explained(puzzle.beach, crowd)
  @halves == halves_on(@side, weights[step.patch])
    and (if @is_raised { rest <= @rest } else { rest >= @rest })
    and (if @is_odd_or_even { row.fact == :takings and (rest - @rest) % 2 == 0 })
    and if row.fact == :takings {
      @side == :orange and if is_explained { own == @needed }
    } else if @side == :orange {
      @is_raised and other >= @facing and if is_explained { own >= @needed }
    } else {
      not @is_raised and other <= @facing and if is_explained { own <= @needed }
    }
}
