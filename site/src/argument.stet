// The figures that explain a hint. They're all in halves.
import ./beach { Count }
import ./clue { Clue, clues_say_it_all, is_in_place, row_of }
import ./hint { Step }
import ./puzzle { Puzzle }
import ./reading { Side, comes_to, emptiest, fullest, halves_on, more_comes_to_more, span }
import ./scale { Range, Weight, heaviest, is_within, weighed }

part proofs/argument

// If the patch's mark is raised, the other area comes to at least `facing`, so the patch's own
// needs at least `needed`, and the rest of it comes to at most `rest`. If the mark is lowered, it's
// the other way round. Takings have no other area, and need exactly `needed`.
//
// Takings can also rule out a number that's neither too small nor too large. Then `is_odd_or_even`
// is set: the rest of the area ends in a half just if `rest` does, and the patch has to make up for
// it.
pub data Argument {
  side: Side,
  is_raised: Bool,
  facing: Int,
  needed: Int,
  rest: Int,
  halves: Int,
  is_odd_or_even: Bool,
}

pub fn argument_for(puzzle: Puzzle, marks: [Range], step: Step) -> Argument {
  spec is_hint = step.is_fullest(puzzle, marks)
  claim if is_hint { result.leads_to(marks[step.patch], step.range) }
  claim if is_hint {
    every crowd: List<Count> {
      if is_within(crowd, marks) { result.is_true_of(puzzle, step, crowd) }
    }
  }

  row = puzzle.clues[row_of(puzzle.clues, step.clue)]
  (mark, weight) = (marks[step.patch], row.scale.weights[step.patch])
  is_raised = step.range.low > mark.low
  side: Side = if weight > 0 { :orange } else { :blue }
  (orange, blue) = (span(row.scale, :orange, marks), span(row.scale, :blue, marks))
  (own, facing, needed) = if side == :orange {
    (orange, blue.0, blue.0 + row.scale.least)
  } else {
    (blue, orange.1, orange.1 - row.scale.least)
  }

  halves = Int(weight).abs()
  rest = if is_raised { own.1 - halves * mark.high } else { own.0 - halves * mark.low }
  is_odd_or_even = if is_raised {
    rest + halves * mark.low >= needed
  } else {
    rest + halves * mark.high <= needed
  }

  argument = Argument { side, is_raised, facing, needed, rest, halves, is_odd_or_even }
  prove if is_hint { argument.leads_to(mark, step.range) } by {
    row_matches(puzzle, step.clue)
    spec weights = puzzle.clues[step.clue].scale.weights
    if row.fact == :takings {
      nothing_is_blue(row.scale.weights, emptiest(marks), marks.size)
      nothing_is_blue(row.scale.weights, fullest(marks), marks.size)
    }

    heaviest_by_areas(
      weights,
      row.scale.weights,
      if weights[step.patch] == weight { 1 } else { -1 },
      marks,
      marks.size,
    )
  }

  prove every crowd: List<Count> {
    if is_hint and is_within(crowd, marks) { argument.is_true_of(puzzle, step, crowd) }
  } by {
    row_is_true(puzzle, row_of(puzzle.clues, step.clue), crowd)
    spec weights = row.scale.weights
    if row.fact == :takings {
      nothing_is_blue(weights, emptiest(marks), marks.size)
      nothing_is_blue(weights, crowd, marks.size)
    }

    more_comes_to_more(weights, :orange, emptiest(marks), crowd, step.patch, marks.size)
    more_comes_to_more(weights, :blue, emptiest(marks), crowd, step.patch, marks.size)
    more_comes_to_more(weights, :orange, crowd, fullest(marks), step.patch, marks.size)
    more_comes_to_more(weights, :blue, crowd, fullest(marks), step.patch, marks.size)
  }

  argument
}

// Whether these figures alone take the patch from the one range to the other. Each number that goes
// would leave its area short of what's needed, or over it, and no number that stays would.
spec fn Argument.leads_to(self, before: Range, after: Range) -> Bool {
  every count in 0..5 {
    total = @rest + @halves * count
    after.has(count)
      == (before.has(count) and if @is_raised { total >= @needed } else { total <= @needed })
  }
}

// Whether the figures are true of the areas that are outlined, with this crowd in them.
spec fn Argument.is_true_of(self, puzzle: Puzzle, step: Step, crowd: [Count]) -> Bool {
  row = puzzle.clues[row_of(puzzle.clues, step.clue)]
  weights = row.scale.weights
  own = comes_to(weights, @side, crowd, crowd.size)
  other = comes_to(weights, if @side == :orange { :blue } else { :orange }, crowd, crowd.size)
  rest = own - @halves * crowd[step.patch]
  is_explained = puzzle.log[row.turn].is_explained(puzzle.beach, crowd)
  @halves == halves_on(@side, weights[step.patch])
    and (if @is_raised { rest <= @rest } else { rest >= @rest })
    and if row.fact == :takings {
      @side == :orange and if is_explained { own == @needed }
    } else if @side == :orange {
      @is_raised and other >= @facing and if is_explained { own >= @needed }
    } else {
      not @is_raised and other <= @facing and if is_explained { own <= @needed }
    }
}
