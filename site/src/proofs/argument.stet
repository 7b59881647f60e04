part of argument

import ../filling {
  ends_are_apart, has_open_half, is_in_reach, leaves_no_gap, lightest, one_range_differs,
  stays_in_reach,
}
import ../lead { rules_out }
import ../reading { emptiest, fullest, is_row_true, more_comes_to_more }
import ../row { Row, row_says_its_fact, rows_say_it_all }
import ../scale { Weight, heaviest, weighed }

// A hint's step takes off just the numbers that its row has no room for. If it has room
// for them all, it's a lead's step on takings, and takes off one number that would leave a half.
proof fn a_step_by_totals(puzzle: Puzzle, marks: [Range], step: Step) {
  require step.is_fullest(puzzle, marks) or step.is_nearest(puzzle, marks)

  spec (row, mark) = (step.row, marks[step.patch])
  spec (weights, is_raised) = (row.scale.weights, step.range.low > mark.low)
  spec weight = weights[step.patch]
  spec room = if is_raised == (weight > 0) {
    heaviest(weights, marks, marks.size) - row.scale.least
  } else {
    row.scale.least - lightest(weights, marks, marks.size)
  }

  claim weight != 0 and (row.fact == :takings or is_raised == (weight > 0))
  claim if weight.abs() * mark.doubt() > room {
    every count in 0..5 {
      used = weight.abs() * if is_raised { mark.high - count } else { count - mark.low }
      step.range.has(count) == (mark.has(count) and used <= room)
    }
  } else {
    not step.is_fullest(puzzle, marks)
      and row.fact == :takings
      and weight == 1
      and not has_other_half(weights, marks, step.patch)
      and (room - mark.doubt()) % 2 != 0
      and step.range.doubt() == mark.doubt() - 1
  }

  prove if row.fact == :takings { weight >= 0 }
  if step.is_fullest(puzzle, marks) {
    ends_by_areas(puzzle, row, marks)
  } else {
    prove every count in 0..5 {
      if mark.has(count) {
        rules_out(puzzle, row, marks, step.patch, count)
          == is_out_of_reach(row, marks, step.patch, count)
      }
    } by {
      rules_out_by_totals(puzzle, row, marks, step.patch, count)
    }

    rest_ends_are_apart(weights, marks, step.patch)
  }
}

// However the marks are filled in, each area without the patch is between its emptiest and its
// fullest. If no other half is open, it ends in a half just as they do.
proof fn any_crowd_by_areas(puzzle: Puzzle, marks: [Range], step: Step, crowd: List<Count>) {
  require step.helps(puzzle, marks),
    is_within(crowd, marks),
    step.row.scale.weights.size == marks.size

  spec (row, weights, size) = (step.row, step.row.scale.weights, marks.size)
  spec (orange, blue) =
    (comes_to(weights, :orange, crowd, size), comes_to(weights, :blue, crowd, size))
  claim if row.fact == :takings { blue == 0 }
  claim if puzzle.log[row.turn].is_explained(puzzle.beach, crowd) {
    orange - blue >= row.scale.least and if row.fact == :takings { orange == row.scale.least }
  }

  claim every side: Side {
    rest_of(weights, side, emptiest(marks), step.patch)
      <= rest_of(weights, side, crowd, step.patch)
      <= rest_of(weights, side, fullest(marks), step.patch)
  }

  claim if weights[step.patch] == 1 and not has_other_half(weights, marks, step.patch) {
    (
      rest_of(weights, :orange, emptiest(marks), step.patch)
        - rest_of(weights, :orange, crowd, step.patch)
    ) % 2 == 0
      and (
        rest_of(weights, :orange, fullest(marks), step.patch)
          - rest_of(weights, :orange, crowd, step.patch)
      ) % 2 == 0
  }

  row_is_true(puzzle, row, crowd)
  if row.fact == :takings { nothing_is_blue(weights, crowd, size) }
  if weights[step.patch] == 1 and not has_other_half(weights, marks, step.patch) {
    rest_keeps_its_half(weights, marks, crowd, step.patch, size)
    rest_keeps_its_half(weights, marks, fullest(marks), step.patch, size)
  }

  more_comes_to_more(weights, :orange, emptiest(marks), crowd, step.patch, size)
  more_comes_to_more(weights, :blue, emptiest(marks), crowd, step.patch, size)
  more_comes_to_more(weights, :orange, crowd, fullest(marks), step.patch, size)
  more_comes_to_more(weights, :blue, crowd, fullest(marks), step.patch, size)
}

// What an area comes to without one patch.
spec fn rest_of(weights: [Weight], side: Side, crowd: [Count], patch: Int) -> Int {
  require 0 <= patch < crowd.size == weights.size

  comes_to(weights, side, crowd, crowd.size) - halves_on(side, weights[patch]) * crowd[patch]
}

// What a row and its opposite can weigh, in terms of the totals that are shown under its areas.
proof fn ends_by_areas(puzzle: Puzzle, row: Row, marks: [Range]) {
  require puzzle.rows.has(row), marks.size == puzzle.answer.size == row.scale.weights.size

  spec (weights, size) = (row.scale.weights, marks.size)
  spec least_blue = comes_to(weights, :blue, emptiest(marks), size)
  spec most_blue = comes_to(weights, :blue, fullest(marks), size)
  claim heaviest(weights, marks, size)
    == comes_to(weights, :orange, fullest(marks), size) - least_blue
  claim lightest(weights, marks, size)
    == comes_to(weights, :orange, emptiest(marks), size) - most_blue
  claim heaviest(row.scale.opposite().weights, marks, size) == -lightest(weights, marks, size)
  claim if row.fact == :takings {
    least_blue == 0 and most_blue == 0 and every weight in weights { weight >= 0 }
  }

  heaviest_by_areas(weights, weights, 1, marks, size)
  heaviest_by_areas(row.scale.opposite().weights, weights, -1, marks, size)
  if row.fact == :takings { nothing_is_blue(weights, emptiest(marks), size) }
}

// A scale weighs its orange area against its blue one.
proof fn weighs_the_areas(weights: [Weight], crowd: [Count], count: Int) {
  require 0 <= count <= crowd.size == weights.size
  claim weighed(weights, crowd, count)
    == comes_to(weights, :orange, crowd, count) - comes_to(weights, :blue, crowd, count)

  if count > 0 { weighs_the_areas(weights, crowd, count - 1) }
}

// A bound is at its heaviest when the area that favors it is fullest, and the other is emptiest.
// With a sign of -1, the bound is the opposite of its row's scale.
proof fn heaviest_by_areas(bound: [Weight], row: [Weight], sign: Int, marks: [Range], count: Int) {
  require 0 <= count <= marks.size == row.size, bound.size == row.size, sign == 1 or sign == -1
  require every i, weight in bound { weight == sign * row[i] }
  claim heaviest(bound, marks, count)
    == if sign == 1 {
      comes_to(row, :orange, fullest(marks), count) - comes_to(row, :blue, emptiest(marks), count)
    } else {
      comes_to(row, :blue, fullest(marks), count) - comes_to(row, :orange, emptiest(marks), count)
    }

  if count > 0 { heaviest_by_areas(bound, row, sign, marks, count - 1) }
}

proof fn nothing_is_blue(weights: [Weight], crowd: [Count], count: Int) {
  require 0 <= count <= crowd.size == weights.size, every weight in weights { weight >= 0 }
  claim comes_to(weights, :blue, crowd, count) == 0

  if count > 0 { nothing_is_blue(weights, crowd, count - 1) }
}

// If a crowd explains a row's turn, orange leads blue by what the row says.
proof fn row_is_true(puzzle: Puzzle, row: Row, crowd: List<Count>) {
  require puzzle.rows.has(row), crowd.size == puzzle.answer.size

  spec weights = row.scale.weights
  spec margin =
    comes_to(weights, :orange, crowd, crowd.size) - comes_to(weights, :blue, crowd, crowd.size)
  claim if puzzle.log[row.turn].is_explained(puzzle.beach, crowd) {
    margin >= row.scale.least and if row.fact == :takings { margin == row.scale.least }
  }

  weighs_the_areas(weights, crowd, crowd.size)
  rows_say_it_all(puzzle.rows, puzzle.beach, puzzle.log, row.turn, crowd)
}

// Whether a patch other than this one counts by halves, and lacks an exact number.
spec fn has_other_half(weights: [Weight], marks: [Range], patch: Int) -> Bool {
  require marks.size == weights.size

  any i in 0..marks.size {
    i != patch and weights[i].abs() == 1 and marks[i].doubt() > 0
  }
}

// Whether the row's totals leave no way to make it true, with this number in the patch.
spec fn is_out_of_reach(row: Row, marks: [Range], patch: Int, count: Int) -> Bool {
  require 0 <= patch < marks.size == row.scale.weights.size

  (weights, needed, mark) = (row.scale.weights, row.scale.least, marks[patch])
  weight = weights[patch]
  most = heaviest(weights, marks, marks.size)
    - max(weight * mark.low, weight * mark.high)
    + weight * count
  fewest = lightest(weights, marks, marks.size)
    - min(weight * mark.low, weight * mark.high)
    + weight * count
  is_half_out = not has_other_half(weights, marks, patch) and (most - needed) % 2 != 0
  most < needed or (row.fact == :takings and (fewest > needed or is_half_out))
}

// So a number is only ever ruled out for being too small, too large, or wrongly odd or even.
proof fn rules_out_by_totals(puzzle: Puzzle, row: Row, marks: [Range], patch: Int, count: Count) {
  require row.is_faithful(puzzle.beach, puzzle.log), marks.size == puzzle.answer.size
  require 0 <= patch < marks.size == row.scale.weights.size, marks[patch].has(count)
  claim rules_out(puzzle, row, marks, patch, count) == is_out_of_reach(row, marks, patch, count)

  spec (weights, size) = (row.scale.weights, marks.size)
  spec trial: List<Range> =
    range_list(0, size).map(i => if i == patch { Range.exactly(count) } else { marks[i] })
  one_range_differs(weights, marks, trial, patch, size)
  prove has_open_half(weights, trial, size) == has_other_half(weights, marks, patch)
  prove every crowd: List<Count> {
    if is_within(crowd, marks) and crowd[patch] == count {
      is_in_reach(weights, trial, size, weighed(weights, crowd, size))
        and is_row_true(puzzle, row, crowd) == row.holds_for(crowd)
    }
  } by {
    stays_in_reach(weights, trial, crowd, size)
    row_says_its_fact(row, puzzle.beach, puzzle.log, crowd)
  }

  if not is_out_of_reach(row, marks, patch, count) {
    ends_are_apart(weights, trial, size)
    leaves_no_gap(
      weights,
      trial,
      size,
      if row.fact == :takings { row.scale.least } else { heaviest(weights, trial, size) },
    )
  }
}

// The other patches' lightest and heaviest differ by whole sunbathers, unless one has an open half.
proof fn rest_ends_are_apart(weights: [Weight], marks: [Range], patch: Int) {
  require 0 <= patch < marks.size == weights.size

  spec own = weights[patch].abs() * marks[patch].doubt()
  spec gap = heaviest(weights, marks, marks.size) - lightest(weights, marks, marks.size) - own
  claim if has_other_half(weights, marks, patch) { gap > 0 } else { gap >= 0 and gap % 2 == 0 }

  spec trial: List<Range> =
    range_list(0, marks.size).map(i => if i == patch { Range.exactly(0) } else { marks[i] })
  one_range_differs(weights, marks, trial, patch, marks.size)
  ends_are_apart(weights, trial, marks.size)
}

// With no other half open, the rest of orange ends in a half for every crowd, or for none.
proof fn rest_keeps_its_half(
  weights: [Weight],
  marks: [Range],
  crowd: [Count],
  patch: Int,
  count: Int,
) {
  require 0 <= count <= marks.size == weights.size, 0 <= patch < marks.size, is_within(crowd, marks)
  require not has_other_half(weights, marks, patch), weights[patch] == 1

  spec own = if patch < count { crowd[patch] - marks[patch].low } else { 0 }
  claim (
    comes_to(weights, :orange, crowd, count) - comes_to(weights, :orange, emptiest(marks), count)
      - own
  ) % 2 == 0

  if count > 0 { rest_keeps_its_half(weights, marks, crowd, patch, count - 1) }
}
