part of row

import ../filling { all_hold }
import ../scale { known_weight }

// A crowd's weight meets a row just when its fact is true.
pub proof fn row_says_its_fact(row: Row, beach: Beach, log: [Turn], crowd: List<Count>) {
  require row.is_faithful(beach, log), crowd.size == beach.patches.size
  claim 0 <= row.turn < log.size
    and row.scale.weights.size == crowd.size
    and row.fact.is_true_of(beach, log[row.turn], crowd) == row.holds_for(crowd)

  spec (turn, weights) = (log[row.turn], row.scale.weights)
  match row.fact {
    :declined(stop) => weighs_the_difference(beach, crowd, turn, stop, weights, crowd.size)
    :takings => weighs_the_sales(beach, crowd, turn, weights, crowd.size)
  }
}

// A comparison's weight is the sales at the chosen stop, less those at the declined one.
proof fn weighs_the_difference(
  beach: Beach,
  crowd: List<Count>,
  turn: Turn,
  stop: Int,
  weights: [Weight],
  count: Int,
) {
  require 0 <= count <= crowd.size == beach.patches.size, weights.size == crowd.size
  require turn.is_on(beach), beach.has_stop(stop)
  require every i, weight in weights {
    weight == beach.shares(turn.to, turn.rival)[i] - beach.shares(stop, turn.rival)[i]
  }

  claim weighed(weights, crowd, count)
    == sold(beach, crowd, turn.to, turn.rival, count) - sold(beach, crowd, stop, turn.rival, count)

  if count > 0 {
    weighs_the_difference(beach, crowd, turn, stop, weights, count - 1)
  }
}

// The weight of a seller's customers is what that seller sells.
proof fn weighs_the_sales(
  beach: Beach,
  crowd: List<Count>,
  turn: Turn,
  weights: [Weight],
  count: Int,
) {
  require 0 <= count <= crowd.size == beach.patches.size, weights.size == crowd.size
  require turn.is_on(beach)
  require every i, weight in weights { weight == beach.shares(turn.to, turn.rival)[i] }
  claim weighed(weights, crowd, count) == sold(beach, crowd, turn.to, turn.rival, count)

  if count > 0 { weighs_the_sales(beach, crowd, turn, weights, count - 1) }
}

// A row holds just when its bounds do.
pub proof fn bounds_say_it_all(row: Row, crowd: List<Count>) {
  require crowd.size == row.scale.weights.size
  claim all_hold(row.bounds(), crowd) == row.holds_for(crowd)
  claim row.is_spent(all_known(crowd)) == row.holds_for(crowd)

  // Each bound is spent on a known crowd just when that crowd satisfies it.
  known_weight(row.scale.weights, crowd, crowd.size)
  if row.fact == :takings {
    known_weight(row.scale.opposite().weights, crowd, crowd.size)
  }
}

proof fn a_faithful_row_follows(row: Row, beach: Beach, log: [Turn]) {
  require row.is_faithful(beach, log)
  claim row.follows_from(beach, log)

  prove every crowd: List<Count> {
    if explains(beach, crowd, log) { row.is_spent(all_known(crowd)) }
  } by {
    row_says_its_fact(row, beach, log, crowd)
    bounds_say_it_all(row, crowd)
  }
}
