part of clue

// A comparison's weight is the sales at the chosen stop, less those at the declined one.
proof fn weighs_the_difference(
  beach: Beach,
  crowd: List<Count>,
  turn: Turn,
  stop: Int,
  weights: [Weight],
  count: Int,
) {
  require 0 <= count <= crowd.size == beach.patches.size, weights.size == crowd.size
  require turn.is_on(beach), beach.has_stop(stop)
  require every i, weight in weights {
    weight == beach.shares(turn.to, turn.rival)[i] - beach.shares(stop, turn.rival)[i]
  }

  claim heaviest(weights, all_known(crowd), count)
    == sold(beach, crowd, turn.to, turn.rival, count) - sold(beach, crowd, stop, turn.rival, count)

  if count > 0 {
    weighs_the_difference(beach, crowd, turn, stop, weights, count - 1)
  }
}

// The weight of a seller's customers is what that seller sells.
proof fn weighs_the_sales(
  beach: Beach,
  crowd: List<Count>,
  turn: Turn,
  sign: Int,
  weights: [Weight],
  count: Int,
) {
  require 0 <= count <= crowd.size == beach.patches.size, weights.size == crowd.size
  require turn.is_on(beach), sign == 1 or sign == -1
  require every i, weight in weights { weight == sign * beach.shares(turn.to, turn.rival)[i] }
  claim heaviest(weights, all_known(crowd), count)
    == sign * sold(beach, crowd, turn.to, turn.rival, count)

  if count > 0 {
    weighs_the_sales(beach, crowd, turn, sign, weights, count - 1)
  }
}

// Whether the seller's sales to this crowd are as the clue says.
spec fn is_borne_out(clue: Clue, beach: Beach, turn: Turn, crowd: [Count]) -> Bool {
  require turn.is_on(beach), crowd.size == beach.patches.size

  sales = sold(beach, crowd, turn.to, turn.rival, crowd.size)
  match clue.fact {
    :declined(stop) => beach.has_stop(stop)
      and sales - sold(beach, crowd, stop, turn.rival, crowd.size) >= clue.scale.least
    :takings => (if clue.bounds_takings(beach, turn, 1) { sales >= clue.scale.least })
      and (if clue.bounds_takings(beach, turn, -1) { -sales >= clue.scale.least })
  }
}

proof fn weighs_its_fact(clue: Clue, beach: Beach, log: [Turn], crowd: List<Count>) {
  require clue.is_faithful(beach, log), crowd.size == beach.patches.size
  claim clue.scale.holds_for(crowd) == is_borne_out(clue, beach, log[clue.turn], crowd)

  spec (turn, weights) = (log[clue.turn], clue.scale.weights)
  known_weight(weights, crowd, crowd.size)
  if clue.fact is :declined(stop) {
    weighs_the_difference(beach, crowd, turn, stop, weights, crowd.size)
  }

  // Each bound of the takings weighs the sales, with its own sign.
  if clue.bounds_takings(beach, turn, 1) {
    weighs_the_sales(beach, crowd, turn, 1, weights, crowd.size)
  }

  if clue.bounds_takings(beach, turn, -1) {
    weighs_the_sales(beach, crowd, turn, -1, weights, crowd.size)
  }
}
