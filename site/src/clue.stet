// Turns a log into the comparisons that it implies.
import ./beach { Beach, Count, share, sold }
import ./scale { Range, Scale, Weight, all_known, heaviest, known_weight, weighed }
import ./turn { Turn, explains }

part proofs/clue

// One thing that a turn shows: that the seller passed over a stop, or how much was sold.
pub type Fact = declined(stop: Int) | takings

// Whether the seller's sales to this crowd are as the fact says.
pub spec fn Fact.is_true_of(self, beach: Beach, turn: Turn, crowd: [Count]) -> Bool {
  if not turn.is_on(beach) or crowd.size != beach.patches.size { return false }
  sales = sold(beach, crowd, turn.to, turn.rival, crowd.size)
  :declined(stop) = self else return turn.takings == sales
  if not beach.has_stop(stop) { return false }
  missed = sold(beach, crowd, stop, turn.rival, crowd.size)
  if stop == turn.from { sales > missed } else { sales >= missed }
}

// `turn` is a position in the log. Takings make two clues, for "no less" and then "no more".
pub data Clue { turn: Int, fact: Fact, scale: Scale }

// Whether every crowd that explains the log satisfies this clue.
pub spec fn Clue.follows_from(self, beach: Beach, log: [Turn]) -> Bool {
  @scale.weights.size == beach.patches.size and every crowd: List<Count> {
    if explains(beach, crowd, log) { @scale.is_spent(all_known(crowd)) }
  }
}

// Whether the clue is just what its turn and its fact say. For a declined stop, each patch weighs
// what the seller sells there from the chosen stop, less what they would from the declined one.
pub spec fn Clue.is_faithful(self, beach: Beach, log: [Turn]) -> Bool {
  opaque
  if not (0 <= @turn < log.size and log[@turn].is_on(beach)) { return false }
  if @scale.weights.size != beach.patches.size { return false }
  turn = log[@turn]
  (chosen, rival) = (beach.stops[turn.to], beach.stops[turn.rival])
  :declined(stop) =
    @fact else return @bounds_takings(beach, turn, 1) or @bounds_takings(beach, turn, -1)
  turn.declined(beach, stop)
    and @scale.least == (if stop == turn.from { 1 } else { 0 })
    and every i, patch in beach.patches {
      @scale.weights[i] == share(patch, chosen, rival) - share(patch, beach.stops[stop], rival)
    }
}

// Whether the clue weighs the seller's customers against the turn's takings. A sign of 1 bounds
// them from below, and -1 from above.
pub spec fn Clue.bounds_takings(self, beach: Beach, turn: Turn, sign: Int) -> Bool {
  takings = turn.takings else return false
  @fact == :takings
    and turn.is_on(beach)
    and @scale.least == sign * takings
    and @scale.weights.size == beach.patches.size
    and every i, patch in beach.patches {
      @scale.weights[i] == sign * share(patch, beach.stops[turn.to], beach.stops[turn.rival])
    }
}

// Whether there's a clue for each stop that was declined on the turn at `index`, and for both
// bounds of its takings.
pub spec fn covers(clues: [Clue], beach: Beach, log: [Turn], index: Int) -> Bool {
  opaque

  require 0 <= index < log.size

  turn = log[index]
  has_stops = every stop in 0..beach.stops.size {
    if turn.declined(beach, stop) {
      any clue in clues { clue.turn == index and clue.fact == :declined(stop) }
    }
  }

  has_lower = any clue in clues { clue.turn == index and clue.bounds_takings(beach, turn, 1) }
  has_upper = any clue in clues { clue.turn == index and clue.bounds_takings(beach, turn, -1) }
  has_stops and (turn.takings is none or (has_lower and has_upper))
}

// Whether the clue at `at` is faithful, and isn't an upper bound that comes before its lower one.
pub spec fn is_in_place(clues: [Clue], beach: Beach, log: [Turn], at: Int) -> Bool {
  require 0 <= at < clues.size

  clue = clues[at]
  clue.is_faithful(beach, log)
    and if clue.fact == :takings {
      clue.bounds_takings(beach, log[clue.turn], 1) or (at > 0 and clues[at - 1].is_like(clue))
    }
}

// Whether an earlier turn's clues all come before a later one's.
pub spec fn are_in_order(clues: [Clue]) -> Bool {
  every later in 0..clues.size {
    every earlier in 0..later { clues[earlier].turn <= clues[later].turn }
  }
}

pub fn clues_of(beach: Beach, log: [Turn]) -> List<Clue> {
  require every turn in log { turn.is_on(beach) }
  claim every clue in result { clue.follows_from(beach, log) }
  claim every at in 0..result.size { is_in_place(result, beach, log, at) }
  claim every index in 0..log.size { covers(result, beach, log, index) }
  claim are_in_order(result)

  var clues = List<Clue>()
  for index, turn in log {
    for stop in [turn.from, turn.from - 1, turn.from + 1] {
      if turn.declined(beach, stop) { clues.push(comparison(beach, log, index, stop)) }
    }

    if turn.takings is not none {
      clues.push(takings_bound(beach, log, index, 1))
      clues.push(takings_bound(beach, log, index, -1))
    }
  }

  clues
}

// A turn's clues say all that it does, and no more: a crowd satisfies them just when it explains
// it.
pub proof fn clues_say_it_all(
  clues: [Clue],
  beach: Beach,
  log: [Turn],
  index: Int,
  crowd: List<Count>,
) {
  require 0 <= index < log.size, log[index].is_on(beach), crowd.size == beach.patches.size
  require covers(clues, beach, log, index)
  require every at in 0..clues.size { is_in_place(clues, beach, log, at) }
  claim log[index].is_explained(beach, crowd)
    == every clue in clues { clue.turn != index or clue.scale.holds_for(crowd) }

  prove every at, clue in clues {
    if clue.turn == index {
      clue.scale.holds_for(crowd) == is_borne_out(clue, beach, log[index], crowd)
    }
  } by {
    prove is_in_place(clues, beach, log, at)
    weighs_its_fact(clue, beach, log, crowd)
  }
}

// Whether the clue's row is true when its patches weigh this much. Takings have to be met exactly.
pub fn Clue.is_met_by(self, total: Int) -> Bool {
  if @fact == :takings { total == @scale.least } else { total >= @scale.least }
}

// The same for one row: a crowd's weight meets it just when its fact is true.
pub proof fn row_says_its_fact(row: Clue, beach: Beach, log: [Turn], crowd: List<Count>) {
  require row.is_faithful(beach, log), crowd.size == beach.patches.size
  claim 0 <= row.turn < log.size
    and row.scale.weights.size == crowd.size
    and row.fact.is_true_of(beach, log[row.turn], crowd)
      == row.is_met_by(weighed(row.scale.weights, crowd, crowd.size))

  weighs_its_fact(row, beach, log, crowd)
}

// Most patches buy from the same cart at either stop, and cancel out. That leaves the strip that's
// won by the seller's choice, to weigh against the strip that's lost by it.
fn comparison(beach: Beach, log: [Turn], index: Int, stop: Int) -> Clue {
  require 0 <= index < log.size, log[index].is_on(beach), log[index].declined(beach, stop)
  claim result.follows_from(beach, log) and result.is_faithful(beach, log)
  claim result.turn == index and result.fact == :declined(stop)

  turn = log[index]
  chosen = beach.shares(turn.to, turn.rival)
  declined = beach.shares(stop, turn.rival)
  weights: List<Weight> = List.filled_by(chosen.size, i => chosen[i] - declined[i])

  // It takes a strict gain to leave a stop, so a tie counts for staying.
  scale = Scale { weights, least: if stop == turn.from { 1 } else { 0 } }
  prove every crowd: List<Count> {
    if explains(beach, crowd, log) { scale.is_spent(all_known(crowd)) }
  } by {
    weighs_the_difference(beach, crowd, turn, stop, scale.weights, crowd.size)
  }

  Clue { turn: index, fact: :declined(stop), scale }
}

// A sign of 1 bounds the seller's customers from below, and -1 from above.
fn takings_bound(beach: Beach, log: [Turn], index: Int, sign: Int) -> Clue {
  require 0 <= index < log.size, log[index].is_on(beach), sign == 1 or sign == -1
  claim result.follows_from(beach, log)
  claim result.turn == index and result.bounds_takings(beach, log[index], sign)

  turn = log[index]
  takings = turn.takings else panic("the turn has no takings")
  weights: List<Weight> = beach.shares(turn.to, turn.rival).map(share => sign * share)
  scale = Scale { weights, least: sign * takings }
  prove every crowd: List<Count> {
    if explains(beach, crowd, log) { scale.is_spent(all_known(crowd)) }
  } by {
    weighs_the_sales(beach, crowd, turn, sign, scale.weights, crowd.size)
  }

  Clue { turn: index, fact: :takings, scale }
}

pub fn scales_of(clues: [Clue]) -> List<Scale> { clues.map(clue => clue.scale) }

// Whether the two are about the same fact of the same turn.
pub fn Clue.is_like(self, other: Clue) -> Bool { @turn == other.turn and @fact == other.fact }

// The two clues for takings are shown as one. This gives the position of the one that's shown.
pub fn row_of(clues: [Clue], index: Int) -> Int {
  require 0 <= index < clues.size
  claim 0 <= result <= index
  claim clues[result].turn == clues[index].turn and clues[result].fact == clues[index].fact
  claim every i in 0..result { not clues[i].is_like(clues[index]) }

  clues[..index].find_where(clue => clue.is_like(clues[index])) else index
}
