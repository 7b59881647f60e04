// Turns a log into the comparisons that it implies.
import ./beach { Beach, Count, sold }
import ./scale { Range, Scale, Weight, all_known, heaviest }
import ./turn { Turn, explains }

part proofs/clue

// One thing that a turn shows: that the seller passed over a stop, or how much was sold.
pub type Fact = declined(stop: Int) | takings

// `turn` is a position in the log. Takings make two clues, for "no less" and then "no more".
pub data Clue { turn: Int, fact: Fact, scale: Scale }

// Whether every crowd that explains the log satisfies this clue.
pub spec fn Clue.follows_from(self, beach: Beach, log: [Turn]) -> Bool {
  @scale.weights.size == beach.patches.size and every crowd: List<Count> {
    if explains(beach, crowd, log) { @scale.is_spent(all_known(crowd)) }
  }
}

pub fn clues_of(beach: Beach, log: [Turn]) -> List<Clue> {
  require every turn in log { turn.is_on(beach) }
  claim every clue in result { clue.follows_from(beach, log) }

  var clues = List<Clue>()
  for index, turn in log {
    for stop in [turn.from, turn.from - 1, turn.from + 1] {
      if turn.declined(beach, stop) { clues.push(comparison(beach, log, index, stop)) }
    }

    if turn.takings is not none {
      clues.push(takings_bound(beach, log, index, 1))
      clues.push(takings_bound(beach, log, index, -1))
    }
  }

  clues
}

// Most patches buy from the same cart at either stop, and cancel out. That leaves the strip that's
// won by the seller's choice, to weigh against the strip that's lost by it.
fn comparison(beach: Beach, log: [Turn], index: Int, stop: Int) -> Clue {
  require 0 <= index < log.size, log[index].is_on(beach), log[index].declined(beach, stop)
  claim result.follows_from(beach, log)

  turn = log[index]
  chosen = beach.shares(turn.to, turn.rival)
  declined = beach.shares(stop, turn.rival)
  weights: List<Weight> = List.filled_by(chosen.size, i => chosen[i] - declined[i])

  // It takes a strict gain to leave a stop, so a tie counts for staying.
  scale = Scale { weights, least: if stop == turn.from { 1 } else { 0 } }
  prove every crowd: List<Count> {
    if explains(beach, crowd, log) { scale.is_spent(all_known(crowd)) }
  } by {
    weighs_the_difference(beach, crowd, turn, stop, scale.weights, crowd.size)
  }

  Clue { turn: index, fact: :declined(stop), scale }
}

// A sign of 1 bounds the seller's customers from below, and -1 from above.
fn takings_bound(beach: Beach, log: [Turn], index: Int, sign: Int) -> Clue {
  require 0 <= index < log.size, log[index].is_on(beach), sign == 1 or sign == -1
  claim result.follows_from(beach, log)

  turn = log[index]
  takings = turn.takings else panic("the turn has no takings")
  weights: List<Weight> = beach.shares(turn.to, turn.rival).map(share => sign * share)
  scale = Scale { weights, least: sign * takings }
  prove every crowd: List<Count> {
    if explains(beach, crowd, log) { scale.is_spent(all_known(crowd)) }
  } by {
    weighs_the_sales(beach, crowd, turn, sign, scale.weights, crowd.size)
  }

  Clue { turn: index, fact: :takings, scale }
}

pub fn scales_of(clues: [Clue]) -> List<Scale> { clues.map(clue => clue.scale) }

// The two clues for takings are shown as one. This gives the position of the one that's shown.
pub fn row_of(clues: [Clue], index: Int) -> Int {
  is_upper_bound = index > 0 and clues[index].fact == :takings and clues[index - 1].fact == :takings
  if is_upper_bound { index - 1 } else { index }
}
