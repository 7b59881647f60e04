// Turns a log into the comparisons that it implies. Each is a row on its turn's card.
import ./beach { Beach, Count, share, sold }
import ./scale { Range, Scale, Weight, all_known, are_spent, weighed }
import ./turn { Turn, explains }

part proofs/row

// One thing that a turn shows: that the seller passed over a stop, or how much was sold.
pub type Fact = declined(stop: Int) | takings

// Whether the seller's sales to this crowd are as the fact says.
pub spec fn Fact.is_true_of(self, beach: Beach, turn: Turn, crowd: [Count]) -> Bool {
  if not turn.is_on(beach) or crowd.size != beach.patches.size { return false }
  sales = sold(beach, crowd, turn.to, turn.rival, crowd.size)
  :declined(stop) = self else return turn.takings == sales
  if not beach.has_stop(stop) { return false }
  missed = sold(beach, crowd, stop, turn.rival, crowd.size)
  if stop == turn.from { sales > missed } else { sales >= missed }
}

// `position` counts the rows before this one in the whole log, and `turn` counts the turns. For
// takings, the scale weighs the seller's customers against them.
pub data Row { key position: Int, turn: Int, fact: Fact, scale: Scale }

// Whether the row is true when its patches weigh this much. Takings have to be met exactly.
pub fn Row.is_met_by(self, total: Int) -> Bool {
  if @fact == :takings { total == @scale.least } else { total >= @scale.least }
}

pub spec fn Row.holds_for(self, crowd: [Count]) -> Bool {
  if crowd.size != @scale.weights.size { return false }
  total = weighed(@scale.weights, crowd, crowd.size)
  total >= @scale.least and (@fact != :takings or total == @scale.least)
}

// The scales that the row comes down to. Takings have two, for "no less" and then "no more".
pub fn Row.bounds(self) -> List<Scale> {
  if @fact == :takings { [@scale, @scale.opposite()] } else { [@scale] }
}

pub fn scales_of(rows: [Row]) -> List<Scale> { rows.flat_map(row => row.bounds()) }

// Whether the ranges agree with the row, and it has nothing more to say about them.
pub spec fn Row.is_spent(self, ranges: [Range]) -> Bool { are_spent(@bounds(), ranges) }

// Whether every crowd that explains the log satisfies this row.
pub spec fn Row.follows_from(self, beach: Beach, log: [Turn]) -> Bool {
  @scale.weights.size == beach.patches.size and every crowd: List<Count> {
    if explains(beach, crowd, log) { @is_spent(all_known(crowd)) }
  }
}

// Whether the row is just what its turn and its fact say. Each patch weighs what the seller sells
// there from the chosen stop, less what they would from any declined one.
pub spec fn Row.is_faithful(self, beach: Beach, log: [Turn]) -> Bool {
  opaque
  if not (0 <= @turn < log.size and log[@turn].is_on(beach)) { return false }
  if @scale.weights.size != beach.patches.size { return false }
  turn = log[@turn]
  (chosen, rival) = (beach.stops[turn.to], beach.stops[turn.rival])
  match @fact {
    :declined(stop) => turn.declined(beach, stop)
      and @scale.least == (if stop == turn.from { 1 } else { 0 })
      and every i, patch in beach.patches {
        @scale.weights[i] == share(patch, chosen, rival) - share(patch, beach.stops[stop], rival)
      }
    :takings => turn.takings == @scale.least
      and every i, patch in beach.patches { @scale.weights[i] == share(patch, chosen, rival) }
  }
}

// Whether there's a row for each stop that was declined on the turn at `index`, and for its
// takings.
pub spec fn covers(rows: [Row], beach: Beach, log: [Turn], index: Int) -> Bool {
  opaque

  require 0 <= index < log.size

  turn = log[index]
  has_stops = every stop in 0..beach.stops.size {
    if turn.declined(beach, stop) {
      any row in rows { row.turn == index and row.fact == :declined(stop) }
    }
  }

  has_takings = any row in rows { row.turn == index and row.fact == :takings }
  has_stops and (turn.takings is none or has_takings)
}

// Whether an earlier turn's rows all come before a later one's, and no turn has a fact twice.
pub spec fn are_in_order(rows: [Row]) -> Bool {
  every later in 0..rows.size {
    every earlier in 0..later {
      rows[earlier].turn < rows[later].turn
        or (rows[earlier].turn == rows[later].turn and rows[earlier].fact != rows[later].fact)
    }
  }
}

pub fn rows_of(beach: Beach, log: [Turn]) -> List<Row> {
  require every turn in log { turn.is_on(beach) }
  claim every row in result { row.follows_from(beach, log) and row.is_faithful(beach, log) }

  claim every index in 0..log.size { covers(result, beach, log, index) }
  claim are_in_order(result) and every i, row in result { row.position == i }

  var rows = List<Row>()
  for index, turn in log {
    for stop in [turn.from, turn.from - 1, turn.from + 1] {
      if turn.declined(beach, stop) { rows.push(declined_row(beach, log, index, stop, rows.size)) }
    }

    if turn.takings is not none { rows.push(takings_row(beach, log, index, rows.size)) }
  }

  rows
}

// Most patches buy from the same cart at either stop, and cancel out. That leaves the strip that's
// won by the seller's choice, to weigh against the strip that's lost by it.
fn declined_row(beach: Beach, log: [Turn], index: Int, stop: Int, position: Int) -> Row {
  require 0 <= index < log.size, log[index].is_on(beach), log[index].declined(beach, stop)
  claim result.follows_from(beach, log) and result.is_faithful(beach, log)
  claim result.position == position and result.turn == index and result.fact == :declined(stop)

  turn = log[index]
  chosen = beach.shares(turn.to, turn.rival)
  declined = beach.shares(stop, turn.rival)
  weights: List<Weight> = List.filled_by(chosen.size, i => chosen[i] - declined[i])

  // It takes a strict gain to leave a stop, so a tie counts for staying.
  scale = Scale { weights, least: if stop == turn.from { 1 } else { 0 } }
  row = Row { position, turn: index, fact: :declined(stop), scale }
  proof a_faithful_row_follows(row, beach, log)
  row
}

fn takings_row(beach: Beach, log: [Turn], index: Int, position: Int) -> Row {
  require 0 <= index < log.size, log[index].is_on(beach)
  claim result.follows_from(beach, log) and result.is_faithful(beach, log)
  claim result.position == position and result.turn == index and result.fact == :takings

  turn = log[index]
  takings = turn.takings else panic("the turn has no takings")
  weights: List<Weight> = beach.shares(turn.to, turn.rival).map(share => share)
  row = Row { position, turn: index, fact: :takings, scale: Scale { weights, least: takings } }
  proof a_faithful_row_follows(row, beach, log)
  row
}

// A turn's rows say all that it does, and no more: a crowd satisfies them just when it explains
// it.
pub proof fn rows_say_it_all(
  rows: [Row],
  beach: Beach,
  log: [Turn],
  index: Int,
  crowd: List<Count>,
) {
  require 0 <= index < log.size, log[index].is_on(beach), crowd.size == beach.patches.size
  require covers(rows, beach, log, index)
  require every row in rows { row.is_faithful(beach, log) }
  claim log[index].is_explained(beach, crowd)
    == every row in rows { row.turn != index or row.holds_for(crowd) }

  prove every row in rows {
    if row.turn == index {
      row.holds_for(crowd) == row.fact.is_true_of(beach, log[index], crowd)
    }
  } by {
    row_says_its_fact(row, beach, log, crowd)
  }
}
