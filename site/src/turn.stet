// How the sellers move, and what a log of their turns says about a crowd.
import ./beach { Beach, Count }

pub const turns_in_day = 4

pub table Seller | title: Str {
  rosa           | "Rosa"
  milo           | "Milo"
}

pub fn Seller.other(self) -> Seller {
  if self == :rosa { :milo } else { :rosa }
}

// One seller's turn. `from`, `to` and `rival` are stops. If the log gives the takings, they're what
// the seller sold at `to`, in halves.
pub data Turn { day: Int, seller: Seller, from: Int, to: Int, rival: Int, takings: Int? = none }

// Where a cart stands when the turn is over.
pub fn Turn.stop_of(self, seller: Seller) -> Int {
  if seller == @seller { @to } else { @rival }
}

// Whether both carts are on the boardwalk, and the seller rolls no more than one step.
pub fn Turn.is_on(self, beach: Beach) -> Bool {
  beach.has_stop(@from)
    and beach.has_stop(@to)
    and beach.has_stop(@rival)
    and -1 <= @to - @from <= 1
}

// Whether the seller could have ended the turn at `stop`, and didn't.
pub fn Turn.declined(self, beach: Beach, stop: Int) -> Bool {
  beach.has_stop(stop) and stop != @to and stop - 1 <= @from <= stop + 1
}

// Whether this crowd would make the seller do just this. It's the rule that every answer is judged
// by, so it's written as plainly as it can be.
pub fn Turn.is_explained(self, beach: Beach, crowd: [Count]) -> Bool {
  if not @is_on(beach) or crowd.size != beach.patches.size { return false }
  sold = beach.sales(crowd, @to, @rival)
  if @to != @from and sold <= beach.sales(crowd, @from, @rival) { return false }
  if beach.has_stop(@from - 1) and sold < beach.sales(crowd, @from - 1, @rival) { return false }
  if beach.has_stop(@from + 1) and sold < beach.sales(crowd, @from + 1, @rival) { return false }
  @takings is none or @takings == sold
}

// The same rule, from the seller's side: no stop in reach would have sold more, and nobody pushes a
// cart for nothing.
pub proof fn sellers_never_regret(beach: Beach, crowd: [Count], turn: Turn) {
  require turn.is_on(beach), crowd.size == beach.patches.size

  spec sold = beach.sales(crowd, turn.to, turn.rival)
  spec is_best = every stop in 0..beach.stops.size {
    if -1 <= stop - turn.from <= 1 { beach.sales(crowd, stop, turn.rival) <= sold }
  }

  spec is_worthwhile = turn.to == turn.from or sold > beach.sales(crowd, turn.from, turn.rival)
  claim turn.is_explained(beach, crowd)
    == (is_best and is_worthwhile and (turn.takings is none or turn.takings == sold))
}

pub fn explains(beach: Beach, crowd: [Count], log: [Turn]) -> Bool {
  crowd.size == beach.patches.size and log.all(turn => turn.is_explained(beach, crowd))
}

// Whether `next` can come straight after this turn on the same day: the other seller goes on from
// where the carts were left.
pub fn Turn.leads_to(self, next: Turn) -> Bool {
  next.day == @day and next.seller != @seller and next.from == @rival and next.rival == @to
}

// Where a seller goes. It's none if both directions beat staying and tie with each other, since
// the rules don't say which way a seller would roll then.
pub fn best_stop(beach: Beach, crowd: [Count], from: Int, rival: Int) -> Int? {
  require crowd.size == beach.patches.size, beach.has_stop(from), beach.has_stop(rival)
  spec staying = beach.sales(crowd, from, rival)
  spec options = [from - 1, from + 1].filter(stop => beach.has_stop(stop))
  claim (result == from) == (every stop in options { beach.sales(crowd, stop, rival) <= staying })
  claim if result is some(to) and to != from {
    options.has(to) and beach.sales(crowd, to, rival) > staying and every stop in options {
      stop == to or beach.sales(crowd, stop, rival) < beach.sales(crowd, to, rival)
    }
  }

  here = beach.sales(crowd, from, rival)
  back = if beach.has_stop(from - 1) { beach.sales(crowd, from - 1, rival) } else { here }
  ahead = if beach.has_stop(from + 1) { beach.sales(crowd, from + 1, rival) } else { here }
  if back <= here and ahead <= here { return from }
  if back == ahead { return none }
  if back > ahead { from - 1 } else { from + 1 }
}

// The stops at which the carts begin a day.
pub data Morning { rosa: Int, milo: Int }

// Rosa goes first. The day ends early once both have stayed put, since nothing would change after
// that. It's none if a seller is ever torn between two directions.
pub fn play_day(beach: Beach, crowd: [Count], day: Int, morning: Morning) -> List<Turn>? {
  var turns = List<Turn>()
  var seller = Seller.rosa, from = morning.rosa, rival = morning.milo
  for _ in 0..turns_in_day {
    to = try best_stop(beach, crowd, from, rival)
    is_settled = to == from and turns.last() is some(last) and last.to == last.from
    turns.push(Turn { day, seller, from, to, rival })
    if is_settled { break }
    (seller, from, rival) = (seller.other(), rival, to)
  }

  turns
}
