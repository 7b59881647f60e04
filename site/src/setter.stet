// The setter. It only proposes puzzles, and Puzzle.checked decides whether they'll do.
//
// The moves say little about a crowd that's picked at random. So the setter keeps changing the
// crowd and the carts' starting places until the moves nearly fix it, and only then adds takings.
import random { Rng }
import ./beach { Beach, Count, most_in_patch }
import ./level { PuzzleId }
import ./puzzle { Puzzle, hide_takings }
import ./row { rows_of, scales_of }
import ./scale { deduce, nothing_known }
import ./turn { Morning, Turn, play_day }

const most_drafts = 200
const tweaks_in_draft = 1500
const most_takings = 3

// The crowd is the top of the deck. Dealing it keeps the numbers varied, where a free choice would
// drift to all 0s and 4s, which are the easiest to pin down.
type Draft { deck: List<Count>, mornings: List<Morning> }

// An id always gives the same puzzle. It's none if every draft is refused.
pub fn set_puzzle(id: PuzzleId) -> Puzzle? {
  beach = id.beach()
  var rng = random.stream(Int(id.level), id.number)
  for _ in 0..most_drafts {
    draft = improve(Draft.deal(beach, id.level.days, edit rng), beach, edit rng)
    crowd = draft.crowd(beach)
    moves = draft.log(beach) else continue
    log = drop_spare_takings(beach, add_takings(beach, moves, crowd))
    if Puzzle.checked(beach, log, crowd) is some(puzzle) { return puzzle }
  }

  none
}

fn Draft.deal(beach: Beach, days: Size, edit rng: Rng) -> Draft {
  numbers = most_in_patch + 1
  copies = (beach.patches.size + 2) / numbers + 1
  var deck: List<Count> = List.filled_by(copies * numbers, i => i % numbers)
  rng.shuffle(edit deck)
  Draft { deck, mornings: List.filled_by(days, _ => any_morning(beach, edit rng)) }
}

// The carts always start apart.
fn any_morning(beach: Beach, edit rng: Rng) -> Morning {
  stops = beach.stops.size
  rosa = rng.below(stops)
  Morning { rosa, milo: (rosa + rng.between(1, stops - 1)) % stops }
}

fn Draft.crowd(self, beach: Beach) -> [Count] { @deck[..beach.patches.size] }

// It's none if a day can't be played, or if it repeats a position from an earlier one, which would
// tell the player nothing.
fn Draft.log(self, beach: Beach) -> List<Turn>? {
  var log = List<Turn>()
  for day, morning in @mornings {
    turns = try play_day(beach, @crowd(beach), day, morning)
    for turn in turns {
      if log.any(seen => seen.from == turn.from and seen.rival == turn.rival) { return none }
    }

    log.append(turns)
  }

  log
}

fn Draft.tweak(edit self, beach: Beach, edit rng: Rng) {
  if rng.chance(0.5) {
    @deck.swap(rng.below(beach.patches.size), rng.below(@deck.size))
  } else {
    @mornings[rng.below(@mornings.size)] = any_morning(beach, edit rng)
  }
}

// Keeps each tweak that leaves no more in doubt, until little enough is left for takings to settle.
fn improve(take draft: Draft, beach: Beach, edit rng: Rng) -> Draft {
  goal = beach.patches.size / 2 + 1
  var best = draft, least_doubt = Int.max_value()
  for _ in 0..tweaks_in_draft {
    var next = copy best
    next.tweak(beach, edit rng)
    left = doubt(beach, next.log(beach) else continue)
    if left <= least_doubt { (best, least_doubt) = (next, left) }
    if least_doubt <= goal { break }
  }

  best
}

// How many wrong numbers the log fails to rule out, over all the patches.
fn doubt(beach: Beach, log: [Turn]) -> Int {
  ranges = deduce(scales_of(rows_of(beach, log)), nothing_known(beach.patches.size))
  ranges.sum(range => range.doubt())
}

// Adds the most helpful takings, one at a time, for as long as the crowd is undecided.
fn add_takings(beach: Beach, moves: [Turn], crowd: [Count]) -> List<Turn> {
  var log: List<Turn> = moves
  for _ in 0..most_takings {
    if doubt(beach, log) == 0 { break }
    choices = List.filled_by(log.size, index => show_takings(beach, log, crowd, index))
    log = choices.min_by(choice => doubt(beach, choice)) else panic("the log is empty")
  }

  log
}

fn show_takings(beach: Beach, log: [Turn], crowd: [Count], index: Int) -> List<Turn> {
  var shown: List<Turn> = log
  shown[index].takings = beach.sales(crowd, log[index].to, log[index].rival)
  shown
}

// Later takings can make earlier ones needless.
fn drop_spare_takings(beach: Beach, full: [Turn]) -> List<Turn> {
  var log: List<Turn> = full
  for index, turn in full {
    if turn.takings is none { continue }
    without = hide_takings(log, index)
    if doubt(beach, without) == 0 { log = without }
  }

  log
}
