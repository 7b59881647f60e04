import codec
import sha256 { Sha256 }
import ./level { Level }
import ./samples { puzzle_of }
import ./turn { explains }

test "each boardwalk is unbroken" {
  for level in Level.all {
    for number in 1..=3 {
      stops = PuzzleId { level, number }.beach().stops
      for i in 1..stops.size {
        (a, b) = (stops[i - 1], stops[i])
        expect (Int(a.x) - b.x).abs() + (Int(a.y) - b.y).abs() == 1
      }
    }
  }
}

test "each beach has puzzles, with its number of days and only a few takings" {
  set_time_limit(120s)
  level = each(Level.cove, Level.dunes, Level.bay, Level.strand)
  puzzle = puzzle_of(level, each(1, 2, 3, 999))
  expect puzzle.log.last()?.day == level.days - 1
  expect puzzle.log.count(turn => turn.takings is not none) <= 3
  for a in puzzle.log {
    expect puzzle.log.all(b => a.day == b.day or (a.from, a.rival) != (b.from, b.rival))
  }
}

// This tries all 15,625 crowds of a cove, so it owes nothing to the deductions.
fn crowds_that_explain(beach: Beach, log: [Turn]) -> Int {
  var found = 0
  for code in 0..5.pow(6) {
    crowd: List<Count> = List.filled_by(6, i => code / 5.pow(i) % 5)
    if explains(beach, crowd, log) { found += 1 }
  }

  found
}

test "a cove has one answer, and would have more without any of its takings" {
  set_time_limit(120s)
  puzzle = puzzle_of(:cove, each(1..=12))
  expect crowds_that_explain(puzzle.beach, puzzle.log) == 1
  for i, turn in puzzle.log {
    if turn.takings is none { continue }
    expect crowds_that_explain(puzzle.beach, hide_takings(puzzle.log, i)) > 1
  }
}

// Players' saved marks and shared links would go with different puzzles if this changed.
test "an id goes on giving the same puzzle" {
  set_time_limit(120s)
  expect puzzle_of(:cove, 7).answer == [1, 0, 0, 1, 3, 4]
  expect puzzle_of(:dunes, 7).answer == [1, 2, 0, 1, 2, 0, 3, 4, 3]
  expect puzzle_of(:bay, 7).answer == [1, 0, 3, 4, 0, 0, 2, 3, 1, 1, 4]
  expect puzzle_of(:strand, 7).answer == [3, 0, 4, 2, 2, 4, 0, 3, 1, 1, 0, 0, 1, 2]
}

// All that makes a puzzle what it is: where its patches and stops are, its log and its answer.
fn transcript(puzzle: Puzzle) -> Text {
  places = [puzzle.beach.patches, puzzle.beach.stops].map(points => {
    points.map(point => "{point.x},{point.y}").join(" ")
  })

  turns = puzzle.log.map(turn => {
    takings = turn.takings.map(halves => " sold {halves}") else ""
    "{turn.day} {turn.seller.title} {turn.from}>{turn.to} against {turn.rival}{takings}"
  })

  (places + turns + [puzzle.answer.map(count => "{count}").join(" ")]).join("\n")
}

// slow/every_puzzle.sh uses this too, for all the numbers.
fn fingerprint(level: Level, first: Int, last: Int) -> Text {
  var hash = Sha256()
  for number in first..=last { hash.add("{transcript(puzzle_of(level, number))}\n\n") }

  codec.hex(hash.digest()[..6])
}

// The first nine numbers use each of a beach's boardwalks three times.
test "an id goes on giving the same beach, log and takings" {
  set_time_limit(120s)
  expect Level.all.map(level => fingerprint(level, 1, 9))
    == ["716c32e7579e", "e1b952758cef", "0b427f2f38e2", "9d9bbee0277c"]
  expect Level.all.map(level => fingerprint(level, 999, 999))
    == ["bc18078714d0", "b4affb418951", "272e0a6e134b", "0174ff0a5838"]
}
