import ./level { Level }
import ./turn { explains }

fn puzzle_of(level: Level, number: Int) -> Puzzle {
  set_puzzle(PuzzleId { level, number }) else panic("no puzzle was set")
}

test "each boardwalk is unbroken" {
  for level in Level.all {
    for number in 1..=3 {
      stops = PuzzleId { level, number }.beach().stops
      for i in 1..stops.size {
        (a, b) = (stops[i - 1], stops[i])
        expect (Int(a.x) - b.x).abs() + (Int(a.y) - b.y).abs() == 1
      }
    }
  }
}

test "each beach has puzzles, with its number of days and only a few takings" {
  set_time_limit(120s)
  level = each(Level.cove, Level.dunes, Level.bay, Level.strand)
  puzzle = puzzle_of(level, each(1, 2, 3, 999))
  expect puzzle.log.last()?.day == level.days - 1
  expect puzzle.log.count(turn => turn.takings is not none) <= 3
  for a in puzzle.log {
    expect puzzle.log.all(b => a.day == b.day or (a.from, a.rival) != (b.from, b.rival))
  }
}

// This tries all 15,625 crowds of a cove, so it owes nothing to the deductions.
fn crowds_that_explain(beach: Beach, log: [Turn]) -> Int {
  var found = 0
  for code in 0..5.pow(6) {
    crowd: List<Count> = List.filled_by(6, i => code / 5.pow(i) % 5)
    if explains(beach, crowd, log) { found += 1 }
  }

  found
}

test "a cove has one answer, and would have more without any of its takings" {
  set_time_limit(120s)
  puzzle = puzzle_of(:cove, each(1..=12))
  expect crowds_that_explain(puzzle.beach, puzzle.log) == 1
  for i, turn in puzzle.log {
    if turn.takings is none { continue }
    expect crowds_that_explain(puzzle.beach, hide_takings(puzzle.log, i)) > 1
  }
}

// Players' saved marks and shared links would go with different puzzles if this changed.
test "an id goes on giving the same puzzle" {
  set_time_limit(120s)
  expect puzzle_of(:cove, 7).answer == [1, 0, 0, 1, 3, 4]
  expect puzzle_of(:dunes, 7).answer == [1, 2, 0, 1, 2, 0, 3, 4, 3]
  expect puzzle_of(:bay, 7).answer == [1, 0, 3, 4, 0, 0, 2, 3, 1, 1, 4]
  expect puzzle_of(:strand, 7).answer == [3, 0, 4, 2, 2, 4, 0, 3, 1, 1, 0, 0, 1, 2]
}
