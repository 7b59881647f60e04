// Puzzles and marks that the tests of the rules share.
import ./beach { Count, most_in_patch }
import ./level { Level, PuzzleId }
import ./puzzle { Puzzle }
import ./row { Row }
import ./scale { Range }
import ./setter { set_puzzle }

pub fn puzzle_of(level: Level, number: Int) -> Puzzle {
  set_puzzle(PuzzleId { level, number }) else panic("no puzzle was set")
}

// Marks with no mistakes. Each reaches as far below and above the true number as its margins say.
pub fn marks_around(answer: [Count], margins: [(Count, Count)]) -> List<Range> {
  List.filled_by(answer.size, i => {
    (below, above) = margins[i]
    Range { low: max(answer[i] - below, 0), high: min(answer[i] + above, most_in_patch) }
  })
}

// Every crowd that the marks allow.
pub fn every_filling(marks: [Range]) -> List<List<Count>> {
  var crowds: List<List<Count>> = [[]]
  for mark in marks {
    var longer = List<List<Count>>()
    for crowd in crowds {
      for count in mark.low..=mark.high { longer.push(crowd + [count]) }
    }

    crowds = longer
  }

  crowds
}

// Those that make the row true. This tries each against the sellers' sales, and uses no scale.
pub fn fillings_that_fit(puzzle: Puzzle, row: Row, marks: [Range]) -> List<List<Count>> {
  turn = puzzle.log[row.turn]
  every_filling(marks).filter(crowd => {
    sold = puzzle.beach.sales(crowd, turn.to, turn.rival)
    :declined(stop) = row.fact else return turn.takings == sold
    missed = puzzle.beach.sales(crowd, stop, turn.rival)
    if stop == turn.from { sold > missed } else { sold >= missed }
  })
}
