import ./lead { badged_rows, is_lead }
import ./level { Level, Number }
import ./reading { area }
import ./samples { puzzle_of }
import ./scale { nothing_known }

// This goes through the cards as a player would, once for each group and each count, and sorts
// nothing.
fn list_by_hand(puzzle: Puzzle, marks: [Range], patch: Int, shows_leads: Bool) -> List<Row> {
  var found = List<(Row, Text, Int)>()
  for turn in 0..puzzle.log.size {
    var facts_seen = List<Row>()
    for row in puzzle.rows {
      if row.turn != turn or facts_seen.any(seen => seen.fact == row.fact) { continue }
      facts_seen.push(row)
      terms = area(row.scale, :orange) + area(row.scale, :blue)
      if not terms.any(term => term.patch == patch) { continue }
      is_shown_lead = shows_leads and is_lead(puzzle, row, marks)
      group = if is_shown_lead { "lead" } else { row_verdict(puzzle, row, marks).name }
      found.push((row, group, terms.count(term => marks[term.patch].doubt() > 0)))
    }
  }

  var rows = List<Row>()
  for group in ["clashes", "lead", "open", "fits"] {
    for count in 0..=marks.size {
      rows.append(found.filter(it => it.1 == group and it.2 == count).map(it => it.0))
    }
  }

  rows
}

fn expect_right_lists(puzzle: Puzzle, marks: [Range], shows_leads: Bool) {
  badged = badged_rows(puzzle, marks, shows_leads)
  for patch in 0..marks.size {
    expect entries_for(puzzle, marks, patch, badged).map(entry => entry.row)
      == list_by_hand(puzzle, marks, patch, shows_leads)
  }
}

test "the list has the rows that a player would find on the cards, in order" (
  number: Number,
  marks: [Range; 6],
  shows_leads: Bool,
) {
  expect_right_lists(puzzle_of(:cove, number), marks, shows_leads)
}

test "the larger beaches' lists are right too" {
  puzzle = puzzle_of(each(Level.dunes, Level.bay, Level.strand), 1)
  var marks = nothing_known(puzzle.answer.size)
  for patch in 0..marks.size {
    expect_right_lists(puzzle, marks, patch % 2 == 0)
    marks[patch] = Range.exactly(if patch == 5 { 0 } else { puzzle.answer[patch] })
  }
}
