// What's kept between visits.
import json { Json, RawJson }
import ./level { Level, PuzzleId }
import ./marks { is_solved }
import ./puzzle { Puzzle }
import ./scale { Range, nothing_known }

// Puzzles aren't saved, since an id always gives the same one.
pub data Progress {
  marks: Map<Text, List<Range>> = Map(),
  // The puzzles that have ever been solved.
  solved: List<PuzzleId> = [],
  // The last puzzle that was opened on each beach, with the latest at the end.
  opened: List<PuzzleId> = [],
}

pub Progress is Json

// A Progress whose items are still to be read.
data Items is Json {
  marks: Map<Text, RawJson> = Map(),
  solved: List<RawJson> = [],
  opened: List<RawJson> = [],
}

// All the puzzles share one text, so an item that's damaged, or from another version of the page,
// is left out by itself.
pub fn read_progress(text: Str) -> Progress? {
  if json.try_decode<Progress>(text) is some(whole) { return whole }
  items = try json.try_decode<Items>(text)
  var marks = Map<Text, List<Range>>()
  for key, item in items.marks {
    if json.try_decode<List<Range>>(item.text()) is some(ranges) { marks[key] = ranges }
  }

  Progress { marks, solved: read_ids(items.solved), opened: read_ids(items.opened) }
}

fn read_ids(items: [RawJson]) -> List<PuzzleId> {
  items.filter_map(item => json.try_decode<PuzzleId>(item.text()))
}

fn key_of(id: PuzzleId) -> Text { "{id.level.name} {id.number}" }

pub fn Progress.marks_for(self, id: PuzzleId, patch_count: Size) -> List<Range> {
  claim result.size == patch_count
  claim result == nothing_known(patch_count) or @marks.get(key_of(id)) == result

  if @marks.get(key_of(id)) is some(marks) and marks.size == patch_count { return marks }
  nothing_known(patch_count)
}

// Saves a player's change from `seen` to `marks`. Another tab may have saved since they were seen.
pub fn Progress.save(edit self, id: PuzzleId, puzzle: Puzzle, seen: [Range], marks: [Range]) {
  require seen.size == marks.size

  // What the player changed is saved. No other patch is touched, and no other puzzle.
  claim every patch, mark in marks {
    @marks_for(id, marks.size)[patch]
      == if mark == seen[patch] { (old self).marks_for(id, marks.size)[patch] } else { mark }
  }

  claim every other: PuzzleId {
    other == id or @marks.get(key_of(other)) == (old @marks).get(key_of(other))
  }

  // A win is never forgotten, made up or counted twice.
  claim if is_solved(puzzle, @marks_for(id, marks.size)) and not (old @solved).has(id) {
    @solved == old @solved + [id]
  } else {
    @solved == old @solved
  }

  // Each beach keeps its place.
  claim @opened == old @opened

  saved = @marks_for(id, marks.size)
  merged = List.filled_by(marks.size, i => if marks[i] == seen[i] { saved[i] } else { marks[i] })
  if is_solved(puzzle, merged) and not @solved.has(id) { @solved.push(id) }
  @marks[key_of(id)] = merged
}

pub fn Progress.open(edit self, id: PuzzleId) {
  claim identical(self, Progress { ..old self, opened: @opened })
  claim @latest() == id and @latest_on(id.level) == id
  claim every level: Level {
    level == id.level or @latest_on(level) == (old self).latest_on(level)
  }

  @opened.retain(other => other.level != id.level)
  @opened.push(id)
}

pub fn Progress.latest(self) -> PuzzleId {
  @opened.last() else PuzzleId { level: :cove, number: 1 }
}

pub fn Progress.latest_on(self, level: Level) -> PuzzleId {
  @opened.first_where(id => id.level == level) else PuzzleId { level, number: 1 }
}

pub fn Progress.solved_on(self, level: Level) -> Int { @solved.count(id => id.level == level) }
