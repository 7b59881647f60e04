// The player's progress, which every tab shares.
import storage
import ../level { PuzzleId }
import ../progress { Progress, read_progress }
import ../puzzle { Puzzle }
import ../scale { Range }

// How many times another tab has saved.
pub var outside_changes = 0

live slot = storage.slot(
  "why-the-carts-moved",
  Progress {},
  from_text: read_progress,
  on.outside_change: @outside_changes += 1,
)

pub live progress = @slot.value

pub fn save_marks(id: PuzzleId, puzzle: Puzzle, seen: List<Range>, marks: List<Range>) {
  @slot.change(it => it.save(id, puzzle, seen, marks))
}

pub fn note_opened(id: PuzzleId) { @slot.change(it => it.open(id)) }
