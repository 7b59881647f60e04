// The player's progress, which every tab shares.
import storage
import ../level { PuzzleId }
import ../progress { Progress, read_progress }
import ../scale { Range }

// How many times another tab has saved.
pub var outside_changes = 0

live slot = storage.slot(
  "why-the-carts-moved",
  Progress {},
  from_text: read_progress,
  on.outside_change: @outside_changes += 1,
)

pub live progress = @slot.value

pub fn save_marks(id: PuzzleId, seen: List<Range>, marks: List<Range>, is_solved: Bool) {
  @slot.change(it => it.save(id, seen, marks, is_solved))
}

pub fn note_opened(id: PuzzleId) { @slot.change(it => it.open(id)) }
