// The player's progress and their choice of leads, which every tab shares.
import storage
import ../level { PuzzleId }
import ../progress { Progress, read_progress }
import ../puzzle { Puzzle }
import ../scale { Range }

// How many times another tab has saved.
pub var outside_changes = 0

live slot = storage.slot(
  "why-the-carts-moved",
  Progress {},
  from_text: read_progress,
  on.outside_change: @outside_changes += 1,
)

pub live progress = @slot.value

// This has a key of its own, so that flipping it can't write over another tab's marks.
live leads_slot = storage.slot("why-the-carts-moved-leads", false)

pub live shows_leads = @leads_slot.value

pub fn set_shows_leads(is_on: Bool) { @leads_slot.set(is_on) }

pub fn save_marks(id: PuzzleId, puzzle: Puzzle, seen: List<Range>, marks: List<Range>) {
  @slot.change(it => it.save(id, puzzle, seen, marks))
}

pub fn note_opened(id: PuzzleId) { @slot.change(it => it.open(id)) }
