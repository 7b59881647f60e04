// The state of one puzzle while it's being played.
import extra/undo { History }
import widgets/list_keys
import ../asking { hint_for }
import ../entry { entries_for }
import ../hint { Hint, next_hint }
import ../lead { badged_rows }
import ../level { PuzzleId }
import ../marks { Note, is_solved, noted }
import ../puzzle { Puzzle }
import ../reading { clearest }
import ../row { Row }
import ../scale { Range, nothing_known }
import ./saved

const replay_pause = 1.8s

pub helper session(id: PuzzleId, given: Puzzle) {
  var history = History<List<Range>>.new()
  pub var marks = saved.progress.marks_for(id, given.answer.size)

  // The patch that the keypad writes in.
  pub var patch = 0

  pub live badged = badged_rows(given, @marks, saved.shows_leads)

  // The rows that weigh the picked patch. Those with a ✓ are only on show while they're unfolded.
  pub live entries = entries_for(given, @marks, @patch, @badged)
  pub var is_unfolded = false

  live rows_on_show =
    @entries.filter(entry => @is_unfolded or entry.verdict != :fits).map(entry => entry.row)

  // A hint is about the marks and the outlines, so it goes when either of them changes.
  pub var hint: Hint? = none
  pub var is_hint_explained = false
  pub var is_replaying = false

  pub live puzzle = given

  // The row that's been picked, and its turn.
  pub var row = clearest(given.rows)
  pub live turn = given.log[@row.turn]

  // The beach outlines that row, except beside a hint that has no row to show.
  live is_bare = @hint is some(hint) and hint.row() is none
  pub live outlined: Row? = if @is_bare { none } else { @row }

  pub live is_blank = @marks == nothing_known(given.answer.size)
  pub live is_won = is_solved(given, @marks)
  pub live can_undo = @history.can_undo()
  pub live can_redo = @history.can_redo()

  // The hint that's showing is the one for the marks as they are now, and only its row is outlined.
  // A lead's step outlasts the picked patch and the switch, so it's checked against its own patch.
  tested claim @hint is none
    or @hint == next_hint(given, @marks)
    or (@hint is some(:step(step)) and @hint == hint_for(given, @marks, @row, step.patch, true))

  tested claim match @hint {
    some(:step(step)) => @outlined == step.row
    some(:mistake(mistake)) => @outlined == mistake.row
    none => @outlined == @row
  }

  task follow_other_tabs {
    restart on saved.outside_changes

    catch_up()
  }

  task replay {
    run while @is_replaying

    loop {
      await sleep(replay_pause)
      next = first_row_of(@row.turn + 1) else break
      @row = next
    }

    @is_replaying = false
  }

  pub fn show_row(picked: Row) {
    if @outlined != picked { @hint = none }
    @row = picked
    @is_replaying = false
  }

  // Does nothing past either end of the log.
  pub fn show_turn(turn: Int) {
    if first_row_of(turn) is some(first) { show_row(first) }
  }

  pub fn toggle_replay() {
    if @is_replaying { @is_replaying = false } else { start_replay() }
  }

  pub fn choose_patch(chosen: Int) {
    if chosen != @patch { @is_unfolded = false }
    @patch = chosen
  }

  // The row of the entry on show that comes after or before the picked one, or else at an end.
  pub fn listed_row(move: list_keys.Move) -> Row? {
    rows = @rows_on_show
    picked = rows.find_where(shown => @outlined == shown)
    rows[try list_keys.item_after(move, picked, rows.size, :stop, _ => true)]
  }

  pub fn toggle_fold() { @is_unfolded = not @is_unfolded }

  pub fn write(note: Note) { set_mark(@patch, noted(@marks[@patch], note)) }

  // Each call helps a little more: it points to a row, then explains it, and then marks the patch.
  pub fn help() {
    match @hint {
      none => show_hint()
      some(:mistake(mistake)) => set_mark(mistake.patch, Range {})
      some(:step(step)) if @is_hint_explained => set_mark(step.patch, step.range)
      some(:step(_)) => @is_hint_explained = true
    }
  }

  pub fn start_over() { change_marks(nothing_known(given.answer.size)) }

  pub fn undo() {
    var next = copy @marks
    if @history.undo(edit next) { store(next) }
  }

  pub fn redo() {
    var next = copy @marks
    if @history.redo(edit next) { store(next) }
  }

  fn first_row_of(turn: Int) -> Row? { given.rows.first_where(other => other.turn == turn) }

  fn start_replay() {
    @row = given.rows[0]
    @hint = none
    @is_replaying = true
  }

  fn show_hint() {
    found = hint_for(given, @marks, @row, @patch, saved.shows_leads) else return
    choose_patch(match found {
      :mistake(mistake) => mistake.patch
      :step(step) => step.patch
    })

    if found.row() is some(hinted) { @row = hinted }
    @is_replaying = false
    @hint = found
    @is_hint_explained = false
  }

  fn set_mark(marked: Int, range: Range) {
    var next = copy @marks
    next[marked] = range
    change_marks(next)
  }

  fn change_marks(next: [Range]) {
    if next == @marks { return }
    @history.record(@marks)
    store(next)
  }

  fn store(next: [Range]) {
    @hint = none
    seen = replace(edit @marks, next)
    saved.save_marks(id, given, seen, next)
    catch_up()
    if @is_won { start_replay() } else { @is_replaying = false }
  }

  // If another tab has changed this puzzle, Undo here mustn't wipe out its work.
  fn catch_up() {
    theirs = saved.progress.marks_for(id, given.answer.size)
    if theirs == @marks { return }
    @marks = theirs
    @hint = none
    @history.clear()
  }
}
