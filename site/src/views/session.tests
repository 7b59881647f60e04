import random { Rng }
import test_tabs { BrowserTab, css }
import ../beach { Count }
import ../helpers { hint_button, mark, marks, open_puzzle, wait_for_beach }
import ../reading { turn_verdicts }
import ../samples { puzzle_of }
import ../words { mark_in_brief, patch_name }

with test_tabs

test "undo takes back a mark or a fresh start, and a mark that's made twice is one step" {
  tab = open_puzzle()
  expect tab.is_disabled("Undo") and tab.is_disabled("Start over")
  mark(tab, "B", "Exactly 2")
  mark(tab, "C", "At most 1")
  tab.click("At most 1")
  tab.click("Start over")
  expect marks(tab) == ",,,,,"
  tab.click("Undo")
  expect marks(tab) == ",2,0–1,,,"
  tab.click("Undo")
  expect marks(tab) == ",2,,,,"
  tab.click("Redo")
  expect marks(tab) == ",2,0–1,,,"
}

type Move =
  | exactly(Int, Count)
  | at_least(Int, Count)
  | hint
  | undo
  | redo
  | start_over
  | next_turn
  | reload

// With only two patches, the tabs often write over each other. A hint takes three presses.
fn any_move(edit rng: Rng) -> Move {
  (patch, count) = (rng.between(3, 4), rng.between(0, 4))
  match rng.below(16) {
    0 => :exactly(patch, count)
    1 | 2 => :at_least(patch, count)
    3 | 4 | 5 => :undo
    6 | 7 => :redo
    8 => :start_over
    9 => :next_turn
    10 => :reload
    else => :hint
  }
}

// What a tab should have, apart from the marks, which they share.
type Model { undos: List<List<Range>> = [], redos: List<List<Range>> = [] }

// Makes the move, and returns the marks that it should leave.
fn play(tab: BrowserTab, puzzle: Puzzle, move: Move, before: [Range]) -> List<Range> {
  var after: List<Range> = before
  match move {
    :exactly(patch, count) => {
      mark(tab, patch_name(patch), "Exactly {count}")
      after[patch] = Range.exactly(count)
    }
    :at_least(patch, low) => {
      mark(tab, patch_name(patch), "At least {low}")
      after[patch] = Range {
        low,
        high: if before[patch].high < low { 4 } else { before[patch].high },
      }
    }
    :hint => {
      offer = tab.texts(hint_button())[0]
      tab.click(hint_button())
      match next_hint(puzzle, before) {
        some(:step(step)) if offer == "Mark it" => after[step.patch] = step.range
        some(:mistake(mistake))
          if offer == "Clear {patch_name(mistake.patch)}" => after[mistake.patch] = Range {}
        else => expect offer == "Hint" or offer == "Explain"
      }
    }
    :start_over => {
      if not tab.is_disabled("Start over") { tab.click("Start over") }
      after = nothing_known(6)
    }
    :next_turn => tab.press("right")
    :undo => tab.press("control+z")
    :redo => tab.press("control+shift+z")
    :reload => {
      tab.reload()
      wait_for_beach(tab)
    }
  }

  after
}

// Opening tabs is slow, so this plays a few long sessions in place of hundreds of generated ones.
test "two tabs agree with a plain model of the marks, the hints and undo" {
  set_time_limit(480s)
  puzzle = puzzle_of(:cove, 1)
  tabs = [open_puzzle(), open_puzzle()]
  var shared = nothing_known(6), models = [Model {}, Model {}]
  var rng = random.new(each(1, 2, 3)), mover = 0, other = 1
  for _ in 0..100 {
    if rng.chance(0.2) { (mover, other) = (other, mover) }
    move = any_move(edit rng)
    var next = play(tabs[mover], puzzle, move, shared)
    edit model = models[mover]
    match move {
      :undo => if model.undos.pop() is some(earlier) {
        model.redos.push(shared)
        next = earlier
      }
      :redo => if model.redos.pop() is some(later) {
        model.undos.push(shared)
        next = later
      }
      :reload => model = Model {}
      else => if next != shared { model = Model { undos: model.undos + [shared] } }
    }

    if next != shared { models[other] = Model {} }
    shared = next
    verdicts = turn_verdicts(puzzle, shared)
    for i, tab in tabs {
      expect marks(tab) == shared.map(range => mark_in_brief(range)).join(",")
      expect tab.is_disabled("Undo") == models[i].undos.is_empty()
      expect tab.is_disabled("Redo") == models[i].redos.is_empty()
      expect tab.count(css(".turn .tick.fits")) == verdicts.count(found => found == :fits)
      expect tab.count(css(".turn .tick.clashes")) == verdicts.count(found => found == :clashes)
    }
  }
}
