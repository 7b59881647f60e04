// Hints about a wrong mark.
import random
import test_tabs { BrowserTab, css, wait }
import ../helpers {
  areas, fill_in, hint_button, mark, marks, message, open_puzzle, pick_turn, picked_rows,
  turn_in_log,
}
import ../level { Level }
import ../marks as marking { Note, noted }
import ../samples { puzzle_of }
import ../scale { nothing_known }
import ../words { patch_name }

with test_tabs

fn is_at(tab: BrowserTab, day: Int, turn: Int) -> Bool {
  tab.attribute(turn_in_log(day, turn), "aria-pressed") == "true"
}

// Whether the hint names this patch, picks it, and offers to clear it.
fn is_blamed(tab: BrowserTab, patch: Str) -> Bool {
  message(tab).contains("Have another look at patch {patch}.")
    and tab.attribute("Patch {patch}", "aria-pressed") == "true"
    and tab.texts(hint_button()) == ["Clear {patch}"]
}

test "a hint goes to the first row with a cross, and then to the next" {
  tab = open_puzzle()
  mark(tab, "E", "Exactly 0")
  mark(tab, "B", "Exactly 0")
  tab.click("Hint")
  expect is_at(tab, 2, 1) and picked_rows(tab) == ["Stop 2 sold more than staying at 1"]
  expect areas(tab) == ("E", "A") and is_blamed(tab, "E")
  expect message(tab)
    == "With your marks, the row “Stop 2 sold more than staying at 1” can't be true. Have another look at patch E."

  tab.click("Clear E")
  expect marks(tab) == ",0,,,,"
  tab.click("Hint")
  expect is_at(tab, 3, 3) and picked_rows(tab) == ["Stop 8 sold more than staying at 7"]
  expect areas(tab) == ("B", "C") and is_blamed(tab, "B")
}

test "a hint passes over a true mark in the areas, and names the first wrong one" {
  tab = open_puzzle()
  mark(tab, "A", "Exactly 0")
  mark(tab, "B", "Exactly 3")
  tab.click("Hint")
  expect is_at(tab, 1, 3) and areas(tab) == ("D", "AB") and is_blamed(tab, "B")
  mark(tab, "A", "Exactly 1")
  tab.click("Hint")
  expect is_at(tab, 1, 3) and areas(tab) == ("D", "AB") and is_blamed(tab, "A")
}

test "a hint goes to takings that the marks fall short of, or overshoot" {
  tab = open_puzzle()
  fill_in(tab, [0, 2, 1, 4, 3, each(2, 4)])
  tab.click("Hint")
  expect is_at(tab, 2, 2) and picked_rows(tab) == ["Milo's takings at 4"]
  expect areas(tab) == ("BCDEF", "") and is_blamed(tab, "F")
}

test "a mistake that no row shows is named with nothing outlined, until a turn is picked" {
  tab = open_puzzle()
  mark(tab, "D", "Exactly 1")
  tab.click("Hint")
  expect areas(tab) == ("", "") and is_blamed(tab, "D")
  expect message(tab).contains("no single comparison shows the mistake yet")

  // This is the turn that was already on show.
  pick_turn(tab, 2, 1)
  expect tab.is_visible("Hint") and areas(tab) == ("E", "A")
}

test "outlines come back when any turn or row is picked, or a mark is changed" {
  tab = open_puzzle()
  mark(tab, "D", "Exactly 1")
  tab.click("Hint")
  expect tab.count(css(".outline, .half, .phantom, .divide.declined")) == 0
  tab.click(each(css(".card-row"), "Next turn", "Watch every turn", "Exactly 2", "Clear D", "Undo"))
  expect tab.is_visible("Hint") and tab.count(css(".outline")) == 2 and picked_rows(tab).size == 1
}

test "a turn whose rows only clash together has no row to outline" {
  tab = open_puzzle()
  mark(tab, "E", "Exactly 1")
  mark(tab, "F", "Exactly 0")
  tab.click("Hint")
  expect tab.count(css(".turn.clashes")) == 1 and areas(tab) == ("", "") and is_blamed(tab, "E")
}

test "a hint about a wrong mark stops the replay" {
  tab = open_puzzle()
  (patch, key, outlines) = each(("E", "Exactly 0", ("E", "A")), ("D", "Exactly 1", ("", "")))
  mark(tab, patch, key)
  tab.click("Watch every turn")
  tab.click("Hint")
  wait(5s)
  expect areas(tab) == outlines and is_blamed(tab, patch) and tab.is_visible("Watch every turn")
}

// Reads the cards in order, as a player would, and picks the first row that has a cross.
fn pick_first_cross(tab: BrowserTab) -> Bool {
  pick_turn(tab, 1, 1)
  while tab.count(css(".card-row .clashes")) == 0 {
    if tab.is_disabled("Next turn") { return false }
    tab.press("right")
  }

  tab.click(css(".card-row:nth-child(1 of :has(.clashes))"))
  true
}

fn card(tab: BrowserTab) -> List<Text> { tab.texts(css(".turn-card hgroup")) + picked_rows(tab) }

test "whatever the wrong marks, a hint outlines the first cross or nothing, and blames a patch there" {
  set_time_limit(480s)
  (level, number) = each((Level.cove, 1), (Level.cove, 2), (Level.dunes, 3))
  answer = puzzle_of(level, number).answer
  tab = open_puzzle("/?beach={level.name}&number={number}")
  var written = nothing_known(answer.size), rng = random.new(number)
  var with_cross = 0, without_cross = 0
  for round in 0..30 {
    if round % 5 == 0 and not tab.is_disabled("Start over") {
      tab.click("Start over")
      written = nothing_known(answer.size)
    }

    (patch, count) = (rng.below(answer.size), rng.between(0, 4))
    (key, note) = match rng.below(4) {
      0 => ("At least", Note.at_least(count))
      1 => ("At most", Note.at_most(count))
      else => ("Exactly", Note.exactly(count))
    }

    mark(tab, patch_name(patch), "{key} {count}")
    written[patch] = noted(written[patch], note)
    wrong = List.filled_by(answer.size, i => i).filter(i => not written[i].has(answer[i]))
    if wrong.is_empty() { continue }

    has_cross = pick_first_cross(tab)
    (crossed, (orange, blue)) = (card(tab), areas(tab))
    pick_turn(tab, rng.between(1, 3), rng.between(1, 2))
    tab.click("Hint")
    names = wrong.map(i => patch_name(i))
    if has_cross {
      with_cross += 1
      expect card(tab) == crossed and areas(tab) == (orange, blue)
      expect is_blamed(tab, names.filter(name => "{orange}{blue}".contains(name))[0])
    } else {
      without_cross += 1
      expect areas(tab) == ("", "") and picked_rows(tab).is_empty() and is_blamed(tab, names[0])
    }
  }

  expect with_cross > 0 and without_cross > 0
}
