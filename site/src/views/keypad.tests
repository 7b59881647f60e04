import test_tabs { css }
import ../helpers { fill_in, mark, marks, message, open_puzzle, pick_turn }

with test_tabs

test "marks show as numbers and sunbathers, and feed the totals of the areas" {
  tab = open_puzzle()
  mark(tab, "E", "At least 1")
  tab.click("At most 3")
  mark(tab, "A", "Exactly 3")
  expect marks(tab) == "3,,,,1–3,"
  expect (tab.count(css("#patch-4 .sunbather")), tab.count(css("#patch-4 .maybe"))) == (1, 2)
  expect (tab.count(css("#patch-0 .sunbather")), tab.count(css("#patch-0 .maybe"))) == (3, 0)
  expect tab.texts(css(".card-row .area small")) == ["1 to 3", "1½"]
  expect tab.texts(css(".keypad [aria-pressed=true]")) == ["3"]
  tab.click("Patch E")
  expect tab.texts(css(".keypad h2")) == ["Patch E holds 1 to 3"]
  expect tab.texts(css(".keypad [aria-pressed=true]")) == ["1", "3"]
  tab.click("Clear")
  expect marks(tab) == "3,,,,,"
}

test "a bound that says nothing leaves no mark, and one that leaves a single number is exact" {
  tab = open_puzzle()
  lit = css(".keypad [aria-pressed=true]")
  mark(tab, "A", "At least 0")
  tab.click("At most 4")
  expect marks(tab) == ",,,,," and tab.count(lit) == 0
  expect tab.is_disabled("Clear") and tab.is_disabled("Undo")
  tab.click("At least 4")
  expect marks(tab) == "4,,,,," and tab.count(lit) == 1 and tab.name_of(lit) == "Exactly 4"
  tab.click("At least 0")
  expect marks(tab) == ",,,,," and tab.is_enabled("Undo")
}

test "a turn is ticked once it must hold, and crossed once it can't" {
  tab = open_puzzle()

  // Any crowd at all would have kept Milo where he was on these two turns.
  expect tab.texts(css(".turn.fits")) == ["Milo stays 7", "Milo stays 3"]
  mark(tab, "E", "At least 3")
  expect tab.texts(css(".turn.fits")) == ["Milo stays 7", "Rosa 1 → 2", "Milo stays 3"]
  expect message(tab) == "0 of 6 patches filled in."
  tab.click("Exactly 0")
  expect tab.texts(css(".turn.clashes")) == ["Rosa 1 → 2", "Milo 3 → 4 sold 10½"]
  expect message(tab).starts_with("With these numbers, 2 turns couldn't have happened.")
  expect tab.count(css(".card-row .tick.clashes")) == 1
}

test "takings clash with too many customers, as well as with too few" {
  tab = open_puzzle()
  pick_turn(tab, 2, 2)
  fill_in(tab, [0, 2, 1, 4, 3, 4])
  expect tab.texts(css(".turn.clashes")) == ["Milo 3 → 4 sold 10½"]
  expect tab.texts(css(".card-row:has(.clashes) .caption")) == ["Milo's takings at 4"]
  tab.click("Exactly 2")
  expect tab.texts(css(".card-row:has(.clashes) .caption")) == ["Milo's takings at 4"]
}

test "takings that end in a half clash once only whole patches are left" {
  tab = open_puzzle()
  pick_turn(tab, 2, 2)
  mark(tab, "E", "Exactly 4")
  mark(tab, "B", "Exactly 2")
  expect tab.texts(css(".turn.clashes")) == ["Milo 3 → 4 sold 10½"]
  expect tab.texts(css(".card-row:has(.clashes) .caption")) == ["Milo's takings at 4"]
  tab.click("Exactly 1")
  expect tab.count(css(".clashes")) == 0
}

test "a turn clashes when its rows could each hold, but not together" {
  tab = open_puzzle()
  pick_turn(tab, 2, 2)

  // Milo's move then needs B to be empty, and his takings need it to be full.
  mark(tab, "E", "Exactly 1")
  mark(tab, "F", "Exactly 0")
  expect tab.texts(css(".turn.clashes")) == ["Milo 3 → 4 sold 10½"]
  expect tab.count(css(".card-row .clashes")) == 0
  expect message(tab).starts_with("With these numbers, 1 turn couldn't have happened.")
}

test "undo takes back a mark or a fresh start, and a mark that's made twice is one step" {
  tab = open_puzzle()
  expect tab.is_disabled("Undo") and tab.is_disabled("Start over")
  mark(tab, "B", "Exactly 2")
  mark(tab, "C", "At most 1")
  tab.click("At most 1")
  tab.click("Start over")
  expect marks(tab) == ",,,,,"
  tab.click("Undo")
  expect marks(tab) == ",2,0–1,,,"
  tab.click("Undo")
  expect marks(tab) == ",2,,,,"
  tab.click("Redo")
  expect marks(tab) == ",2,0–1,,,"
}
