// The ✓ and ✗ of turns and rows.
import test_tabs { css }
import ../helpers { fill_in, mark, message, open_puzzle, pick_turn }

with test_tabs

test "a turn is ticked once it must hold, and crossed once it can't" {
  tab = open_puzzle()

  // Any crowd at all would have kept Milo where he was on these two turns.
  expect tab.texts(css(".turn.fits")) == ["Milo stays 7", "Milo stays 3"]
  mark(tab, "E", "At least 3")
  expect tab.texts(css(".turn.fits")) == ["Milo stays 7", "Rosa 1 → 2", "Milo stays 3"]
  expect message(tab) == "0 of 6 patches filled in."
  tab.click("Exactly 0")
  expect tab.texts(css(".turn.clashes")) == ["Rosa 1 → 2", "Milo 3 → 4 sold 10½"]
  expect message(tab).starts_with("With these numbers, 2 turns couldn't have happened.")
  expect tab.count(css(".card-row .tick.clashes")) == 1
}

test "takings clash with too many customers, as well as with too few" {
  tab = open_puzzle()
  pick_turn(tab, 2, 2)
  fill_in(tab, [0, 2, 1, 4, 3, 4])
  expect tab.texts(css(".turn.clashes")) == ["Milo 3 → 4 sold 10½"]
  expect tab.texts(css(".card-row:has(.clashes) .caption")) == ["Milo's takings at 4"]
  tab.click("Exactly 2")
  expect tab.texts(css(".card-row:has(.clashes) .caption")) == ["Milo's takings at 4"]
}

test "takings that end in a half clash once only whole patches are left" {
  tab = open_puzzle()
  pick_turn(tab, 2, 2)
  mark(tab, "E", "Exactly 4")
  mark(tab, "B", "Exactly 2")
  expect tab.texts(css(".turn.clashes")) == ["Milo 3 → 4 sold 10½"]
  expect tab.texts(css(".card-row:has(.clashes) .caption")) == ["Milo's takings at 4"]
  tab.click("Exactly 1")
  expect tab.count(css(".clashes")) == 0
}

test "a turn clashes when its rows could each hold, but not together" {
  tab = open_puzzle()
  pick_turn(tab, 2, 2)

  // Milo's move then needs B to be empty, and his takings need it to be full.
  mark(tab, "E", "Exactly 1")
  mark(tab, "F", "Exactly 0")
  expect tab.texts(css(".turn.clashes")) == ["Milo 3 → 4 sold 10½"]
  expect tab.count(css(".card-row .clashes")) == 0
  expect message(tab).starts_with("With these numbers, 1 turn couldn't have happened.")
}
