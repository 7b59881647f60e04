import test_tabs { css }
import ../helpers { areas, fill_in, mark, marks, message, open_puzzle, pick_turn, picked_rows }

with test_tabs

test "a hint outlines two areas, then explains them, and only then marks the patch" {
  tab = open_puzzle()
  pick_turn(tab, 1, 1)
  tab.click("Hint")
  expect areas(tab) == ("E", "A")
  expect message(tab) == "The orange area outweighs the blue one. What does that say about patch E?"
  tab.click("Explain")
  expect message(tab)
    == "Even if blue is empty, orange needs at least ½ to beat it. So E holds at least 1."
  expect marks(tab) == ",,,,,"
  tab.click("Patch B")
  tab.click("Mark it")
  expect marks(tab) == ",,,,1–4,"
  tab.click("Hint")
  expect tab.is_visible("Explain")
}

test "a hint goes when the marks or the outlines that it's about change" {
  tab = open_puzzle()
  tab.click("Hint")
  tab.click("Next turn")
  tab.click("Hint")
  tab.click("Explain")
  tab.click("At least 2")
  tab.click("Hint")
  tab.click("Undo")
  expect tab.is_visible("Hint") and marks(tab) == ",,,,,"
}

test "a hint points out a wrong mark, and offers to clear it" {
  tab = open_puzzle()
  mark(tab, "D", "At most 3")
  mark(tab, "B", "Exactly 2")
  tab.click("Hint")
  expect message(tab)
    == "With your marks, the row “Stop 9 sold at least as much as stop 8 would” can't be true. Have another look at patch D."
  tab.click("Clear D")
  expect marks(tab) == ",2,,,,"
}

test "a hint from the takings shows their row, and picks the patch for the keypad" {
  tab = open_puzzle()
  mark(tab, "F", "At least 3")
  fill_in(tab, [0, 2, 1, 4, 3])
  expect message(tab) == "5 of 6 patches filled in."
  tab.click("Hint")
  expect picked_rows(tab) == ["Milo's takings at 4"]
  expect areas(tab) == ("BCDEF", "")
  expect tab.texts(css(".keypad h2")) == ["Patch F holds 3 to 4"]

  // The last mark wins, which starts a replay from the first turn.
  tab.click("Explain")
  tab.click("Mark it")
  expect tab.is_visible("Rosa stayed at 9") and tab.is_visible("Stop watching")
}
