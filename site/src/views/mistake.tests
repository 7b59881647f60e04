// Hints about a wrong mark.
import test_tabs { BrowserTab, css }
import ../helpers { fill_in, mark, marks, message, open_puzzle, pick_turn, tinted }

with test_tabs

// Days and turns are counted from 1.
fn is_at(tab: BrowserTab, day: Int, turn: Int) -> Bool {
  tab.attribute(css(".day:nth-child({day}) .entry:nth-of-type({turn})"), "aria-pressed") == "true"
}

fn chosen_rows(tab: BrowserTab) -> List<Text> { tab.texts(css(".clue[aria-pressed=true] .fact")) }

fn areas(tab: BrowserTab) -> (Text, Text) { (tinted(tab, "orange"), tinted(tab, "blue")) }

// Whether the hint names this patch, picks it, and offers to clear it.
fn is_blamed(tab: BrowserTab, patch: Str) -> Bool {
  message(tab).contains("Have another look at patch {patch}.")
    and tab.attribute("Patch {patch}", "aria-pressed") == "true"
    and tab.texts(css(".coach .primary")) == ["Clear {patch}"]
}

test "a hint goes to the first row with a cross, and then to the next" {
  tab = open_puzzle()
  mark(tab, "E", "Exactly 0")
  mark(tab, "B", "Exactly 0")
  tab.click("Hint")
  expect is_at(tab, 2, 1) and chosen_rows(tab) == ["Stop 2 sold more than staying at 1"]
  expect areas(tab) == ("E", "A") and is_blamed(tab, "E")
  expect message(tab)
    == "With your marks, the row “Stop 2 sold more than staying at 1” can't be true. Have another look at patch E."

  tab.click("Clear E")
  expect marks(tab) == ",0,,,,"
  tab.click("Hint")
  expect is_at(tab, 3, 3) and chosen_rows(tab) == ["Stop 8 sold more than staying at 7"]
  expect areas(tab) == ("B", "C") and is_blamed(tab, "B")
}

test "a hint passes over a true mark in the areas, and names the first wrong one" {
  tab = open_puzzle()
  mark(tab, "A", "Exactly 0")
  mark(tab, "B", "Exactly 3")
  tab.click("Hint")
  expect is_at(tab, 1, 3) and areas(tab) == ("D", "AB") and is_blamed(tab, "B")
  mark(tab, "A", "Exactly 1")
  tab.click("Hint")
  expect is_at(tab, 1, 3) and areas(tab) == ("D", "AB") and is_blamed(tab, "A")
}

test "a hint goes to takings that the marks fall short of, or overshoot" {
  tab = open_puzzle()
  fill_in(tab, [0, 2, 1, 4, 3, each(2, 4)])
  tab.click("Hint")
  expect is_at(tab, 2, 2) and chosen_rows(tab) == ["Milo's takings at 4"]
  expect areas(tab) == ("BCDEF", "") and is_blamed(tab, "F")
}

test "a mistake that no row shows is named with nothing outlined, until a turn is picked" {
  tab = open_puzzle()
  mark(tab, "D", "Exactly 1")
  tab.click("Hint")
  expect areas(tab) == ("", "") and is_blamed(tab, "D")
  expect message(tab).contains("no single comparison shows the mistake yet")

  // This is the turn that was already on show.
  pick_turn(tab, 2, 1)
  expect tab.is_visible("Hint") and areas(tab) == ("E", "A")
}
