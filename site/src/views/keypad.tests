import test_tabs { css }
import ../helpers { mark, marks, open_puzzle }

with test_tabs

test "marks show as numbers and sunbathers, and feed the totals of the areas" {
  tab = open_puzzle()
  mark(tab, "E", "At least 1")
  tab.click("At most 3")
  mark(tab, "A", "Exactly 3")
  expect marks(tab) == "3,,,,1–3,"
  expect (tab.count(css("#patch-4 .sunbather")), tab.count(css("#patch-4 .maybe"))) == (1, 2)
  expect (tab.count(css("#patch-0 .sunbather")), tab.count(css("#patch-0 .maybe"))) == (3, 0)
  expect tab.texts(css(".card-row .area small")) == ["1 to 3", "1½"]
  expect tab.texts(css(".keypad [aria-pressed=true]")) == ["3"]
  tab.click("Patch E")
  expect tab.texts(css(".keypad h2")) == ["Patch E holds 1 to 3"]
  expect tab.texts(css(".keypad [aria-pressed=true]")) == ["1", "3"]
  tab.click("Clear")
  expect marks(tab) == "3,,,,,"
}

test "a bound that says nothing leaves no mark, and one that leaves a single number is exact" {
  tab = open_puzzle()
  lit = css(".keypad [aria-pressed=true]")
  mark(tab, "A", "At least 0")
  tab.click("At most 4")
  expect marks(tab) == ",,,,," and tab.count(lit) == 0
  expect tab.is_disabled("Clear") and tab.is_disabled("Undo")
  tab.click("At least 4")
  expect marks(tab) == "4,,,,," and tab.count(lit) == 1 and tab.name_of(lit) == "Exactly 4"
  tab.click("At least 0")
  expect marks(tab) == ",,,,," and tab.is_enabled("Undo")
}
