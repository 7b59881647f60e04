import test_tabs { css, role }
import ./helpers { open_puzzle, pick_turn, tinted }

with test_tabs

test "the first cove opens on a simple move, with its two areas outlined" {
  tab = open_puzzle()
  expect tab.texts(css(".letter")) == ["A", "B", "C", "D", "E", "F"]
  expect tab.is_visible("Rosa rolled from 1 to 2") and tab.is_visible("Day 2, with Milo at 3")
  expect tab.is_visible(role(:img, "Rosa at stop 2"))
  expect tab.is_visible(role(:img, "Milo at stop 3"))
  expect tab.attribute(css(".ghost"), "transform") == "translate(50 50)"
  expect (tinted(tab, "orange"), tinted(tab, "blue")) == ("E", "A")
  expect tab.attribute(css(".outline.orange"), "d")?.starts_with("M4 204L96 204") == true
  expect tab.attribute(css(".outline.blue"), "d")?.starts_with("M104 4L196 4") == true
  expect tab.attribute(css(".divide:not(.declined)"), "d") == "M100 950L100 -650"
  expect tab.attribute(css(".divide.declined"), "d") == "M-700 900L900 -700"
}

test "the address picks the beach" {
  expect open_puzzle("/?beach=dunes&number=2").count(css(".patch")) == 9
}

test "the log lists every turn, with its takings" {
  tab = open_puzzle()
  expect tab.texts(css(".day:nth-child(1) .entry"))
    == ["Rosa stays 9", "Milo 8 → 7", "Rosa stays 9", "Milo stays 7"]
  expect tab.texts(css(".day:nth-child(2) .entry"))
    == ["Rosa 1 → 2", "Milo 3 → 4 sold 10½", "Rosa 2 → 3", "Milo 4 → 5"]
  expect tab.count(css(".entry")) == 12
}

test "a turn shows its move, the move that was declined, and its takings" {
  tab = open_puzzle()
  pick_turn(tab, 2, 2)
  expect tab.texts(css(".fact")) == [
    "Stop 4 sold more than staying at 3",
    "Stop 4 sold at least as much as stop 2 would",
    "Milo's takings at 4",
  ]
  expect tab.texts(css(".pan b"))
    == ["½E", "A + ½B", "½C + ½D + ½F", "½A", "½B + C + D + ½E + F", "10½"]
  expect tab.texts(css(".relation")) == [">", "≥", "="]
  expect tab.texts(css(".pan small"))
    == ["0 to 2", "0 to 6", "0 to 6", "0 to 2", "0 to 16", "ice creams"]

  tab.click(css(".clue:nth-of-type(3)"))
  expect (tinted(tab, "orange"), tinted(tab, "blue")) == ("BCDEF", "")
  expect tab.texts(css(".patch:has(.half) .letter")) == ["B", "E"]
  expect tab.texts(css(".patch:has(.buys.rosa) .letter")) == ["A", "B", "E"]
  expect tab.texts(css(".patch:has(.buys.milo) .letter")) == ["B", "C", "D", "E", "F"]
}

test "the arrows step through the log, from one day to the next, and stop at its ends" {
  tab = open_puzzle()
  tab.click("Previous turn")
  expect tab.is_visible("Milo stayed at 7")
  pick_turn(tab, 1, 1)
  expect tab.is_disabled("Previous turn") and not tab.is_disabled("Next turn")
  pick_turn(tab, 3, 3)
  tab.click("Next turn")
  expect tab.is_visible("Milo stayed at 3") and tab.is_disabled("Next turn")
}
