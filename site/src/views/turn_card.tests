import test_tabs { css, wait }
import ../helpers { areas, open_puzzle, pick_turn, turns_of_day }

with test_tabs

test "the log lists every turn, with its takings" {
  tab = open_puzzle()
  expect turns_of_day(tab, 1) == ["Rosa stays 9", "Milo 8 → 7", "Rosa stays 9", "Milo stays 7"]
  expect turns_of_day(tab, 2) == ["Rosa 1 → 2", "Milo 3 → 4 sold 10½", "Rosa 2 → 3", "Milo 4 → 5"]
  expect tab.count(css(".turn")) == 12
}

test "a turn shows its move, the move that was declined, and its takings" {
  tab = open_puzzle()
  pick_turn(tab, 2, 2)
  expect tab.texts(css(".card-row .caption")) == [
    "Stop 4 sold more than staying at 3",
    "Stop 4 sold at least as much as stop 2 would",
    "Milo's takings at 4",
  ]
  expect tab.texts(css(".card-row .sum"))
    == ["½E", "A + ½B", "½C + ½D + ½F", "½A", "½B + C + D + ½E + F", "10½"]
  expect tab.texts(css(".card-row .relation")) == [">", "≥", "="]
  expect tab.texts(css(".card-row .area small"))
    == ["0 to 2", "0 to 6", "0 to 6", "0 to 2", "0 to 16", "ice creams"]

  tab.click(css(".card-row:nth-of-type(3)"))
  expect areas(tab) == ("BCDEF", "")
  expect tab.texts(css(".patch:has(.half) .letter")) == ["B", "E"]
  expect tab.texts(css(".patch:has(.buys.rosa) .letter")) == ["A", "B", "E"]
  expect tab.texts(css(".patch:has(.buys.milo) .letter")) == ["B", "C", "D", "E", "F"]
}

test "the arrows step through the log, from one day to the next, and stop at its ends" {
  tab = open_puzzle()
  tab.click("Previous turn")
  expect tab.is_visible("Milo stayed at 7")
  pick_turn(tab, 1, 1)
  expect tab.is_disabled("Previous turn") and not tab.is_disabled("Next turn")
  pick_turn(tab, 3, 3)
  tab.click("Next turn")
  expect tab.is_visible("Milo stayed at 3") and tab.is_disabled("Next turn")
}

test "the days can be watched to their end, or until the player wants something else" {
  tab = open_puzzle()
  tab.click("Watch every turn")
  expect tab.is_visible("Rosa stayed at 9")
  wait(2s)
  expect tab.is_visible("Milo rolled from 8 to 7") and tab.is_visible("Stop watching")
  wait(30s)
  expect tab.is_visible("Milo stayed at 3")

  tab.click("Watch every turn")
  tab.click("Hint")
  wait(10s)
  expect tab.is_visible("Rosa rolled from 1 to 2") and tab.is_visible("Explain")
}

test "the replay stays where it's stopped" {
  tab = open_puzzle()
  tab.click("Watch every turn")
  wait(2s)
  tab.click("Stop watching")
  wait(10s)
  expect tab.is_visible("Milo rolled from 8 to 7") and tab.is_visible("Watch every turn")
}

test "takings of one are one ice cream" {
  tab = open_puzzle("/?beach=cove&number=2")
  tab.click(css(".turn", showing: "sold 1"))
  expect tab.texts(css(".card-row .area.sold")) == ["1 ice cream"]
}
