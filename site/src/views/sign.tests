// Typing + or -, and then a number.
import test_tabs { BrowserTab, css, wait }
import ../helpers { marks, open_puzzle, press_all }

with test_tabs

// What the keypad says is waiting, and the row that it lights.
fn waiting(tab: BrowserTab) -> (Text, Text) {
  (tab.texts(css(".keypad [role=status]")).join(""), tab.texts(css(".keys.awaited span")).join(""))
}

test "a sign waits a minute for its number, and the other sign replaces it" {
  tab = open_puzzle()
  press_all(tab, "d +")
  wait(1m)
  during = waiting(tab)
  tab.press("2")
  expect marks(tab) == ",,,2–4,,"
  expect during == ("At least…", "At least") and waiting(tab) == ("", "")
  press_all(tab, "b + -")
  expect waiting(tab) == ("At most…", "At most")
  tab.press("3")
  expect marks(tab) == ",0–3,,2–4,,"
}

test "Escape or another key drops a sign, but Shift by itself doesn't" {
  tab = open_puzzle()
  press_all(tab, "e + escape 3")
  expect marks(tab) == ",,,,3,"
  press_all(tab, "a + c 1")
  expect marks(tab) == ",,1,,3,"
  press_all(tab, "f - shift 3")
  expect marks(tab) == ",,1,,3,0–3"
}

test "a click drops a sign, and does its usual job" {
  tab = open_puzzle()
  press_all(tab, "a +")
  tab.click("Patch C")
  tab.press("1")
  expect marks(tab) == ",,1,,,"
}

test "a number that's held down after a sign stays a bound" {
  tab = open_puzzle()
  press_all(tab, "a +")
  tab.key_down("2")
  tab.key_repeat("2")
  tab.key_up("2")
  expect marks(tab) == "2–4,,,,,"
}
