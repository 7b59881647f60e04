// The moment of winning, when other things take the keypad's place under the pointer.
import test_tabs { BrowserTab, css, wait }
import ../helpers { marks, open_puzzle, press_all }

with test_tabs

fn click_here(tab: BrowserTab) {
  tab.pointer_down()
  tab.pointer_up()
}

test "a double click that wins leaves the beach solved, and a second later Start over works" {
  set_time_limit(120s)
  tab = open_puzzle()
  tab.resize(each(390, 1280), 800)
  press_all(tab, "b 2 c 1 d 4 e 3 f 3 a")
  tab.point_at("At most 0", 4.0, 4.0)
  click_here(tab)
  wait(150ms)
  click_here(tab)
  expect marks(tab) == "0,2,1,4,3,3" and tab.address() == "/?beach=cove&number=1"
  wait(1s)
  tab.click("Start over")
  expect marks(tab) == ",,,,,"
}

test "a double click that wins doesn't go on to the next puzzle" {
  set_time_limit(120s)
  tab = open_puzzle()
  tab.resize(1280, 800)
  press_all(tab, "a 0 c 1 d 4 e 3 f 3 b - 2")
  tab.point_at("At least 2", 20.0, 20.0)
  click_here(tab)
  wait(150ms)
  click_here(tab)
  expect tab.address() == "/?beach=cove&number=1" and tab.is_visible(css(".finish"))
}
