// The moment of winning, when other things take the keypad's place under the pointer, and what
// comes of a win.
import random
import test_tabs { BrowserTab, css, wait }
import ../helpers {
  Device, fill_in, first_answer, marks, message, middle_of, open_on, open_puzzle, press_all,
  press_at, spot_in, wait_for_beach,
}

with test_tabs

fn is_first_cove_won(tab: BrowserTab) -> Bool {
  tab.is_visible("No. 1 ✓") and tab.is_visible("1 solved")
}

test "Undo takes back the winning mark and stops the replay, but the win still counts, once" {
  tab = open_puzzle()
  press_all(tab, "a 0 b 2 c 1 d 4 e 3 f 3 control+z")
  expect marks(tab) == "0,2,1,4,3," and message(tab) == "5 of 6 patches filled in."
  expect tab.is_visible(css(".keypad")) and tab.is_visible(css(".patch-list"))
  expect is_first_cove_won(tab) and tab.is_visible("Watch every turn")
  stopped = tab.screen()
  wait(4s)
  expect tab.screen() == stopped

  tab.press("control+shift+z")
  expect marks(tab) == "0,2,1,4,3,3" and tab.is_visible(css(".finish")) and is_first_cove_won(tab)
  expect tab.is_visible("Rosa stayed at 9") and tab.is_visible("Stop watching")
  wait(2s)
  expect tab.is_visible("Milo rolled from 8 to 7")
}

test "a solved beach that's reloaded doesn't replay, and has nothing to undo" {
  tab = open_puzzle()
  fill_in(tab, first_answer)
  tab.reload()
  wait_for_beach(tab)
  wait(4s)
  expect tab.is_visible(css(".finish")) and tab.is_visible("Watch every turn")
  expect tab.texts(css(".turn-card h2")) == ["Rosa rolled from 1 to 2"]
  tab.press("control+z")
  expect marks(tab) == "0,2,1,4,3,3"
}

test "a double click that wins leaves the beach solved, and a second later Start over works" {
  set_time_limit(120s)
  tab = open_on(Device { width: each(390, 1280) }, "cove", 1)
  press_all(tab, "b 2 c 1 d 4 e 3 f 3 a")
  spot = spot_in(tab, "At most 0", 4.0, 4.0)
  press_at(tab, spot)
  wait(150ms)
  press_at(tab, spot)
  expect marks(tab) == "0,2,1,4,3,3" and tab.address() == "/?beach=cove&number=1"
  wait(1s)
  tab.click("Start over")
  expect marks(tab) == ",,,,,"
}

test "a double click that wins doesn't go on to the next puzzle" {
  set_time_limit(120s)
  tab = open_puzzle()
  press_all(tab, "a 0 c 1 d 4 e 3 f 3 b - 2")
  spot = spot_in(tab, "At least 2", 20.0, 20.0)
  press_at(tab, spot)
  wait(150ms)
  press_at(tab, spot)
  expect tab.address() == "/?beach=cove&number=1" and tab.is_visible(css(".finish"))
}

// Each has the keys that leave the first cove one click from a win, and the button to click.
const last_clicks = [
  ("b 2 c 1 d 4 e 3 f 3 a", "Exactly 0"),
  ("b 2 c 1 d 4 e 3 f 3 a", "At most 0"),
  ("a 0 c 1 d 4 e 3 f 3 b - 2", "At least 2"),
  ("a 0 b 2 c 1 d 4 f 3 e + 3", "At most 3"),
  ("a 0 b 2 c 1 e 3 f 3 d", "At least 4"),
  ("a 0 b 2 c 1 d 4 e 3 f + 3 ? ?", "Mark it"),
  ("a 0 b 2 c 1 d 4 e 3 f 3 control+z", "Redo"),
  // A solved beach has just been started over.
  ("", "Undo"),
]

test "whichever button wins, at any width, a second click or tap there changes nothing" {
  set_time_limit(120s)
  (width, is_tap) = each((340, true), (390, false), (600, true), (950, false), (1280, false))
  tab = open_on(Device { width }, "cove", 1)
  var rng = random.new(width)
  for (keys, button) in last_clicks {
    press_all(tab, keys)
    tab.hover(button)
    box = tab.bounding_box(button)
    x = box.x + 4.0 + rng.float() * (box.width - 8.0)
    y = box.y + 4.0 + rng.float() * (box.height - 8.0)
    press_at(tab, (x, y), is_tap: is_tap)
    expect tab.is_visible(css(".finish"))
    won = tab.screen()

    // A hand doesn't come down on quite the same pixel.
    wait(Duration.from_ms(rng.between(50, 450)))
    press_at(tab, (x + rng.float() * 12.0 - 6.0, y + rng.float() * 12.0 - 6.0), is_tap: is_tap)
    expect tab.screen() == won and tab.is_focused(css(".finish"))
    wait(1s)
    tab.click("Start over")
  }
}

test "only the winning spot is covered, and only for half a second" {
  set_time_limit(120s)
  tab = open_puzzle()
  press_all(tab, "b 2 c 1 d 4 e 3 f 3 a")
  spot = spot_in(tab, "At most 0", 4.0, 4.0)
  press_at(tab, spot)
  tab.click("Next turn")
  expect tab.is_visible("Milo rolled from 8 to 7")
  start_over = middle_of(tab, "Start over")
  wait(400ms)
  press_at(tab, start_over)
  expect marks(tab) == "0,2,1,4,3,3"
  wait(110ms)
  press_at(tab, start_over)
  expect marks(tab) == ",,,,,"
}
