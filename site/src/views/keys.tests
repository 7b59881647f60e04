import random
import test_tabs { css, open_tab }
import ../helpers {
  hint_button, hold, mark, marks, message, open_puzzle, press_all, wait_for_beach,
}

with test_tabs

test "a puzzle can be played from the keyboard" {
  tab = open_puzzle()
  press_all(tab, "e + 2 - 3 b 2 c 4 backspace 7 z")
  expect marks(tab) == ",2,,,2–3,"
  press_all(tab, "control+z")
  expect marks(tab) == ",2,4,,2–3,"
  press_all(tab, "right right left")
  expect tab.is_visible("Milo rolled from 3 to 4")
  press_all(tab, "? ?")
  expect marks(tab) == ",2,,,2–3,"
}

test "a plus that's typed with Shift marks a lower bound" {
  tab = open_puzzle()
  press_all(tab, "b shift++ 2")
  expect marks(tab) == ",2–4,,,,"
}

// Each mark is read back straight away, since a later one could hide what it did.
test "each of the keypad's buttons has keys that write the same mark" {
  (line, sign) = each(("Exactly", ""), ("At least", "+"), ("At most", "-"))
  tab = open_puzzle()
  for count in 0..=4 {
    mark(tab, "A", "{line} {count}")
    press_all(tab, "b {sign} {count}")
    expect tab.texts(css("#patch-1 .mark")) == tab.texts(css("#patch-0 .mark"))
    press_all(tab, "backspace a delete")
    expect marks(tab) == ",,,,,"
  }
}

test "the keys work after a click outside the board, and on the next puzzle" {
  tab = open_puzzle()
  tab.click(css("h1"))
  press_all(tab, "b 1")
  expect marks(tab) == ",1,,,,"
  tab.click("Next puzzle")
  wait_for_beach(tab)
  press_all(tab, "c 3")
  expect marks(tab) == ",,3,,,"
}

test "the keys work after a click on the beach that's already open" {
  tab = open_puzzle()
  tab.click("Cove")
  press_all(tab, "b 1")
  expect marks(tab) == ",1,,,,"
}

test "the keys work after a click on any link or tool" {
  set_time_limit(120s)
  tab = open_puzzle()
  links = ["Cove", "Dunes", "Dunes", "Next puzzle", "Previous puzzle"]
  tools = ["Hint", "Undo", "Clear", "Start over", "Next turn", "Watch every turn"]
  for target in links[..] + tools {
    press_all(tab, "b 0")
    tab.click(target)
    wait_for_beach(tab)
    press_all(tab, "b 1")
    expect tab.texts(css("#patch-1 .mark")) == ["1"]
  }
}

test "a stray key doesn't spoil a solved beach" {
  tab = open_puzzle()
  press_all(tab, "a 0 b 2 c 1 d 4 e 3 f 3 1 backspace")
  expect marks(tab) == "0,2,1,4,3,3"
}

test "a ? that's held down is one press of Hint, and quick presses each count" {
  tab = open_puzzle()
  hold(tab, "?", 60)
  expect message(tab).ends_with("patch E?") and tab.is_visible("Explain")
  expect marks(tab) == ",,,,," and tab.is_visible("No. 1")
  press_all(tab, "? ?")
  expect marks(tab) == ",,,,1–4,"
}

// Enter and Space press Hint too, while it has the focus.
test "however long a key that asks for a hint is held, it does what one press does" {
  set_time_limit(120s)
  key = each("?", "enter", "space")
  (held, pressed) = (open_puzzle(), open_tab("/", browser: "another"))
  wait_for_beach(pressed)
  var rng = random.new(1)
  for round in 0..12 {
    for tab in [held, pressed] {
      if round == 6 { press_all(tab, "d 0") }
      tab.focus(hint_button())
    }

    before = held.screen()
    hold(held, key, rng.between(1, 8))
    pressed.press(key)
    expect held.screen() == pressed.screen() and held.screen() != before
  }
}

test "the arrows and Undo repeat while they're held" {
  tab = open_puzzle()
  hold(tab, "left", 3)
  expect tab.is_visible("Rosa stayed at 9") and tab.is_disabled("Previous turn")
  press_all(tab, "a 0 b 2 c 1 d 4")
  tab.key_down("control")
  hold(tab, "z", 2)
  expect marks(tab) == "0,,,,,"
}
