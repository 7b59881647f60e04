// Getting around the board with Tab, and seeing where the focus is.
import random
import test_tabs { BrowserTab, css, role, wait }
import ../helpers { Device, fill_in, first_answer, marks, open_on, open_puzzle, press_all }
import ../words { patch_name }

with test_tabs

// Presses the key, which is "tab" or "shift+tab", until the target has the focus.
fn move_focus(tab: BrowserTab, key: Str, target: Str) {
  for _ in 0..60 {
    if tab.is_focused(target) { return }
    tab.press(key)
  }

  expect tab.is_focused(target)
}

test "the keypad writes in the patch that Enter picked" {
  tab = open_puzzle()
  move_focus(tab, "tab", "Patch B")
  tab.press("enter")
  move_focus(tab, "tab", "At least 2")
  tab.press("enter")
  expect marks(tab) == ",2–4,,,,"
}

test "a hint that's asked for by its key takes the focus to the patch that it picks" {
  tab = open_puzzle()
  press_all(tab, "b ?")
  expect tab.attribute("Patch E", "aria-pressed") == "true" and tab.is_focused("Patch E")
}

test "a puzzle can be solved with just Tab, and either Enter or Space" {
  set_time_limit(120s)
  push = each("enter", "space")
  tab = open_puzzle()
  for patch, count in first_answer {
    move_focus(tab, if patch == 0 { "tab" } else { "shift+tab" }, "Patch {patch_name(patch)}")
    tab.press(push)
    move_focus(tab, "tab", "Exactly {count}")
    tab.press(push)
  }

  expect marks(tab) == "0,2,1,4,3,3"
}

// A patch has no focus ring apart from its cursor.
test "whatever keys are pressed, a patch only has the focus while it has the cursor" {
  set_time_limit(120s)
  tab = open_puzzle()
  if each(false, true) { fill_in(tab, first_answer) }
  keys = "tab shift+tab shift+tab ? ? b f 1 backspace right".words().list()
  var rng = random.new(1)
  for _ in 0..60 {
    tab.press(keys[rng.below(keys.size)])
    expect tab.count(css(".patch:focus")) == tab.count(css(".patch:focus .cursor"))
  }
}

test "the eraser says what it does when it has the focus" {
  tab = open_puzzle()
  press_all(tab, "b 1")
  move_focus(tab, "tab", role(:button, "Start over"))
  wait(1s)
  expect tab.texts(role(:tooltip)) == ["Start over"]
}

test "each control that's only a picture shows its name when Tab reaches it" {
  set_time_limit(120s)
  tab = open_puzzle()
  press_all(tab, "b 1 2 control+z")
  move_focus(tab, "shift+tab", "Cove")
  var named = 0
  while not tab.is_focused(css("summary")) {
    tab.press("tab")

    // The switch has no text of its own, but its label is beside it.
    if tab.is_focused(role(:switch, "Show leads")) or tab.texts(css(":focus")) != [""] { continue }
    wait(1s)
    expect tab.texts(role(:tooltip)) == [tab.name_of(css(":focus"))]
    named += 1
  }

  expect named == 8
}

test "in a narrow window, the beach doesn't cover the Hint button when it has the focus" {
  set_time_limit(120s)
  tab = open_on(Device { width: 600, height: 700 }, "strand", 7)
  tab.focus(css("summary"))
  move_focus(tab, "shift+tab", "Hint")
  expect not tab.bounding_box("Hint").overlaps(tab.bounding_box(css(".scene")))
}

test "the beach never covers a control that Shift+Tab reaches" {
  set_time_limit(120s)
  (width, height) = each((340, 580), (950, 600))
  tab = open_on(Device { width, height }, "cove", 1)
  tab.focus(css("summary"))
  tab.press("shift+tab")
  while not tab.is_focused("Patch F") {
    expect not tab.bounding_box(css(":focus")).overlaps(tab.bounding_box(css(".scene")))
    tab.press("shift+tab")
  }
}
