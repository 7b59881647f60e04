// What stays still on the screen: Hint, the card's arrows, a picked entry, the keypad, and all of a
// solved beach.
import random { Rng }
import test_tabs { BoundingBox, BrowserTab, css, wait }
import ../helpers {
  Device, devices, entry, expect_at, first_answer, hint_button, marks, message, middle, middle_of,
  open_any, open_on, phone, pick_turn, picked_entry, press_all, press_at, scroll_to,
}
import ../level { Level, last_number }
import ../samples { puzzle_of }
import ../words { patch_name }

with test_tabs

// Hint and the arrows are pressed again and again, without moving the finger.

// Presses the middle of the place where the target was to begin with, and expects it to stay there.
fn press_again(tab: BrowserTab, device: Device, target: Str, place: BoundingBox) {
  press_at(tab, middle(place), is_tap: device.has_touch)
  if tab.is_visible(target) { expect_at(tab, target, place) }
}

fn expect_whole_message(tab: BrowserTab) {
  (words, coach) = (tab.bounding_box(css(".message")), tab.bounding_box(css(".coach")))
  expect coach.y < words.y and words.y + words.height < coach.y + coach.height
  expect not words.overlaps(tab.bounding_box(css(".tools")))
}

test "on a phone, three taps on one spot ask, explain and mark, though the card grows" {
  set_time_limit(120s)
  tab = open_on(phone, "cove", 9)
  place = tab.bounding_box(hint_button())
  (x, y) = middle(place)
  var said = List<Text>()
  for _ in 0..3 {
    press_at(tab, (x + 20.0, y + 8.0), is_tap: true)
    wait(1s)
    expect_at(tab, hint_button(), place)
    said.push(message(tab))
  }

  expect said[0].ends_with("What does that say about patch B?")
  expect said[1]
    == "The move gained something, so orange needs at least ½. Only half of B counts, so B holds at least 1."
  expect marks(tab) == ",1–4,,,,"
}

test "on a phone, Hint stays when the card grows by two rows" {
  set_time_limit(120s)
  tab = open_on(phone, "cove", 16)
  press_again(tab, phone, hint_button(), tab.bounding_box(hint_button()))
  expect tab.is_visible("Explain") and tab.count(css(".card-row")) == 3
}

test "presses on one spot solve a cove, with the beach in sight and no message cut off" {
  set_time_limit(120s)
  (device, number, presses, answer) = each(
    (phone, 1, 42, "0,2,1,4,3,3"),
    (Device { width: 820, height: 1180, has_touch: true }, 1, 42, "0,2,1,4,3,3"),
    (Device { width: 1280, height: 800 }, 2, 33, "1,0,2,0,1,4"),
    (Device { width: 1024, height: 800 }, 2, 33, "1,0,2,0,1,4"),
  )
  tab = open_on(device, "cove", number)
  place = tab.bounding_box(hint_button())
  for _ in 0..presses {
    expect_whole_message(tab)
    expect tab.bounding_box(css(".scene")).y > -1.0
    press_again(tab, device, hint_button(), place)
  }

  expect marks(tab) == answer and tab.is_visible(css(".finish"))
}

test "on a phone, two taps on one spot point out a wrong mark and clear it" {
  set_time_limit(120s)
  tab = open_on(phone, "cove", 1)
  press_all(tab, "d 1 e 3")
  place = tab.bounding_box(hint_button())
  press_again(tab, phone, hint_button(), place)
  expect picked_entry(tab) == "2.4" and tab.texts(hint_button()) == ["Clear D"]
  press_again(tab, phone, hint_button(), place)
  expect marks(tab) == ",,,,3,"
}

// Whether the target's middle is in the window, and clear of the beach.
fn is_in_reach(tab: BrowserTab, device: Device, target: Str) -> Bool {
  (x, y) = middle_of(tab, target)
  beach = tab.bounding_box(css(".scene"))
  0.0 < y < F64(device.height) and (y > beach.y + beach.height or x > beach.x + beach.width)
}

// Scrolls by this much if the target can be pressed from there, and otherwise to where it can.
fn scroll_within_reach(tab: BrowserTab, device: Device, target: Str, distance: F64) {
  scroll_to(tab, distance)
  if is_in_reach(tab, device, target) { return }
  scroll_to(tab, 0.0)
  scroll_to(tab, middle_of(tab, target).1 - F64(device.height) * 0.7)
}

// Starts from the top of the page, its end and two places between, each with another turn on show.
// Every press has to change what `effect` reads, so none can have missed.
fn expect_steady(tab: BrowserTab, device: Device, target: Str, effect: Str, edit rng: Rng) {
  for distance in [0.0, 9999.0, rng.float() * 200.0, rng.float() * 700.0] {
    pick_turn(tab, 2, rng.between(1, 2))
    press_all(tab, ["b", "a 1", "c + 2", "? ?"][rng.below(4)])
    scroll_within_reach(tab, device, target, distance)
    place = tab.bounding_box(target)
    for _ in 0..7 {
      if tab.is_disabled(target) { break }
      before = tab.texts(effect)
      press_again(tab, device, target, place)
      expect tab.texts(effect) != before and is_in_reach(tab, device, target)
      expect_whole_message(tab)
    }
  }
}

test "Hint stays, on any beach, in any window, however far the page is scrolled" {
  set_time_limit(480s)
  device = each(devices)
  var rng = random.new(device.width + device.height)
  expect_steady(open_any(device, edit rng), device, hint_button(), hint_button(), edit rng)
}

test "Hint stays when a long message has pushed the beach up, at the end of a short window" {
  set_time_limit(120s)
  device = Device { width: 961, height: 576, has_touch: true }
  tab = open_on(device, "cove", 1)
  tab.click("Show leads")
  press_all(tab, "e 3 b + 1 right")
  tab.click(css(".card-row", showing: "takings"))
  press_all(tab, "? ?")
  scroll_to(tab, 9999.0)
  expect tab.bounding_box(css(".scene")).y < 10.0
  place = tab.bounding_box(hint_button())
  for _ in 0..6 { press_again(tab, device, hint_button(), place) }
}

test "on a phone, four taps on one spot go four turns on or back, however far the card has scrolled" {
  set_time_limit(120s)
  (button, title, day) = each(
    ("Next turn", "Rosa rolled from 8 to 7", "Day 3"),
    ("Previous turn", "Rosa stayed at 9", "Day 1"),
  )
  tab = open_on(phone, "cove", 1)
  scroll_to(tab, each(160.0, 0.0, 140.0, 180.0))
  place = tab.bounding_box(button)
  for _ in 0..4 {
    press_again(tab, phone, button, place)
    expect is_in_reach(tab, phone, button)
  }

  expect tab.texts(css(".turn-card h2")) == [title]
    and tab.has_text(css(".turn-card hgroup p"), day)
}

test "the card's arrows stay, on any beach, in any window, however far the page is scrolled" {
  set_time_limit(480s)
  device = each(devices)
  var rng = random.new(device.width * device.height)
  tab = open_any(device, edit rng)
  for button in ["Next turn", "Previous turn"] {
    expect_steady(tab, device, button, css(".turn-card hgroup"), edit rng)
  }
}

// While the list is used.

// For a window of the usual height, which is 800 pixels.
fn is_in_window(box: BoundingBox) -> Bool { box.y > -1.0 and box.y + box.height < 801.0 }

fn expect_in_sight_with_beach(tab: BrowserTab, target: Str) {
  (box, beach) = (tab.bounding_box(target), tab.bounding_box(css(".scene")))
  expect is_in_window(box) and is_in_window(beach) and not box.overlaps(beach)
}

test "a picked entry stays where it is, with the beach in sight, whatever its card or the hint" {
  set_time_limit(120s)
  tab = open_on(Device { width: each(390, 1024, 1280) }, each("cove", "strand"), 1)
  press_all(tab, "? ?")
  tab.click(css(".fold"))
  var card_heights = List<F64>()
  for number in 1..=tab.count(css(".entry")) {
    tab.focus(entry(number))
    before = tab.bounding_box(entry(number))
    tab.press("enter")
    expect tab.attribute(entry(number), "aria-pressed") == "true"
    expect_at(tab, entry(number), before, is_strict: true)
    expect_in_sight_with_beach(tab, entry(number))
    card_heights.push(tab.bounding_box(css(".turn-card")).height)
  }

  expect card_heights.any(card => card != card_heights[0])
}

test "on a phone, an entry that only just shows stays under the finger as its card shrinks" {
  set_time_limit(120s)
  tab = open_on(Device { width: 390 }, "cove", 1)
  press_all(tab, "e right")
  tab.scroll_by(css(".scene"), 0.0, tab.bounding_box(entry(1)).y - 770.0)
  (before, card) = (tab.bounding_box(entry(1)), tab.bounding_box(css(".turn-card")))
  expect not is_in_window(before)
  press_at(tab, (before.x + 40.0, before.y + 10.0), is_tap: true)
  expect tab.bounding_box(css(".turn-card")).height < card.height - 100.0
  expect_at(tab, entry(1), before, is_strict: true)
}

test "on a tablet, an entry stays under the finger as its card shrinks, at the top of the page" {
  set_time_limit(120s)
  tab = open_on(Device { width: 820, height: 1400, has_touch: true }, "cove", 1)
  press_all(tab, "e right")
  (before, card) = (tab.bounding_box(entry(1)), tab.bounding_box(css(".turn-card")))
  press_at(tab, middle(before), is_tap: true)
  expect tab.bounding_box(css(".turn-card")).height < card.height - 100.0
  expect_at(tab, entry(1), before)
}

test "Shift and an arrow leave an entry that's in sight where it is, and bring any other into sight" {
  set_time_limit(120s)
  tab = open_on(Device { width: each(390, 1280) }, "strand", 1)
  tab.press("g")
  tab.click(entry(1))
  var still = 0
  for number in 2..=tab.count(css(".entry")) {
    (before, list) = (tab.bounding_box(entry(number)), tab.bounding_box(css(".entries")))
    tab.press("shift+right")
    expect_in_sight_with_beach(tab, entry(number))
    if is_in_window(before) and before.y + before.height <= list.y + list.height {
      expect_at(tab, entry(number), before, is_strict: true)
      still += 1
    }
  }

  expect 0 < still < tab.count(css(".entry")) - 1
}

test "a longer or shorter list never moves the keypad" {
  set_time_limit(120s)
  tab = open_on(Device { width: each(390, 1024, 1280) }, "strand", 1)
  tab.scroll_by(css(".scene"), 0.0, each(0.0, 340.0))
  keypad = tab.bounding_box(css(".keypad"))
  var lengths = Set<Int>()
  for letter in "A G K N D".words() {
    tab.click("Patch {letter}")
    lengths.add(tab.count(css(".entry")))
    expect tab.bounding_box(css(".keypad")) == keypad
  }

  expect lengths.size > 2
}

test "the keypad stays still when the ticked rows unfold, and when the focused entry leaves" {
  set_time_limit(120s)
  tab = open_on(Device { width: each(390, 1280) }, "cove", 1)
  tab.press("e")
  tab.click(entry(1))
  keypad = tab.bounding_box(css(".keypad"))
  tab.press("3")
  expect tab.is_focused(css(".patch-list")) and tab.bounding_box(css(".keypad")) == keypad
  tab.focus(css(".fold"))
  scrolled = tab.bounding_box(css(".keypad"))
  tab.click("Show 2 with a ✓")
  expect tab.bounding_box(css(".keypad")) == scrolled
}

// After a win.

fn win_on_phone() -> BrowserTab {
  tab = open_on(phone, "cove", 1)
  for patch, count in first_answer {
    tab.tap(css("#patch-{patch}"))
    tab.tap("Exactly {count}")
  }

  tab
}

test "on a phone, the buttons of a solved beach stay in sight and still while every turn replays" {
  set_time_limit(120s)
  tab = win_on_phone()
  buttons = ["Another beach day", "Start over", "Stop watching"]
  boxes = buttons.map(button => tab.bounding_box(button))
  expect boxes.all(box => middle(box).1 < F64(phone.height))
  var turns = Set<Text>()
  while tab.is_visible("Stop watching") {
    for i, button in buttons { expect_at(tab, button, boxes[i]) }
    turns.add(tab.texts(css(".turn-card hgroup"))[0])
    wait(1s)
  }

  expect turns.size == 12
  for i in 0..2 { expect_at(tab, buttons[i], boxes[i]) }
}

test "on a phone, a tap where Another beach day appeared opens it, two seconds later" {
  set_time_limit(120s)
  tab = win_on_phone()
  spot = middle_of(tab, "Another beach day")
  wait(2s)
  press_at(tab, spot, is_tap: true)
  expect tab.address() == "/?beach=cove&number=2"
}

// Where each control is, but for the card's rows, which come and go, and where the page ends.
fn layout(tab: BrowserTab) -> List<BoundingBox> {
  tab.bounding_boxes(css("body, a, summary, button:not(.card-row)"))
}

fn expect_still_replay(tab: BrowserTab) {
  before = layout(tab)
  expect tab.is_visible("Stop watching")
  while tab.is_visible("Stop watching") {
    wait(1.8s)
    expect layout(tab) == before
  }
}

test "after a win nothing moves by itself, on any beach, in any window, however far it's scrolled" {
  set_time_limit(480s)
  device = each(devices)
  var rng = random.new(device.width + device.height)
  (level, number) = (Level.all[rng.below(Level.all.size)], rng.between(1, last_number))
  tab = open_on(device, level.name, number)
  for patch, count in puzzle_of(level, number).answer {
    press_all(tab, "{patch_name(patch).lower_ascii()} {count}")
  }

  expect_still_replay(tab)
  for distance in [rng.float() * 700.0, 9999.0] {
    tab.click("Watch every turn")
    scroll_to(tab, distance)
    expect_still_replay(tab)
  }
}
