// Pressing a button again and again, without moving the finger.
import random { Rng }
import test_tabs { BoundingBox, BrowserTab, css, wait }
import ../helpers {
  Device, devices, expect_at, hint_button, marks, message, middle, middle_of, open_any, open_on,
  phone, pick_turn, picked_entry, press_all, press_at, scroll_to,
}

with test_tabs

// Presses the middle of the place where the target was to begin with, and expects it to stay there.
fn press_again(tab: BrowserTab, device: Device, target: Str, place: BoundingBox) {
  press_at(tab, middle(place), is_tap: device.has_touch)
  if tab.is_visible(target) { expect_at(tab, target, place) }
}

fn expect_whole_message(tab: BrowserTab) {
  (words, coach) = (tab.bounding_box(css(".message")), tab.bounding_box(css(".coach")))
  expect coach.y < words.y and words.y + words.height < coach.y + coach.height
  expect not words.overlaps(tab.bounding_box(css(".tools")))
}

test "on a phone, three taps on one spot ask, explain and mark, though the card grows" {
  set_time_limit(120s)
  tab = open_on(phone, "cove", 9)
  place = tab.bounding_box(hint_button())
  (x, y) = middle(place)
  var said = List<Text>()
  for _ in 0..3 {
    press_at(tab, (x + 20.0, y + 8.0), is_tap: true)
    wait(1s)
    expect_at(tab, hint_button(), place)
    said.push(message(tab))
  }

  expect said[0].ends_with("What does that say about patch B?")
  expect said[1]
    == "The move gained something, so orange needs at least ½. Only half of B counts, so B holds at least 1."
  expect marks(tab) == ",1–4,,,,"
}

test "on a phone, Hint stays when the card grows by two rows" {
  set_time_limit(120s)
  tab = open_on(phone, "cove", 16)
  press_again(tab, phone, hint_button(), tab.bounding_box(hint_button()))
  expect tab.is_visible("Explain") and tab.count(css(".card-row")) == 3
}

test "presses on one spot solve a cove, with the beach in sight and no message cut off" {
  set_time_limit(120s)
  (device, number, presses, answer) = each(
    (phone, 1, 42, "0,2,1,4,3,3"),
    (Device { width: 820, height: 1180, has_touch: true }, 1, 42, "0,2,1,4,3,3"),
    (Device { width: 1280, height: 800 }, 2, 33, "1,0,2,0,1,4"),
    (Device { width: 1024, height: 800 }, 2, 33, "1,0,2,0,1,4"),
  )
  tab = open_on(device, "cove", number)
  place = tab.bounding_box(hint_button())
  for _ in 0..presses {
    expect_whole_message(tab)
    expect tab.bounding_box(css(".scene")).y > -1.0
    press_again(tab, device, hint_button(), place)
  }

  expect marks(tab) == answer and tab.is_visible(css(".finish"))
}

test "on a phone, two taps on one spot point out a wrong mark and clear it" {
  set_time_limit(120s)
  tab = open_on(phone, "cove", 1)
  press_all(tab, "d 1 e 3")
  place = tab.bounding_box(hint_button())
  press_again(tab, phone, hint_button(), place)
  expect picked_entry(tab) == "2.4" and tab.texts(hint_button()) == ["Clear D"]
  press_again(tab, phone, hint_button(), place)
  expect marks(tab) == ",,,,3,"
}

// Whether the target's middle is in the window, and clear of the beach.
fn is_in_reach(tab: BrowserTab, device: Device, target: Str) -> Bool {
  (x, y) = middle_of(tab, target)
  beach = tab.bounding_box(css(".scene"))
  0.0 < y < F64(device.height) and (y > beach.y + beach.height or x > beach.x + beach.width)
}

// Scrolls by this much if the target can be pressed from there, and otherwise to where it can.
fn scroll_within_reach(tab: BrowserTab, device: Device, target: Str, distance: F64) {
  scroll_to(tab, distance)
  if is_in_reach(tab, device, target) { return }
  scroll_to(tab, 0.0)
  scroll_to(tab, middle_of(tab, target).1 - F64(device.height) * 0.7)
}

// Starts from the top of the page, its end and two places between, each with another turn on show.
// Every press has to change what `effect` reads, so none can have missed.
fn expect_steady(tab: BrowserTab, device: Device, target: Str, effect: Str, edit rng: Rng) {
  for distance in [0.0, 9999.0, rng.float() * 200.0, rng.float() * 700.0] {
    pick_turn(tab, 2, rng.between(1, 2))
    press_all(tab, ["b", "a 1", "c + 2", "? ?"][rng.below(4)])
    scroll_within_reach(tab, device, target, distance)
    place = tab.bounding_box(target)
    for _ in 0..7 {
      if tab.is_disabled(target) { break }
      before = tab.texts(effect)
      press_again(tab, device, target, place)
      expect tab.texts(effect) != before and is_in_reach(tab, device, target)
      expect_whole_message(tab)
    }
  }
}

test "Hint stays, on any beach, in any window, however far the page is scrolled" {
  set_time_limit(120s)
  device = each(devices)
  var rng = random.new(device.width + device.height)
  expect_steady(open_any(device, edit rng), device, hint_button(), hint_button(), edit rng)
}

test "Hint stays when a long message has pushed the beach up, at the end of a short window" {
  set_time_limit(120s)
  device = Device { width: 961, height: 576, has_touch: true }
  tab = open_on(device, "cove", 1)
  tab.click("Show leads")
  press_all(tab, "e 3 b + 1 right")
  tab.click(css(".card-row", showing: "takings"))
  press_all(tab, "? ?")
  scroll_to(tab, 9999.0)
  expect tab.bounding_box(css(".scene")).y < 10.0
  place = tab.bounding_box(hint_button())
  for _ in 0..6 { press_again(tab, device, hint_button(), place) }
}

test "on a phone, four taps on one spot go four turns on or back, however far the card has scrolled" {
  set_time_limit(120s)
  (button, title, day) = each(
    ("Next turn", "Rosa rolled from 8 to 7", "Day 3"),
    ("Previous turn", "Rosa stayed at 9", "Day 1"),
  )
  tab = open_on(phone, "cove", 1)
  scroll_to(tab, each(160.0, 0.0, 140.0, 180.0))
  place = tab.bounding_box(button)
  for _ in 0..4 {
    press_again(tab, phone, button, place)
    expect is_in_reach(tab, phone, button)
  }

  expect tab.texts(css(".turn-card h2")) == [title]
    and tab.has_text(css(".turn-card hgroup p"), day)
}

test "the card's arrows stay, on any beach, in any window, however far the page is scrolled" {
  set_time_limit(120s)
  device = each(devices)
  var rng = random.new(device.width * device.height)
  tab = open_any(device, edit rng)
  for button in ["Next turn", "Previous turn"] {
    expect_steady(tab, device, button, css(".turn-card hgroup"), edit rng)
  }
}
