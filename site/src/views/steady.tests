// Pressing a button again and again, without moving the finger.
import test_tabs { BrowserTab, css, wait }
import ../helpers {
  Device, expect_at, marks, message, middle_of, open_on, phone, picked_entry, press_all, press_at,
}

with test_tabs

// The button that reads "Hint", "Explain", "Mark it" or "Clear D".
fn hint() -> Text { css(".coach .primary") }

// Presses the spot, which is where the target was to begin with, and expects it to stay there.
fn press_again(tab: BrowserTab, device: Device, target: Str, spot: (F64, F64)) {
  press_at(tab, spot.0, spot.1, device.has_touch)
  if tab.is_visible(target) { expect_at(tab, target, spot) }
}

fn expect_whole_message(tab: BrowserTab) {
  (words, coach) = (tab.bounding_box(css(".message")), tab.bounding_box(css(".coach")))
  expect coach.y < words.y and words.y + words.height < coach.y + coach.height
  expect not words.overlaps(tab.bounding_box(css(".tools")))
}

test "on a phone, three taps on one spot ask, explain and mark, though the card grows" {
  set_time_limit(120s)
  tab = open_on(phone, "cove", 9)
  spot = middle_of(tab, hint())
  var said = List<Text>()
  for _ in 0..3 {
    press_at(tab, spot.0 + 20.0, spot.1 + 8.0, true)
    wait(1s)
    expect_at(tab, hint(), spot)
    said.push(message(tab))
  }

  expect said[0].ends_with("What does that say about patch B?")
  expect said[1]
    == "The move gained something, so orange needs at least ½. Only half of B counts, so B holds at least 1."
  expect marks(tab) == ",1–4,,,,"
}

test "on a phone, Hint stays when the card grows by two rows" {
  set_time_limit(120s)
  tab = open_on(phone, "cove", 16)
  press_again(tab, phone, hint(), middle_of(tab, hint()))
  expect tab.is_visible("Explain") and tab.count(css(".clue")) == 3
}

test "presses on one spot solve a cove, with the beach in sight and no message cut off" {
  set_time_limit(120s)
  (device, number, presses, answer) = each(
    (phone, 1, 42, "0,2,1,4,3,3"),
    (Device { width: 820, height: 1180, has_touch: true }, 1, 42, "0,2,1,4,3,3"),
    (Device { width: 1280, height: 800 }, 2, 33, "1,0,2,0,1,4"),
    (Device { width: 1024, height: 800 }, 2, 33, "1,0,2,0,1,4"),
  )
  tab = open_on(device, "cove", number)
  spot = middle_of(tab, hint())
  for _ in 0..presses {
    expect_whole_message(tab)
    expect tab.bounding_box(css(".scene")).y > -1.0
    press_again(tab, device, hint(), spot)
  }

  expect marks(tab) == answer and tab.is_visible(css(".finish"))
}

test "on a phone, two taps on one spot point out a wrong mark and clear it" {
  set_time_limit(120s)
  tab = open_on(phone, "cove", 1)
  press_all(tab, "d 1 e 3")
  spot = middle_of(tab, hint())
  press_again(tab, phone, hint(), spot)
  expect picked_entry(tab) == "2.4" and tab.texts(hint()) == ["Clear D"]
  press_again(tab, phone, hint(), spot)
  expect marks(tab) == ",,,,3,"
}
