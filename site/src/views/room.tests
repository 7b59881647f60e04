// Where the list is on the screen, and what stays still while it's used.
import test_tabs { BoundingBox, BrowserTab, css }
import ../helpers { Device, entry, expect_at, middle, open_on, press_all, press_at }

with test_tabs

const height = 800

fn is_in_window(box: BoundingBox) -> Bool { box.y > -1.0 and box.y + box.height < F64(height + 1) }

fn expect_in_sight_with_beach(tab: BrowserTab, target: Str) {
  (box, beach) = (tab.bounding_box(target), tab.bounding_box(css(".scene")))
  expect is_in_window(box) and is_in_window(beach) and not box.overlaps(beach)
}

test "a picked entry stays where it is, with the beach in sight, whatever its card or the hint" {
  set_time_limit(120s)
  tab = open_on(Device { width: each(390, 1024, 1280), height }, each("cove", "strand"), 1)
  press_all(tab, "? ?")
  tab.click(css(".fold"))
  var card_heights = List<F64>()
  for number in 1..=tab.count(css(".entry")) {
    tab.focus(entry(number))
    before = tab.bounding_box(entry(number))
    tab.press("enter")
    expect tab.attribute(entry(number), "aria-pressed") == "true"
    expect_at(tab, entry(number), before, is_strict: true)
    expect_in_sight_with_beach(tab, entry(number))
    card_heights.push(tab.bounding_box(css(".turn-card")).height)
  }

  expect card_heights.any(card => card != card_heights[0])
}

test "on a phone, an entry that only just shows stays under the finger as its card shrinks" {
  set_time_limit(120s)
  tab = open_on(Device { width: 390, height }, "cove", 1)
  press_all(tab, "e right")
  tab.scroll_by(css(".scene"), 0.0, tab.bounding_box(entry(1)).y - 770.0)
  (before, card) = (tab.bounding_box(entry(1)), tab.bounding_box(css(".turn-card")))
  expect not is_in_window(before)
  press_at(tab, (before.x + 40.0, before.y + 10.0), is_tap: true)
  expect tab.bounding_box(css(".turn-card")).height < card.height - 100.0
  expect_at(tab, entry(1), before, is_strict: true)
}

test "on a tablet, an entry stays under the finger as its card shrinks, at the top of the page" {
  set_time_limit(120s)
  tab = open_on(Device { width: 820, height: 1400, has_touch: true }, "cove", 1)
  press_all(tab, "e right")
  (before, card) = (tab.bounding_box(entry(1)), tab.bounding_box(css(".turn-card")))
  press_at(tab, middle(before), is_tap: true)
  expect tab.bounding_box(css(".turn-card")).height < card.height - 100.0
  expect_at(tab, entry(1), before)
}

test "Shift and an arrow leave an entry that's in sight where it is, and bring any other into sight" {
  set_time_limit(120s)
  tab = open_on(Device { width: each(390, 1280), height }, "strand", 1)
  tab.press("g")
  tab.click(entry(1))
  var still = 0
  for number in 2..=tab.count(css(".entry")) {
    (before, list) = (tab.bounding_box(entry(number)), tab.bounding_box(css(".entries")))
    tab.press("shift+right")
    expect_in_sight_with_beach(tab, entry(number))
    if is_in_window(before) and before.y + before.height <= list.y + list.height {
      expect_at(tab, entry(number), before, is_strict: true)
      still += 1
    }
  }

  expect 0 < still < tab.count(css(".entry")) - 1
}

test "a longer or shorter list never moves the keypad" {
  set_time_limit(120s)
  tab = open_on(Device { width: each(390, 1024, 1280), height }, "strand", 1)
  tab.scroll_by(css(".scene"), 0.0, each(0.0, 340.0))
  keypad = tab.bounding_box(css(".keypad"))
  var lengths = Set<Int>()
  for letter in "A G K N D".words() {
    tab.click("Patch {letter}")
    lengths.add(tab.count(css(".entry")))
    expect tab.bounding_box(css(".keypad")) == keypad
  }

  expect lengths.size > 2
}

test "the keypad stays still when the ticked rows unfold, and when the focused entry leaves" {
  set_time_limit(120s)
  tab = open_on(Device { width: each(390, 1280), height }, "cove", 1)
  tab.press("e")
  tab.click(entry(1))
  keypad = tab.bounding_box(css(".keypad"))
  tab.press("3")
  expect tab.is_focused(css(".patch-list")) and tab.bounding_box(css(".keypad")) == keypad
  tab.focus(css(".fold"))
  scrolled = tab.bounding_box(css(".keypad"))
  tab.click("Show 2 with a ✓")
  expect tab.bounding_box(css(".keypad")) == scrolled
}

test "on a phone the list comes before the log, and at no width does it spill" {
  set_time_limit(120s)
  tab = open_on(Device { width: 390, height }, "strand", 1)
  tab.click("Show leads")
  tab.press("m")
  list = tab.bounding_box(css(".patch-list"))
  expect list.y + list.height <= tab.bounding_box(css(".logbook")).y
  for width in [340, 390, 961, 1248, 1280] {
    tab.resize(width, height)
    expect not tab.overflows_horizontally(css("html, .patch-list, .entries, .entry"))
  }
}
