// Steps and questions that the page tests share.
import random { Rng }
import test_tabs { BoundingBox, BrowserTab, becomes_true, css, open_blank_tab, open_tab }
import ./level { Level, last_number }

pub fn wait_for_beach(tab: BrowserTab) {
  expect becomes_true(30s, () => tab.is_visible(css(".scene")))
}

pub fn open_puzzle(address: Str = "/") -> BrowserTab {
  tab = open_tab(address)
  wait_for_beach(tab)
  tab
}

pub data Device { width: Int, height: Int = 800, has_touch: Bool = false }

pub const phone = Device { width: 390, height: 844, has_touch: true }

// Each layout, in a window that's too short for the beach to stick, in a usual one, and in one
// that's about as tall as the page.
pub const devices = [
  Device { width: 320, height: 568, has_touch: true },
  phone,
  Device { width: 900, height: 2000 },
  Device { width: 1024, height: 500 },
  Device { width: 961, height: 576, has_touch: true },
  Device { width: 1024, height: 1366, has_touch: true },
  Device { width: 1280, height: 800 },
  Device { width: 1920, height: 1100 },
]

// For a test that needs a window other than the usual one, of 1280 by 800.
pub fn open_on(device: Device, beach: Str, number: Int) -> BrowserTab {
  tab = open_blank_tab()
  if device.has_touch { tab.add_touch_screen() }
  tab.resize(device.width, device.height)
  tab.visit("/?beach={beach}&number={number}")
  wait_for_beach(tab)
  tab
}

pub fn open_any(device: Device, edit rng: Rng) -> BrowserTab {
  open_on(device, Level.all[rng.below(Level.all.size)].name, rng.between(1, last_number))
}

pub fn open_with_leads() -> BrowserTab {
  tab = open_puzzle()
  tab.click("Show leads")
  tab
}

// Most page tests play the first cove. Its patches are A to F, and its stops 1 to 9:
//
//     1 A B 8 9
//     2 3 C 7 D
//     E 4 5 6 F
pub const first_answer = [0, 2, 1, 4, 3, 3]

// The button that reads "Hint", "Explain", "Mark it" or "Clear D".
pub fn hint_button() -> Text { css(".coach .primary") }

// Days and turns are counted from 1. `only` is more of a CSS selector.
pub fn turn_in_log(day: Int, turn: Int, only: Str = "") -> Text {
  css(".day:nth-child({day}) .turn:nth-of-type({turn}){only}")
}

pub fn pick_turn(tab: BrowserTab, day: Int, turn: Int) { tab.click(turn_in_log(day, turn)) }

// What the log says of each of a day's turns.
pub fn turns_of_day(tab: BrowserTab, day: Int) -> List<Text> {
  tab.texts(css(".day:nth-child({day}) .turn"))
}

// What the card's picked row says, if it has one.
pub fn picked_rows(tab: BrowserTab) -> List<Text> {
  tab.texts(css(".card-row[aria-pressed=true] .caption"))
}

// The letters of the patches that are tinted "orange" or "blue".
pub fn tinted(tab: BrowserTab, color: Str) -> Text {
  tab.texts(css(".patch.{color} .letter")).join("")
}

pub fn areas(tab: BrowserTab) -> (Text, Text) { (tinted(tab, "orange"), tinted(tab, "blue")) }

// `key` is a label on the keypad, such as "At least 2".
pub fn mark(tab: BrowserTab, patch: Str, key: Str) {
  tab.click("Patch {patch}")
  tab.click(key)
}

pub fn press_all(tab: BrowserTab, keys: Str) {
  for key in keys.words() { tab.press(key) }
}

// Presses the key, and keeps it down while it repeats this many times.
pub fn hold(tab: BrowserTab, key: Str, repeats: Int) {
  tab.key_down(key)
  for _ in 0..repeats { tab.key_repeat(key) }
  tab.key_up(key)
}

// Clicks or taps whatever is at this point of the window.
pub fn press_at(tab: BrowserTab, spot: (F64, F64), is_tap: Bool = false) {
  (x, y) = spot
  page = tab.bounding_box(css("html"))
  if is_tap {
    tab.finger_down(css("html"), x - page.x, y - page.y)
    tab.finger_up()
  } else {
    tab.point_at(css("html"), x - page.x, y - page.y)
    tab.pointer_down()
    tab.pointer_up()
  }
}

// Scrolls this far from the top of the page, or else to its end.
pub fn scroll_to(tab: BrowserTab, distance: F64) {
  tab.hover(css("h1"))
  tab.scroll_by(css("h1"), 0.0, distance + tab.bounding_box(css("html")).y)
}

pub fn middle(box: BoundingBox) -> (F64, F64) {
  (box.x + box.width / 2.0, box.y + box.height / 2.0)
}

pub fn middle_of(tab: BrowserTab, target: Str) -> (F64, F64) { middle(tab.bounding_box(target)) }

// The point this far into the target from its top left corner. Nothing may be covering it.
pub fn spot_in(tab: BrowserTab, target: Str, x: F64, y: F64) -> (F64, F64) {
  tab.point_at(target, x, y)
  box = tab.bounding_box(target)
  (box.x + x, box.y + y)
}

// The middle of a button that stays moves by 2 pixels at most. With `is_strict`, its corner can
// only move by the part of a pixel that the page can't scroll.
pub fn expect_at(tab: BrowserTab, target: Str, place: BoundingBox, is_strict: Bool = false) {
  box = tab.bounding_box(target)
  (now, before) = (middle(box), middle(place))
  expect (now.0 - before.0).abs() <= 2.0 and (now.1 - before.1).abs() <= 2.0
  if is_strict { expect box.x == place.x and (box.y - place.y).abs() < 1.0 }
}

pub fn fill_in(tab: BrowserTab, crowd: [Int]) {
  for i, count in crowd { mark(tab, "ABCDEF"[i..i + 1], "Exactly {count}") }
}

// What's written in each patch, with commas between them.
pub fn marks(tab: BrowserTab) -> Text {
  List
    .filled_by(tab.count(css(".patch")), i => tab.texts(css("#patch-{i} .mark")).join(""))
    .join(",")
}

pub fn message(tab: BrowserTab) -> Text { tab.texts(css(".message")).join("") }

// "Day 2, turn 4" is written as "2.4".
fn in_brief(place: Str) -> Text { place.replace("Day ", "").replace(", turn ", ".") }

// The places of the list's entries, with spaces between them. `only` is more of a CSS selector.
pub fn places(tab: BrowserTab, only: Str = "") -> Text {
  tab.texts(css(".entry{only} .caption")).map(place => in_brief(place)).join(" ")
}

// The list's entries, as in "2.1, E > ½A".
pub fn entries(tab: BrowserTab) -> List<Text> {
  sums = tab.texts(css(".entry .sum"))
  signs = tab.texts(css(".entry .relation"))
  shown = places(tab).words().list().map(place => "{place}")
  List.filled_by(shown.size, i => "{shown[i]}, {sums[2 * i]} {signs[i]} {sums[2 * i + 1]}")
}

// Entries are counted from 1.
pub fn entry(number: Int) -> Text { css(".entry:nth-child({number} of .entry)") }

pub fn picked_entry(tab: BrowserTab) -> Text { places(tab, "[aria-pressed=true]") }
