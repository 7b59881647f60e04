// Steps and questions that the page tests share.
import test_tabs { BrowserTab, becomes_true, css, open_tab }

pub fn wait_for_beach(tab: BrowserTab) {
  expect becomes_true(30s, () => tab.is_visible(css(".scene")))
}

pub fn open_puzzle(address: Str = "/") -> BrowserTab {
  tab = open_tab(address)
  wait_for_beach(tab)
  tab
}

// Most page tests play the first cove. Its patches are A to F, and its stops 1 to 9:
//
//     1 A B 8 9
//     2 3 C 7 D
//     E 4 5 6 F
pub const first_answer = [0, 2, 1, 4, 3, 3]

// Days and turns are counted from 1.
pub fn pick_turn(tab: BrowserTab, day: Int, turn: Int) {
  tab.click(css(".day:nth-child({day}) .entry:nth-of-type({turn})"))
}

// The letters of the patches that are tinted "orange" or "blue".
pub fn tinted(tab: BrowserTab, color: Str) -> Text {
  tab.texts(css(".patch.{color} .letter")).join("")
}

// `key` is a label on the keypad, such as "At least 2".
pub fn mark(tab: BrowserTab, patch: Str, key: Str) {
  tab.click("Patch {patch}")
  tab.click(key)
}

pub fn press_all(tab: BrowserTab, keys: Str) {
  for key in keys.words() { tab.press(key) }
}

pub fn fill_in(tab: BrowserTab, crowd: [Int]) {
  for i, count in crowd { mark(tab, "ABCDEF"[i..i + 1], "Exactly {count}") }
}

// What's written in each patch, with commas between them.
pub fn marks(tab: BrowserTab) -> Text {
  List
    .filled_by(tab.count(css(".patch")), i => tab.texts(css("#patch-{i} .mark")).join(""))
    .join(",")
}

pub fn message(tab: BrowserTab) -> Text { tab.texts(css(".message")).join("") }
