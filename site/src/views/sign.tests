// Typing + or -, and then a number.
import random
import test_tabs { BrowserTab, css, role, wait }
import ../helpers { Device, hold, marks, open_on, open_puzzle, press_all, press_at, spot_in }
import ../marks as marking { noted }
import ../scale { Range, nothing_known }
import ../words { mark_in_brief, patch_name }

with test_tabs

// What the keypad says is waiting, and the line that it lights.
fn waiting(tab: BrowserTab) -> (Text, Text) {
  (tab.texts(css(".keypad [role=status]")).join(""), tab.texts(css(".keys.awaited span")).join(""))
}

test "a sign waits a minute for its number, and the other sign replaces it" {
  tab = open_puzzle()
  press_all(tab, "d +")
  wait(1m)
  during = waiting(tab)
  tab.press("2")
  expect marks(tab) == ",,,2–4,,"
  expect during == ("At least…", "At least") and waiting(tab) == ("", "")
  press_all(tab, "b + -")
  expect waiting(tab) == ("At most…", "At most")
  tab.press("3")
  expect marks(tab) == ",0–3,,2–4,,"
}

test "Escape or another key drops a sign, but Shift by itself doesn't" {
  tab = open_puzzle()
  press_all(tab, "e + escape 3")
  expect marks(tab) == ",,,,3,"
  press_all(tab, "a + c 1")
  expect marks(tab) == ",,1,,3,"
  press_all(tab, "f - shift 3")
  expect marks(tab) == ",,1,,3,0–3"
}

test "a click drops a sign, and does its usual job" {
  tab = open_puzzle()
  press_all(tab, "a +")
  tab.click("Patch C")
  tab.press("1")
  expect marks(tab) == ",,1,,,"
}

test "Escape drops a sign while a tooltip is showing" {
  tab = open_puzzle()
  press_all(tab, "a +")
  tab.hover("Next turn")
  wait(1s)
  expect tab.texts(role(:tooltip)) == ["Next turn"] and waiting(tab).1 == "At least"
  press_all(tab, "escape 3")
  expect marks(tab) == "3,,,,," and not tab.is_visible(role(:tooltip))
}

test "a click on a disabled button drops a sign, and the keypad doesn't move" {
  set_time_limit(120s)
  tab = open_on(Device { width: each(340, 1280) }, "cove", 1)
  place = tab.bounding_box(css(".keypad"))
  tab.press("+")
  expect tab.bounding_box(css(".keypad")) == place
  expect tab.is_disabled("Clear")
  press_at(tab, spot_in(tab, css(".keypad header"), place.width - 20.0, 10.0))
  expect waiting(tab) == ("", "")
}

test "a number that's held down after a sign stays a bound" {
  tab = open_puzzle()
  press_all(tab, "a +")
  tab.key_down("2")
  tab.key_repeat("2")
  tab.key_up("2")
  expect marks(tab) == "2–4,,,,,"
}

// The model has no clock, so any mark that depends on a pause or on a key's repeats differs from
// it.
test "typed marks agree with a plain model, however slowly the keys are pressed" {
  set_time_limit(120s)
  tab = open_puzzle()
  var rng = random.new(each(1, 2, 3)), written = nothing_known(6), patch = 0, sign = ""
  for _ in 0..120 {
    wait([0s, 100ms, 2s, 1m][rng.below(4)])
    (count, repeats) = (rng.between(0, 4), rng.below(3))
    before = replace(edit sign, "")
    match rng.below(12) {
      0 | 1 | 2 | 3 => {
        sign = ["+", "-"][rng.below(2)]
        hold(tab, sign, repeats)
      }
      4 | 5 | 6 => {
        hold(tab, "{count}", repeats)
        written[patch] = noted(written[patch], match before {
          "+" => :at_least(count)
          "-" => :at_most(count)
          else => :exactly(count)
        })
      }
      7 => {
        hold(tab, ["shift", "control", "alt", "meta"][rng.below(4)], repeats)
        sign = before
      }
      8 => tab.press(["escape", "z", "7", "right", "f2", "control+2"][rng.below(6)])
      9 => tab.click(css(["h1", ".card-row:first-of-type", ".rules h2"][rng.below(3)]))
      10 => {
        tab.press("backspace")
        written[patch] = Range {}
      }
      else => {
        patch = rng.below(3)
        name = patch_name(patch)
        if rng.chance(0.5) { tab.click("Patch {name}") } else { tab.press(name.lower_ascii()) }
      }
    }

    expect marks(tab) == written.map(mark => mark_in_brief(mark)).join(",")
    expect waiting(tab).1 == match sign {
      "+" => "At least"
      "-" => "At most"
      else => ""
    }
  }
}
