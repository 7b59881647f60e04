import test_tabs { BrowserTab, css, wait }
import ../helpers {
  Device, areas, entries, entry, fill_in, first_answer, mark, marks, open_on, open_puzzle,
  pick_turn, picked_entry, picked_rows, places, press_all,
}

with test_tabs

fn title(tab: BrowserTab) -> Text { tab.texts(css(".patch-list h2")).join("") }

test "the list has the rows that weigh the picked patch, and folds those with a tick" {
  tab = open_puzzle()
  tab.click("Patch E")
  unticked: List<Text> = [
    "2.1, E > ½A",
    "2.2, ½E > A + ½B",
    "2.4, ½C + D > E",
    "2.3, ½B + C + D > ½E",
    "2.2, ½B + C + D + ½E + F = 10½",
    "2.4, ½D + ½F ≥ ½A + ½B + ½E",
    "1.1, ½D + ½F ≥ ½A + ½B + ½C + ½E",
  ]
  expect title(tab) == "What weighs E" and entries(tab) == unticked
  expect tab.texts(css(".entry mark")) == ["E", "½E", "E", "½E", "½E", "½E", "½E"]
  tab.click("Show 1 with a ✓")
  expect entries(tab) == unticked + ["1.2, ½A + ½B + ½C + ½E + ½F ≥ nobody"]
  expect places(tab, ":has(.fits)") == "1.2"
  tab.click("Hide 1 with a ✓")
  expect entries(tab) == unticked

  tab.click("Show 1 with a ✓")
  tab.click("Patch F")
  expect title(tab) == "What weighs F" and entries(tab).size == 5
  expect tab.is_visible("Show 2 with a ✓")
}

test "only another patch folds the ticked rows, whatever picks it" {
  tab = open_puzzle()
  tab.click("Patch F")
  tab.click("Show 2 with a ✓")
  tab.click("Patch F")
  pick_turn(tab, 3, 1)
  press_all(tab, "- 3 control+z")
  expect tab.is_visible("Hide 2 with a ✓")
  press_all(tab, each("a", "?", "f tab shift+tab shift+tab"))
  expect tab.attribute(css(".fold"), "aria-expanded") == "false"
  tab.click("Patch F")
  expect tab.is_visible("Show 2 with a ✓")
}

test "picking an entry picks its row, and keeps the patch" {
  tab = open_puzzle()
  tab.click("Patch E")
  tab.click("Watch every turn")
  tab.click(entry(3))
  wait(5s)
  expect tab.is_visible("Milo rolled from 4 to 5") and picked_entry(tab) == "2.4"
  expect areas(tab) == ("CD", "E")
  expect tab.attribute("Patch E", "aria-pressed") == "true"
  pick_turn(tab, 3, 1)
  expect picked_entry(tab) == ""
}

test "a hint's entry keeps the hint, and the keys go on working when that entry leaves" {
  tab = open_puzzle()
  tab.click("Hint")
  expect title(tab) == "What weighs E" and picked_entry(tab) == "2.1"
  tab.click(entry(1))
  expect tab.is_visible("Explain") and tab.is_focused(entry(1))
  tab.press("3")
  expect marks(tab) == ",,,,3," and entries(tab)[0] == "2.2, ½E > A + ½B"
  expect tab.is_visible("Show 2 with a ✓")
  tab.press("f")
  expect title(tab) == "What weighs F"
}

test "each entry has the sides, totals and tick of its row on the card" {
  set_time_limit(120s)
  tab = open_puzzle()
  press_all(tab, "a 0 b 1 c - 2 d + 3 e 0")
  tab.click(css(".fold"))
  expect places(tab, ":has(.clashes)") == "2.1 2.2" and places(tab, ":has(.fits)") != ""
  for number in 1..=8 {
    tab.click(entry(number))
    (listed, row) = (".entry[aria-pressed=true]", ".card-row[aria-pressed=true]")
    expect tab.is_focused(css(listed))
    sides = ":is(.area, .relation)"
    expect tab.texts(css("{listed} {sides}")) == tab.texts(css("{row} {sides}"))
    for tick in [".fits", ".clashes"] {
      expect tab.count(css("{listed} {tick}")) == tab.count(css("{row} {tick}"))
    }
  }
}

test "the picked patch stands out in its entry and not on the card, and the row outlasts it" {
  tab = open_puzzle()
  (listed, row) = (".entry[aria-pressed=true]", ".card-row[aria-pressed=true]")
  tab.click("Patch D")
  tab.click(entry(1))
  for (patch, term) in [("D", "½D"), ("F", "F")] {
    tab.click("Patch {patch}")
    expect picked_entry(tab) == "1.2"
    for picked in [listed, row] {
      expect tab.texts(css("{picked} :is(.area > *, .relation)"))
        == ["½D + F", "0 to 6", ">", "nobody", "0"]
    }

    expect tab.texts(css("{listed} mark")) == [term] and tab.count(css(".turn-card mark")) == 0
  }

  fact = picked_rows(tab)
  tab.click("Patch A")
  expect fact.size == 1 and picked_rows(tab) == fact and picked_entry(tab) == ""
}

test "the list follows Undo, Redo, Start over and another tab" {
  (tab, other) = (open_puzzle(), open_puzzle())
  (blank, marked) = ("2.1 2.2 2.4 2.3 2.2 2.4 1.1", "2.2 2.4 2.3 2.2 2.4 1.1")
  press_all(tab, "e 3")
  for (button, left) in [("Undo", blank), ("Redo", marked), ("Start over", blank)] {
    tab.click(button)
    expect places(tab) == left
  }

  mark(other, "E", "Exactly 3")
  expect places(tab) == marked
}

test "a solved beach has no list, until it's started over" {
  tab = open_puzzle()
  fill_in(tab, first_answer)
  expect not tab.is_visible(css(".patch-list"))
  tab.click("Start over")
  expect title(tab) == "What weighs F"
}

// Presses each key, and gives the entries that were picked.
fn picked_by(tab: BrowserTab, keys: Str) -> Text {
  var picked = List<Text>()
  for key in keys.words() {
    tab.press("shift+{key}")
    picked.push(picked_entry(tab))
  }

  picked.join(" ")
}

test "Shift and an arrow go through the entries on show, and stop at the ends" {
  tab = open_puzzle()
  tab.click("Patch E")
  tab.click(entry(3))
  expect picked_by(tab, "right left left") == "2.3 2.4 2.2"
  expect picked_rows(tab) == ["Stop 4 sold more than staying at 3"]
  expect tab.is_focused(entry(2)) and title(tab) == "What weighs E"
  expect picked_by(tab, "left left") == "2.1 2.1"
  pick_turn(tab, 3, 1)
  expect picked_by(tab, "left right") == "1.1 1.1"
  tab.click("Show 1 with a ✓")
  expect picked_by(tab, "right right") == "1.2 1.2"

  // The picked entry is folded away, so none on show is picked.
  tab.click("Hide 1 with a ✓")
  expect picked_by(tab, "right") == "2.1"
}

test "beside a hint that outlines nothing, Shift and an arrow start from an end" {
  tab = open_puzzle()
  press_all(tab, "d 1 shift+right shift+right ?")
  (key, end) = each(("right", ".entry:first-child"), ("left", ".entry:has(+ .fold)"))
  tab.press("shift+{key}")
  expect tab.attribute(css(end), "aria-pressed") == "true" and tab.is_visible("Hint")
}

test "Shift and an arrow work after the focused entry has left, and do nothing with none on show" {
  tab = open_puzzle()
  press_all(tab, "e shift+left")
  expect picked_entry(tab) == "2.1" and tab.is_focused(entry(1))
  tab.press("3")
  expect picked_by(tab, "right") == "2.2"
  press_all(tab, "b 2 c 1 d 4 f + 3 a 0")
  before = tab.screen()
  expect places(tab) == "" and tab.is_visible(css(".fold"))
  press_all(tab, "shift+right shift+left")
  expect tab.screen() == before
}

test "on a phone the list comes before the log, and it never spills as the window is resized" {
  set_time_limit(120s)
  tab = open_on(Device { width: 390 }, "strand", 1)
  tab.click("Show leads")
  tab.press("m")
  list = tab.bounding_box(css(".patch-list"))
  expect list.y + list.height <= tab.bounding_box(css(".logbook")).y
  for width in [340, 390, 961, 1248, 1280] {
    tab.resize(width, 800)
    expect not tab.overflows_horizontally(css("html, .patch-list, .entries, .entry"))
  }
}
