// Asking for a hint while a lead is outlined.
import test_tabs { BrowserTab, css, wait }
import ../helpers {
  areas, mark, marks, message, open_puzzle, open_with_leads, pick_turn, picked_entry, press_all,
}

with test_tabs

const switch = "Show leads"
const takings = "2.2, ½B + C + D + ½E + F = 10½"

// The outlined row, as in "2.1, E > ½A", or nothing if it doesn't weigh the picked patch.
fn outlined(tab: BrowserTab) -> Text {
  sums = tab.texts(css(".entry[aria-pressed=true] :is(.sum, .relation)"))
  if sums.is_empty() { "" } else { "{picked_entry(tab)}, {sums.join(" ")}" }
}

fn has_badge(tab: BrowserTab) -> Bool { tab.count(css(".card-row[aria-pressed=true] .lead")) == 1 }

// Rows are counted from 1.
fn pick_row(tab: BrowserTab, day: Int, turn: Int, row: Int) {
  pick_turn(tab, day, turn)
  tab.click(css(".card-row:nth-child({row} of .card-row)"))
}

fn pick_takings(tab: BrowserTab) {
  pick_turn(tab, 2, 2)
  tab.click(css(".card-row:has(.sold)"))
}

// Whether the hint on show asks about this patch, and has picked it.
fn asks_about(tab: BrowserTab, patch: Str) -> Bool {
  message(tab).ends_with("What does that say about patch {patch}?")
    and tab.attribute("Patch {patch}", "aria-pressed") == "true"
}

// Goes through a hint's three presses, and returns the marks that it leaves.
fn take_hint(tab: BrowserTab, row: Str, patch: Str) -> Text {
  tab.click("Hint")
  expect outlined(tab) == row and asks_about(tab, patch)
  tab.click("Explain")
  expect outlined(tab) == row
  tab.click("Mark it")
  marks(tab)
}

test "a hint stays on a row with a badge, and its mark is one step for Undo" {
  tab = open_with_leads()
  tab.click("Patch B")
  pick_turn(tab, 1, 3)
  tab.click("Hint")
  expect areas(tab) == ("D", "AB")
  expect message(tab)
    == "The orange area at least matches the blue one. What does that say about patch B?"
  tab.click("Explain")
  expect message(tab)
    == "Orange comes to at most 2, so blue can be at most 2. So B holds at most 2."
  tab.click("Mark it")
  expect marks(tab) == ",0–2,,,,"
  tab.click("Undo")
  expect marks(tab) == ",,,,," and tab.is_disabled("Undo")
}

test "hints stay on a row until its badge goes" {
  tab = open_with_leads()
  tab.click("Patch B")
  pick_turn(tab, 1, 3)
  expect take_hint(tab, "1.3, ½D ≥ A + B", "B") == ",0–2,,,," and has_badge(tab)
  expect take_hint(tab, "1.3, ½D ≥ A + B", "A") == "0–2,0–2,,,," and not has_badge(tab)
  expect take_hint(tab, "3.3, ½B > ½C", "C") == "0–2,0–2,0–1,,,"
}

test "the step is about the picked patch if the row narrows it, or else the first that it does" {
  tab = open_with_leads()
  (picked, asked, after) =
    each(("E", "E", ",,,,1–4,"), ("B", "B", ",0–3,,,,"), ("F", "A", "0–1,,,,,"))
  tab.click("Patch {picked}")
  pick_row(tab, 2, 2, 1)
  expect take_hint(tab, "2.2, ½E > A + ½B", asked) == after
}

test "a row that's no lead gets the usual hint" {
  tab = open_with_leads()
  tab.click("Patch D")
  pick_turn(tab, 2, 3)
  expect not has_badge(tab) and take_hint(tab, "2.1, E > ½A", "E") == ",,,,1–4,"
}

test "so does a lead, with the switch off" {
  tab = open_with_leads()
  tab.click("Patch B")
  pick_turn(tab, 1, 3)
  tab.click(switch)
  expect take_hint(tab, "2.1, E > ½A", "E") == ",,,,1–4,"
}

test "a hint stays on the takings" {
  tab = open_with_leads()
  press_all(tab, "c 1 d 4")
  pick_takings(tab)
  expect take_hint(tab, takings, "F") == ",,1,4,,2–4"
}

test "if both ends of a mark could move, the lower goes first" {
  tab = open_with_leads()
  press_all(tab, "b 2 c 1 d 4 e 3 f")
  pick_takings(tab)
  expect take_hint(tab, takings, "F") == ",2,1,4,3,3–4"
  expect take_hint(tab, takings, "F") == ",2,1,4,3,3"
}

test "the keys ask in the same way, and the hint outlasts the switch and the picked patch" {
  tab = open_with_leads()
  press_all(tab, "c shift+right shift+right ?")
  expect outlined(tab) == "3.3, ½B > ½C" and asks_about(tab, "C")
  asked = message(tab)
  tab.click(switch)
  tab.click("Patch B")
  expect outlined(tab) == "3.3, ½B > ½C" and message(tab) == asked
  press_all(tab, "? ?")
  expect marks(tab) == ",,0–3,,,"
}

test "takings that are a lead only by their half give a step too" {
  tab = open_with_leads()
  press_all(tab, "e 3 b + 1")
  pick_takings(tab)
  press_all(tab, "? ?")
  expect outlined(tab) == takings and message(tab).ends_with("even. So B holds at least 2.")
  tab.click("Mark it")
  expect marks(tab) == ",2–4,,,3,"
}

test "a row that the replay came to counts as well, and the replay stops there" {
  tab = open_with_leads()
  tab.click("Patch B")
  tab.click("Watch every turn")
  wait(4s)
  tab.click("Hint")
  wait(5s)
  expect outlined(tab) == "1.3, ½D ≥ A + B" and asks_about(tab, "B")
}

test "a lead's hint ends as any other does" {
  (tab, other) = (open_with_leads(), open_puzzle())
  tab.click("Patch B")
  pick_turn(tab, 1, 3)
  tab.click("Hint")
  match each(0..4) {
    0 => tab.click("Next turn")
    1 => tab.click("At least 1")
    2 => tab.click("Watch every turn")
    else => mark(other, "F", "Exactly 3")
  }

  expect tab.is_visible("Hint")
}

test "a wrong mark is pointed out before a lead is followed" {
  tab = open_with_leads()
  press_all(tab, "d 1 b")
  pick_turn(tab, 1, 3)
  expect has_badge(tab)
  tab.click("Hint")
  tab.click("Clear D")
  expect marks(tab) == ",,,,,"
}

test "the rules say so, where they explain leads" {
  expect open_puzzle()
    .has_text(css(".rules li", showing: "A lead is"), "it helps with that comparison")
}
