// The "Show leads" switch, and the badges.
import test_tabs { BrowserTab, css, role }
import ../helpers {
  areas, entries, entry, fill_in, hint_button, mark, marks, message, open_puzzle, open_with_leads,
  pick_turn, picked_entry, picked_rows, places, press_all, turn_in_log, wait_for_beach,
}

with test_tabs

const switch = "Show leads"

fn listed_leads(tab: BrowserTab) -> Text { places(tab, ":has(.lead)") }

fn badge_count(tab: BrowserTab) -> Int { tab.count(role(:img, "lead")) }

fn turns_with_badges(tab: BrowserTab) -> Text {
  var found = List<Text>()
  for day in 1..=3 {
    for turn in 1..=4 {
      if tab.count(turn_in_log(day, turn, ":has(.lead)")) > 0 { found.push("{day}.{turn}") }
    }
  }

  found.join(" ")
}

test "the switch puts leads first, and badges them in the list, the log and the card" {
  tab = open_puzzle()
  tab.click("Patch E")
  expect not tab.is_checked(switch) and badge_count(tab) == 0
  tab.click("Patch D")
  expect entries(tab)[..2] == ["1.2, ½D + F > nobody", "1.3, ½D ≥ A + B"]
  tab.click(switch)
  expect entries(tab)[..2] == ["1.3, ½D ≥ A + B", "1.2, ½D + F > nobody"]
  expect listed_leads(tab) == "1.3" and turns_with_badges(tab) == "1.3 2.1 2.2 3.1 3.3"
  pick_turn(tab, 2, 2)
  expect tab.texts(css(".card-row:has(.lead) .caption")) == ["Stop 4 sold more than staying at 3"]
  expect badge_count(tab) == 7
  tab.click(switch)
  expect badge_count(tab) == 0 and entries(tab)[0] == "1.2, ½D + F > nobody"
}

test "the switch is remembered for every puzzle, and other tabs follow it" {
  (tab, other) = (open_puzzle(), open_puzzle())
  mark(other, "B", "Exactly 2")
  tab.click(switch)
  expect other.is_checked(switch) and badge_count(other) > 0 and other.is_enabled("Undo")
  tab.click("Dunes")
  wait_for_beach(tab)
  expect tab.is_checked(switch) and badge_count(tab) > 0
  tab.reload()
  wait_for_beach(tab)
  expect tab.is_checked(switch)
  other.click("Hint")
  tab.click(switch)
  expect not other.is_checked(switch) and badge_count(other) == 0 and other.is_visible("Explain")
}

test "a row with a cross is no lead, and the switch is no step for Undo" {
  tab = open_with_leads()
  expect tab.is_disabled("Undo")
  mark(tab, "E", "Exactly 0")
  expect entries(tab)[..3] == ["2.1, E > ½A", "2.2, ½E > A + ½B", "2.2, ½B + C + D + ½E + F = 10½"]
  expect places(tab, ":has(.clashes)") == "2.1 2.2" and listed_leads(tab) == "2.2"
  expect tab.has_text(css(".entry:has(.lead)"), "10½")
  tab.click("Undo")
  expect marks(tab) == ",,,,," and tab.is_checked(switch)
  expect places(tab) == "2.1 2.2 2.4 2.3 2.2 2.4 1.1" and listed_leads(tab) == "2.1 2.2"
  expect tab.count(css(".entry:nth-child(2) .lead")) == 1
}

test "takings become a lead when their half rules a number out" {
  tab = open_with_leads()
  mark(tab, "E", "Exactly 3")
  expect tab.count(css(".entry:has(.sold)")) == 1
  expect tab.count(css(".entry:has(.sold) .lead")) == 0
  mark(tab, "B", "At least 1")
  expect entries(tab)[..4]
    == ["2.2, ½E > A + ½B", "3.3, ½B > ½C", "1.3, ½D ≥ A + B", "2.2, ½B + C + D + ½E + F = 10½"]
  expect listed_leads(tab) == "2.2 3.3 1.3 2.2"
}

test "wrong marks are taken as they stand, and the switch ends no hint" {
  tab = open_with_leads()
  mark(tab, "D", "Exactly 1")
  expect tab.count(css(".entry .clashes")) == 0 and listed_leads(tab) == "1.3 2.4 2.2"
  expect entries(tab)[..3]
    == ["1.3, ½D ≥ A + B", "2.4, ½C + D > E", "2.2, ½B + C + D + ½E + F = 10½"]
  tab.click(entry(2))
  tab.click("Hint")
  expect picked_entry(tab) == ""
  tab.click(switch)
  expect tab.is_visible("Clear D") and marks(tab) == ",,,1,,"
  tab.click(entry(1))
  expect tab.is_visible("Hint") and areas(tab) == ("D", "AB")
}

test "the last patch's rows are all leads, and a solved beach has no list or badge" {
  tab = open_with_leads()
  fill_in(tab, [0, 2, 1, 4, 3])
  tab.click("Patch F")
  expect entries(tab) == [
    "1.1, ½D + ½F ≥ ½A + ½B + ½C + ½E",
    "2.2, ½B + C + D + ½E + F = 10½",
    "2.4, ½D + ½F ≥ ½A + ½B + ½E",
  ]
  expect listed_leads(tab) == "1.1 2.2 2.4" and tab.is_visible("Show 4 with a ✓")
  tab.click("Exactly 3")
  expect tab.is_visible(css(".finish")) and not tab.is_visible(css(".patch-list"))
  expect badge_count(tab) == 0
}

test "takings that lower a mark are still one row, with one badge in each place and one hint" {
  tab = open_puzzle()
  fill_in(tab, [0, 2, 1, 4, 3])
  mark(tab, "F", "At least 3")
  tab.click("Hint")
  tab.click("Explain")
  expect message(tab).ends_with("So F holds at most 3, which makes it exactly 3.")
  tab.click(switch)
  expect tab.count(css(".card-row")) == 3 and tab.count(css(".card-row:has(.sold)")) == 1
  expect badge_count(tab) == 3 and turns_with_badges(tab) == "2.2"
  for takings in [".card-row:has(.sold)", ".entry:has(.sold)"] {
    expect tab.count(css("{takings} .lead")) == 1
    tab.click(css(takings))
    expect tab.texts(hint_button()) == ["Mark it"]
  }

  pick_turn(tab, 2, 2)
  expect picked_rows(tab) == ["Stop 4 sold more than staying at 3"]
  expect tab.texts(hint_button()) == ["Hint"]
}

test "the keys work while the switch has the focus" {
  tab = open_with_leads()
  expect tab.is_focused(switch)
  press_all(tab, "1 2 control+z space")
  expect marks(tab) == "1,,,,," and not tab.is_checked(switch)
}

test "the switch works when what's saved for it is damaged, or nothing can be saved" {
  tab = open_puzzle()
  if each(true, false) {
    tab.store(:local, "why-the-carts-moved-leads", "oops")
  } else {
    tab.set_storage_full(true)
  }

  expect not tab.is_checked(switch)
  tab.click(switch)
  expect tab.is_checked(switch) and badge_count(tab) > 0
}

test "on the largest beach, the row of each hint has a badge in the list, the card and the log" {
  set_time_limit(120s)
  tab = open_puzzle("/?beach=strand&number=999")
  tab.click(switch)
  for _ in 0..5 {
    tab.press("?")
    expect tab.count(css(".entry[aria-pressed=true] .lead")) == 1
    expect tab.count(css(".card-row[aria-pressed=true] .lead, .turn[aria-pressed=true] .lead")) == 2
    press_all(tab, "? ?")
  }
}
