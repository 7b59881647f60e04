import test_tabs { BrowserTab, css, role, wait }
import ./helpers {
  fill_in, first_answer, mark, marks, message, open_puzzle, pick_turn, tinted, wait_for_beach,
}

with test_tabs

test "the first cove opens on a simple move, with its two areas outlined" {
  tab = open_puzzle()
  expect tab.texts(css(".letter")) == ["A", "B", "C", "D", "E", "F"]
  expect tab.is_visible("Rosa rolled from 1 to 2") and tab.is_visible("Day 2, with Milo at 3")
  expect tab.is_visible(role(:img, "Rosa at stop 2"))
  expect tab.is_visible(role(:img, "Milo at stop 3"))
  expect tab.attribute(css(".phantom"), "transform") == "translate(50 50)"
  expect (tinted(tab, "orange"), tinted(tab, "blue")) == ("E", "A")
  expect tab.attribute(css(".outline.orange"), "d")?.starts_with("M4 204L96 204") == true
  expect tab.attribute(css(".outline.blue"), "d")?.starts_with("M104 4L196 4") == true
  expect tab.attribute(css(".divide:not(.declined)"), "d") == "M100 950L100 -650"
  expect tab.attribute(css(".divide.declined"), "d") == "M-700 900L900 -700"
}

test "the address picks the beach" {
  expect open_puzzle("/?beach=dunes&number=2").count(css(".patch")) == 9
}

test "the log lists every turn, with its takings" {
  tab = open_puzzle()
  expect tab.texts(css(".day:nth-child(1) .entry"))
    == ["Rosa stays 9", "Milo 8 → 7", "Rosa stays 9", "Milo stays 7"]
  expect tab.texts(css(".day:nth-child(2) .entry"))
    == ["Rosa 1 → 2", "Milo 3 → 4 sold 10½", "Rosa 2 → 3", "Milo 4 → 5"]
  expect tab.count(css(".entry")) == 12
}

test "a turn shows its move, the move that was declined, and its takings" {
  tab = open_puzzle()
  pick_turn(tab, 2, 2)
  expect tab.texts(css(".fact")) == [
    "Stop 4 sold more than staying at 3",
    "Stop 4 sold at least as much as stop 2 would",
    "Milo's takings at 4",
  ]
  expect tab.texts(css(".pan b"))
    == ["½E", "A + ½B", "½C + ½D + ½F", "½A", "½B + C + D + ½E + F", "10½"]
  expect tab.texts(css(".relation")) == [">", "≥", "="]
  expect tab.texts(css(".pan small"))
    == ["0 to 2", "0 to 6", "0 to 6", "0 to 2", "0 to 16", "ice creams"]

  tab.click(css(".clue:nth-of-type(3)"))
  expect (tinted(tab, "orange"), tinted(tab, "blue")) == ("BCDEF", "")
  expect tab.texts(css(".patch:has(.half) .letter")) == ["B", "E"]
  expect tab.texts(css(".patch:has(.buys.rosa) .letter")) == ["A", "B", "E"]
  expect tab.texts(css(".patch:has(.buys.milo) .letter")) == ["B", "C", "D", "E", "F"]
}

test "the arrows step through the log, from one day to the next, and stop at its ends" {
  tab = open_puzzle()
  tab.click("Previous turn")
  expect tab.is_visible("Milo stayed at 7")
  pick_turn(tab, 1, 1)
  expect tab.is_disabled("Previous turn") and not tab.is_disabled("Next turn")
  pick_turn(tab, 3, 3)
  tab.click("Next turn")
  expect tab.is_visible("Milo stayed at 3") and tab.is_disabled("Next turn")
}

test "marks show as numbers and sunbathers, and feed the totals of the areas" {
  tab = open_puzzle()
  mark(tab, "E", "At least 1")
  tab.click("At most 3")
  mark(tab, "A", "Exactly 3")
  expect marks(tab) == "3,,,,1–3,"
  expect (tab.count(css("#patch-4 .sunbather")), tab.count(css("#patch-4 .maybe"))) == (1, 2)
  expect (tab.count(css("#patch-0 .sunbather")), tab.count(css("#patch-0 .maybe"))) == (3, 0)
  expect tab.texts(css(".pan small")) == ["1 to 3", "1½"]
  expect tab.texts(css(".keypad [aria-pressed=true]")) == ["3"]
  tab.click("Patch E")
  expect tab.texts(css(".keypad h2")) == ["Patch E holds 1 to 3"]
  expect tab.texts(css(".keypad [aria-pressed=true]")) == ["1", "3"]
  tab.click("Clear")
  expect marks(tab) == "3,,,,,"
}

test "a turn is ticked once it must hold, and crossed once it can't" {
  tab = open_puzzle()

  // Any crowd at all would have kept Milo where he was on these two turns.
  expect tab.texts(css(".entry.fits")) == ["Milo stays 7", "Milo stays 3"]
  mark(tab, "E", "At least 3")
  expect tab.texts(css(".entry.fits")) == ["Milo stays 7", "Rosa 1 → 2", "Milo stays 3"]
  expect message(tab) == "0 of 6 patches filled in."
  tab.click("Exactly 0")
  expect tab.texts(css(".entry.clashes")) == ["Rosa 1 → 2", "Milo 3 → 4 sold 10½"]
  expect message(tab).starts_with("With these numbers, 2 turns couldn't have happened.")
  expect tab.count(css(".clue .tick.clashes")) == 1
}

test "takings clash with too many customers, as well as with too few" {
  tab = open_puzzle()
  pick_turn(tab, 2, 2)
  fill_in(tab, [0, 2, 1, 4, 3, 4])
  expect tab.texts(css(".entry.clashes")) == ["Milo 3 → 4 sold 10½"]
  expect tab.texts(css(".clue:has(.clashes) .fact")) == ["Milo's takings at 4"]
  tab.click("Exactly 2")
  expect tab.texts(css(".clue:has(.clashes) .fact")) == ["Milo's takings at 4"]
}

test "undo takes back a mark or a fresh start, and a mark that's made twice is one step" {
  tab = open_puzzle()
  expect tab.is_disabled("Undo") and tab.is_disabled("Start over")
  mark(tab, "B", "Exactly 2")
  mark(tab, "C", "At most 1")
  tab.click("At most 1")
  tab.click("Start over")
  expect marks(tab) == ",,,,,"
  tab.click("Undo")
  expect marks(tab) == ",2,0–1,,,"
  tab.click("Undo")
  expect marks(tab) == ",2,,,,"
  tab.click("Redo")
  expect marks(tab) == ",2,0–1,,,"
}

test "a hint outlines two areas, then explains them, and only then marks the patch" {
  tab = open_puzzle()
  pick_turn(tab, 1, 1)
  tab.click("Hint")
  expect (tinted(tab, "orange"), tinted(tab, "blue")) == ("E", "A")
  expect message(tab) == "The orange area outweighs the blue one. What does that say about patch E?"
  tab.click("Explain")
  expect message(tab)
    == "Even if blue is empty, orange needs at least ½ to beat it. So E holds at least 1."
  expect marks(tab) == ",,,,,"
  tab.click("Patch B")
  tab.click("Mark it")
  expect marks(tab) == ",,,,1–4,"
  tab.click("Hint")
  expect tab.is_visible("Explain")
}

test "a hint goes when the marks or the outlines that it's about change" {
  tab = open_puzzle()
  tab.click("Hint")
  tab.click("Next turn")
  tab.click("Hint")
  tab.click("Explain")
  tab.click("At least 2")
  tab.click("Hint")
  tab.click("Undo")
  expect tab.is_visible("Hint") and marks(tab) == ",,,,,"
}

test "a hint points out a wrong mark, and offers to clear it" {
  tab = open_puzzle()
  mark(tab, "D", "At most 3")
  mark(tab, "B", "Exactly 2")
  tab.click("Hint")
  expect message(tab).starts_with("Have another look at patch D.")
  tab.click("Clear D")
  expect marks(tab) == ",2,,,,"
}

test "each puzzle keeps its own marks, and a return visit opens the latest one" {
  tab = open_puzzle()
  mark(tab, "B", "Exactly 2")
  tab.click("Next puzzle")
  wait_for_beach(tab)
  expect marks(tab) == ",,,,," and tab.is_disabled("Undo")
  mark(tab, "A", "At most 3")
  tab.click("Dunes")
  wait_for_beach(tab)
  expect tab.address() == "/?beach=dunes&number=1"
  tab.click("Cove")
  tab.close()

  later = open_puzzle("/")
  expect later.address() == "/?beach=cove&number=2" and marks(later) == "0–3,,,,,"
  later.click("Previous puzzle")
  wait_for_beach(later)
  expect marks(later) == ",2,,,,"
}

test "an address that makes no sense still gives a puzzle" {
  tab = open_puzzle(each("/?beach=moon", "/?beach=cove&number=0", "/?beach=cove&number=x"))
  expect tab.is_visible("No. 1") and tab.is_visible("Rosa rolled from 1 to 2")
}

test "two tabs share a puzzle, and neither can undo the other's work" {
  (left, right) = (open_puzzle(), open_puzzle())
  mark(left, "B", "Exactly 2")
  mark(right, "C", "Exactly 1")
  expect marks(left) == ",2,1,,," and marks(right) == ",2,1,,,"
  expect left.is_disabled("Undo")

  // Work on another puzzle leaves this one's history alone.
  left.click("Next puzzle")
  wait_for_beach(left)
  mark(left, "A", "Exactly 1")
  right.click("Undo")
  expect marks(right) == ",2,,,," and marks(left) == "1,,,,,"
}

test "saved marks that are damaged, or the wrong size, are passed over" {
  tab = open_puzzle()
  damaged = each("oops", `{"marks":{"cove 1":[{"low":1}]}}`, `{"marks":{"cove 1":[{"low":9}]}}`)
  tab.store(:local, "why-the-carts-moved", damaged)
  tab.reload()
  wait_for_beach(tab)
  mark(tab, "B", "Exactly 2")
  expect marks(tab) == ",2,,,,"
}

test "play goes on when nothing can be saved" {
  tab = open_puzzle()
  tab.set_storage_full(true)
  mark(tab, "B", "Exactly 2")
  mark(tab, "C", "Exactly 1")
  expect marks(tab) == ",2,1,,,"
}

test "only the right crowd wins, and the win is remembered" {
  tab = open_puzzle()
  fill_in(tab, [1, 2, 1, 4, 3, 3])
  expect not tab.is_visible(css(".finish"))
  mark(tab, "A", "Exactly 0")
  expect tab.texts(css(".finish p"))
    == ["These 13 sunbathers explain all 12 turns, and no other crowd does."]
  expect tab.count(css(".sunbather")) == 13 and tab.count(css(".entry.fits")) == 12

  tab.reload()
  wait_for_beach(tab)
  expect tab.is_visible(css(".finish")) and tab.is_visible("No. 1 ✓")

  // Solving it a second time doesn't count twice.
  tab.click("Start over")
  fill_in(tab, first_answer)
  expect tab.texts(css(".levels small")) == ["1 solved", "Moderate", "Tricky", "Hard"]
  tab.click("Another beach day")
  wait_for_beach(tab)
  expect tab.is_visible("No. 2") and marks(tab) == ",,,,,"
}

test "the days can be watched to their end, or until the player wants something else" {
  tab = open_puzzle()
  tab.click("Watch every turn")
  expect tab.is_visible("Rosa stayed at 9")
  wait(2s)
  expect tab.is_visible("Milo rolled from 8 to 7") and tab.is_visible("Stop watching")
  wait(30s)
  expect tab.is_visible("Milo stayed at 3")

  tab.click("Watch every turn")
  tab.click("Hint")
  wait(10s)
  expect tab.is_visible("Rosa rolled from 1 to 2") and tab.is_visible("Explain")
}

fn press_all(tab: BrowserTab, keys: Str) {
  for key in keys.words() { tab.press(key) }
}

test "a puzzle can be played from the keyboard" {
  tab = open_puzzle()
  press_all(tab, "e + 2 - 3 b 2 c 4 backspace 7 z")
  expect marks(tab) == ",2,,,2–3,"
  press_all(tab, "control+z")
  expect marks(tab) == ",2,4,,2–3,"
  press_all(tab, "right right left")
  expect tab.is_visible("Milo rolled from 3 to 4")
  press_all(tab, "? ?")
  expect marks(tab) == ",2,,,2–3,"
}

test "the keys work after a click outside the board, and on the next puzzle" {
  tab = open_puzzle()
  tab.click(css("h1"))
  press_all(tab, "b 1")
  expect marks(tab) == ",1,,,,"
  tab.click("Next puzzle")
  wait_for_beach(tab)
  press_all(tab, "c 3")
  expect marks(tab) == ",,3,,,"
}

test "a stray key doesn't spoil a solved beach" {
  tab = open_puzzle()
  press_all(tab, "a 0 b 2 c 1 d 4 e 3 f 3 1 backspace")
  expect marks(tab) == "0,2,1,4,3,3"
}

test "random play never breaks the page" {
  set_time_limit(120s)
  open_puzzle().run_random_steps(80)
}

test "the largest beach opens with the title in sight, and fits a small phone" {
  set_time_limit(120s)
  tab = open_puzzle("/?beach=strand&number=1")
  expect tab.bounding_box(css("h1")).y >= 0.0
  tab.resize(340, 700)
  expect not tab.overflows_horizontally(css("html"))
}
