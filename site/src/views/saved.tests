import test_tabs { css }
import ../helpers { fill_in, first_answer, mark, marks, open_puzzle, wait_for_beach }

with test_tabs

test "each puzzle keeps its own marks, and a return visit opens the latest one" {
  tab = open_puzzle()
  mark(tab, "B", "Exactly 2")
  tab.click("Next puzzle")
  wait_for_beach(tab)
  expect marks(tab) == ",,,,," and tab.is_disabled("Undo")
  mark(tab, "A", "At most 3")
  tab.click("Dunes")
  wait_for_beach(tab)
  expect tab.address() == "/?beach=dunes&number=1"
  tab.click("Cove")
  tab.close()

  later = open_puzzle("/")
  expect later.address() == "/?beach=cove&number=2" and marks(later) == "0–3,,,,,"
  later.click("Previous puzzle")
  wait_for_beach(later)
  expect marks(later) == ",2,,,,"
}

test "two tabs share a puzzle, and neither can undo the other's work" {
  (left, right) = (open_puzzle(), open_puzzle())
  mark(left, "B", "Exactly 2")
  mark(right, "C", "Exactly 1")
  expect marks(left) == ",2,1,,," and marks(right) == ",2,1,,,"
  expect left.is_disabled("Undo")

  // Work on another puzzle leaves this one's history alone.
  left.click("Next puzzle")
  wait_for_beach(left)
  mark(left, "A", "Exactly 1")
  right.click("Undo")
  expect marks(right) == ",2,,,," and marks(left) == "1,,,,,"
}

test "a tab that hasn't heard of another's mark doesn't save over it" {
  tab = open_puzzle()
  mark(tab, "B", "Exactly 2")
  text = tab.stored(:local, "why-the-carts-moved") else panic("nothing was saved")
  theirs = text.replace(`[{"low":0,"high":4}`, `[{"low":1,"high":1}`)
  tab.store(:local, "why-the-carts-moved", theirs, is_heard: false)
  (button, left) = each(("Exactly 3", "1,3,,,,"), ("Undo", "1,,,,,"), ("Start over", "1,,,,,"))
  tab.click(button)
  expect marks(tab) == left and tab.is_disabled("Undo")
  tab.reload()
  wait_for_beach(tab)
  expect marks(tab) == left
}

// Players have text like this in their browsers, so a change to a key or a name would lose it.
test "progress that the first release saved can still be read" {
  tab = open_puzzle()
  blank = `{"low":0,"high":4}`
  beach = [blank, `{"low":2,"high":2}`, `{"low":1,"high":3}`, blank, blank, blank].join(",")
  tab.store(
    :local,
    "why-the-carts-moved",
    `{"marks":{"cove 12":[`
      + beach
      + `]},`
      + `"solved":[{"level":"bay","number":3},{"level":"cove","number":12}],`
      + `"opened":[{"level":"dunes","number":5},{"level":"cove","number":12}]}`,
  )
  tab.visit("/")
  wait_for_beach(tab)
  expect tab.is_visible("No. 12 ✓") and marks(tab) == ",2,1–3,,,"
  expect tab.texts(css(".levels small")) == ["1 solved", "Moderate", "1 solved", "Hard"]
  expect tab.attribute("Dunes", "href") == "?beach=dunes&number=5"
}

test "saved marks that are damaged, or the wrong size, are passed over" {
  tab = open_puzzle()
  damaged = each("oops", `{"marks":{"cove 1":[{"low":1}]}}`, `{"marks":{"cove 1":[{"low":9}]}}`)
  tab.store(:local, "why-the-carts-moved", damaged)
  tab.reload()
  wait_for_beach(tab)
  mark(tab, "B", "Exactly 2")
  expect marks(tab) == ",2,,,,"
}

test "one puzzle's damaged marks cost no other puzzle its marks or its win" {
  tab = open_puzzle()
  fill_in(tab, first_answer)
  text = tab.stored(:local, "why-the-carts-moved") else panic("nothing was saved")
  damaged = text.replace(`"marks":{`, `"marks":{"bay 3":[{"low":9}],`)
  expect damaged != text
  tab.store(:local, "why-the-carts-moved", damaged)
  tab.reload()
  wait_for_beach(tab)
  expect marks(tab) == "0,2,1,4,3,3" and tab.is_visible("No. 1 ✓")
}

test "the marks on show outlast saved text that's ruined under them" {
  tab = open_puzzle()
  mark(tab, "B", "Exactly 2")
  tab.store(:local, "why-the-carts-moved", "oops", is_heard: each(true, false))
  mark(tab, "C", "Exactly 1")
  tab.reload()
  wait_for_beach(tab)
  expect marks(tab) == ",2,1,,,"
}

test "play goes on when nothing can be saved" {
  tab = open_puzzle()
  tab.set_storage_full(true)
  mark(tab, "B", "Exactly 2")
  mark(tab, "C", "Exactly 1")
  expect marks(tab) == ",2,1,,,"
}
