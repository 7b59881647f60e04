import test_tabs { css, role }
import ./helpers {
  Device, areas, fill_in, first_answer, mark, marks, open_on, open_puzzle, turns_of_day,
  wait_for_beach,
}

with test_tabs

test "the first cove opens on a simple move, with its two areas outlined" {
  tab = open_puzzle()
  expect tab.texts(css(".letter")) == ["A", "B", "C", "D", "E", "F"]
  expect tab.is_visible("Rosa rolled from 1 to 2") and tab.is_visible("Day 2, with Milo at 3")
  expect tab.is_visible(role(:img, "Rosa at stop 2"))
  expect tab.is_visible(role(:img, "Milo at stop 3"))
  expect tab.attribute(css(".phantom"), "transform") == "translate(50 50)"
  expect areas(tab) == ("E", "A")
  expect tab.attribute(css(".outline.orange"), "d")?.starts_with("M4 204L96 204") == true
  expect tab.attribute(css(".outline.blue"), "d")?.starts_with("M104 4L196 4") == true
  expect tab.attribute(css(".divide:not(.declined)"), "d") == "M100 950L100 -650"
  expect tab.attribute(css(".divide.declined"), "d") == "M-700 900L900 -700"
}

test "the rules say that a day's start is no clue" {
  expect open_puzzle().is_visible(
    "The carts may be moved overnight, and where they start says nothing about the crowd."
  )
}

test "the rules explain the picture, the list and leads, and the key guide has the list's keys" {
  tab = open_puzzle()
  terms = tab.texts(css(".rules li b"))
  for term in ["½", "pale cart", "solid line", "dashed line", "list", "lead"] {
    expect terms.has(term)
  }

  tab.click("Keyboard")
  expect tab.texts(css(".shortcuts div:has(dt)", showing: "entry"))
    == ["Previous or next entry in the list Shift ← Shift →"]
}

test "the address picks the beach" {
  expect open_puzzle("/?beach=dunes&number=2").count(css(".patch")) == 9
}

// setter.tests pins this puzzle too, but runs as native code, and players get JavaScript.
test "a shared link goes on opening the same log" {
  set_time_limit(120s)
  tab = open_puzzle("/?beach=strand&number=7")
  expect [1, 2, 3, 4, 5, 6].map(day => turns_of_day(tab, day).join(", ")) == [
    "Rosa 9 → 10, Milo 15 → 16 sold 8½, Rosa 10 → 9, Milo stays 16",
    "Rosa 15 → 16, Milo 4 → 5, Rosa stays 16, Milo 5 → 6",
    "Rosa stays 6, Milo stays 1 sold 7",
    "Rosa 8 → 7, Milo 9 → 10, Rosa 7 → 6, Milo stays 10",
    "Rosa stays 12, Milo 4 → 5, Rosa stays 12, Milo 5 → 6",
    "Rosa 1 → 2, Milo 9 → 8 sold 12, Rosa 2 → 1, Milo 8 → 7",
  ]
}

test "an address that makes no sense still gives a puzzle" {
  tab = open_puzzle(
    each("/?beach=moon", "/?beach=cove", "/?beach=cove&number=0", "/?beach=cove&number=x")
  )
  expect tab.is_visible("No. 1") and tab.is_visible("Rosa rolled from 1 to 2")
}

const notice = "There's no puzzle with that number."

test "a link to a number that has no puzzle opens the one where the player left off" {
  set_time_limit(120s)
  tab = open_puzzle("/?beach=bay&number=40")
  tab.visit("/?beach=bay&number={each("1000", "0", "2.5", "abc", "")}")
  wait_for_beach(tab)
  expect tab.is_visible("No. 40") and tab.address() == "/?beach=bay&number=40"
  expect tab.is_visible(notice)
  tab.click("Next puzzle")
  wait_for_beach(tab)
  expect tab.is_visible("No. 41") and not tab.is_visible(notice)
}

test "in a fresh browser, such a link opens the beach's first puzzle" {
  number = each("1000", "9007199254740993", "99999999999999999999")
  tab = open_puzzle("/?beach=bay&number={number}")
  expect tab.is_visible("No. 1") and tab.address() == "/?beach=bay&number=1"
  expect tab.is_visible(notice)
}

test "a corrected link keeps each beach's place, and adds no step for Back" {
  tab = open_puzzle("/?beach=cove&number=7")
  tab.visit("/?beach=dunes&number=2")
  tab.visit("/?beach=cove&number=-3")
  wait_for_beach(tab)
  expect tab.address() == "/?beach=cove&number=7"
  expect tab.attribute("Dunes", "href") == "?beach=dunes&number=2"
  tab.back()
  expect tab.address() == "/?beach=dunes&number=2" and not tab.is_visible(notice)
}

test "the notice stays through play, and doesn't come back with its puzzle" {
  tab = open_puzzle("/?beach=cove&number=1000")
  mark(tab, "B", "Exactly 2")
  tab.click("Cove")
  expect tab.is_visible(notice)
  tab.click("Next puzzle")
  tab.back()
  wait_for_beach(tab)
  expect tab.is_visible("No. 1") and not tab.is_visible(notice)
}

test "an address with no number opens No. 1, and one with no known beach opens the latest" {
  tab = open_puzzle("/?beach=cove&number=7")
  (address, shown) = each(("/?beach=cove", "No. 1"), ("/?beach=moon&number=0", "No. 7"))
  tab.visit(address)
  wait_for_beach(tab)
  expect tab.is_visible(shown) and not tab.is_visible(notice)
}

test "only the right crowd wins, and the win is remembered" {
  tab = open_puzzle()
  fill_in(tab, [1, 2, 1, 4, 3, 3])
  expect not tab.is_visible(css(".finish"))
  mark(tab, "A", "Exactly 0")
  expect tab.texts(css(".finish p"))
    == ["These 13 sunbathers explain all 12 turns, and no other crowd does."]
  expect tab.count(css(".sunbather")) == 13 and tab.count(css(".turn.fits")) == 12

  tab.reload()
  wait_for_beach(tab)
  expect tab.is_visible(css(".finish")) and tab.is_visible("No. 1 ✓")

  // Solving it a second time doesn't count twice.
  tab.click("Start over")
  fill_in(tab, first_answer)
  expect tab.texts(css(".levels small")) == ["1 solved", "Moderate", "Tricky", "Hard"]
  tab.click("Another beach day")
  wait_for_beach(tab)
  expect tab.is_visible("No. 2") and marks(tab) == ",,,,,"
}

test "the numbers go round, from the first puzzle to the last and back" {
  tab = open_puzzle()
  for (link, number) in [("Previous puzzle", 999), ("Next puzzle", 1), ("Previous puzzle", 999)] {
    tab.click(link)
    wait_for_beach(tab)
    expect tab.is_visible("No. {number}") and tab.address() == "/?beach=cove&number={number}"
  }

  fill_in(tab, [4, 1, 1, 0, 3, 3])
  tab.click("Another beach day")
  wait_for_beach(tab)
  expect tab.is_visible("No. 1") and tab.is_visible("Rosa rolled from 1 to 2")
  expect tab.texts(css(".levels a"))[0] == "Cove 1 solved"
}

test "random play never breaks the page" {
  set_time_limit(120s)
  open_puzzle().run_random_steps(80)
}

test "the largest beach opens with the title in sight, and fits a small phone" {
  set_time_limit(120s)
  tab = open_on(each(Device { width: 1280 }, Device { width: 340, height: 700 }), "strand", 1)
  expect tab.bounding_box(css("h1")).y >= 0.0
  expect not tab.overflows_horizontally(css("html"))
}
