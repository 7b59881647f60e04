import test_tabs { BrowserTab, css }
import ../helpers { open_puzzle, pick_turn }

with test_tabs

fn place_of(tab: BrowserTab, selector: Str) -> Text {
  tab.attribute(css(selector), "transform") else "nowhere"
}

test "the patches and stops are where the plan puts them" {
  tab = open_puzzle()
  expect place_of(tab, "#patch-0") == "translate(150 50)"
  expect place_of(tab, "#patch-3") == "translate(450 150)"
  expect place_of(tab, "#patch-4") == "translate(50 250)"
  expect tab.texts(css(`.stop[transform="translate(350 150)"]`)) == ["7"]
}

test "the seller's cart rolls in from its last stop, while the other stands still" {
  tab = open_puzzle()
  pick_turn(tab, 2, 4)
  expect place_of(tab, `[aria-label="Milo at stop 5"]`) == "translate(250 250)"
  expect place_of(tab, `[aria-label="Rosa at stop 3"]`) == "translate(150 150)"
  expect tab.attribute(css(".rolling:has(.milo)"), "style")?.contains("-100px") == true
  expect tab.attribute(css(".rolling:has(.rosa)"), "style")?.contains("100px") == false

  pick_turn(tab, 3, 1)
  expect place_of(tab, `[aria-label="Rosa at stop 7"]`) == "translate(350 150)"
  expect place_of(tab, `[aria-label="Milo at stop 4"]`) == "translate(150 250)"
  expect tab.attribute(css(".rolling:has(.rosa)"), "style")?.contains("0px -100px") == true
}
