import test_tabs { BrowserTab, css }
import ../helpers { open_puzzle, pick_turn, tinted }

with test_tabs

fn place_of(tab: BrowserTab, selector: Str) -> Text {
  tab.attribute(css(selector), "transform") else "nowhere"
}

test "the patches and stops are where the plan puts them" {
  tab = open_puzzle()
  expect place_of(tab, "#patch-0") == "translate(150 50)"
  expect place_of(tab, "#patch-3") == "translate(450 150)"
  expect place_of(tab, "#patch-4") == "translate(50 250)"
  expect tab.texts(css(`.stop[transform="translate(350 150)"]`)) == ["7"]
}

test "the seller's cart rolls in from its last stop, while the other stands still" {
  tab = open_puzzle()
  pick_turn(tab, 2, 4)
  expect place_of(tab, `[aria-label="Milo at stop 5"]`) == "translate(250 250)"
  expect place_of(tab, `[aria-label="Rosa at stop 3"]`) == "translate(150 150)"
  expect tab.attribute(css(".rolling:has(.milo)"), "style")?.contains("-100px") == true
  expect tab.attribute(css(".rolling:has(.rosa)"), "style")?.contains("100px") == false

  pick_turn(tab, 3, 1)
  expect place_of(tab, `[aria-label="Rosa at stop 7"]`) == "translate(350 150)"
  expect place_of(tab, `[aria-label="Milo at stop 4"]`) == "translate(150 250)"
  expect tab.attribute(css(".rolling:has(.rosa)"), "style")?.contains("0px -100px") == true
}

test "two carts at one stop stand side by side, and share every patch" {
  tab = open_puzzle("/?beach=cove&number=5")
  tab.click(css(`.day:nth-child(3) [title="Milo rolled from 4 to 3"]`))
  expect place_of(tab, `[aria-label="Rosa at stop 3"]`) == "translate(128 150)"
  expect place_of(tab, `[aria-label="Milo at stop 3"]`) == "translate(172 150)"
  expect (tab.count(css(".buys.rosa")), tab.count(css(".buys.milo"))) == (6, 6)
}

fn numbers_in(text: Str) -> List<Int> {
  text.replace("(", " ").replace(")", " ").words().list().filter_map(word => word.to_int())
}

// The square that something is drawn in.
fn square_of(tab: BrowserTab, selector: Str) -> Point {
  place = numbers_in(place_of(tab, selector))
  Point { x: u8(place[0] / 100), y: u8(place[1] / 100) }
}

// This is 1 if the first cart is nearer to the patch, -1 if the second is, and 0 for a tie.
fn lead(patch: Point, first: Point, second: Point) -> Int {
  distances =
    [first, second].map(cart => (Int(cart.x) - patch.x).pow(2) + (Int(cart.y) - patch.y).pow(2))
  (distances[1] - distances[0]).clamp(-1, 1)
}

// It works the areas out as a player would, from nothing but where things are drawn.
test "every row of every turn outlines the patches that its choice won and lost" {
  set_time_limit(120s)
  tab = open_puzzle("/?beach=bay&number=2")
  patches = List.filled_by(tab.count(css(".patch")), i => square_of(tab, "#patch-{i}"))
  pick_turn(tab, 1, 1)
  for _ in 0..tab.count(css(".turn")) {
    seller = if tab.texts(css(".turn-card h2"))[0].starts_with("Rosa") { "Rosa" } else { "Milo" }
    carts = ["Rosa", "Milo"].map(name => square_of(tab, "[aria-label^='{name} at stop']"))
    (own, rival) = if seller == "Rosa" { (carts[0], carts[1]) } else { (carts[1], carts[0]) }
    for row, fact in tab.texts(css(".card-row .caption")) {
      tab.click(css(".card-row:nth-of-type({row + 1})"))
      gains = if fact.contains("takings") {
        patches.map(patch => lead(patch, own, rival) + 1)
      } else {
        declined = square_of(tab, ".phantom")
        expect tab.texts(css(".phantom")) == ["{numbers_in(fact)[1]}{seller}"]
        patches.map(patch => lead(patch, own, rival) - lead(patch, declined, rival))
      }

      for (color, sign) in [("orange", 1), ("blue", -1)] {
        inside = List.filled_by(patches.size, i => i).filter(i => gains[i] * sign > 0)
        expect tinted(tab, color) == inside.map(i => patch_name(i)).join("")
        expect tab.attribute(css(".outline.{color}"), "d")
          == outline_path(inside.map(i => patches[i]))
      }
    }

    tab.press("right")
  }

  expect tab.is_disabled("Next turn")
}

test "a patch's ½ is well apart from its mark" {
  set_time_limit(120s)
  tab = open_puzzle()
  pick_turn(tab, 2, 2)
  for key in ["b", "-", "3"] { tab.press(key) }
  expect tab.texts(css("#patch-1 :is(.mark, .half)")) == ["0–3", "½"]
  (mark, half) = (tab.bounding_box(css("#patch-1 .mark")), tab.bounding_box(css("#patch-1 .half")))
  expect half.y > mark.y + 2.0 * mark.height
}
