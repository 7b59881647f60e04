// Keeps a pressed button under the player's finger, while what it does resizes things around it.
import browser

// Call this just before the change, with the id of the button or of a box that it's at the top of.
// Once the change is drawn, the page scrolls by as far as that has moved. Where scrolling can't do
// it, the board is given some slack, which lasts until the next call.
pub action hold_still(id: Text) {
  overlap if running

  held = document.get_element_by_id(id) else panic("what was pressed is on the page")

  // The page scrolls by whole pixels. Aiming at one keeps many small errors from adding up.
  spot = top_of(held).round()
  await next_draw()

  board = document.element("main#board")
  (card, sand) = (document.element("div#card-place"), document.element("div#on-the-sand"))
  board.style.min_height = ""
  card.style.min_height = ""
  sand.style.top = ""

  // A win takes Hint away.
  if not held.is_connected { return }

  // The page can't scroll above its top, so a card that has shrunk keeps some of its room.
  scroll = top_of(held) - spot + window.scroll_y
  if scroll < -0.5 {
    card.style.min_height = "{card.get_bounding_client_rect().height - scroll}px"
  }

  // Nor can it scroll past its end, so the board goes on to the foot of the window.
  board.style.min_height = "calc(100dvh + {scroll - top_of(board) - window.scroll_y}px)"
  window.scroll_by(top: top_of(held) - spot, behavior: :instant)

  // In two columns, Hint is stuck to the window along with the beach, so they stick higher up.
  excess = top_of(held) - spot
  if excess > 1.0 { sand.style.top = "{top_of(sand) - excess}px" }
}

// In pixels, from the top of the window.
fn top_of(element: browser.Element) -> F64 { element.get_bounding_client_rect().top }
