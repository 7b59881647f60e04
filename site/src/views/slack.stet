// The ways in which the board makes up for a page that can't be scrolled far enough. Each sets one
// style on one of Board's elements, which Board hands over as they appear. Distances are in pixels.
import browser

pub type Part = board | card_place | on_the_sand

pub helper slack() {
  var parts = Map<Part, HTMLElement>()

  pub fn attach(name: Part, element: HTMLElement) { @parts[name] = element }

  // Puts the board back as its style sheet has it.
  pub fn drop() {
    element_of(:board).style.min_height = ""
    element_of(:card_place).style.min_height = ""
    element_of(:on_the_sand).style.top = ""
  }

  // Leaves blank room under the card, which pushes whatever follows it down.
  pub fn pad_card(extra: F64) {
    place = element_of(:card_place)
    place.style.min_height = "{place.get_bounding_client_rect().height + extra}px"
  }

  // Leaves blank room at the end, if the page is too short to be scrolled this far. The board then
  // has to fill the window, and also the stretch of it that has gone off the top.
  pub fn allow_scroll(scroll: F64) {
    board = element_of(:board)
    top_on_page = top_of(board) + window.scroll_y
    above_window = scroll - top_on_page
    board.style.min_height = "calc(100dvh + {above_window}px)"
  }

  // Makes the beach, and the controls that go with it, stick higher up in the window.
  pub fn lift_beach(distance: F64) {
    sand = element_of(:on_the_sand)
    sand.style.top = "{top_of(sand) - distance}px"
  }

  fn element_of(name: Part) -> HTMLElement {
    @parts.get(name) else panic("Board attaches each part")
  }
}

// From the top of the window.
pub fn top_of(element: browser.Element) -> F64 { element.get_bounding_client_rect().top }
