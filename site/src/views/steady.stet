// Keeps a pressed button under the player's finger, while what it does resizes things around it.
import browser
import ./slack { slack, top_of }

// The page scrolls by whole pixels, so a scroll that's asked for is rounded by up to this much.
const rounding = 0.5

// The spot that's aimed at is rounded too, so a scroll that worked may leave a button this far out.
const stray = 2.0 * rounding

pub helper steadier(spare: slack) {
  // Call this just before the change, with the id of the button or of a box that it's at the top
  // of. Any slack that it takes lasts until the next call.
  pub action hold_still(id: Text) {
    overlap if running

    held = document.get_element_by_id(id) else panic("what was pressed is on the page")

    // Aiming at a whole pixel keeps many small errors from adding up.
    spot = top_of(held).round()
    await next_draw()
    spare.drop()

    // A win takes Hint away.
    if held.is_connected { bring_back(held, spot) }
  }

  // Scrolls by as far as the element has moved, and takes slack where scrolling can't do it.
  fn bring_back(held: browser.Element, spot: F64) {
    scroll = top_of(held) - spot + window.scroll_y

    // The page can't scroll above its top, so a card that has shrunk keeps some of its room.
    if scroll < -rounding { spare.pad_card(-scroll) }
    spare.allow_scroll(scroll)
    window.scroll_by(top: top_of(held) - spot, behavior: :instant)

    // In two columns, Hint is stuck to the window along with the beach, so no scroll moves it.
    excess = top_of(held) - spot
    if excess > stray { spare.lift_beach(excess) }
  }
}
