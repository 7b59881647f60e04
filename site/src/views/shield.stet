// A win moves other controls under the pointer. This covers that spot for a moment, so that the
// rest of a double click or tap lands on nothing.

const cover_time = 500ms

pub helper shield() {
  // In pixels, from the top left of the window.
  pub var spot: (F64, F64)? = none

  pub action cover(x: F64, y: F64) {
    restart if running

    @spot = (x, y)
    await sleep(cover_time)
    @spot = none
  }
}

// Preventing the press keeps the focus where it is, and selects no text.
pub view Shield(guard: shield) {
  if guard.spot is some((x, y)) {
    <div class="shield" style.left="{x}px" style.top="{y}px" on.mousedown.prevent={}></div>
  }
}
