// The picture of the beach, at the end of one turn.
import ../beach { Beach, Count, Point, most_in_patch }
import ../geometry { boardwalk_path, divide_path, middle, outline_path, square }
import ../reading { Side, area }
import ../row { Row }
import ../scale { Range }
import ../turn { Seller, Turn }
import ../words { mark_in_brief, mark_in_full, patch_name, stop_name }
import ./session { session }
import ./sprites { Cart, Cone, Sea, Sunbather }

pub view Scene(play: session) {
  (beach, turn, outlined) = (play.puzzle.beach, play.turn, play.outlined)
  declined: Int? = if outlined?.fact is some(:declined(stop)) { stop } else { none }
  (width, height) = (beach.width * square, beach.height * square)

  <div class="scene">
    <svg viewBox="-8 -66 {width + 16} {height + 76}" role="group" aria-label="The beach">
      <Sea/>
      <Boardwalk beach={beach} turn={turn} declined={declined}/>
      <Divides beach={beach} turn={turn} declined={declined}/>
      for patch, rosas_share in rosas_shares(beach, turn) key patch {
        <Patch
          patch={patch}
          point={beach.patches[patch]}
          mark={play.marks[patch]}
          rosas_share={rosas_share}
          weight={if outlined is some(row) { row.scale.weights[patch] } else { 0 }}
          is_open={not play.is_won}
          is_chosen={patch == play.patch and not play.is_won}
          on.choose={play.choose_patch(patch)}
        />
      }
      if outlined is some(row) { <Outlines beach={beach} row={row}/> }
      if declined is some(stop) { <Phantom beach={beach} turn={turn} stop={stop}/> }
      <Carts beach={beach} turn={turn} key={play.row.turn}/>
      if play.is_won { <Treats beach={beach} crowd={play.puzzle.answer}/> }
    </svg>
  </div>
}

// Where the carts' customers divide, and where they would have. The areas lie between these lines.
view Divides(beach: Beach, turn: Turn, declined: Int?) {
  rival = beach.stops[turn.rival]

  // An inner svg cuts the lines off at the beach's edges.
  <svg width={beach.width * square} height={beach.height * square} aria-hidden="true">
    <path class="divide" d={divide_path(beach.stops[turn.to], rival)}/>
    if declined is some(stop) {
      <path class="divide declined" d={divide_path(beach.stops[stop], rival)}/>
    }
  </svg>
}

view Outlines(beach: Beach, row: Row) {
  for side in Side.all {
    points = area(row.scale, side).map(term => beach.patches[term.patch])
    <path class="overlay outline {side.name}" d={outline_path(points)}/>
  }
}

// A pale cart, at the stop that was declined.
view Phantom(beach: Beach, turn: Turn, stop: Int) {
  (x, y) = middle(beach.stops[stop])
  aside = if stop == turn.rival { side_step(turn.seller) * 3 / 2 } else { 0 }

  <g class="overlay phantom" transform="translate({x + aside} {y})" aria-hidden="true">
    <Cart seller={turn.seller} stop={stop}/>
  </g>
}

// How far a cart moves over to share a stop.
fn side_step(seller: Seller) -> Int {
  if seller == :rosa { -22 } else { 22 }
}

fn rosas_shares(beach: Beach, turn: Turn) -> List<Int> {
  beach.shares(turn.stop_of(:rosa), turn.stop_of(:milo))
}

// A cart carries the number of its stop, in place of the one that's painted there.
view Boardwalk(beach: Beach, turn: Turn, declined: Int?) {
  path = boardwalk_path(beach)

  <g aria-hidden="true">
    <path class="boardwalk edge" d={path}/>
    <path class="boardwalk" d={path}/>
    <path class="boardwalk gaps" d={path}/>
    for stop, point in beach.stops key stop {
      (x, y) = middle(point)
      is_covered = stop == turn.to or stop == turn.rival or stop == declined
      <g class="stop" class.covered={is_covered} transform="translate({x} {y})">
        <circle r="13"/>
        <text y="5">{stop_name(stop)}</text>
      </g>
    }
  </g>
}

// The disc with the patch's letter has the color of the cart that it buys from.
view Patch(
  patch: Int,
  point: Point,
  mark: Range,
  rosas_share: Int,
  weight: Int,
  is_open: Bool,
  is_chosen: Bool,
  on.choose,
) {
  // Tab picks each patch that it passes, so this is the way to the keypad that keeps this one.
  fn go_to_keypad() {
    if is_open { Window.focus("keypad") }
  }

  (x, y) = middle(point)

  <g
    id="patch-{patch}"
    class="patch"
    role="button"
    tabindex={if is_open { 0 } else { -1 }}
    aria-label="Patch {patch_name(patch)}"
    aria-description={mark_in_full(mark)}
    aria-pressed={is_chosen}
    on.click={on.choose()}
    on.focus={on.choose()}
    on.keydown.enter={go_to_keypad()}
    on.keydown.space.prevent={go_to_keypad()}
    class.orange={weight > 0}
    class.blue={weight < 0}
    transform="translate({x} {y})"
  >
    <rect class="sand" x="-46" y="-46" width="92" height="92" rx="10"/>
    <path
      class={if rosas_share > 0 { "buys rosa" } else { "buys milo" }}
      d="M-26.5-39a13 13 0 0 0 0 26Z"
    />
    <path
      class={if rosas_share > 1 { "buys rosa" } else { "buys milo" }}
      d="M-27-39a13 13 0 0 1 0 26Z"
    />
    <text class="letter" x="-27" y="-20">{patch_name(patch)}</text>
    <text class="mark" class.exact={mark.doubt() == 0} x="39" y="-19">{mark_in_brief(mark)}</text>
    for place in 0..most_in_patch {
      <g transform="translate({place_x(place)} 19)">
        if place < mark.low {
          <Sunbather look={patch * 7 + place * 2}/>
        } else if place < mark.high {
          <rect class="maybe" x="-8" y="-20" width="16" height="40" rx="3"/>
        }
      </g>
    }
    <circle class="peg" r="2.5"/>
    // This tag is at the foot of the patch, so that it and the mark don't read as one count.
    if weight.abs() == 1 {
      <g class="half">
        <rect x="15" y="19" width="27" height="23" rx="7"/><text x="28.5" y="37">"½"</text>
      </g>
    }
    if is_chosen {
      <rect class="cursor" x="-42" y="-42" width="84" height="84" rx="7"/>
    }
  </g>
}

// The seller's cart rolls in from where it was. Two at one stop stand side by side.
view Carts(beach: Beach, turn: Turn) {
  for seller in Seller.all {
    stop = turn.stop_of(seller)
    (x, y) = middle(beach.stops[stop])
    (start_x, start_y) = middle(beach.stops[if seller == turn.seller { turn.from } else { stop }])
    aside = if turn.to == turn.rival { side_step(seller) } else { 0 }
    <g
      class="overlay"
      role="img"
      aria-label="{seller.title} at stop {stop_name(stop)}"
      transform="translate({x + aside} {y})"
    >
      <g class="rolling" style.translate="{start_x - x}px {start_y - y}px">
        <Cart seller={seller} stop={stop}/>
      </g>
    </g>
  }
}

// When the puzzle is solved, an ice cream floats up from each sunbather.
view Treats(beach: Beach, crowd: [Count]) {
  for patch, count in crowd key patch {
    (x, y) = middle(beach.patches[patch])
    for place in 0..Int(count) {
      <g class="overlay" transform="translate({x + place_x(place)} {y})" aria-hidden="true">
        <g class="treat" style.animation-delay="{patch * 90 + place * 140}ms">
          <Cone flavor={patch + place}/>
        </g>
      </g>
    }
  }
}

// How far one of a patch's four towels is from its middle.
fn place_x(place: Int) -> Int { place * 21 - 31 }
