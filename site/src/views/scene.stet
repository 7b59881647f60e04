// The picture of the beach, at the end of one turn.
import ../beach { Beach, Point, most_in_patch }
import ../geometry { boardwalk_path, divide_path, middle, square }
import ../scale { Range }
import ../turn { Seller, Turn }
import ../words { patch_name, stop_name }
import ./sprites { Cart, Sea, Sunbather }

pub view Scene(beach: Beach, turn: Turn, marks: [Range]) {
  (width, height) = (beach.width * square, beach.height * square)

  <div class="scene">
    <svg viewBox="-8 -66 {width + 16} {height + 76}" role="group" aria-label="The beach">
      <Sea/>
      <Boardwalk beach={beach}/>
      for patch, rosas_share in rosas_shares(beach, turn) key patch {
        <Patch
          patch={patch}
          point={beach.patches[patch]}
          mark={marks[patch]}
          rosas_share={rosas_share}
        />
      }
      // An inner svg cuts the line off at the beach's edges.
      <svg class="overlay" width={width} height={height}>
        <path class="divide" d={divide_path(beach.stops[turn.to], beach.stops[turn.rival])}/>
      </svg>
      <Carts beach={beach} turn={turn} key={turn.day}/>
    </svg>
  </div>
}

fn rosas_shares(beach: Beach, turn: Turn) -> List<Int> {
  beach.shares(turn.stop_of(:rosa), turn.stop_of(:milo))
}

view Boardwalk(beach: Beach) {
  path = boardwalk_path(beach)

  <g aria-hidden="true">
    <path class="boardwalk edge" d={path}/>
    <path class="boardwalk" d={path}/>
    <path class="boardwalk gaps" d={path}/>
    for stop, point in beach.stops key stop {
      (x, y) = middle(point)
      <circle class="stop" cx={x} cy={y} r="13"/>
      <text class="stop-name" x={x} y={y + 5}>{stop_name(stop)}</text>
    }
  </g>
}

// The disc with the patch's letter has the color of the cart that it buys from.
view Patch(patch: Int, point: Point, mark: Range, rosas_share: Int) {
  (x, y) = middle(point)

  <g class="patch" transform="translate({x} {y})">
    <rect class="sand" x="-46" y="-46" width="92" height="92" rx="10"/>
    <path
      class={if rosas_share > 0 { "buys rosa" } else { "buys milo" }}
      d="M-26.5-39a13 13 0 0 0 0 26Z"
    />
    <path
      class={if rosas_share > 1 { "buys rosa" } else { "buys milo" }}
      d="M-27-39a13 13 0 0 1 0 26Z"
    />
    <text class="letter" x="-27" y="-20">{patch_name(patch)}</text>
    for place in 0..most_in_patch {
      <g transform="translate({place * 21 - 31} 17)">
        if place < mark.low {
          <Sunbather look={patch * 7 + place * 2}/>
        } else if place < mark.high {
          <rect class="maybe" x="-8" y="-20" width="16" height="40" rx="3"/>
        }
      </g>
    }
  </g>
}

// The carts roll from stop to stop within a day. Two at one stop stand side by side.
view Carts(beach: Beach, turn: Turn) {
  for seller in Seller.all {
    (x, y) = middle(beach.stops[turn.stop_of(seller)])
    aside = if turn.to != turn.rival { 0 } else if seller == :rosa { -22 } else { 22 }
    <g
      class="overlay rolling"
      role="img"
      aria-label="{seller.title} at stop {stop_name(turn.stop_of(seller))}"
      style.translate="{x + aside}px {y + aside / 4}px"
    >
      <Cart seller={seller} stop={turn.stop_of(seller)}/>
    </g>
  }
}
