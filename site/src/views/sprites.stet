// The small pictures. Each is drawn around the origin, for its caller to place.
import ../turn { Seller }
import ../words { stop_name }

pub view Cart(seller: Seller, stop: Int) {
  <g class="cart {seller.name}">
    <ellipse class="shadow" cx="0" cy="32" rx="29" ry="5"/>
    <rect class="window" x="-20" y="-20" width="40" height="20"/>
    <path class="frame" d="M-20 0V-20M20 0V-20M25 6l9-5"/>
    <path class="canvas" d="M-29-18Q-26-38 0-38Q26-38 29-18Z"/>
    <path class="paint" d="M-29-18Q-26-38 0-38Q-15-34-17.4-18a5.8 5 0 0 1-11.6 0Z"/>
    <path class="paint" d="M29-18Q26-38 0-38Q15-34 17.4-18a5.8 5 0 0 0 11.6 0Z"/>
    <path class="paint" d="M0-38Q-5-32-5.8-18a5.8 5 0 0 0 11.6 0Q5-32 0-38Z"/>
    <path class="canvas" d="M-17.4-18.5a5.8 5.5 0 0 0 11.6 0M5.8-18.5a5.8 5.5 0 0 0 11.6 0"/>
    <rect class="paint" x="-25" y="-2" width="50" height="26" rx="5"/>
    <rect class="canvas" x="-27" y="-4" width="54" height="5" rx="2.5"/>
    <circle class="sign" cy="-13" r="11"/>
    <text y="-8">{stop_name(stop)}</text>
    <text y="16">{seller.title}</text>
    <circle class="wheel" cx="-15" cy="27" r="5.5"/>
    <circle class="wheel" cx="15" cy="27" r="5.5"/>
  </g>
}

// Someone lying on a towel, seen from above. `look` picks the colors.
pub view Sunbather(look: Int) {
  <g class="sunbather towel-{look % 5} skin-{look % 3}">
    <rect class="towel" x="-9" y="-22" width="18" height="44" rx="2"/>
    <path class="stripes" d="M-9-18H9M-9 18H9"/>
    <path class="limbs" d="M-2 4L-3 17M2 4L3 17M-4-7L-6.5 3M4-7L6.5 3"/>
    <rect class="swimsuit" x="-4" y="-8" width="8" height="14" rx="3"/>
    <circle class="head" cy="-13" r="4.5"/>
    <path class="shades" d="M-2.8-13.5H2.8"/>
  </g>
}

pub view Cone(flavor: Int) {
  <path class="wafer" d="M-8 0H8L0 24Z"/>
  <circle class="scoop flavor-{flavor % 3}" cy="-4" r="10"/>
}

// The sea runs far past both sides of the beach, to fill however wide a frame it's in.
pub view Sea() {
  swell = "q25 12 50 0t50 0".repeat(36)

  <g class="sea">
    <path class="wet" d="M-1500-24{swell}V-200H-1500Z"/>
    <path class="shallows" d="M-1530-32{swell}V-200H-1530Z"/>
    <path class="deep" d="M-1560-56{swell}V-200H-1560Z"/>
  </g>
}
