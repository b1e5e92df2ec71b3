// The countryside that the test flight crosses.
import ../rules/flight { course_length }
import ./shapes { rotation }

// The picture is far wider than most stages, which show only its left end.
pub const width = 2400.0
pub const height = 760.0
pub const ground = 700.0

// The craft stays this far from the left edge, and the land slides past it.
pub const craft_x = 310.0

const tile_width = 1200.0

pub view Scenery(distance: F64) {
  <defs>
    <linearGradient id="dawn" x2="0" y2="1">
      <stop offset="0" stop-color="#6fb4dc"/>
      <stop offset="0.5" stop-color="#c3e2e8"/>
      <stop offset="0.78" stop-color="#ffe3b3"/>
    </linearGradient>
  </defs>
  <rect width={width} height={height} fill="url(#dawn)"/>
  <Sun/>
  <Layer shift={distance * 0.12}><Clouds/></Layer>
  <Layer shift={distance * 0.2}>
    <path
      class="far"
      d="M 0 525 C 160 525 260 585 440 585 S 660 530 790 530 S 900 560 980 560 S 1100 525 1201 525 V 760 H 0 Z"
    />
  </Layer>
  <Layer shift={distance * 0.5}><Farmland/></Layer>
  <Layer shift={distance}><Verge/></Layer>
  <g transform="translate({craft_x - distance} {ground})">
    <Shed/>
    <ellipse class="pad" cy="4" rx="95" ry="11"/>
    <g transform="translate({course_length} 0)"><Mattress/></g>
  </g>
}

// Repeats its children across the picture. Far layers are shifted less, which gives the depth.
view Layer(shift: F64, children: view()) {
  <g transform="translate({-shift.floor_mod(tile_width)} 0)">
    for tile in 0..3 {
      <g transform="translate({F64(tile) * tile_width} 0)">children()</g>
    }
  </g>
}

// So that's where the protractor went.
view Sun() {
  <g class="sun" transform="translate(600 548)">
    <circle r="135"/>
    <circle class="scale" r="70"/>
    for tick in -9..=9 {
      <path
        class="scale"
        d="M 0 -135 v {if tick % 3 == 0 { 30 } else { 15 }}"
        transform={rotation(tick * 100)}
      />
    }
  </g>
}

view Clouds() {
  for place in [
    "translate(90 150)",
    "translate(560 90) scale(0.7)",
    "translate(860 260) scale(1.2)",
  ] {
    <path
      class="cloud"
      transform={place}
      d="M 0 0 a 24 24 0 0 1 16 -42 a 42 42 0 0 1 80 -14 a 30 30 0 0 1 48 18 a 20 20 0 0 1 0 38 Z"
    />
  }
}

view Farmland() {
  <path
    class="near"
    d="M 0 625 C 90 625 120 605 220 605 S 440 650 600 650 S 860 600 980 600 S 1120 625 1201 625 V 760 H 0 Z"
  />
  for x in [150, 215, 560, 900, 955, 1100] {
    <g transform="translate({x} {640 + x % 23})">
      <path class="trunk" d="M 0 26 V -30"/>
      <ellipse class="leaves" cy="-48" rx="22" ry="30"/>
    </g>
  }
  <g transform="translate(700 668)">
    <path class="wall" d="M 0 0 V -36 L 34 -62 L 68 -36 V 0 Z"/>
    <path class="roof" d="M -6 -33 L 34 -64 L 74 -33"/>
    <rect class="door" x="26" y="-24" width="16" height="24"/>
  </g>
}

view Verge() {
  <path class="fence" d="M 0 668 H 1200 M 0 682 H 1200"/>
  <path class="posts" d="M 0 677 H 1200"/>
  <rect class="lawn" y="692" width="1201" height="68"/>
  for x in [60, 290, 470, 730, 980] {
    <path class="tuft" d="M {x} {722 + x % 27} l -6 -12 m 6 12 v -16 m 0 16 l 7 -12"/>
  }
}

view Shed() {
  <path class="planks" d="M -320 2 V -150 L -245 -200 L -170 -150 V 2 Z"/>
  <path class="roof" d="M -330 -144 L -245 -202 L -160 -144"/>
  <rect class="door" x="-280" y="-105" width="70" height="107"/>
  <circle class="wall" cx="-245" cy="-148" r="15"/>
}

view Mattress() {
  <rect class="wall" x="-110" y="-3" width="220" height="24" rx="11"/>
  <path class="ticking" d="M -95 9 H 100"/>
}
