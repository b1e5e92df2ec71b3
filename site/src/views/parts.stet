// The pieces of a ceiling fan, seen from above.
import ../rules/angles { Angle, wrap }
import ./shapes { rotation, wedge }

// The blades came from different fans, so `number` picks the wood. The first is painted red.
pub view Blade(bearing: Angle, number: Int, is_selected: Bool = false, is_clashing: Bool = false) {
  <g
    class="blade wood-{number % 4}"
    class.first={number == 0}
    class.selected={is_selected}
    class.clashing={is_clashing}
    transform={rotation(bearing)}
  >
    <path class="paddle" d={paddle}/>
    <path
      class="grain"
      d="M 0 -128 V -262 M -8 -134 Q -11 -190 -15 -244 M 8 -134 Q 11 -190 15 -244"
    />
    <path
      class="iron"
      d="M -5 -40 V -78 Q -14 -90 -13 -106 Q -6 -108 0 -120 Q 6 -108 13 -106 Q 14 -90 5 -78 V -40 Z"
    />
    <circle class="bolt" cx="-6.5" cy="-98" r="2.6"/>
    <circle class="bolt" cx="6.5" cy="-98" r="2.6"/>
    <circle class="bolt" cy="-109" r="2.6"/>
  </g>
}

const paddle = "M -14 -88 Q 0 -82 14 -88 L 28 -240 C 30 -286 -30 -286 -28 -240 Z"

// This shows where a press would put the next blade.
pub view GhostBlade(bearing: Angle) {
  <path class="ghost-blade" d={paddle} transform={rotation(bearing)}/>
}

// It's all circles, so that it gives no hint of an angle.
pub view Motor() {
  <circle class="iron" r="50"/>
  <circle class="housing" r="39"/>
  <circle class="iron" r="27"/>
  <circle class="lamp" r="19"/>
}

// Two strips on a pivot. The red one is fixed at `root`, and the other is `opening` clockwise of
// it.
pub view Hinge(root: Angle, opening: Int) {
  <path class="opening" d={wedge(root, opening, 120.0)}/>
  <g class="strip fixed" transform={rotation(root)}><Strip/></g>
  <g class="strip swinging" transform={rotation(wrap(root + opening))}><Strip/></g>
  <circle class="iron" r="22"/>
  <circle class="bolt" r="7"/>
}

view Strip() {
  <rect x="-11" y="-276" width="22" height="287" rx="11"/>
  for hole in 1..=8 { <circle class="hole" cy={-22 - 30 * hole} r="4.5"/> }
}
