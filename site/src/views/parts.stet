// The pieces of a ceiling fan, seen from above.
import ../rules/angles { Angle }
import ./shapes { rotation }

// The blades came from different fans, so `number` picks the wood. The first is painted red.
pub view Blade(bearing: Angle, number: Int, is_selected: Bool = false, is_clashing: Bool = false) {
  <g
    class="blade wood-{number % 4}"
    class.first={number == 0}
    class.selected={is_selected}
    class.clashing={is_clashing}
    transform={rotation(bearing)}
  >
    <path class="paddle" d={paddle}/>
    <path
      class="grain"
      d="M 0 -128 V -262 M -8 -134 Q -11 -190 -15 -244 M 8 -134 Q 11 -190 15 -244"
    />
    <path
      class="iron"
      d="M -5 -40 V -78 Q -14 -90 -13 -106 Q -6 -108 0 -120 Q 6 -108 13 -106 Q 14 -90 5 -78 V -40 Z"
    />
    <circle class="bolt" cx="-6.5" cy="-98" r="2.6"/>
    <circle class="bolt" cx="6.5" cy="-98" r="2.6"/>
    <circle class="bolt" cy="-109" r="2.6"/>
  </g>
}

const paddle = "M -14 -88 Q 0 -82 14 -88 L 28 -240 C 30 -286 -30 -286 -28 -240 Z"

// This shows where a press would put the next blade.
pub view GhostBlade(bearing: Angle) {
  <path class="ghost-blade" d={paddle} transform={rotation(bearing)}/>
}

// It's all circles, so that it gives no hint of an angle.
pub view Motor() {
  <circle class="iron" r="50"/>
  <circle class="housing" r="39"/>
  <circle class="iron" r="27"/>
  <circle class="lamp" r="19"/>
}
