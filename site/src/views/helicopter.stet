// The inventor's helicopter: a bathtub, a broom, a desk fan, and the player's hub on top. It's
// drawn around 0, 0, facing right.
import ../rules/angles { Angle }
import ./parts { Blade }
import ./shapes { rotation }

// `spin` is how far the rotor has turned.
pub view Helicopter(blades: [Angle], spin: Int = 0) {
  <g class="helicopter">
    <Tail spin={spin}/>
    <path class="strut" d="M -52 14 L -14 -44 L 4 14"/>
    <path class="rod" d="M -14 14 V -70"/>
    <Inventor flutter={F64(spin) / 160.0}/>
    <Bathtub/>
    <path class="chain" d="M -30 -62 V -30"/>
    <circle class="brass" cx="-30" cy="-27" r="3"/>
    <path class="glass" d="M -28 -62 A 14 13 0 0 0 0 -62 Z"/>
    <rect class="brass" x="-36" y="-76" width="44" height="15" rx="7"/>
    <g transform="translate(-14 -78) scale(0.56 0.17)">
      <g class="rotor" transform={rotation(spin)}>
        for i, blade in blades key i { <Blade bearing={blade} number={i}/> }
      </g>
    </g>
    <path class="brass" d="M -38 -77 Q -14 -98 10 -77 Q -14 -68 -38 -77 Z"/>
  </g>
}

view Tail(spin: Int) {
  <path class="wood" d="M -66 18 L -168 -8 L -166 -15 L -64 10 Z"/>
  <g transform="translate(-168 -14)">
    <circle class="cage" r="25"/>
    <g transform={rotation(spin * 3)}>
      for bearing in [0, 1200, 2400] {
        <path
          class="mint"
          d="M 0 0 C -16 -12 -6 -24 4 -21 C 11 -18 7 -6 0 0 Z"
          transform={rotation(bearing)}
        />
      }
    </g>
    <circle class="brass" r="5"/>
  </g>
}

view Inventor(flutter: F64) {
  live tip = -12.0 + 5.0 * flutter.sin()

  <path
    class="red"
    d="M 28 -10 Q 10 -18 -8 {@tip - 4.0} L -3 {@tip + 2.0} L -9 {@tip + 8.0} Q 10 -6 28 -2 Z"
  />
  <path class="coat" d="M 14 14 Q 14 -8 34 -8 Q 50 -8 52 14 Z"/>
  <path
    class="glass"
    d="M 26 -14 L 11 -16 L 16 -24 L 5 -30 L 16 -34 L 10 -46 L 23 -43 L 25 -55 L 34 -46 L 44 -53 L 45 -38 Z"
  />
  <circle class="skin" cx="36" cy="-26" r="16"/>
  <path class="strap" d="M 21 -31 H 38"/>
  <circle class="goggle" cx="43" cy="-30" r="7.5"/>
  <path class="line" d="M 38 -18 Q 43 -14 47 -18"/>
  <rect class="red" x="22" y="-12" width="26" height="8" rx="4"/>
  <path class="line" d="M 66 12 L 62 -10"/>
  <path class="coat" d="M 34 0 L 58 -6 L 60 2 L 36 9 Z"/>
  <circle class="skin" cx="62" cy="-4" r="5"/>
}

view Bathtub() {
  <path class="rod" d="M -34 54 L -42 68 M 44 54 L 52 68"/>
  <path class="glass" d="M -70 14 H 84 Q 82 58 44 60 H -32 Q -68 58 -70 14 Z"/>
  <path class="mint" d="M -68 30 H 81.5 L 78 39 H -64.5 Z"/>
  <rect class="glass" x="-77" y="8" width="168" height="11" rx="5.5"/>
  for x in [-42, 52] {
    <circle class="tire" cx={x} cy="70" r="11"/>
    <circle class="brass" cx={x} cy="70" r="3"/>
  }

  // The duck is the copilot.
  <path class="red" d="M 90 -9 L 98 -6 L 90 -3 Z"/>
  <path class="duck" d="M 70 -2 Q 76 1 80 -2 A 6.5 6.5 0 1 1 88 -1 Q 92 8 82 8 Q 70 8 70 -2 Z"/>
  <path class="line" d="M 86.5 -8 h 0.1"/>
}
