// A finished hub, with every gap measured.
import ../rules/angles { Angle }
import ../rules/balance
import ../rules/figures { Figure, Precision }
import ../rules/hub { Hub }
import ./parts { Blade, Motor }
import ./shapes { arc, polar, rotation }
import ./turntable { Turntable }

// `printed` has a figure for each gap.
pub view MeasuredHub(hub: Hub, printed: [Figure], precision: Precision) {
  live imbalance = balance.imbalance(hub)

  <Turntable label="The finished hub, with its gaps measured">
    for i, gap in hub.gaps() key i {
      <Gap
        from={hub.bearing(hub.blades[i])}
        size={gap}
        error={hub.gap_error(gap)}
        figure={printed[i]}
        precision={precision}
      />
    }
    // The blades are drawn smaller, to leave room for the figures.
    <g transform="scale(0.86)">
      for i, blade in hub.blades key i { <Blade bearing={hub.bearing(blade)} number={i}/> }
    </g>
    for i, even in hub.even_blades() key i {
      <path class="even-line" d="M 0 -110 V -238" transform={rotation(hub.bearing(even))}/>
    }
    <Motor/>
    if @imbalance.grams > 0 {
      <path
        class="heavy-side"
        d="M -6 0 V -46 H -17 L 0 -74 L 17 -46 H 6 V 0 A 6 6 0 0 1 -6 0 Z"
        transform={rotation(hub.bearing(@imbalance.toward))}
      />
    }
  </Turntable>
}

// It's drawn from `size` and `error`, as it was measured, however its figure is rounded.
view Gap(from: Angle, size: Int, error: Int, figure: Figure, precision: Precision) {
  live label = polar(from + size / 2, 272.0)

  // The band across the gap is thicker for a larger miss, up to 10°.
  live thickness = 2.0 + 5.0 * min(angles.in_degrees(error.abs()), 10.0)

  <g class="gap" class.stretched={error > 0} class.squeezed={error < 0}>
    <path d={arc(from, size, 218.0 - @thickness / 2.0)} stroke-width={@thickness}/>
    <text class="size" x={@label.x} y={@label.y - 2.0}>{precision.size_text(figure.size)}</text>
    <text class="error" x={@label.x} y={@label.y + 22.0}>{precision.signed_text(figure.miss)}</text>
  </g>
}
