// The flower. A petal reaches the dashed ring if the angles that face its way are true. It's longer
// if they're stretched, and shorter if they're squeezed.
import ../rules/angles { in_degrees }
import ../rules/directions { Direction }
import ../rules/figures { Precision }
import ../rules/flower
import ../rules/readings { Reading }
import ./shapes { polar, rotation }

const true_radius = 172.0
const radius_per_degree = 11.0

// A larger error is drawn at this size, though its figure is still exact.
const largest_degrees = 8.0

fn radius_of(error: Int) -> F64 {
  true_radius + radius_per_degree * in_degrees(error).clamp(-largest_degrees, largest_degrees)
}

// It points up, and is 100 long.
const petal_shape = "M 0 0 C -10 -26 -27 -52 -25 -72 C -23 -90 -9 -97 0 -100 C 9 -97 23 -90 25 -72 C 27 -52 10 -26 0 0 Z"

fn scale_for(error: Int) -> Text { "scale({(radius_of(error) / 100.0).to_fixed(3)})" }

// The petals of the `earlier` readings are outlined over the others.
pub view FlowerChart(all: [Reading], earlier: [Reading]) {
  <svg class="flower" viewBox="-350 -332 700 668" role="group" aria-label="Your flower">
    <circle class="bed" r={true_radius + radius_per_degree * largest_degrees}/>
    for direction in Direction.all { <Petal all={all} direction={direction}/> }
    for direction in Direction.all { <Outline earlier={earlier} direction={direction}/> }
    <circle class="true-ring" r={true_radius}/>
    for i, reading in flower.dots(all) key i {
      dot = polar(reading.bearing, radius_of(reading.error))
      <circle class="dot" cx={dot.x} cy={dot.y} r="3"/>
    }
    <circle class="heart" r="42"/>
    <text class="total" y="4">{all.size.with_commas()}</text>
    <text class="unit" y="22">
      if all.size == 1 { "angle" } else { "angles" }
    </text>
  </svg>
}

view Petal(all: [Reading], direction: Direction) {
  live tally = flower.petal(all, direction)
  live error = @tally.typical else 0
  live figure = @tally.typical.map(error => Precision.tenths.signed_text(error)) else "?"
  live count = @tally.count.with_noun("angle", "angles")
  live label = polar(direction.center, 304.0)

  <g
    class="petal {direction.name}"
    class.untested={@tally.count == 0}
    class.stretched={@error > 0}
    class.squeezed={@error < 0}
    style.--strength="{min(30 + 2 * @error.abs(), 100)}%"
    role="img"
    aria-label="Facing {direction.label}: {@figure}, from {@count}"
  >
    <g transform={rotation(direction.center)}>
      <g class="length" transform={scale_for(@error)}>
        <path d={petal_shape}/>
        <path class="vein" d="M 0 -20 V -84 M -2 -24 Q -10 -50 -12 -74 M 2 -24 Q 10 -50 12 -74"/>
      </g>
    </g>
    <text class="figure" x={@label.x} y={@label.y}>{@figure}</text>
    <text class="count" x={@label.x} y={@label.y + 21.0}>{@count}</text>
  </g>
}

view Outline(earlier: [Reading], direction: Direction) {
  live tally = flower.petal(earlier, direction)
  live count = @tally.count.with_noun("angle", "angles")

  if @tally.typical is some(error) {
    figure = Precision.tenths.signed_text(error)
    <path
      class="earlier {direction.name}"
      d={petal_shape}
      transform="{rotation(direction.center)} {scale_for(error)}"
      role="img"
      aria-label="Before, facing {direction.label}: {figure}, from {@count}"
    />
  }
}

pub view OutlineKey(flights: Int) {
  <p class="key">
    <svg viewBox="-6 -32 112 64" aria-hidden="true">
      <path class="earlier" d={petal_shape} transform="rotate(90)"/>
    </svg>
    "Purple outlines are the {flights.with_noun("flight", "flights")} before these."
  </p>
}
