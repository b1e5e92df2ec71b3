// The picture of a flight. The pointer's height in it is where the pilot aims.
import ../pilot
import ../rules/angles { Angle }
import ../rules/flight { Flight, Hoop, hoop_radius }
import ../rules/wake { Speck, lifetime }
import ./helicopter { Helicopter }
import ./scenery { Scenery, craft_x, ground }

const craft_scale = 0.85

// This is from the craft's middle to its wheels.
const craft_radius = 69.0

// As a share of the stage's height. A wider frame would crop the picture, and `follow` counts on
// its whole height showing.
const widest_percent = 100.0 * scenery.width / scenery.height

fn y_of(height: F64) -> F64 { ground - craft_radius - height }

fn follow(event: PointerEvent) {
  pilot.steer(y_of(0.0) - event.y / event.height * scenery.height)
}

pub view Sky(flight: Flight, blades: [Angle]) {
  <svg
    class="sky"
    viewBox="0 0 {scenery.width} {scenery.height}"
    preserveAspectRatio="xMinYMid slice"
    style.max-width="{widest_percent}cqh"
    role="img"
    aria-label="The test flight"
    on.pointerdown={follow(event)}
    on.pointermove={follow(event)}
  >
    <Scenery distance={flight.distance()}/>
    <Trail flight={flight}/>
    <Hoops flight={flight} is_near_side={false}/>
    <g
      class="craft"
      transform="translate({craft_x} {y_of(flight.height())}) rotate({flight.tilt_degrees()})"
    >
      <g class="judder" transform="translate(0 {flight.judder()})">
        <g transform="scale({craft_scale})"><Helicopter blades={blades} spin={flight.spin()}/></g>
      </g>
    </g>
    <Hoops flight={flight} is_near_side={true}/>
  </svg>
}

view Trail(flight: Flight) {
  <g transform="translate({craft_x - flight.distance()} 0)">
    for puff in pilot.wake.puffs {
      worn = (flight.seconds - puff.seconds) / lifetime
      <circle
        class="puff"
        cx={puff.distance}
        cy={y_of(puff.height) + 30.0}
        r={5.0 + 11.0 * worn}
        opacity={0.9 * (1.0 - worn)}
      />
    }
    for bolt in pilot.wake.bolts { <Bolt bolt={bolt} age={flight.seconds - bolt.seconds}/> }
  </g>
}

// It's flung up from the rotor, and tumbles as it falls.
view Bolt(bolt: Speck, age: F64) {
  live x = bolt.distance + 110.0 * age
  live y = y_of(bolt.height) - 60.0 - 300.0 * age + 640.0 * age * age

  <path
    class="loose-bolt"
    d="M -8 -10 H 8 V -3 H 4 V 12 H -4 V -3 H -8 Z"
    transform="translate({@x} {@y}) rotate({500.0 * age})"
  />
}

// Each hoop is drawn in two halves, so that the craft passes between them.
view Hoops(flight: Flight, is_near_side: Bool) {
  <g transform="translate({craft_x - flight.distance()} 0)">
    for i, hoop in flight.hoops key i { <HalfHoop hoop={hoop} is_near_side={is_near_side}/> }
  </g>
}

view HalfHoop(hoop: Hoop, is_near_side: Bool) {
  live radius = hoop_radius + craft_radius
  live half = "M 0 {-@radius} A 34 {@radius} 0 0 {if is_near_side { 0 } else { 1 }} 0 {@radius}"

  <g
    class="hoop {hoop.outcome.name}"
    class.far-side={not is_near_side}
    transform="translate({hoop.distance} {y_of(hoop.height)})"
  >
    if not is_near_side {
      <path class="string" d="M 0 {-@radius} v -36"/>
      <ellipse class="balloon" cy={-@radius - 58.0} rx="20" ry="24"/>
    }
    <path class="rim" d={@half}/>
    <path class="stripes" d={@half}/>
  </g>
}
