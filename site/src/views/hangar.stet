// The helicopter so far, with a word from the inventor. It fills the space beside the bench.
import ../rules/angles { Angle }
import ../rules/build { Build }
import ./helicopter { Helicopter }

pub view Hangar(build: Build, remark: Str) {
  live blades: List<Angle> = [build.heading] + build.loose.map(offset => build.bearing(offset))

  <figure>
    <figcaption>{remark}</figcaption>
    <svg
      viewBox="-200 -130 350 222"
      role="img"
      aria-label="The inventor, in a bathtub under a ceiling fan"
    >
      <ellipse cx="0" cy="83" rx="110" ry="7"/>
      <Helicopter blades={@blades}/>
    </svg>
  </figure>
}
