// The second step: opening each brace to the angle that the inventor asks for. The blades are out
// of sight, or they'd serve as a protractor.
import icons { Icon }
import ../rules/angles { degree }
import ../rules/build { BraceIndex, Build }
import ../rules/hub { braces_per_hub }
import ../workshop { Step }
import ./frame { Frame, GoOn }
import ./hangar { Hangar }
import ./nudges { Nudges }
import ./parts { Hinge }
import ./turntable { Hint, Turntable }

pub view BraceStep(build: Build, index: BraceIndex) {
  live brace = build.braces[index]
  live previous: Step = if BraceIndex.of(index - 1) is some(earlier) {
    :brace(earlier)
  } else {
    :blades
  }

  live next = BraceIndex.of(index + 1)
  live is_ready = if @next is none {
    build.finish() is not none
  } else {
    build.is_brace_open(index)
  }

  fn tighten() {
    if @next is some(next) { workshop.go_to(:brace(next)) } else { workshop.finish() }
  }

  <Frame title="Open the brace to {@brace.requested / degree}°">
    view prompt() {
      <p>
        "Brace {index + 1} of {braces_per_hub}. The red arm is fixed. Swing the steel one clockwise from it, until the angle between them looks right."
      </p>
    }
    view stage() {
      <Turntable label="A hinged brace">
        if not build.is_brace_open(index) {
          <Hint part={build.bearing(@brace.root)} text="Swing the steel arm open"/>
        }
        <Hinge root={build.bearing(@brace.root)} opening={@brace.opening}/>
      </Turntable>
    }
    view controls() {
      <div class="tools">
        <button on.click={workshop.go_to(@previous)}><Icon name={icons.arrow_left}/>"Back"</button>
        <Nudges/>
      </div>
      <Hangar
        build={build}
        remark="About {@brace.requested / degree} degrees. By which I mean exactly."
      />
      <p class="progress" role="status">
        if build.is_brace_open(index) {
          "Is that {@brace.requested / degree}°?"
        } else {
          "It's still folded."
        }
      </p>
      <GoOn
        label={if @next is none { "Tighten it and fly" } else { "Tighten it" }}
        is_ready={@is_ready}
        on.click={tighten()}
      />
    }
  </Frame>
}
