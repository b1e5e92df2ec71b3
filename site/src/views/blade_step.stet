// The first step: spacing the blades.
import icons { Icon }
import ../rules/angles { Angle }
import ../rules/build { Build }
import ../rules/hub { blade_counts }
import ../workshop
import ../workshop/workpiece
import ./choices { Choices }
import ./frame { Frame, GoOn }
import ./hangar { Hangar }
import ./nudges { Nudges }
import ./parts { Blade, GhostBlade, Motor }
import ./turntable { Hint, Turntable }

pub view BladeStep(build: Build) {
  <Frame title="Space {build.blade_count} blades evenly">
    view prompt() {
      <p>
        "The red one is already bolted down. Press round the hub to add the rest, and drag them until every gap looks the same."
      </p>
    }
    view stage() { <Rotor build={build}/> }
    view controls() {
      <Choices
        name="Number of blades"
        options={blade_counts}
        chosen={build.blade_count}
        label={count => "{count} blades"}
        on.choose={workpiece.set_blade_count(value)}
      />
      <Tools build={build}/>
      <Hangar build={build} remark="I had a protractor this morning. Never mind, you have eyes."/>
      <p class="progress" role="status">{progress(build)}</p>
      <GoOn
        label="Bolt them down"
        is_ready={build.has_blades_ready()}
        on.click={workshop.bolt_down()}
      />
    }
  </Frame>
}

fn progress(build: Build) -> Text {
  if build.has_overlap() {
    "Some blades overlap. Move them apart."
  } else if build.blades_left() > 0 {
    "{build.blades_left().with_noun("blade", "blades")} to go."
  } else {
    "They're all on. Do they look even?"
  }
}

view Rotor(build: Build) {
  var hovered: Angle? = none

  <Turntable
    label="A hub with {build.loose.size + 1} of its {build.blade_count} blades"
    on.hover={@hovered = value}
  >
    if @hovered is some(bearing) and build.has_room_at(build.offset(bearing)) {
      <GhostBlade bearing={bearing}/>
    }
    if build.loose.is_empty() {
      <Hint part={build.heading} text="Press the table to add a blade"/>
    }
    <Blade bearing={build.heading} number={0}/>
    for index, offset in build.loose key index {
      <Blade
        bearing={build.bearing(offset)}
        number={index + 1}
        is_selected={workpiece.selected == index}
        is_clashing={build.overlaps(index)}
      />
    }
    <Motor/>
  </Turntable>
}

view Tools(build: Build) {
  <div class="tools">
    <button disabled={build.blades_left() == 0} on.click={workpiece.add_blade()}>
      <Icon name={icons.plus}/>"Add"
    </button>
    <button disabled={workpiece.selected is none} on.click={workpiece.remove_blade()}>
      <Icon name={icons.minus}/>"Remove"
    </button>
    <Nudges is_disabled={workpiece.selected is none}/>
  </div>
}
