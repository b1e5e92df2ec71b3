// The flower, and what it says about the player's eye.
import ../rules/angles { signed_text }
import ../rules/directions { Direction, Family }
import ../rules/flower { Habit, Tally, fewest_for_habit }
import ../rules/hub { Hub }
import ../rules/readings { Part }
import ./flower_chart { FlowerChart }
import ./shapes { wedge }

table Source | label: Str    | part: Part? {
  both       | "All angles"  | none
  gaps       | "Blades only" | :gap
  braces     | "Braces only" | :brace
}

table finding(habit: Habit) -> Str {
  :unknown      => "Too early to say"
  :mixed        => "No clear habit"
  :leans_narrow => "Leaning narrow, but it may be luck"
  :leans_wide   => "Leaning wide, but it may be luck"
  :squeezes     => "You squeeze these"
  :stretches    => "You stretch these"
}

pub view YourEye(hubs: [Hub]) {
  var source = Source.both
  live measured = readings.of_hubs(hubs)
  live shown = @measured.filter(it => @source.part is none or @source.part == it.part)

  <section class="sheet eye" aria-labelledby="your-eye">
    <header>
      <h2 id="your-eye">"The shape of your eye"</h2>
      <p>
        "Each petal stands for the angles whose middle faced that way. It grows past the dashed ring if you typically "
        <b class="stretches">"stretch"</b>
        " them, and falls short if you "
        <b class="squeezes">"squeeze"</b>
        " them. The dots are your latest angles."
      </p>
    </header>
    <div class="chart"><FlowerChart all={@shown}/></div>
    <div class="findings">
      <div class="segmented" role="group" aria-label="Angles to show">
        for choice in Source.all {
          <button aria-pressed={choice == @source} on.click={@source = choice}>
            {choice.label}
          </button>
        }
      </div>
      <ul>
        for family in Family.all {
          <Finding family={family} tally={flower.family(@shown, family)}/>
        }
      </ul>
      <p>
        if hubs.is_empty() {
          "Fly your first hub, and the flower will start to open."
        } else {
          "Each new hub starts in the direction that you've tested least."
        }
      </p>
    </div>
  </section>
}

view Finding(family: Family, tally: Tally) {
  <li class={tally.habit().name}>
    <svg viewBox="-24 -24 48 48" aria-hidden="true">
      for direction in Direction.all {
        <path
          class.member={direction.family == family}
          d={wedge(direction.center - 170, 340, 23.0)}
        />
      }
    </svg>
    <div>
      <h3>"Angles {family.label}"</h3>
      <strong>{finding(tally.habit())}</strong>
      <p>{evidence(tally)}</p>
    </div>
  </li>
}

fn evidence(tally: Tally) -> Text {
  if tally.typical is some(typical) and tally.habit() != :unknown {
    "Typically {signed_text(typical)}, with {tally.stretched} too wide and {tally.squeezed} too narrow."
  } else {
    "Measured {tally.count} of the {fewest_for_habit} that it takes."
  }
}
