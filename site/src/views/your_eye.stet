// The flower, and what it says about the player's eye.
import ../rules/directions { Direction, Family }
import ../rules/figures { Precision }
import ../rules/flower { Habit, Tally, fewest_for_habit }
import ../rules/hub { Hub }
import ../rules/lately { recent_flights }
import ../rules/readings { Part, Reading }
import ./choices { Choices }
import ./flower_chart { FlowerChart, OutlineKey }
import ./shapes { wedge }

table Source | label: Str    | part: Part? {
  both       | "All angles"  | none
  gaps       | "Blades only" | :gap
  braces     | "Braces only" | :brace
}

// Each finding has a second grade, from other flights, and `aside` introduces it.
table Span | label: Str                | aside: Str {
  all_hubs | "All hubs"                | "Lately"
  latest   | "Latest {recent_flights}" | "Before"
}

table finding(habit: Habit) -> Str {
  :unknown      => "Too early to say"
  :mixed        => "No clear habit"
  :leans_narrow => "Leaning narrow, but it may be luck"
  :leans_wide   => "Leaning wide, but it may be luck"
  :squeezes     => "You squeeze these"
  :stretches    => "You stretch these"
}

fn Source.readings_of(self, hubs: [Hub]) -> List<Reading> {
  readings.of_hubs(hubs).filter(it => @part is none or @part == it.part)
}

pub view YourEye(hubs: [Hub]) {
  var source = Source.both
  var span = Span.all_hubs
  live eras = lately.eras(hubs)
  live has_earlier = not @eras.before.is_empty()
  live earlier = @source.readings_of(@eras.before)
  live recent = @source.readings_of(@eras.lately)
  live shown = if @span == :latest { @recent } else { @earlier + @recent }
  live compared = if @span == :latest { @earlier } else { @recent }

  // A cleared logbook that fills up again starts on all hubs, as a new one does.
  task forget_the_span {
    run while not @has_earlier

    @span = :all_hubs
  }

  <section class="sheet eye" aria-labelledby="your-eye">
    <header>
      <h2 id="your-eye">"The shape of your eye"</h2>
      <p>
        "Each petal stands for the angles whose middle faced that way. It grows past the dashed ring if you typically "
        <b class="stretches">"stretch"</b>
        " them, and falls short if you "
        <b class="squeezes">"squeeze"</b>
        " them. The dots are your latest angles."
      </p>
    </header>
    <div class="chart">
      <FlowerChart all={@shown} earlier={if @span == :latest { @earlier } else { [] }}/>
      if @span == :latest { <OutlineKey flights={@eras.before.size}/> }
    </div>
    <div class="findings">
      if @has_earlier {
        <Choices
          name="Hubs to show"
          options={Span.all}
          chosen={@span}
          label={choice => choice.label}
          on.choose={@span = value}
        />
      }
      <Choices
        name="Angles to show"
        options={Source.all}
        chosen={@source}
        label={choice => choice.label}
        on.choose={@source = value}
      />
      <ul>
        for family in Family.all {
          <Finding family={family} tally={flower.family(@shown, family)}>
            if @has_earlier {
              <p class="second-grade">
                "{@span.aside}: {finding(flower.family(@compared, family).habit())}"
              </p>
            }
          </Finding>
        }
      </ul>
      <p>
        if hubs.is_empty() {
          "Fly your first hub, and the flower will start to open."
        } else {
          "Each new hub starts in the direction that you've tested least."
        }
      </p>
    </div>
  </section>
}

view Finding(family: Family, tally: Tally, children: view()) {
  <li class={tally.habit().name}>
    <svg viewBox="-24 -24 48 48" aria-hidden="true">
      for direction in Direction.all {
        <path
          class.member={direction.family == family}
          d={wedge(direction.center - 170, 340, 23.0)}
        />
      }
    </svg>
    <div>
      <h3>"Angles {family.label}"</h3>
      <strong>{finding(tally.habit())}</strong>
      <p>{evidence(tally)}</p>
      children()
    </div>
  </li>
}

fn evidence(tally: Tally) -> Text {
  if tally.typical is some(typical) and tally.habit() != :unknown {
    figure = Precision.tenths.signed_text(typical)
    "Typically {figure}, with {tally.stretched} too wide and {tally.squeezed} too narrow."
  } else {
    "Measured {tally.count} of the {fewest_for_habit} that it takes."
  }
}
