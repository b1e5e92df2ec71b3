// A chart of the player's marks, and whether they've changed.
import ../rules/hub { BladeCount, Hub, blade_counts }
import ../rules/progress { Change, Measure, fewest_for_verdict, halves_text }
import ./choices { Choices }
import ./progress_chart { ProgressChart }

table label(measure: Measure) -> Str {
  :overall  => "Mark"
  :evenness => "Evenness"
  :balance  => "Balance"
  :braces   => "Braces"
}

table headline(change: Change) -> Str {
  :improved => "You've improved"
  :slipped  => "You've slipped"
  :unclear  => "No clear change"
}

// `usual` is the number of blades to chart until the player chooses one.
pub view YourProgress(hubs: [Hub], usual: BladeCount) {
  var chosen: BladeCount? = none
  var measure = Measure.overall
  live blade_count = @chosen else usual
  live earned = progress.series(hubs, @blade_count, @measure)
  live verdict = progress.judge(@earned)

  <section class="sheet" aria-labelledby="your-progress">
    <header>
      <h2 id="your-progress">"Your progress"</h2>
      <p>"Each dot is a flight. Only hubs with the same number of blades are compared."</p>
    </header>
    <div class="choices">
      // The bench and the logbook have buttons with the same words, so these say what they do.
      <Choices
        name="Flights to chart"
        options={blade_counts}
        chosen={@blade_count}
        label={count => "{count} blades"}
        verb="Chart"
        on.choose={@chosen = value}
      />
      <Choices
        name="Mark to chart"
        options={Measure.all}
        chosen={@measure}
        label={choice => label(choice)}
        verb="Chart"
        on.choose={@measure = value}
      />
    </div>
    <div class="graph">
      if @earned.is_empty() {
        <p class="empty">"You have no flights with {@blade_count} blades yet."</p>
      } else {
        <ProgressChart
          earned={@earned}
          verdict={@verdict}
          title="{label(@measure)} with {@blade_count} blades"
        />
      }
    </div>
    <div class="verdict" role="status">
      if @verdict is some(verdict) {
        <strong class={verdict.change.name}>{headline(verdict.change)}</strong>
        <p>
          "Typically {halves_text(verdict.first_halves)} in your first ten, and {halves_text(verdict.latest_halves)} in your latest ten."
        </p>
      } else {
        <strong>"Too early to say"</strong>
        <p>"Flown {@earned.size} of the {fewest_for_verdict} that it takes."</p>
      }
    </div>
  </section>
}
