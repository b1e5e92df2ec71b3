// The last step: the hub's marks, and the measurements behind them.
import ../pilot
import ../rules/angles { Angle, degree }
import ../rules/balance
import ../rules/figures { Figure, Precision }
import ../rules/hub { Brace, Hub }
import ../rules/marks { Mark, Marks }
import ../workshop
import ../workshop/dealer
import ../workshop/looking_back
import ./choices { Choices }
import ./frame { Frame }
import ./measured_hub { MeasuredHub }
import ./shapes { rotation }

table verdict(overall: Mark) -> Str {
  100     => "Who needs a protractor?"
  93..=99 => "Smooth as cream"
  85..=92 => "A gentle shimmy"
  72..=84 => "Hold on to your teeth"
  50..=71 => "A flying spin dryer"
  else    => "Technically, it flew"
}

// This is outside the view, so that it lasts from one report to the next.
var precision = Precision.tenths

// `old_number` is the flight's number if it was opened from the logbook.
pub view Report(hub: Hub, old_number: Int?) {
  live marks = marks.marks(hub)
  live gaps = figures.of_gaps(hub, @precision)

  <Frame title={verdict(@marks.overall)}>
    view prompt() {
      if old_number is some(number) {
        <p class="old-flight"><b>"No. {number}"</b>", from your logbook"</p>
      }
      <div class="headline">
        <p class="overall"><strong>{@marks.overall}</strong>" out of 100"</p>
        <button class="small" on.click={workshop.take_off(hub)}>"Fly it again"</button>
      </div>
      if pilot.hoops_cleared is some(hoops) {
        <p class="landing">"You landed with {hoops.with_noun("hoop", "hoops")} cleared."</p>
      }
    }
    view stage() {
      <MeasuredHub hub={hub} printed={@gaps} precision={@precision}/>
    }
    view controls() {
      <PrecisionChoice/>
      <Score name="Evenness" mark={@marks.evenness}>
        <p class="gap-sum">{gap_sum(@gaps, @precision)}</p>
        <p>
          "The dashed lines are even, at {even_spacing(hub, @precision)} apart. This mark counts double."
        </p>
      </Score>
      <Score name="Balance" mark={@marks.balance}>
        <p class="imbalance">{balance_note(balance.imbalance(hub).grams, @marks)}</p>
      </Score>
      <Score name="Braces" mark={@marks.braces}>
        <div class="braces">
          for i, brace in hub.braces key i {
            <BraceResult brace={brace} root={hub.bearing(brace.root)}/>
          }
        </div>
      </Score>
      <p class="aside">
        "Drag the hub to turn it. The gaps may look different, but the marks won't change."
      </p>
      <a class="to-flower" href="#your-eye">"See what this did to your flower"</a>
      if old_number is none {
        <button class="primary" on.click={dealer.start_next_hub()}>"Build another hub"</button>
      } else {
        <button class="primary" on.click={looking_back.back_to_the_bench()}>
          "Back to the bench"
        </button>
      }
    }
  </Frame>
}

view PrecisionChoice() {
  <div class="precision">
    <Choices
      name="Show angles in"
      options={Precision.all}
      chosen={@precision}
      label={choice => choice.label}
      on.choose={@precision = value}
    />
    if @precision == :whole { <p>"Marks still count the tenths."</p> }
  </div>
}

view Score(name: Str, mark: Mark, children: view()) {
  <div class="score">
    <h3>"{name} " <span>{mark}</span></h3>
    <div class="bar"><div style.width="{mark}%"></div></div>
    children()
  </div>
}

// The total is added up from the same numbers that are printed.
fn gap_sum(gaps: [Figure], precision: Precision) -> Text {
  terms = gaps.map(gap => precision.size_text(gap.size))
  "{terms.join(" + ")} = {precision.size_text(gaps.sum(gap => gap.size))}"
}

fn even_spacing(hub: Hub, precision: Precision) -> Text {
  spacing = precision.nearest(hub.even_gap())
  text = precision.size_text(spacing)
  if spacing == hub.even_gap() { text } else { "about {text}" }
}

fn balance_note(grams: Int, marks: Marks) -> Text {
  weight = if grams == 0 {
    "No side is heavier."
  } else {
    "{grams.with_commas()} g heavy on the arrow's side."
  }

  is_lucky = marks.balance >= 90 and marks.evenness <= 80
  if is_lucky {
    "{weight} Your errors canceled, but evenness still counts them."
  } else {
    weight
  }
}

// The dashed line is where the arm should have been.
view BraceResult(brace: Brace, root: Angle) {
  live figure = figures.of_brace(brace, @precision)

  <div class="brace">
    <svg viewBox="-30 -30 60 60" aria-hidden="true">
      <circle r="30"/>
      <path class="fixed" d="M 0 0 V -26" transform={rotation(root)}/>
      <path class="got" d="M 0 0 V -26" transform={rotation(root + brace.opening)}/>
      <path class="asked" d="M 0 0 V -29" transform={rotation(root + brace.requested)}/>
    </svg>
    <p class="brace-note">
      <span>"Asked for {brace.requested / degree}°"</span>
      <span>"Set to {@precision.size_text(@figure.size)}"</span>
      <strong>{@precision.signed_text(@figure.miss)}</strong>
    </p>
  </div>
}
