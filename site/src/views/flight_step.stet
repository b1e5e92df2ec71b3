// The third step: the test flight.
import icons { Icon }
import ../rules/balance
import ../rules/flight { Flight, Outcome }
import ../rules/hub { Hub }
import ../workshop
import ./frame { Frame }
import ./sky { Sky }

table remark(grams: Size) -> Str {
  0..=19    => "I could balance a teacup on this."
  20..=59   => "A little bob. All the best aircraft have one."
  60..=139  => "It's m-m-meant to do that!"
  140..=399 => "Hold on to the duck!"
  else      => "Were those blades ALL on one side?"
}

table outcome_icon(outcome: Outcome) -> icons.Drawing {
  :ahead   => icons.circle
  :cleared => icons.circle_check
  :missed  => icons.circle_x
}

pub view FlightStep(hub: Hub, flight: Flight) {
  <Frame title="Fly through the hoops">
    view prompt() {
      <p>
        "Steer up and down with the pointer or the arrow keys. The wobble is all your own work, and the hoops don't count toward your mark."
      </p>
    }
    view stage() { <Sky flight={flight} blades={hub.blades}/> }
    view controls() {
      <button on.click={workshop.go_to(:report(hub))}>
        <Icon name={icons.skip_forward}/>"Skip to the report"
      </button>
      <blockquote>"“{remark(balance.imbalance(hub).grams)}”"</blockquote>
      <div class="tally" aria-hidden="true">
        for i, hoop in flight.hoops key i {
          <span class={hoop.outcome.name}><Icon name={outcome_icon(hoop.outcome)}/></span>
        }
      </div>
      <p class="progress" role="status">"{flight.hoops_cleared()} of {flight.hoops.size} hoops"</p>
    }
  </Frame>
}
