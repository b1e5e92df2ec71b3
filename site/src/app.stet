import icons { Icon }
import widgets/dialog
import widgets/shortcuts
import ./bench
import ./keys
import ./logbook
import ./logbook/held
import ./logbook/takeoffs
import ./pilot
import ./rules/build { Build }
import ./views/blade_step { BladeStep }
import ./views/brace_step { BraceStep }
import ./views/flight_log { FlightLog }
import ./views/flight_step { FlightStep }
import ./views/frame { Workshop }
import ./views/report { Report }
import ./views/your_eye { YourEye }
import ./views/your_progress { YourProgress }
import ./workshop
import ./workshop/looking_back
import ./workshop/workpiece

// The logbook is cleared only after a yes.
claim before logbook.clear() { dialog.confirm returned true }

// Only finishing a hub adds to it, and what's added is the hub that was finished.
claim never uses logbook.record except [workshop.finish]

claim before logbook.record(hub, _) {
  any Build.finish(_) returned finished { finished == hub }
}

// Only these write over text that's in the browser's storage. Flights are files, which
// `storage.records` saves by itself, so package.stet keeps those to logbook/flights.stet.
claim never uses Storage.set except [
  logbook.clear,
  takeoffs.note,
  held.hold,
  held.clear,
  bench.keep,
  Storage.set_file,
]

view Page() {
  <main on.keydown={keys.press(event)} on.keyup={keys.spare_unseen_buttons(event)}>
    <Masthead/>
    <Workshop>
      match workshop.step {
        :waiting => {}
        :blades => <BladeStep build={workpiece.build}/>
        :brace(index) => <BraceStep key={index} build={workpiece.build} index={index}/>
        :flying(hub) => if pilot.flight is some(flight) { <FlightStep hub={hub} flight={flight}/> }
        :report(hub) => <Report hub={hub} old_number={looking_back.old_flight?.number}/>
      }
    </Workshop>
    if logbook.has_left_some_out {
      <p class="alert warning" role="status">"Some flights couldn't be read, and are left out."</p>
    }
    if workshop.step != :waiting { <YourEye hubs={logbook.hubs}/> }
    if logbook.hubs.last() is some(latest) {
      <YourProgress hubs={logbook.hubs} usual={latest.blade_count()}/>
      <FlightLog hubs={logbook.hubs}/>
    }
    <dialog.ConfirmDialog/>
  </main>
}

view Masthead() {
  var shows_keys = false

  <header class="masthead">
    <hgroup>
      <h1>"Space the Fan Blades"</h1>
      <p>"One inventor, a heap of ceiling fans, and no protractor."</p>
    </hgroup>
    <button class="ghost" on.click={@shows_keys = true}>
      <Icon name={icons.keyboard}/>"Keys"
    </button>
  </header>
  if @shows_keys {
    <dialog.Dialog aria-label="Keys" on.close={@shows_keys = false}>
      <h2>"Keys"</h2>
      <shortcuts.Sheet commands={keys.commands}/>
      <footer><button on.click={@shows_keys = false}>"Close"</button></footer>
    </dialog.Dialog>
  }
}
