// The flight that's under way, or else the latest one.
import ./rules/flight { Flight, aim_step }
import ./rules/hub { Hub }
import ./rules/wake { Wake }

pub var flight: Flight? = none
pub var wake = Wake {}

// It's none if the flight was cut short.
pub live hoops_cleared: Int? = if @flight is some(flight) and flight.is_over() {
  flight.hoops_cleared()
} else {
  none
}

pub fn board(hub: Hub) {
  @flight = Flight(hub)
  @wake = Wake {}
}

pub fn forget_flight() { @flight = none }

// Returns once the craft has landed.
pub fn fly() {
  var last_frame = await Window.next_frame()
  while @hoops_cleared is none {
    now = await Window.next_frame()

    // A hidden tab gets no frames, so a long gap counts as a short one.
    if edit @flight is some(flight) {
      flight.advance(min(now - last_frame, 100.0) / 1000.0)
      @wake.follow(flight)
    }

    last_frame = now
  }
}

pub fn steer(height: F64) {
  if edit @flight is some(flight) { flight.steer(height) }
}

pub fn climb(steps: Int) { steer((@flight?.aim else return) + F64(steps) * aim_step) }
