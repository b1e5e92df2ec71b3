// The round table that parts are laid on. It turns the pointer's position into a bearing.
import browser
import page
import ../rules/angles { Angle }
import ../workshop/grip

const size = 680.0
const table_radius = 326.0

// turntable.css clips the square to just outside the table's rim, so that a swipe from a corner
// scrolls the page.
const touch_percent = 100.0 * (table_radius + 2.0) / size

// This close to the middle, the smallest movement would swing a part right round.
const dead_radius = 30.0

// How far the pointer is to the right of the table's middle, and how far above it.
fn position_of(event: PointerEvent) -> (F64, F64) {
  ((event.x / event.width - 0.5) * size, (0.5 - event.y / event.height) * size)
}

fn bearing_of(event: PointerEvent) -> Angle? {
  (right, up) = position_of(event)
  if right.hypot(up) < dead_radius { none } else { angles.toward(right, up) }
}

// A browser may hand the table a touch that only landed near it.
fn bearing_on_table(event: PointerEvent) -> Angle? {
  (right, up) = position_of(event)
  if right.hypot(up) > table_radius { none } else { bearing_of(event) }
}

// Whether any of the round table is on the screen, which may be zoomed in on part of the window.
pub fn is_in_view() -> Bool {
  box = page.rect(".turntable .table") else return false
  screen = window.visual_viewport else return false
  radius = box.width / 2.0
  (x, y) = (box.x + radius - screen.offset_left, box.y + radius - screen.offset_top)
  (x - x.clamp(0.0, screen.width)).hypot(y - y.clamp(0.0, screen.height)) < radius
}

// `on.hover` hears where the mouse is, and hears none when it leaves.
pub view Turntable(label: Str, children: view(), on.hover: Angle?) {
  fn move(event: PointerEvent) {
    on.hover(if event.touch { none } else { bearing_on_table(event) })
    grip.drag(event.id, bearing_of(event) else return)
  }

  <svg
    class="turntable"
    viewBox="{-size / 2.0} {-size / 2.0} {size} {size}"
    style.--touch-radius="{touch_percent.round_to(1)}%"
    role="img"
    aria-label={label}
    on.pointerdown={
      if event.button == 0 { grip.press(event.id, bearing_on_table(event) else return) }
    }
    on.pointermove={move(event)}
    on.pointerup={grip.release(event.id)}
    on.pointercancel={grip.release(event.id)}
    on.pointerleave={on.hover(none)}
  >
    <circle class="table" r={table_radius}/>
    <circle class="groove" r="314"/>
    <circle class="groove" r="200"/>
    <circle class="groove" r="86"/>
    <g class="parts">children()</g>
  </svg>
}

// A line of advice, written on the half of the table that the part at `part` leaves clear.
pub view Hint(part: Angle, text: Str) {
  <text class="hint" y={if angles.distance(part, 0) < 90 * angles.degree { 150 } else { -135 }}>
    {text}
  </text>
}
