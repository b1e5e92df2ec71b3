// The buttons that nudge a blade or a brace's arm.
import icons { Icon }
import ../workshop/grip

pub view Nudges(is_disabled: Bool = false) {
  <button
    class="icon"
    aria-label="Nudge anticlockwise"
    disabled={is_disabled}
    on.click={grip.nudge(-grip.small_step)}
  >
    <Icon name={icons.rotate_ccw}/>
  </button>
  <button
    class="icon"
    aria-label="Nudge clockwise"
    disabled={is_disabled}
    on.click={grip.nudge(grip.small_step)}
  >
    <Icon name={icons.rotate_cw}/>
  </button>
}
