// Pieces that several steps have beside the table.
import icons { Icon }
import ../workshop

// The heading takes the focus, so that each step is read out and scrolled into view. The page then
// scrolls on as far as it takes to show the stage, and a building step's button that goes on.
// style.css sees that they all fit together.
pub view Prompt(title: Str, children: view()) {
  task show_the_step {
    Window.scroll_into_view("stage")
    if workshop.is_building { Window.scroll_into_view("go-on") }
  }

  <div class="prompt">
    <h2 id="prompt" tabindex="-1" autofocus>{title}</h2>
    children()
  </div>
}

pub view Nudges(is_disabled: Bool = false) {
  <button
    class="icon"
    aria-label="Nudge anticlockwise"
    disabled={is_disabled}
    on.click={workshop.nudge(-workshop.small_step)}
  >
    <Icon name={icons.rotate_ccw}/>
  </button>
  <button
    class="icon"
    aria-label="Nudge clockwise"
    disabled={is_disabled}
    on.click={workshop.nudge(workshop.small_step)}
  >
    <Icon name={icons.rotate_cw}/>
  </button>
}
