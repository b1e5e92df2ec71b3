// The frame that every step is drawn in, and all the scrolling that brings a step into view.
//
// As a step opens, its heading takes the focus, so that it's read out and scrolled to. The page
// then scrolls on as far as it takes to show the stage, and then the button that goes on, if there
// is one. The workshop's rules in style.css see that all three fit the window together.
import ../workshop

pub view Workshop(children: view()) {
  <section
    id="workshop"
    class="sheet workshop"
    class.building={workshop.step.is_building()}
    aria-label="Workshop"
  >
    children()
  </section>
}

// `prompt` goes under the heading, and `stage` is the table or the sky.
pub view Frame(title: Str, prompt: view(), stage: view(), controls: view()) {
  task show_the_stage { Window.scroll_into_view("stage") }

  <div class="prompt">
    <h2 id="prompt" tabindex="-1" autofocus>{title}</h2>
    prompt()
  </div>
  <div id="stage" class="stage">stage()</div>
  <div class="controls">controls()</div>
}

// A building step's main button, which ends its controls.
pub view GoOn(label: Str, is_ready: Bool, on.click) {
  task show_the_button { Window.scroll_into_view("go-on") }

  <button id="go-on" class="primary" disabled={not is_ready} on.click={on.click()}>{label}</button>
}

// For a step that's opened from further down the page. If it takes the place of another report, the
// frame stays, and its heading wouldn't take the focus by itself.
pub fn start_from_the_top() {
  Window.focus("prompt")
  Window.scroll_to("workshop")
}
