// A row of buttons, of which the chosen one is pressed. `name` is what a screen reader calls the
// row. With a `verb`, it reads that before each button's label.
pub view Choices<T: Equal + Copy + Owned>(
  name: Str,
  options: [T],
  chosen: T,
  label: fn(T) -> Text,
  verb: Str? = none,
  on.choose: T,
) {
  <div class="segmented" role="group" aria-label={name}>
    for i, option in options key i {
      <button
        aria-label={verb.map(word => "{word} {label(option)}")}
        aria-pressed={option == chosen}
        on.click={on.choose(option)}
      >
        {label(option)}
      </button>
    }
  </div>
}
