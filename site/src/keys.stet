// The keyboard's shortcuts.
import page
import widgets/shortcuts { Command }
import ./pilot
import ./views/turntable
import ./workshop
import ./workshop/grip { large_step, small_step }
import ./workshop/workpiece

pub type Action = nudge(Int) | add_blade | next_blade | remove_blade | climb(Int)

pub const commands: List<Command<Action>> = [
  Command { id: :add_blade, label: "Add a blade", keys: "a" },
  Command { id: :next_blade, label: "Pick the next blade", keys: "n" },
  Command { id: :remove_blade, label: "Remove the blade", keys: "backspace" },
  Command { id: :nudge(-small_step), label: "Nudge anticlockwise", keys: "left" },
  Command { id: :nudge(small_step), label: "Nudge clockwise", keys: "right" },
  Command { id: :nudge(-large_step), label: "Swing anticlockwise", keys: "shift+left" },
  Command { id: :nudge(large_step), label: "Swing clockwise", keys: "shift+right" },
  Command { id: :climb(1), label: "Fly higher", keys: "up" },
  Command { id: :climb(-1), label: "Fly lower", keys: "down" },
]

var listener = shortcuts.Listener()

// A key that has no job just now is left to the browser, so that the page can still scroll.
fn applies(command: Action, sees_table: Bool) -> Bool {
  match command {
    :nudge(_) => sees_table
    :add_blade | :next_blade | :remove_blade => sees_table and workshop.step == :blades
    :climb(_) => workshop.step is :flying(_)
  }
}

// A button keeps the focus as it scrolls away, and Enter or Space would still press it.
pub fn spare_unseen_buttons(event: KeyEvent) {
  is_press = event.key is "Enter" | " " and page.exists(".building button:focus")
  if is_press and not turntable.is_in_view() { event.prevent_default() }
}

pub fn press(event: KeyEvent) {
  spare_unseen_buttons(event)
  sees_table = turntable.is_in_view()
  usable = commands.filter(command => applies(command.id, sees_table))
  chosen = @listener.press(event, usable) else return
  match chosen {
    :nudge(by) => grip.nudge(by)
    :add_blade => workpiece.add_blade()
    :next_blade => workpiece.select_next_blade()
    :remove_blade => workpiece.remove_blade()
    :climb(steps) => pilot.climb(steps)
  }
}
