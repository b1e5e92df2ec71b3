// The keyboard's shortcuts.
import widgets/shortcuts { Command }
import ./workshop { large_step, small_step }

pub type Action = nudge(Int) | add_blade | next_blade | remove_blade

pub const commands: List<Command<Action>> = [
  Command { id: :add_blade, label: "Add a blade", keys: "a" },
  Command { id: :next_blade, label: "Pick the next blade", keys: "n" },
  Command { id: :remove_blade, label: "Remove the blade", keys: "backspace" },
  Command { id: :nudge(-small_step), label: "Nudge anticlockwise", keys: "left" },
  Command { id: :nudge(small_step), label: "Nudge clockwise", keys: "right" },
  Command { id: :nudge(-large_step), label: "Swing anticlockwise", keys: "shift+left" },
  Command { id: :nudge(large_step), label: "Swing clockwise", keys: "shift+right" },
]

var listener = shortcuts.Listener()

fn applies(command: Action) -> Bool { command is :nudge(_) or workshop.step == :blades }

pub fn press(event: KeyEvent) {
  chosen = @listener.press(event, commands.filter(command => applies(command.id))) else return
  match chosen {
    :nudge(by) => workshop.nudge(by)
    :add_blade => workshop.add_blade()
    :next_blade => workshop.select_next_blade()
    :remove_blade => workshop.remove_blade()
  }
}
