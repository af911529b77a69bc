// The keyboard's shortcuts. They're letters, which leaves the arrows to the slider and the list.
import widgets/shortcuts { Command }
import ./session

pub type Shortcut = play | next | back | rewind | undo

pub const all: List<Command<Shortcut>> = [
  Command { id: :play, label: "Play or pause", keys: "p" },
  Command { id: :next, label: "Next step", keys: "n" },
  Command { id: :back, label: "Step back", keys: "b" },
  Command { id: :rewind, label: "Rewind", keys: "r" },
  Command { id: :undo, label: "Undo a change", keys: "mod+z" },
]

pub fn perform(shortcut: Shortcut) {
  match shortcut {
    :play => session.play_or_pause()
    :next => session.step_forward()
    :back => session.go_to(session.step - 1)
    :rewind => session.go_to(0)
    :undo => session.undo_change()
  }
}
