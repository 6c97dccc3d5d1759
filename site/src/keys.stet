// The keyboard's shortcuts.
import widgets/shortcuts { Command }
import ./follower
import ./planner
import ./playback
import ./tools

type Action = play | undo | redo | cancel

const commands: List<Command<Action>> = [
  Command { id: :play, label: "Play or pause", keys: "p" },
  Command { id: :undo, label: "Undo", keys: "mod+z" },
  Command { id: :redo, label: "Redo", keys: "mod+shift+z" },
  Command { id: :cancel, label: "Cancel a drag, or stop following", keys: "escape" },
]

var listener = shortcuts.Listener()

pub fn press(event: KeyEvent) {
  match @listener.press(event, commands) else return {
    :play => playback.toggle()
    :undo | :redo | :cancel if planner.is_dragging => tools.cancel()
    :undo => planner.go_back()
    :redo => planner.go_forward()
    :cancel => follower.stop()
  }
}
