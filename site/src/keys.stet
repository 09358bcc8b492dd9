// The keyboard shortcuts.
import browser
import widgets/shortcuts { Command }
import ./player
import ./studio

pub type Shortcut = play | back | forward | rewind | undo | redo

pub const commands: List<Command<Shortcut>> = [
  Command { id: :play, label: "Play or pause", keys: "space" },
  Command { id: :back, label: "Back one pulse", keys: "left" },
  Command { id: :forward, label: "Forward one pulse", keys: "right" },
  Command { id: :rewind, label: "Back to the start", keys: "0" },
  Command { id: :undo, label: "Undo", keys: "mod+z" },
  Command { id: :redo, label: "Redo", keys: "mod+shift+z" },
]

var listener = shortcuts.Listener()

// A button or a checkbox needs the space bar, and some controls need the arrows.
fn belongs_to_control(key: KeyEvent) -> Bool {
  focused = document.active_element else return false
  match key.key {
    " " => focused.matches("button, input")
    "ArrowLeft" | "ArrowRight" => focused.matches("input, [role=tab], [role=menuitem], #clips *")
    else => false
  }
}

fn scrolls_timeline(key: KeyEvent) -> Bool {
  is_elsewhere = document.active_element?.matches("aside *, input, [role=menuitem]") else false
  not is_elsewhere and key.key is "ArrowUp" | "ArrowDown" | "PageUp" | "PageDown" | "Home" | "End"
}

pub fn press(key: KeyEvent) {
  if scrolls_timeline(key) { player.stop_following() }
  if belongs_to_control(key) { return }
  shortcut = @listener.press(key, commands) else return
  match shortcut {
    :play => if not key.repeat { player.toggle() }
    :back => player.step_back()
    :forward => player.step_forward()
    :rewind => player.rewind()
    :undo => studio.undo()
    :redo => studio.redo()
  }
}
