// The keys that work anywhere on the page.
import widgets/shortcuts { Command, Listener }
import ./workbench

type Shortcut = undo | redo | abandon

var listener = Listener()

live commands = [
  Command { id: Shortcut.undo, label: "Undo", keys: "mod+z" },
  Command { id: Shortcut.redo, label: "Redo", keys: "mod+shift+z" },
  Command { id: Shortcut.abandon, label: "Abandon a drag", keys: "escape" },
]

pub fn press(key: KeyEvent) {
  shortcut = @listener.press(key, @commands) else return
  match shortcut {
    :undo => workbench.step_back()
    :redo => workbench.step_forward()
    :abandon => workbench.cancel_preview()
  }
}
