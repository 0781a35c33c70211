// The page's shortcuts, and all of what Ctrl+Z does.
//
// A field that has typing to drop hears the key first, and keeps it by `take_undo`. Otherwise it
// reaches `press`, and is the page's Undo. The browser's own undo never gets it.
import widgets/shortcuts { Command }
import ./desk
import ./selection

type Shortcut = undo | redo | let_go

// As a constant, this would hold up the proof of app.stet's claim on replacing work.
live commands: List<Command<Shortcut>> = [
  Command { id: :undo, label: "Undo", keys: "mod+z" },
  Command { id: :redo, label: "Redo", keys: "mod+shift+z" },
  Command { id: :let_go, label: "Let go of the chosen tremors", keys: "escape" },
]

var listener = shortcuts.Listener()

// The listener would leave Ctrl+Z to a text field, so it isn't told that it's in one.
pub fn press(key: KeyEvent) {
  shortcut = @listener.press(KeyEvent { ..key, in_text_field: false }, @commands) else return
  match shortcut {
    :undo => desk.step_back()
    :redo => desk.step_forward()
    :let_go => selection.clear()
  }
}

// Returns whether this is Undo's key. If it is, neither the page nor the browser will act on it.
pub fn take_undo(key: KeyEvent) -> Bool {
  pressed = shortcuts.keys_of(key)
  if not @commands.any(command => command.id == :undo and pressed == command.keys) { return false }
  key.prevent_default()
  key.stop_propagation()
  true
}

// The browser keeps its own history of all the fields, which knows nothing of the page's changes to
// them. Its menus, and Ctrl+Z in a dialog, would replay that over the lists.
pub fn refuse_browser_undo(event: TextEvent) {
  if event.input_type is "historyUndo" | "historyRedo" { event.prevent_default() }
}
