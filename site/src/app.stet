import site
import widgets/dialog
import widgets/shortcuts { Command }
import widgets/toasts
import widgets/tooltips
import ./desk
import ./error_chart { ErrorChart }
import ./inputs { Inputs }
import ./ledger { Ledger }
import ./logbook { Logbook }
import ./masthead { Masthead }
import ./ribbon { Ribbon }
import ./selection
import ./summary { Summary }

const config = site.Config { base: "./" }

// The page says that nothing leaves this browser.
claim never uses network

// Undo doesn't outlast a reload, so the technician's own work is only replaced with their consent.
claim before desk.open_over_anything(_) { dialog.confirm returned true }

type Shortcut = undo | redo | let_go

// As a constant, this would hold up the proof of the claim above.
live commands: List<Command<Shortcut>> = [
  Command { id: :undo, label: "Undo", keys: "mod+z" },
  Command { id: :redo, label: "Redo", keys: "mod+shift+z" },
  Command { id: :let_go, label: "Let go of the chosen tremors", keys: "escape" },
]

fn run(shortcut: Shortcut) {
  match shortcut {
    :undo => desk.step_back()
    :redo => desk.step_forward()
    :let_go => selection.clear()
  }
}

// The browser keeps its own history of all the fields, which knows nothing of the page's changes to
// them. Its menus, and Ctrl+Z in a dialog, would replay that over the lists.
fn refuse_browser_undo(event: TextEvent) {
  if event.input_type is "historyUndo" | "historyRedo" { event.prevent_default() }
}

view Page() {
  var listener = shortcuts.Listener()

  // The listener would leave Ctrl+Z to a text field, so it isn't told that it's in one.
  fn press(key: KeyEvent) {
    if @listener.press(KeyEvent { ..key, in_text_field: false }, @commands) is some(shortcut) {
      run(shortcut)
    }
  }

  <div class="page" on.keydown={press(event)} on.beforeinput={refuse_browser_undo(event)}>
    <Masthead/>
    <div class="bench">
      <main class="findings" class.stale={desk.is_stale}>
        <Summary study={desk.study}/>
        if not desk.study.stretches.is_empty() { <ErrorChart study={desk.study}/> }
        if desk.study.has_both_lists() { <Ribbon study={desk.study}/> }
        <Logbook study={desk.study}/>
        if desk.study.has_both_lists() { <Ledger study={desk.study}/> }
      </main>
      <Inputs/>
    </div>
    <toasts.ToastList/>
    <tooltips.Tooltips/>
    <dialog.ConfirmDialog/>
  </div>
}
