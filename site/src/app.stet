import site
import widgets/dialog
import widgets/shortcuts { Command }
import widgets/toasts
import widgets/tooltips
import ./desk
import ./error_chart { ErrorChart }
import ./inputs { Inputs }
import ./ledger { Ledger }
import ./logbook { Logbook }
import ./masthead { Masthead }
import ./ribbon { Ribbon }
import ./selection
import ./summary { Summary }

const config = site.Config { base: "./" }

// The page says that nothing leaves this browser.
claim never uses network

// Undo doesn't outlast a reload, so the technician's own work is only replaced with their consent.
claim before desk.open_over_anything(_) { dialog.confirm returned true }

type Shortcut = undo | redo | let_go

// As a constant, this would hold up the proof of the claim above.
live commands: List<Command<Shortcut>> = [
  Command { id: :undo, label: "Undo", keys: "mod+z" },
  Command { id: :redo, label: "Redo", keys: "mod+shift+z" },
  Command { id: :let_go, label: "Let go of the chosen tremors", keys: "escape" },
]

fn run(shortcut: Shortcut) {
  match shortcut {
    :undo => desk.step_back()
    :redo => desk.step_forward()
    :let_go => selection.clear()
  }
}

view Page() {
  var listener = shortcuts.Listener()

  <div
    class="page"
    on.keydown={if @listener.press(event, @commands) is some(shortcut) { run(shortcut) }}
  >
    <Masthead/>
    <div class="bench">
      <main class="findings" class.stale={desk.is_stale}>
        <Summary study={desk.study}/>
        if not desk.study.stretches.is_empty() { <ErrorChart study={desk.study}/> }
        if desk.study.has_both_lists() { <Ribbon study={desk.study}/> }
        <Logbook study={desk.study}/>
        if desk.study.has_both_lists() { <Ledger study={desk.study}/> }
      </main>
      <Inputs/>
    </div>
    <toasts.ToastList/>
    <tooltips.Tooltips/>
    <dialog.ConfirmDialog/>
  </div>
}
