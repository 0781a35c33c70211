import site
import widgets/dialog
import widgets/toasts
import widgets/tooltips
import ./desk
import ./error_chart { ErrorChart }
import ./inputs { Inputs }
import ./keys
import ./ledger { Ledger }
import ./logbook { Logbook }
import ./masthead { Masthead }
import ./ribbon { Ribbon }
import ./summary { Summary }

const config = site.Config { base: "./" }

// The page says that nothing leaves this browser.
claim never uses network

// Undo doesn't outlast a reload, so the technician's own work is only replaced with their consent.
claim before desk.open_over_anything(_) { dialog.confirm returned true }

view Page() {
  <div class="page" on.keydown={keys.press(event)} on.beforeinput={keys.refuse_browser_undo(event)}>
    <Masthead/>
    <div class="bench">
      <main class="findings" class.stale={desk.is_stale}>
        <Summary study={desk.study}/>
        if not desk.study.stretches.is_empty() { <ErrorChart study={desk.study}/> }
        if desk.study.has_both_lists() { <Ribbon study={desk.study}/> }
        <Logbook study={desk.study}/>
        if desk.study.has_both_lists() { <Ledger study={desk.study}/> }
      </main>
      <Inputs/>
    </div>
    <toasts.ToastList/>
    <tooltips.Tooltips/>
    <dialog.ConfirmDialog/>
  </div>
}
