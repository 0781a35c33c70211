import browser
import icons { Icon }
import site
import widgets/menus
import widgets/toasts
import ./desk
import ./error_chart { ErrorChart }
import ./examples { Example }
import ./inputs { Inputs }
import ./ledger { Ledger }
import ./logbook { Logbook }
import ./lookout
import ./project { Project }
import ./report
import ./ribbon { Ribbon }
import ./selection
import ./summary { Summary }

const config = site.Config { base: "./" }

view Page() {
  <div class="page">
    <Masthead/>
    <div class="bench">
      <main class="findings" class.stale={desk.is_stale}>
        <Summary study={desk.study}/>
        if not desk.study.stretches.is_empty() { <ErrorChart study={desk.study}/> }
        if desk.study.has_both_lists() { <Ribbon study={desk.study}/> }
        <Logbook study={desk.study}/>
        if desk.study.has_both_lists() { <Ledger study={desk.study}/> }
      </main>
      <Inputs/>
    </div>
    <toasts.ToastList/>
  </div>
}

// Opening other lists takes away the pins too, so it says how to get them back.
fn open(project: Project) {
  if not desk.project.pins.is_empty()
      or not Example.all.any(it => it.project() == desk.project) and desk.project != Project {} {
    toasts.show("Undo brings back the lists and pins that were here.")
  }

  desk.open(project)
  selection.clear()
  lookout.reset()
}

fn download() {
  Files.download(File([report.as_csv(desk.study)], "corrected-times.csv"))
  toasts.show(report.receipt(desk.study))
}

view Masthead() {
  <header class="masthead dark">
    <hgroup>
      <h1>
        <span class="station">"Two Stations,"</span>" "<span class="neighbor">"One Clock"</span>
      </h1>
      <p>"Pair tremors by their rhythm, and find out what a lonely clock did all winter."</p>
    </hgroup>
    <div class="row">
      <button
        class="ghost icon"
        aria-label="Undo"
        title="Undo"
        disabled={not desk.can_undo}
        on.click={desk.step_back()}
      >
        <Icon name={icons.undo_2}/>
      </button>
      <button
        class="ghost icon"
        aria-label="Redo"
        title="Redo"
        disabled={not desk.can_redo}
        on.click={desk.step_forward()}
      >
        <Icon name={icons.redo_2}/>
      </button>
      <menus.Menu>
        view label() { "Examples" <Icon name={icons.chevron_down}/> }
        for example in Example.all {
          <menus.MenuItem on.click={open(example.project())}>{example.title}</menus.MenuItem>
        }
      </menus.Menu>
      <button
        on.click={
          open(Project {})
          Window.focus("list-station")
        }
      >
        "New lists"
      </button>
      <button
        class="primary"
        disabled={desk.is_stale or desk.study.corrections.is_empty()}
        on.click={download()}
      >
        <Icon name={icons.download}/>"Export CSV"
      </button>
    </div>
  </header>
}
