// The page's title, and the buttons that act on the whole project.
import browser
import icons { Icon }
import widgets/menus
import widgets/toasts
import ./desk
import ./examples { Example }
import ./lookout
import ./project { Project }
import ./report
import ./selection

fn open(project: Project) {
  if holds_own_work(desk.project) {
    toasts.show("Undo brings back the lists and pins that were here.")
  }

  desk.open_over_anything(project)
  selection.clear()
  lookout.reset()
}

fn holds_own_work(project: Project) -> Bool {
  project != Project {} and not Example.all.any(example => example.project() == project)
}

fn download() {
  Files.download(File([report.as_csv(desk.study)], "corrected-times.csv"))
  toasts.show(report.receipt(desk.study))
}

pub view Masthead() {
  <header class="masthead dark">
    <hgroup>
      <h1>
        <span class="station">"Two Stations,"</span>" "<span class="neighbor">"One Clock"</span>
      </h1>
      <p>"Pair tremors by their rhythm, and find out what a lonely clock did all winter."</p>
    </hgroup>
    <div class="row">
      <button
        class="ghost icon"
        aria-label="Undo"
        title="Undo"
        disabled={not desk.can_undo}
        on.click={desk.step_back()}
      >
        <Icon name={icons.undo_2}/>
      </button>
      <button
        class="ghost icon"
        aria-label="Redo"
        title="Redo"
        disabled={not desk.can_redo}
        on.click={desk.step_forward()}
      >
        <Icon name={icons.redo_2}/>
      </button>
      <menus.Menu>
        view label() { "Examples" <Icon name={icons.chevron_down}/> }
        for example in Example.all {
          <menus.MenuItem on.click={open(example.project())}>{example.title}</menus.MenuItem>
        }
      </menus.Menu>
      <button
        on.click={
          open(Project {})
          Window.focus("list-station")
        }
      >
        "New lists"
      </button>
      <button
        class="primary"
        disabled={desk.is_stale or desk.study.corrections.is_empty()}
        on.click={download()}
      >
        <Icon name={icons.download}/>"Export CSV"
      </button>
    </div>
  </header>
}
