// The page's title, and the buttons that act on the whole project.
import browser
import icons { Icon }
import widgets/dialog
import widgets/menus
import widgets/toasts
import ./desk
import ./examples { Example }
import ./lookout
import ./project { Project }
import ./report
import ./selection

action open(project: Project) {
  skip if running

  if not desk.open_if_nothing_is_lost(project) {
    is_agreed = await dialog.confirm(
      "Replace your lists and pins?",
      detail: "Undo can bring them back. But it goes back {desk.most_undo_steps} changes at most, and only until this page is closed or reloaded, or the work is changed in another tab.",
      accept: "Replace",
      is_destructive: true,
    )
    if not is_agreed { return }
    desk.open_over_anything(project)
  }

  selection.clear()
  lookout.reset()
  if project.station_text.is_empty() { Window.focus("list-station") }
}

fn download() {
  Files.download(File([report.as_csv(desk.study)], "corrected-times.csv"))
  toasts.show(report.receipt(desk.study))
}

pub view Masthead() {
  <header class="masthead dark">
    <hgroup>
      <h1>
        <span class="station">"Two Stations,"</span>" "<span class="neighbor">"One Clock"</span>
      </h1>
      <p>"Pair tremors by their rhythm, and find out what a lonely clock did all winter."</p>
    </hgroup>
    <div class="row">
      <button
        class="ghost icon"
        aria-label="Undo"
        data-tip="Undo"
        disabled={not desk.can_undo}
        on.click={desk.step_back()}
      >
        <Icon name={icons.undo_2}/>
      </button>
      <button
        class="ghost icon"
        aria-label="Redo"
        data-tip="Redo"
        disabled={not desk.can_redo}
        on.click={desk.step_forward()}
      >
        <Icon name={icons.redo_2}/>
      </button>
      <menus.Menu>
        view label() { "Examples" <Icon name={icons.chevron_down}/> }
        for example in Example.all {
          <menus.MenuItem on.click={open(example.project())}>{example.title}</menus.MenuItem>
        }
      </menus.Menu>
      <button on.click={open(Project {})}>"New lists"</button>
      <button
        class="primary"
        disabled={desk.is_stale or desk.study.corrections.is_empty()}
        on.click={download()}
      >
        <Icon name={icons.download}/>"Export CSV"
      </button>
    </div>
  </header>
}
