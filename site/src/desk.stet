// The project that's open, its history, and the study that follows it.
import storage
import worker
import extra/undo
import ./examples { Example }
import ./floors { Floor }
import ./project { Mark, Project, Side }
import ./settings { Settings }
import ./steps { Step }
import ./study { Study }

pub const most_undo_steps = 50

var history = undo.History<Project>.new(max_steps: most_undo_steps)

// The list that was last typed in, since a run of typing is one step for Undo.
var typing_in: Side? = none

live saved =
  storage.slot("project", Example.long_winter.project(), on.outside_change: forget_history())

pub live project = @saved.value
pub live can_undo = @history.can_undo()
pub live can_redo = @history.can_redo()

pub var study = Study(Project {})

// Whether the study is still that of an earlier project.
pub live is_stale = @study.project != @project

// These follow a pin at once, where the study's own wait for the matching.
pub live rulings = @project.rulings(@study.evidence)

// Long lists take a second or two, so the work is done away from the page's own thread.
task keep_study_current {
  restart on @project

  if @typing_in is not none { await sleep(200ms) }
  latest = @project
  @study = await worker.run(() => Study(latest)) else Study(latest)
}

// A tab that was frozen has missed what other tabs saved, and would save over their pins.
fn catch_up() { @saved.read_again() }

// Makes a change as one step for Undo. It's private, so that no view can edit the pins in passing.
fn change(make_change: fn(edit Project)) {
  catch_up()
  var changed = copy @project
  @history.change(edit changed, make_change)
  @typing_in = none
  @saved.set(changed)
}

// Opens another project, unless this one is the technician's own work.
pub fn open_if_nothing_is_lost(other: Project) -> Bool {
  catch_up()
  is_own_work =
    @project != Project {} and not Example.all.any(example => example.project() == @project)
  if not is_own_work { change(it => it = other) }
  not is_own_work
}

pub fn open_over_anything(other: Project) { change(it => it = other) }

pub fn replace_list(side: Side, text: Str) { change(it => it.text(side) = text) }

pub fn adjust(make_change: fn(edit Settings)) { change(it => make_change(edit it.settings)) }

pub fn set_floor(side: Side, floor: Floor) { change(it => it.floor(side) = floor) }

pub fn set_step(step: Step) { change(it => it.step = step) }

pub fn pin(mark: Mark) { change(it => it.pin(mark)) }

pub fn bar(mark: Mark) { change(it => it.bar(mark)) }

pub fn forget(mark: Mark) { change(it => it.forget(mark)) }

pub fn type_in(side: Side, text: Str) {
  catch_up()
  if @typing_in != side or erases_more_than_a_key(@project.text(side), text) {
    @history.record(@project)
  }

  @typing_in = side
  @saved.change(it => it.text(side) = text)
}

// One character takes up to four bytes.
fn erases_more_than_a_key(before: [u8], after: [u8]) -> Bool {
  var start = 0, end = 0
  shorter = min(before.size, after.size)
  while start < shorter and before[start] == after[start] { start += 1 }
  while start + end < shorter and before[before.size - 1 - end] == after[after.size - 1 - end] {
    end += 1
  }

  before.size - start - end > 4
}

pub fn step_back() {
  catch_up()
  var earlier = copy @project
  if @history.undo(edit earlier) { restore(earlier) }
}

pub fn step_forward() {
  catch_up()
  var later = copy @project
  if @history.redo(edit later) { restore(later) }
}

fn restore(version: Project) {
  @typing_in = none
  @saved.set(version)
}

// Another tab has changed the project, and Undo here would erase its work.
fn forget_history() {
  @history.clear()
  @typing_in = none
}
