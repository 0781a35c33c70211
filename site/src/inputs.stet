// The two lists and the settings.
import icons { Icon }
import uploads
import widgets/combobox
import widgets/toasts
import ./catalog { Catalog }
import ./desk
import ./floors { Floor }
import ./project { Side }
import ./settings { Setting }
import ./sieve { Sieve, most_matched }
import ./steps { Step }
import ./tremors { most_tremors }
import ./typing { Typing }
import ./words

// That's far more than a line needs, for each tremor that a list may hold.
const largest_file = 400 * most_tremors
const problems_shown = 3

pub view Inputs() {
  <aside id="lists" class="inputs" aria-label="Lists and settings">
    <ListField side={:station} catalog={desk.study.station}/>
    <ListField side={:neighbor} catalog={desk.study.neighbor}/>
    <SettingsFields/>
  </aside>
}

action open_file(side: Side, file: File) {
  queue if running

  if Files.size(file) > largest_file {
    toasts.show("That file is too large to be a list of tremors.", kind: :error)
  } else if await Files.read_text(file) is some(text) {
    desk.replace_list(side, text)
  } else {
    toasts.show("That file couldn't be read as UTF-8 text.", kind: :error)
  }
}

// A spreadsheet copies a picture of its cells along with their text, and the drop zone mustn't take
// that for a file.
fn keep_as_text(event: TextEvent) { event.stop_propagation() }

view ListField(side: Side, catalog: Catalog) {
  <uploads.DropZone
    class="list-field {side.name}"
    on.files={if value.first() is some(file) { open_file(side, file) }}
  >
    <header>
      <label for="list-{side.name}">{side.title}</label>
      <uploads.FileButton
        class="ghost small"
        aria-label="Open a file for the {side.name}"
        multiple={false}
        on.files={if value.first() is some(file) { open_file(side, file) }}
      >
        <Icon name={icons.folder_open}/>"Open"
      </uploads.FileButton>
    </header>
    <textarea
      id="list-{side.name}"
      wrap="off"
      spellcheck="false"
      placeholder="One time and strength on each line:\n2025-11-03 04:05:06.25  1.4"
      value={desk.project.text(side)}
      on.input={desk.type_in(side, value)}
      on.paste={keep_as_text(event)}
    ></textarea>
    <Report catalog={catalog}/>
    if side == :station and catalog.arrangement is :jumbled | :sorted { <SortChoice/> }
    <FloorField side={side}/>
    <FloorReport
      sieve={desk.study.sieve(side)}
      is_automatic={desk.study.project.floor(side) == :automatic}
    />
  </uploads.DropZone>
}

view Report(catalog: Catalog) {
  <p class="report">
    {catalog.tremors.size.with_noun("tremor", "tremors")}
    if catalog.tremors.first() is some(first) and catalog.tremors.last() is some(last) {
      ", {words.date(first.stamp)} – {words.date(last.stamp)}"
    }
    match catalog.arrangement {
      :as_listed => ""
      :jumbled => ". It seems to be in no order, unless the clock was reset again and again."
      :reversed => ". It ran from the newest, so it's read from the bottom."
      :sorted => ". It wasn't in order, so it's sorted by time."
    }
  </p>
  if not catalog.problems.is_empty() {
    <div class="problems" role="status">
      <strong>"{catalog.problems.size.with_noun("line is", "lines are")} left out."</strong>
      for problem in catalog.problems[..min(problems_shown, catalog.problems.size)]
          key problem.line {
        <p>"Line {problem.line} {problem.fault.advice}."</p>
      }
    </div>
  }
}

view FloorField(side: Side) {
  live label = desk.project.floor(side).label()
  var typed = @label

  fn accept(floor: Floor) {
    desk.set_floor(side, floor)
    @typed = floor.label()
  }

  <Typing
    typed={edit @typed}
    in_force={@label}
    text_in_force={@label}
    parse={text => floors.parse(text)}
    refusal="A floor is Automatic, None or a number such as 1.5 or 1500."
    on.accept={accept(value)}
  >
    <div class="floor">
      <label for="floor-{side.name}">
        "Floor"<span class="sr-only">" for the {side.name}"</span>
      </label>
      <small>"Choose, or type a strength"</small>
      <combobox.Combobox
        id="floor-{side.name}"
        text={@typed}
        options={[Floor.automatic, :off]}
        on.input={@typed = value}
        on.pick={accept(value)}
      >
        view row(floor) { {floor.label()} }
      </combobox.Combobox>
    </div>
  </Typing>
}

view FloorReport(sieve: Sieve, is_automatic: Bool) {
  live unmatched = sieve.unmatched_count()

  <p class="floor-report">
    if sieve.floor is some(floor) { "Floor {floor}" } else { "No floor" }
    if is_automatic { " (automatic). " } else { " (your choice). " }
    "{sieve.faint_count().with_noun("tremor is", "tremors are")} faint."
  </p>
  if @unmatched > 0 {
    <p class="unmatched" role="status">
      <strong>"{@unmatched.with_noun("wasn't", "weren't")} matched."</strong>
      " Apart from pins, only the first {most_matched.with_commas()} clear tremors are."
    </p>
  }
}

view SortChoice() {
  <label class="sort-choice">
    <input
      type="checkbox"
      checked={desk.project.settings.may_sort}
      on.change={desk.adjust(it => it.may_sort = checked)}
    />
    "It's in no order, so sort it by time"
  </label>
}

// A tied field reads a number in the technician's language, and holds it to its type's range. But
// Stet can't tie one to a generic type, so each setting needs a var and an <input> of its own here.
view SettingsFields() {
  live chosen = desk.project.settings

  // Each is none while its field's text isn't a number in its range.
  var lag: settings.Lag? = @chosen.lag
  var lag_doubt: settings.Doubt? = @chosen.lag_doubt
  var spread: settings.Spread? = @chosen.spread
  var most_drift_a_day: settings.Drift? = @chosen.most_drift_a_day
  var fewest_pairs: settings.PairCount? = @chosen.fewest_pairs

  <section class="settings">
    <h2>"Travel time"</h2>
    <SettingField
      setting={:lag}
      current={@chosen.lag}
      typed={edit @lag}
      on.accept={desk.adjust(it => it.lag = value)}
    >
      <input value={edit @lag}/>
    </SettingField>
    <SettingField
      setting={:lag_doubt}
      current={@chosen.lag_doubt}
      typed={edit @lag_doubt}
      on.accept={desk.adjust(it => it.lag_doubt = value)}
    >
      <input inputmode="decimal" value={edit @lag_doubt}/>
    </SettingField>
    <SettingField
      setting={:spread}
      current={@chosen.spread}
      typed={edit @spread}
      on.accept={desk.adjust(it => it.spread = value)}
    >
      <input inputmode="decimal" value={edit @spread}/>
    </SettingField>
    <p>
      "A longer path looks just like a clock that's ahead, so only you can supply this. It's negative if the station hears tremors first."
    </p>
    <h2>"Limits"</h2>
    <SettingField
      setting={:most_drift_a_day}
      current={@chosen.most_drift_a_day}
      typed={edit @most_drift_a_day}
      on.accept={desk.adjust(it => it.most_drift_a_day = value)}
    >
      <input inputmode="decimal" value={edit @most_drift_a_day}/>
    </SettingField>
    <SettingField
      setting={:fewest_pairs}
      current={@chosen.fewest_pairs}
      typed={edit @fewest_pairs}
      on.accept={desk.adjust(it => it.fewest_pairs = value)}
    >
      <input inputmode="numeric" value={edit @fewest_pairs}/>
    </SettingField>
    <StepChoice/>
  </section>
}

view StepChoice() {
  <div class="step">
    <label for="step">"Give times to"</label>
    <select id="step" value={desk.project.step} on.change={desk.set_step(value)}>
      for step in Step.all { <option value={step.name}>{step.label}</option> }
    </select>
  </div>
}

// `children` is the field, tied to `typed`.
view SettingField<T: Copy + Owned + Equal + Shown>(
  setting: Setting,
  current: T,
  edit typed: T?,
  children: view(),
  on.accept: T,
) {
  <Typing
    typed={edit @typed}
    in_force={some(current)}
    text_in_force="{current}"
    parse={number => number}
    refusal="“{setting.caption}” takes from {setting.range}."
    on.accept={on.accept(value)}
  >
    <label class="setting">
      <span>{setting.caption}</span>
      children()
      <span class="unit" aria-hidden="true">{setting.unit}</span>
    </label>
  </Typing>
}
