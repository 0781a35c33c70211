// The two chosen tremors, and the buttons that pin or part them.
import icons { Icon }
import ./correction { Correction }
import ./desk
import ./pairing { Pair }
import ./project { Mark, Side }
import ./selection
import ./stamps
import ./steps { Step }
import ./study { Study }
import ./verdict
import ./words

pub view Inspector(study: Study) {
  <div class="inspector" tabindex="-1">
    for side in Side.all { <Card study={study} side={side}/> }
    <div class="decision">
      if selection.pair is some(pair) {
        <Decision study={study} pair={pair}/>
      } else {
        <p class="muted">
          "To pin a pair, click one of the station's tremors and then one of the neighbor's."
        </p>
      }
    </div>
  </div>
}

view Card(study: Study, side: Side) {
  <div class="tremor {side.name}">
    <button
      class="ghost icon small"
      aria-label="Earlier at the {side.name}"
      on.click={selection.step(side, -1)}
    >
      <Icon name={icons.chevron_left}/>
    </button>
    <div class="facts">
      if selection.chosen(side) is some(at) {
        tremor = study.tremors(side)[at]
        <small>
          "Line {tremor.line}" if tremor.strength is some(strength) { ", strength {strength}" }
        </small>
        <strong>{stamps.plain(tremor.stamp)}</strong>
        if side == :station and study.corrections.get(at) is some(correction) {
          <Corrected correction={correction} step={study.project.step}/>
        }
      } else {
        <small>"No tremor chosen at the {side.name}"</small>
      }
    </div>
    <button
      class="ghost icon small"
      aria-label="Later at the {side.name}"
      on.click={selection.step(side, 1)}
    >
      <Icon name={icons.chevron_right}/>
    </button>
  </div>
}

view Corrected(correction: Correction, step: Step) {
  <span>"→ {step.plain(correction.time)} {words.give_or_take(correction.uncertainty)}"</span>
  if correction.standing != :verified {
    <small class="unsure">"Unverified: {correction.standing.reason}"</small>
  }
}

view Decision(study: Study, pair: Pair) {
  live standing = verdict.judge(pair, desk.rulings, study)
  live mark = Mark.of(pair, study.evidence)

  fn toggle_pin() {
    if @standing is :pinned { desk.forget(@mark) } else { desk.pin(@mark) }
  }

  fn toggle_bar() {
    if @standing is :barred { desk.forget(@mark) } else { desk.bar(@mark) }
  }

  <p role="status">{@standing.explain(pair, study)}</p>
  <div class="row">
    if @standing is :blocked(other) {
      <button class="small" on.click={selection.show_pair(other)}>"Go to that pin"</button>
    }
    if @standing.can_be_pinned() or @standing is :pinned {
      <button class="small" on.click={toggle_pin()}>
        if @standing is :pinned {
          <Icon name={icons.pin_off}/>"Unpin"
        } else {
          <Icon name={icons.pin}/>"Pin"
        }
      </button>
    }
    if @standing is :matched | :barred {
      <button class="ghost small" on.click={toggle_bar()}>
        if @standing is :barred { "Allow again" } else { "Not a pair" }
      </button>
    }
  </div>
}
