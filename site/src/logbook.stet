// The clock's stretches and breaks in a list, beside the technician's own rulings.
import icons { Icon }
import ./desk
import ./lookout
import ./project { Mark }
import ./selection
import ./span { Span }
import ./stamps { minute }
import ./story { Chapter }
import ./study { Study }
import ./words

pub view Logbook(study: Study) {
  live has_rulings = not desk.project.pins.is_empty() or not desk.project.bars.is_empty()

  if not study.stretches.is_empty() or @has_rulings {
    <div class="logbook">
      if not study.stretches.is_empty() { <Chapters study={study}/> }
      if @has_rulings { <RulingList study={study}/> }
    </div>
  }
}

fn visit(chapter: Chapter) {
  if chapter.event is :steady(stretch) and stretch.pairs.size > 1 {
    lookout.show(Span.around([F64(chapter.from), F64(chapter.to)], F64(minute), 0.1))
  } else {
    lookout.go_to(chapter.middle())
  }

  Window.scroll_into_view("close-up")
}

view Chapters(study: Study) {
  <section class="panel" aria-label="What the clock did">
    <h3>"What the clock did"</h3>
    <ol class="chapters">
      for at, chapter in story.chapters(study) key at {
        <li class.break={chapter.event is :broke(_)}>
          <button class="plain" on.click={visit(chapter)}>
            <span class="deed">{chapter.title()}</span>
            <span class="when">{words.period(chapter.from, chapter.to)}</span>
            if chapter.event is :steady(stretch) {
              <span class="support">
                if not stretch.is_verified(study.evidence.settings) {
                  <span class="badge warning">"Unverified"</span>" "
                }
                {stretch.pairs.size.with_noun("pair", "pairs")}
              </span>
            }
          </button>
        </li>
      }
    </ol>
  </section>
}

view RulingList(study: Study) {
  live stranded = desk.project.stranded_pins(study.evidence)

  <section class="panel" aria-label="Your rulings">
    <h3>"Your rulings"</h3>
    <ul class="rulings" tabindex="-1">
      for at, mark in desk.project.pins key at {
        <Ruling
          mark={mark}
          study={study}
          name={if @stranded.has(mark) { "Stranded pin" } else { "Pinned" }}
        />
      }
      for at, mark in desk.project.bars key at {
        <Ruling mark={mark} study={study} name="Not a pair"/>
      }
    </ul>
  </section>
}

view Ruling(mark: Mark, study: Study, name: Str) {
  live pair = mark.find_in(study.evidence)
  live times = "{stamps.plain(mark.station.stamp)} with {stamps.plain(mark.neighbor.stamp)}"

  fn show() {
    selection.show_pair(@pair else return)
    Window.scroll_into_view("close-up")
  }

  <li>
    <button class="plain" disabled={@pair is none} on.click={show()}>
      <span class="deed">{name}</span>
      <span class="when">{@times}</span>
    </button>
    <button
      class="ghost icon small"
      aria-label="Forget {@times}"
      data-tip="Forget"
      on.click={desk.forget(mark)}
    >
      <Icon name={icons.x}/>
    </button>
  </li>
}
