// The finding in a sentence and a few figures, or what's needed before there can be one.
import ./desk
import ./story
import ./study { Study }
import ./warnings
import ./words

pub view Summary(study: Study) {
  live stranded = study.project.stranded_pins(study.evidence).size

  <section class="summary">
    if study.project != desk.project and study.evidence.station.is_empty() {
      <h2>"Listening for the rhythm…"</h2>
    } else if not study.has_both_lists() {
      <Welcome
        has_station={not study.evidence.station.is_empty()}
        has_neighbor={not study.evidence.neighbor.is_empty()}
      />
    } else if study.stretches.is_empty() {
      <h2>"No shared rhythm was found."</h2>
      <p>
        "Check that the lists cover the same days. If they do, allow more for travel time or drift, or pick a tremor from each list that you know to be the same one, and pin them."
      </p>
    } else {
      <h2>{story.headline(study)}</h2>
      <Figures study={study}/>
      <a class="to-lists" href="#lists">"Go to the lists and settings"</a>
    }
    if @stranded > 0 {
      <p class="alert warning">
        "{@stranded.with_noun("pin is", "pins are")} stranded: the lists have changed, and a pinned tremor is missing or out of order. Put the line back, or forget the pin under “Your rulings”."
      </p>
    }
    for warning in warnings.due(study) { <p class="alert warning">{warning.advice}</p> }
  </section>
}

view Welcome(has_station: Bool, has_neighbor: Bool) {
  <h2>
    if has_station {
      "Now paste the neighbor's list."
    } else if has_neighbor {
      "Now paste the station's list."
    } else {
      "Paste two lists of tremors."
    }
  </h2>
  <p>
    "A wrong clock changes when each tremor seems to come, but hardly changes the gaps between them. Where the same run of gaps turns up in both lists, the tremors are paired, and each pair measures the clock's error."
  </p>
  <p>
    "Give one tremor on each line, in the order they were recorded. Times are in UTC unless they have an offset. The strength may be on any scale, or left out. Nothing leaves this browser."
  </p>
  <pre>
    "2025-11-03 04:05:06.25   1.4\n2025-11-03T04:05:06.25Z,1.4\n3.11.2025 04:05:06,25;1,4\n1762142706.25"
  </pre>
}

view Figures(study: Study) {
  live tremors = study.evidence.station.size
  live clear = study.station_sieve.clear_count()

  <dl class="figures">
    <Figure name="Paired" amount={study.pairing.pairs.size.with_commas()} out_of={@clear}/>
    <Figure name="Verified times" amount={study.verified_count().with_commas()} out_of={@tremors}/>
    if story.worst_error(study) is some(error) {
      <Figure name="Largest error" amount={words.signed(F64(error))}/>
    }
    if study.typical_uncertainty() is some(uncertainty) {
      <Figure name="Typical uncertainty" amount={words.give_or_take(uncertainty)}/>
    }
  </dl>
}

view Figure(name: Str, amount: Str, out_of: Int? = none) {
  <div>
    <dt>{name}</dt>
    <dd>
      {amount} if out_of is some(total) { <small>" of {total.with_commas()}"</small> }
    </dd>
  </div>
}
