// What the clock did, in words.
import ./stamps { day }
import ./stretches { Break, Stretch }
import ./study { Study }
import ./words

// A stretch, or the gap between two. It lasts from the true time of one pair to that of another.
pub data Chapter { from: Int, to: Int, event: Event }

pub type Event = steady(Stretch) | broke(Break)

pub fn chapters(study: Study) -> List<Chapter> {
  var told = List<Chapter>()
  for at, stretch in study.stretches {
    from = study.time_of(stretch.first().station)
    if at > 0 {
      before = study.stretches[at - 1]
      event: Event = :broke(stretches.break_between(before, stretch, study.evidence))
      told.push(Chapter { from: study.time_of(before.last().station), to: from, event })
    }

    told.push(Chapter { from, to: study.time_of(stretch.last().station), event: :steady(stretch) })
  }

  told
}

pub fn Chapter.middle(self) -> Int { (@from + @to) / 2 }

pub fn Chapter.jump(self) -> F64? {
  if @event is :broke(:jump(size)) { size } else { none }
}

pub fn Chapter.title(self) -> Text {
  match @event {
    :broke(:bend) => "Changed pace"
    :broke(:jump(size)) =>
      "Jumped {if size > 0.0 { "forward" } else { "back" }} {words.duration(size)}"
    :steady(stretch) => pace(stretch)
  }
}

fn pace(stretch: Stretch) -> Text {
  line = stretch.line
  daily = words.duration(line.slope * F64(day))
  if drifts(stretch) {
    return "{if line.slope > 0.0 { "Gained" } else { "Lost" }} {daily} a day"
  }

  offset = words.duration(line.middle.error)
  if is_offset(stretch) {
    return "Was {offset} {if line.middle.error > 0.0 { "ahead" } else { "behind" }}"
  }

  "Kept time"
}

// A slope or an offset that's within its margin may be nothing but noise.
fn drifts(stretch: Stretch) -> Bool { stretch.line.slope.abs() > stretch.line.slope_margin }

fn is_offset(stretch: Stretch) -> Bool {
  stretch.line.middle.error.abs() > stretch.line.middle_margin
}

pub fn headline(study: Study) -> Text {
  if not study.stretches.any(stretch => stretch.is_verified(study.evidence.settings)) {
    return "There are too few pairs to be sure what the clock did."
  }

  told = chapters(study)
  bends = told.count(chapter => chapter.event is :broke(:bend))
  jumps = told.count(chapter => chapter.jump() is not none)
  var deeds = List<Text>()
  if study.stretches.any(drifts) { deeds.push("drifted") }
  if bends > 0 { deeds.push("changed pace {words.times(bends)}") }
  if jumps > 0 { deeds.push("jumped {words.times(jumps)}") }
  if deeds.is_empty() { deeds.push(pace(study.stretches[0]).lower_ascii()) }
  "The clock {words.listed(deeds)}."
}

// Returns the largest correction to a verified time, as how far ahead the clock was then.
pub fn worst_error(study: Study) -> Int? {
  claim every at, it in study.corrections {
    if it.standing == :verified {
      result is some(worst) and (study.evidence.station[at].stamp - it.time).abs() <= worst.abs()
    }
  }

  claim if result is some(worst) {
    any at, it in study.corrections {
      it.standing == :verified and study.evidence.station[at].stamp - it.time == worst
    }
  }

  var worst: Int? = none
  for at, correction in study.corrections {
    error = study.evidence.station[at].stamp - correction.time
    if correction.standing == :verified and error.abs() >= (worst else 0).abs() { worst = error }
  }

  worst
}

// Whether the pairs lie further from their lines than the allowance for travel time explains.
pub fn is_spread_too_tight(study: Study) -> Bool {
  var squares = 0.0
  for stretch in study.stretches {
    for pair in stretch.pairs {
      squares += stretch.line.miss(study.evidence.reading(pair)).powi(2)
    }
  }

  count = study.pairing.pairs.size
  count >= 20 and (squares / F64(count)).sqrt() > 0.65 * study.evidence.settings.spread_ms()
}

// Whether a line is as steep as the limit on drift allows, and so may need to be steeper.
pub fn is_drift_limit_reached(study: Study) -> Bool {
  steepest = study.evidence.settings.steepest_slope()
  study.stretches.any(stretch => stretch.pairs.size >= 3 and stretch.line.slope.abs() >= steepest)
}
