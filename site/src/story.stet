// What the clock did, in words.
import ./jumps
import ./stamps { day }
import ./stretches { Break, Stretch }
import ./study { Study }
import ./words

// A stretch, or the gap between two. It lasts from the true time of one pair to that of another.
pub data Chapter { from: Int, to: Int, event: Event }

pub type Event = steady(Stretch) | broke(Break)

pub fn chapters(study: Study) -> List<Chapter> {
  // The jumps that the page reports are just the ones that leave the times next to them unverified.
  claim result.size == max(0, 2 * study.stretches.size - 1)
  claim every at, chapter in result {
    (chapter.event is :broke(:jump(_)))
      == (at % 2 == 1
        and jumps.is_jump_between(
          study.stretches[at / 2],
          study.stretches[at / 2 + 1],
          study.evidence,
        ))
  }

  var told = List<Chapter>()
  for at, stretch in study.stretches {
    from = study.time_of(stretch.first().station)
    if at > 0 {
      before = study.stretches[at - 1]
      event: Event = :broke(stretches.break_between(before, stretch, study.evidence))
      told.push(Chapter { from: study.time_of(before.last().station), to: from, event })
    }

    told.push(Chapter { from, to: study.time_of(stretch.last().station), event: :steady(stretch) })
  }

  told
}

pub fn Chapter.middle(self) -> Int { (@from + @to) / 2 }

pub fn Chapter.jump(self) -> F64? {
  if @event is :broke(:jump(size)) { size } else { none }
}

pub fn Chapter.title(self) -> Text {
  match @event {
    :broke(:bend) => "Changed pace"
    :broke(:jump(size)) =>
      "Jumped {if size > 0.0 { "forward" } else { "back" }} {words.duration(size)}"
    :steady(stretch) => pace(stretch)
  }
}

fn pace(stretch: Stretch) -> Text {
  line = stretch.line
  daily = words.duration(line.slope * F64(day))
  if drifts(stretch) {
    return "{if line.slope > 0.0 { "Gained" } else { "Lost" }} {daily} a day"
  }

  offset = words.duration(line.middle.error)
  if is_offset(stretch) {
    return "Was {offset} {if line.middle.error > 0.0 { "ahead" } else { "behind" }}"
  }

  "Kept time"
}

// A slope or an offset that's within its margin may be nothing but noise.
fn drifts(stretch: Stretch) -> Bool { stretch.line.slope.abs() > stretch.line.slope_margin }

fn is_offset(stretch: Stretch) -> Bool {
  stretch.line.middle.error.abs() > stretch.line.middle_margin
}

pub fn headline(study: Study) -> Text {
  if not study.stretches.any(stretch => stretch.is_verified(study.evidence.settings)) {
    return "There are too few pairs to be sure what the clock did."
  }

  told = chapters(study)
  bend_count = told.count(chapter => chapter.event is :broke(:bend))
  jump_count = told.count(chapter => chapter.jump() is not none)
  var deeds = List<Text>()
  if study.stretches.any(drifts) { deeds.push("drifted") }
  if bend_count > 0 { deeds.push("changed pace {words.times(bend_count)}") }
  if jump_count > 0 { deeds.push("jumped {words.times(jump_count)}") }
  if deeds.is_empty() { deeds.push(pace(study.stretches[0]).lower_ascii()) }
  "The clock {words.listed(deeds)}."
}

// Returns the largest correction to a verified time, as how far ahead the clock was then.
pub fn worst_error(study: Study) -> Int? {
  claim every at, it in study.corrections {
    if it.standing == :verified {
      result is some(worst) and (study.evidence.station[at].stamp - it.time).abs() <= worst.abs()
    }
  }

  claim if result is some(worst) {
    any at, it in study.corrections {
      it.standing == :verified and study.evidence.station[at].stamp - it.time == worst
    }
  }

  var worst: Int? = none
  for at, correction in study.corrections {
    error = study.evidence.station[at].stamp - correction.time
    if correction.standing == :verified and error.abs() >= (worst else 0).abs() { worst = error }
  }

  worst
}
