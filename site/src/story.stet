// What the clock did, in words.
import ./jumps
import ./matching
import ./stamps { day }
import ./stretches { Break, Evidence, Stretch }
import ./study { Study }
import ./words

// A stretch, or the gap between two. It lasts from the true time of one pair to that of another.
pub data Chapter { from: Int, to: Int, event: Event }

pub type Event = steady(Stretch) | broke(Break)

pub fn chapters(study: Study) -> List<Chapter> {
  // The jumps that the page reports are just the ones that leave the times next to them unverified.
  claim result.size == max(0, 2 * study.stretches.size - 1)
  claim every at, chapter in result {
    (chapter.event is :broke(:jump(_)))
      == (at % 2 == 1
        and jumps.is_jump_between(
          study.stretches[at / 2],
          study.stretches[at / 2 + 1],
          study.evidence,
        ))
  }

  var told = List<Chapter>()
  for at, stretch in study.stretches {
    from = study.time_of(stretch.first().station)
    if at > 0 {
      before = study.stretches[at - 1]
      event: Event = :broke(stretches.break_between(before, stretch, study.evidence))
      told.push(Chapter { from: study.time_of(before.last().station), to: from, event })
    }

    told.push(Chapter { from, to: study.time_of(stretch.last().station), event: :steady(stretch) })
  }

  told
}

pub fn Chapter.middle(self) -> Int { (@from + @to) / 2 }

pub fn Chapter.jump(self) -> F64? {
  if @event is :broke(:jump(size)) { size } else { none }
}

pub fn Chapter.title(self) -> Text {
  match @event {
    :broke(:bend) => "Changed pace"
    :broke(:jump(size)) =>
      "Jumped {if size > 0.0 { "forward" } else { "back" }} {words.duration(size)}"
    :steady(stretch) => pace(stretch)
  }
}

fn pace(stretch: Stretch) -> Text {
  line = stretch.line
  daily = words.duration(line.slope * F64(day))
  if drifts(stretch) {
    return "{if line.slope > 0.0 { "Gained" } else { "Lost" }} {daily} a day"
  }

  offset = words.duration(line.middle.error)
  if is_offset(stretch) {
    return "Was {offset} {if line.middle.error > 0.0 { "ahead" } else { "behind" }}"
  }

  "Kept time"
}

// A slope or an offset that's within its margin may be nothing but noise.
fn drifts(stretch: Stretch) -> Bool { stretch.line.slope.abs() > stretch.line.slope_margin }

fn is_offset(stretch: Stretch) -> Bool {
  stretch.line.middle.error.abs() > stretch.line.middle_margin
}

pub fn headline(study: Study) -> Text {
  if not study.stretches.any(stretch => stretch.is_verified(study.evidence.settings)) {
    return "There are too few pairs to be sure what the clock did."
  }

  told = chapters(study)
  bends = told.count(chapter => chapter.event is :broke(:bend))
  jumped = told.count(chapter => chapter.jump() is not none)
  var deeds = List<Text>()
  if study.stretches.any(drifts) { deeds.push("drifted") }
  if bends > 0 { deeds.push("changed pace {words.times(bends)}") }
  if jumped > 0 { deeds.push("jumped {words.times(jumped)}") }
  if deeds.is_empty() { deeds.push(pace(study.stretches[0]).lower_ascii()) }
  "The clock {words.listed(deeds)}."
}

// Returns the largest correction to a verified time, as how far ahead the clock was then.
pub fn worst_error(study: Study) -> Int? {
  claim every at, it in study.corrections {
    if it.standing == :verified {
      result is some(worst) and (study.evidence.station[at].stamp - it.time).abs() <= worst.abs()
    }
  }

  claim if result is some(worst) {
    any at, it in study.corrections {
      it.standing == :verified and study.evidence.station[at].stamp - it.time == worst
    }
  }

  var worst: Int? = none
  for at, correction in study.corrections {
    error = study.evidence.station[at].stamp - correction.time
    if correction.standing == :verified and error.abs() >= (worst else 0).abs() { worst = error }
  }

  worst
}

// A setting that seems too tight for the lists. It changes no time's standing, since it also comes
// up where the times are good. The export has its note, and the summary its advice.
pub table Warning | note: Str                               | advice: Str {
  fast_drift      | "drift is faster than allowed"          | "The clock seems to drift faster than it's allowed to, so some jumps may be false. Try raising “Most drift in a day”."
  wide_spread     | "travel times vary more than allowed"   | "The pairs scatter more than travel time is allowed to, so some breaks may be false. Try raising “One tremor may differ by”."
  small_jump      | "a jump may be a change of travel time" | "So small a jump may be tremors from another place, and not the clock. Try raising “That average is known to” to match “One tremor may differ by”."
}

pub fn warnings(study: Study) -> List<Warning> {
  spec settings = study.evidence.settings
  claim result.has(:small_jump)
    == (settings.lag_doubt < settings.spread and any next in 1..study.stretches.size {
      stretches.break_between(study.stretches[next - 1], study.stretches[next], study.evidence)
          is :jump(size)
        and size.abs().round() / 1000.0 <= 2.0 * settings.spread
    })

  Warning.all.filter(warning => match warning {
    :fast_drift => is_drift_limit_reached(study)
    :wide_spread => is_spread_too_tight(study)
    :small_jump => could_travel_time_jump(study.stretches, study.evidence)
  })
}

// The step changes nothing of the fit, so it changes no warning.
pub proof fn warnings_go_by_the_fit(one: Study, other: Study) {
  require one.has_same_fit(other)

  claim if warnings(one) returns these {
    if warnings(other) returns those { these == those }
  }
}

fn is_spread_too_tight(study: Study) -> Bool {
  do_pairs_scatter(study) or has_many_near_misses(study)
}

// Whether the pairs lie further from their lines than the allowance for travel time explains.
fn do_pairs_scatter(study: Study) -> Bool {
  var squares = 0.0
  for stretch in study.stretches {
    for pair in stretch.pairs {
      squares += stretch.line.miss(study.evidence.reading(pair)).powi(2)
    }
  }

  count = study.pairing.pairs.size
  count >= 20 and (squares / F64(count)).sqrt() > 0.65 * study.evidence.settings.spread_ms()
}

// An allowance that's far too small lets in only the pairs that happen to agree. It shows in those
// that it leaves out: lone tremors at both stations, nearly together more often than chance allows.
// Only tremors that were matched can have been left out by it.
fn has_many_near_misses(study: Study) -> Bool {
  if study.unrounded.is_empty() { return false }
  neighbor = study.neighbor_sieve.matched_of(study.evidence.neighbor)
  settings = study.evidence.settings
  reach = 20.0 * settings.spread_ms()
  var misses = 0.0, by_chance = 0.0
  for at in study.station_sieve.matched {
    expected = F64(study.unrounded[at].time) - settings.lag_ms()
    next = neighbor.partition_point(tremor => F64(tremor.stamp) < expected - reach)
    chance = 2.0 * reach / matching.spacing_near(next, neighbor)

    // In a swarm, a near miss says nothing.
    if study.partner_of(:station, at) is not none or chance > 0.2 { continue }
    by_chance += chance
    if neighbor.get(next) is some(tremor)
        and F64(tremor.stamp) <= expected + reach
        and study.partner_of(:neighbor, study.neighbor_sieve.matched[next]) is none {
      misses += 1.0
    }
  }

  misses > by_chance + 3.0 * by_chance.sqrt() + 5.0
}

// Whether a line is as steep as the limit on drift allows, and so may need to be steeper.
fn is_drift_limit_reached(study: Study) -> Bool {
  steepest = study.evidence.settings.steepest_slope()
  study.stretches.any(stretch => stretch.pairs.size >= 3 and stretch.line.slope.abs() >= steepest)
}

// The tremors of a swarm share a travel time, so theirs doesn't average out, and a move to another
// place can pass for a jump. Only the doubt about the average allows for that.
fn could_travel_time_jump(fitted: [Stretch], evidence: Evidence) -> Bool {
  settings = evidence.settings
  for next in 1..fitted.size {
    if jumps.between(fitted[next - 1], fitted[next], evidence) is some(jump)
        and jump.length / 1000.0 <= 2.0 * settings.spread {
      return settings.lag_doubt < settings.spread
    }
  }

  false
}
