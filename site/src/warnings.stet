// Notices when a setting seems too tight for the lists.
import ./chance
import ./jumps
import ./matching
import ./stretches { Evidence, Stretch }
import ./study { Study }

// Travel times that evenly fill their allowance miss their line by 0.58 of it, as a root mean
// square. This is a little more.
const widest_scatter = 0.65

// The scatter of fewer pairs is too rough a figure to judge by.
const fewest_for_scatter = 20

// How many allowances apart two lone tremors may be and still be a near miss. It's wide, so that
// an allowance that's ten or more times too small is still noticed.
const near_miss_reach = 20.0

// Where a near miss is likelier than this by chance, as in a swarm, it says nothing.
const most_chance_of_near_miss = 0.2

// Sparse lists expect almost no near misses, and a handful there aren't worth a warning.
const stray_near_misses = 5.0

// Any two pairs lie on a line, however steep, so it takes a third to show drift.
const fewest_for_drift = 3

// A warning changes no time's standing, since it also comes up where the times are good. The export
// has its note, and the summary its advice.
pub table Warning | note: Str                               | advice: Str {
  fast_drift      | "drift is faster than allowed"          | "The clock seems to drift faster than it's allowed to, so some jumps may be false. Try raising “Most drift in a day”."
  wide_spread     | "travel times vary more than allowed"   | "The pairs scatter more than travel time is allowed to, so some breaks may be false. Try raising “One tremor may differ by”."
  small_jump      | "a jump may be a change of travel time" | "So small a jump may be tremors from another place, and not the clock. Try raising “That average is known to” to match “One tremor may differ by”."
}

pub fn due(study: Study) -> List<Warning> {
  spec settings = study.evidence.settings
  claim result.has(:small_jump)
    == (settings.lag_doubt < settings.spread and any next in 1..study.stretches.size {
      stretches.break_between(study.stretches[next - 1], study.stretches[next], study.evidence)
          is :jump(size)
        and size.abs().round() / 1000.0 <= 2.0 * settings.spread
    })

  Warning.all.filter(warning => match warning {
    :fast_drift => is_drift_limit_reached(study)
    :wide_spread => is_spread_too_tight(study)
    :small_jump => could_travel_time_jump(study.stretches, study.evidence)
  })
}

// The step changes nothing of the fit, so it changes no warning.
pub proof fn warnings_go_by_the_fit(one: Study, other: Study) {
  require one.has_same_fit(other)

  claim if due(one) returns these {
    if due(other) returns those { these == those }
  }
}

fn is_spread_too_tight(study: Study) -> Bool {
  do_pairs_scatter(study) or has_many_near_misses(study)
}

// Whether the pairs lie further from their lines than the allowance for travel time explains.
fn do_pairs_scatter(study: Study) -> Bool {
  var squares = 0.0
  for stretch in study.stretches {
    for pair in stretch.pairs {
      squares += stretch.line.miss(study.evidence.reading(pair)).powi(2)
    }
  }

  count = study.pairing.pairs.size
  count >= fewest_for_scatter
    and (squares / F64(count)).sqrt() > widest_scatter * study.evidence.settings.spread_ms()
}

// An allowance that's far too small lets in only the pairs that happen to agree. It shows in those
// that it leaves out: lone tremors at both stations, nearly together more often than chance allows.
// Only tremors that were matched can have been left out by it.
fn has_many_near_misses(study: Study) -> Bool {
  if study.unrounded.is_empty() { return false }
  neighbor = study.neighbor_sieve.matched_of(study.evidence.neighbor)
  settings = study.evidence.settings
  reach = near_miss_reach * settings.spread_ms()
  var misses = 0.0, by_chance = 0.0
  for at in study.station_sieve.matched {
    expected = F64(study.unrounded[at].time) - settings.lag_ms()
    next = neighbor.partition_point(tremor => F64(tremor.stamp) < expected - reach)
    likelihood = 2.0 * reach / matching.spacing_near(next, neighbor)
    if study.partner_of(:station, at) is not none or likelihood > most_chance_of_near_miss {
      continue
    }

    by_chance += likelihood
    if neighbor.get(next) is some(tremor)
        and F64(tremor.stamp) <= expected + reach
        and study.partner_of(:neighbor, study.neighbor_sieve.matched[next]) is none {
      misses += 1.0
    }
  }

  misses > chance.ceiling(by_chance) + stray_near_misses
}

// Whether a line is as steep as the limit on drift allows, and so may need to be steeper.
fn is_drift_limit_reached(study: Study) -> Bool {
  steepest = study.evidence.settings.steepest_slope()
  study.stretches.any(
    stretch => stretch.pairs.size >= fewest_for_drift and stretch.line.slope.abs() >= steepest
  )
}

// The tremors of a swarm share a travel time, so theirs doesn't average out, and a move to another
// place can pass for a jump. Only the doubt about the average allows for that. Each place may be a
// whole allowance from the average, one either way, so such a jump is at most twice that.
fn could_travel_time_jump(fitted: [Stretch], evidence: Evidence) -> Bool {
  settings = evidence.settings
  for next in 1..fitted.size {
    if jumps.between(fitted[next - 1], fitted[next], evidence) is some(jump)
        and jump.length / 1000.0 <= 2.0 * settings.spread {
      return settings.lag_doubt < settings.spread
    }
  }

  false
}
