import ./examples { Example }
import ./helpers/lists { at_unix_seconds, later_by }
import ./helpers/projects { project_with, two_places_project }
import ./helpers/winters { hard_winter, project_of }
import ./project { Project }
import ./settings { Settings }
import ./stamps { second }
import ./volcano { Recipe }

fn titles(study: Study) -> List<Text> { chapters(study).map(chapter => chapter.title()) }

test "the story of each example is the one in its recipe" {
  expect titles(Study(Example.long_winter.project())) == [
    "Gained 2.40 s a day",
    "Changed pace",
    "Gained 9.50 s a day",
    "Jumped back 21 min",
    "Gained 9.50 s a day",
    // The recipe has 9 min and 6 s a day, but this stretch has only five pairs to go by.
    "Jumped forward 9 min 1 s",
    "Gained 5.83 s a day",
    "Jumped back 5 min 10 s",
    "Gained 3.10 s a day",
  ]
  expect titles(Study(Example.flat_battery.project()))
    == ["Lost 1.80 s a day", "Jumped back 55.9 years", "Lost 4.20 s a day"]
}

// The neighbor's tremors, as a clock that's this many seconds ahead would list them.
fn steady_clock(ahead: Int, count: Int = 9) -> Study {
  neighbor = at_unix_seconds([0, 700, 1900, 2300, 4400, 5000, 7700, 8000, 9500][..count])
  Study(project_with(later_by(ahead * second, neighbor), neighbor))
}

expect headline(steady_clock(0)) == "The clock kept time."
expect headline(steady_clock(-75)) == "The clock was 1 min 15 s behind."

expect headline(steady_clock(5, count: 5))
  == "There are too few pairs to be sure what the clock did."

test "pairs in different stretches don't add up to enough" {
  seconds = [0, 700, 1900, 2300, 4400, 5000, 7700, 8000, 9500, 9900]
  stamped = seconds.map(it => it + if it < 5000 { 5 } else { 300 })
  study = Study(project_with(at_unix_seconds(stamped), at_unix_seconds(seconds)))
  expect study.stretches.map(stretch => stretch.pairs.size) == [5, 5]
  expect headline(study) == "There are too few pairs to be sure what the clock did."
}

expect worst_error(steady_clock(-75)) == -75_000
expect worst_error(steady_clock(5, count: 5)) is none

test "an allowance for travel time that's too small is noticed" {
  project = Example.long_winter.project()
  expect not is_spread_too_tight(Study(project))
  expect is_spread_too_tight(Study(Project { ..project, settings: Settings { spread: 0.4 } }))
}

// A clock that keeps time, with travel times that differ by up to this many seconds either way.
fn scattered(seed: Int, spread_seconds: F64, settings: Settings = Settings {}) -> Study {
  winter = volcano.simulate_winter(Recipe {
    seed,
    days: 100.0,
    tremors_a_day: 3.0,
    lag_seconds: 0.0,
    spread_seconds,
  })

  Study(Project { ..project_of(winter), settings })
}

test "an allowance that's ten times too small is noticed, though the pairs that it lets in agree" {
  study = scattered(2, 10.0)
  expect (worst_error(study) else 0).abs() > 5000
  expect is_spread_too_tight(study)
}

test "whatever the travel times, the page warns if they spoil a verified time, and not if they're allowed for" {
  spread = each(0.5, 1.5, 2.0, 3.0, 5.0, 10.0, 20.0, 40.0)
  for seed in 0..20 {
    study = scattered(seed, spread)
    if (worst_error(study) else 0).abs() > 1000 { expect is_spread_too_tight(study) }
    expect not is_spread_too_tight(scattered(seed, spread, settings: Settings {
      spread: 1.2 * spread,
    }))
  }
}

// Each travel time is within "One tremor may differ by", and the stamps are the true times.
test "if a perfect clock seems to jump, the page warns or its verified times are right" (
  first: u8,
  rest: u8,
  split: u8,
) {
  spread = each(0.3, 1.0, 4.0)
  most = (spread * 1000.0).to_int_clamped()
  project = two_places_project(
    Int(first) * 2 * most / 255 - most,
    most - Int(rest) * 2 * most / 255,
    count: 10 + Int(split) % 70,
  )
  lag_doubt = spread * each(0.0, 0.2, 1.0)
  study = Study(Project { ..project, settings: Settings { spread, lag_doubt } })
  if chapters(study).all(it => it.jump() is none) or warnings(study) != [] { return }
  for at, it in study.corrections {
    if it.standing == :verified {
      expect (it.time - study.evidence.station[at].stamp).abs() <= it.uncertainty
    }
  }
}

test "a jump either way is warned of up to just twice the spread" {
  ((spread, ms), sign, excess) = (each((1.0, 1000), (1.005, 1005)), each(1, -1), each(0, 1))
  project = two_places_project(-sign * ms, sign * (ms + excess))
  study = Study(Project { ..project, settings: Settings { spread } })
  expect chapters(study).count(it => it.jump() is not none) == 1
  expect warnings(study) == if excess == 0 { [Warning.small_jump] } else { [] }
}

test "swarms, bends and jumps don't bring on the warning about travel time" {
  winter = hard_winter(each(0..40))
  expect not is_spread_too_tight(Study(project_of(winter)))
}

test "in the example of a station that hears ten times as many, Automatic finds the story" {
  study = Study(Example.keen_station.project())
  expect study.evidence.station.size / study.evidence.neighbor.size == 10
  expect study.station_sieve.faint_count() > 1000 and warnings(study) == []

  // The recipe has 3 min, but the pace changes too, somewhere between two pairs.
  expect titles(study) == ["Gained 1.60 s a day", "Jumped back 2 min 58 s", "Gained 3.50 s a day"]
}
