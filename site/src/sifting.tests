import random
import ./examples { Example }
import ./helpers/projects { strong_and_weak, strong_tremors, unequal_project }
import ./helpers/winters { count_shared, count_true, project_of }
import ./project { Project }
import ./report
import ./stamps { second }
import ./story
import ./study { Study }
import ./volcano { Recipe, Swarm, Upset }
import ./warnings

fn floors_of(study: Study) -> (F64?, F64?) {
  (study.station_sieve.floor, study.neighbor_sieve.floor)
}

test "Automatic finds the floor under the shared tremors, in whichever list has the others" {
  study = Study(unequal_project())
  expect floors_of(study) == (some(2.0), none) and study.station_sieve.faint_count() == 390
  expect report.as_csv(study) == report.as_csv(Study(unequal_project(floor: :at(2.0))))

  swapped = Study(unequal_project(station: strong_tremors(), neighbor: strong_and_weak()))
  expect floors_of(swapped) == (none, some(2.0)) and swapped.neighbor_sieve.faint_count() == 390
  expect swapped.pairing.pairs.size == 12 and swapped.verified_count() == 12
}

test "Automatic finds a floor for a few pairs, if they're most of the shorter list" {
  study = Study(unequal_project(neighbor: strong_tremors()[..7]))
  expect study.station_sieve.floor == 2.0 and study.pairing.pairs.size == 7
}

test "lists of like size get no floor" {
  study = Study(Example.long_winter.project())
  expect floors_of(study) == (none, none)
}

test "a list that's longer because it covers more days is matched as it would be with no floor" {
  var project = Example.long_winter.project()

  // The first line is a comment.
  project.station_text = project.station_text.lines()[..61].join("\n")
  study = Study(project)
  expect study.evidence.station.size == 60 and study.evidence.neighbor.size > 6 * 60
  expect study.pairing.pairs.size >= 48 and study.verified_count() == 60
  expect floors_of(study) == (none, none)
}

// A winter of 3,000 tremors, in which one station hears only the strongest.
fn unequal_recipe(seed: Int, deaf: Side, reach: F64) -> Recipe {
  Recipe {
    seed,
    days: 100.0,
    tremors_a_day: 30.0,
    lag_seconds: 0.0,
    station_reach: if deaf == :station { reach } else { 1.0 },
    neighbor_reach: if deaf == :neighbor { reach } else { 1.0 },
    upsets: [
      Upset { on_day: 0.0, seconds_a_day: 4.0 },
      Upset { on_day: 30.0, jump_seconds: -9000.0, seconds_a_day: -9.0 },
      Upset { on_day: 65.0, seconds_a_day: -6.0 },
    ],
  }
}

test "if either station hears only the strongest tremors, most are paired and most times verified" {
  set_time_limit(120s)
  (deaf, reach, hearing) = (Side.all[each(0..2)], each(0.1, 0.04), each(0.8, 1.0))
  var shared = 0, paired = 0, times = 0, verified = 0, warned = 0
  for seed in 0..20 {
    winter = volcano.simulate_winter(Recipe { ..unequal_recipe(seed, deaf, reach), hearing })
    study = Study(project_of(winter))
    shared += count_shared(winter)
    paired += count_true(study.pairing.pairs, winter)
    times += winter.truths.size
    verified += study.verified_count()
    if warnings.due(study).any(it => it != :small_jump) { warned += 1 }
    for at, it in study.corrections {
      if it.standing == :verified { expect (it.time - winter.truths[at].arrival).abs() < 2000 }
    }
  }

  expect paired * 100 >= shared * 90 and verified * 100 >= times * 80 and warned <= 2
}

test "unrelated lists get no verified time, however many floors are tried" {
  set_time_limit(120s)
  (deaf, reach, has_swarm) = (Side.all[each(0..2)], each(0.1, 0.04), each(false, true))
  for seed in 0..25 {
    var recipe = unequal_recipe(seed, deaf, reach)
    if has_swarm {
      recipe.tremors_a_day = 3.0
      recipe.swarms = [Swarm { on_day: 10.0, hours: 5.0, tremors: 1000 }]
    }

    station_text = volcano.simulate_winter(recipe).station
    neighbor_text = volcano.simulate_winter(Recipe { ..recipe, seed: seed + 1000 }).neighbor
    expect Study(Project { station_text, neighbor_text }).verified_count() == 0
  }
}

test "an automatic floor is on a list that's over twice the other, and gives more pairs than none" (
  seed: u16,
) {
  var rng = random.new(seed)
  deaf = Side.all[rng.below(2)]
  recipe = unequal_recipe(seed, deaf, 0.03 + 0.6 * rng.float())
  var project = project_of(volcano.simulate_winter(Recipe { ..recipe, tremors_a_day: 4.0 }))
  if rng.chance(0.3) { project.floor(Side.all[rng.below(2)]) = :at(1.5) }
  study = Study(project)
  for (side, other) in [(Side.station, Side.neighbor), (:neighbor, :station)] {
    if project.floor(side) != :automatic { continue }
    floor = study.sieve(side).floor else continue
    expect study.tremors(side).size > 2 * study.sieve(other).clear_count()
    var by_hand = copy project
    by_hand.floor(side) = :off
    expect study.pairing.pairs.size > Study(by_hand).pairing.pairs.size

    // Typing the floor that the page shows comes to the same.
    by_hand.floor(side) = :at(floor)
    expect study.pairing == Study(by_hand).pairing
  }
}

test "Automatic keeps 20,000 tremors within the 5,000" {
  station = strong_and_weak(weak: 19_989, from: "00:00:00.5", interval: second)
  study = Study(unequal_project(station: station))
  expect study.station_sieve.floor == 2.0 and study.pairing.pairs.size == 11
  expect study.corrections.size == 20_000 and study.verified_count() == 18_553
}

// Returns the floor and the clear count for a list that has this many tremors of each strength.
fn automatic_for(counts: [(Size, F64?)], pinned: [Size] = []) -> (F64?, Int) {
  tremors = counts.flat_map(((count, strength)) => List.filled(count, Tremor {
    stamp: 0,
    strength,
    line: 1,
  }))

  first = first_sieve(tremors, :automatic, pinned)
  (first.floor, first.clear_count())
}

test "a long list gets the lowest floor that's within the 5,000, or as near as its strengths allow" {
  expect automatic_for([(1, 1.0), (4999, 2.0)]) == (none, 5000)
  expect automatic_for([(1, 1.0), (1, 2.0), (4999, 3.0)]) == (some(2.0), 5000)
  expect automatic_for([(1, 1.0), (1, 2.0), (4999, 3.0)], pinned: [0]) == (some(3.0), 5000)
  expect automatic_for([(9, -1.0), (9, 0.0), (9, 1.0), (4990, none)]) == (some(1.0), 4999)
  expect automatic_for([(9, 1.0), (6000, 2.0)]) == (some(2.0), 6000)
  expect automatic_for([(6000, 2.0)]) == (none, 6000)
  expect automatic_for([(6000, none)]) == (none, 6000)
}

test "in the example of a station that hears ten times as many, Automatic finds the story" {
  study = Study(Example.keen_station.project())
  expect study.evidence.station.size / study.evidence.neighbor.size == 10
  expect study.station_sieve.faint_count() > 1000 and warnings.due(study) == []

  // The recipe has 3 min, but the pace changes too, somewhere between two pairs.
  expect story.chapters(study).map(it => it.title())
    == ["Gained 1.60 s a day", "Jumped back 2 min 58 s", "Gained 3.50 s a day"]
}
