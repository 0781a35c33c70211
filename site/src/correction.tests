import random
import ./helpers/parts { corrected, corrected_by, standings_of }
import ./helpers/winters { evidence_in, hard_winter, project_of }
import ./matching
import ./pairing { Rulings }
import ./project { Project }
import ./study { Study }
import ./volcano { Recipe, Swarm, Upset }

expect corrected([1, 2], [1, 2], []) == []

test "a mistyped stamp keeps its place, is marked, and moves no paired tremor" {
  found =
    corrected([0, 100, 99_999, 200, 300], [0, 100, 200, 300], [(0, 0), (1, 1), (3, 2), (4, 3)])
  expect found.map(it => it.time) == [0, 100_000, 199_999, 200_000, 300_000]
  expect standings_of(found) == [:verified, :verified, :out_of_order, :verified, :verified]
  expect found[2].uncertainty > 99_799_000
}

test "a mistyped stamp moves no paired tremor in an unverified stretch either" {
  found = corrected([0, 99_999, 100, 150], [0, 100], [(0, 0), (2, 1)])
  expect found.map(it => it.time) == [0, 99_999, 100_000, 150_000]
}

test "equal stamps end up a millisecond apart, and are still verified" {
  found = corrected([0, 100, 150, 150, 150, 200], [0, 100, 200], [(0, 0), (1, 1), (5, 2)])
  expect found.map(it => it.time) == [0, 100_000, 150_000, 150_001, 150_002, 200_000]
  expect found[4].uncertainty == found[2].uncertainty + 2
  expect found.all(it => it.standing == :verified)
}

test "a winter whose clock is reset to 1970 eight times is corrected in its recorded order" {
  winter = volcano.simulate_winter(Recipe {
    seed: 1,
    days: 90.0,
    tremors_a_day: 4.5,
    lag_seconds: 0.0,
    // The first reset takes back all the years since 1970, and each later one its ten days.
    upsets: List.filled_by(8, at => Upset {
      on_day: 10.0 * F64(at + 1),
      jump_seconds: -864_000.0 - if at == 0 { F64(volcano.autumn / 1000) } else { 0.0 },
      seconds_a_day: 2.0,
    }),
  })

  study = Study(project_of(winter))
  expect study.stretches.size == 9 and study.corrections.size == winter.truths.size
  for at, it in study.corrections {
    expect study.evidence.station[at].line == at + 1
    expect (it.time - winter.truths[at].arrival).abs() <= it.uncertainty
  }
}

test "a clock that ends the winter being reset at every tremor keeps its recorded order" {
  autumn = volcano.simulate_winter(Recipe { seed: 1, days: 50.0, tremors_a_day: 3.0 })

  // With a failing battery, each stamp is only the seconds since the station last woke.
  wakings = List.filled_by(130, at => "{at * 24_103 % 40_000}\n").join("")
  study = Study(Project { ..project_of(autumn), station_text: autumn.station + wakings })
  expect study.evidence.station.map(tremor => tremor.line)
    == List.filled_by(autumn.truths.size + 130, at => at + 1)
  for at in autumn.truths.size..study.corrections.size {
    expect study.time_of(at) > volcano.autumn and study.corrections[at].standing != :verified
  }
}

test "over many winters, the true time is nearly always within the uncertainty" {
  var total = 0, verified = 0, by_jumps = 0, missed = 0, widest = 0
  for seed in 0..40 {
    winter = hard_winter(seed)
    evidence = evidence_in(winter)
    pairing = matching.find_pairs(evidence, Rulings {})
    for at, correction in corrected_by(pairing, evidence) {
      miss = (correction.time - winter.truths[at].arrival).abs()
      total += 1
      if miss > correction.uncertainty { missed += 1 }
      if correction.standing == :next_to_jump { by_jumps += 1 }
      if correction.standing != :verified { continue }
      verified += 1
      widest = max(widest, correction.uncertainty)
      expect miss < 2000
    }
  }

  expect missed * 100 <= total and (verified + by_jumps) * 100 >= total * 98 and widest < 1200

  // Each winter has two jumps, and about one tremor in five has no partner.
  expect 40 * 4 <= by_jumps <= 40 * 6
}

// A quiet volcano with a few swarms, a neighbor that's off for a while, and a jump on any day.
fn patchy_winter(seed: Int) -> Recipe {
  var rng = random.new(seed)
  silent_from = 40.0 * rng.float()
  Recipe {
    seed,
    days: 60.0,
    tremors_a_day: 0.05 + 0.5 * rng.float(),
    swarms: List.filled_by(1 + rng.below(3), _ => Swarm {
      on_day: 60.0 * rng.float(),
      hours: 1.0 + 5.0 * rng.float(),
      tremors: 30,
    }),
    neighbor_outage: (silent_from, silent_from + 40.0 * rng.float()),
    upsets: [
      Upset { on_day: 0.0, seconds_a_day: 2.0 },
      Upset {
        on_day: 60.0 * rng.float(),
        jump_seconds: 600.0 * rng.float() - 300.0,
        seconds_a_day: 2.0,
      },
    ],
  }
}

test "however patchy the pairs are, a verified time is never far from the truth" {
  set_time_limit(120s)
  var paired = 0, verified = 0
  for seed in 0..1000 {
    winter = volcano.simulate_winter(patchy_winter(seed))
    evidence = evidence_in(winter)
    pairing = matching.find_pairs(evidence, Rulings {})
    paired += pairing.pairs.size
    for at, correction in corrected_by(pairing, evidence) {
      if correction.standing != :verified { continue }
      verified += 1
      expect (correction.time - winter.truths[at].arrival).abs() < 5000
    }
  }

  // Tremors that have no partner are still verified where it's safe.
  expect verified * 10 > paired * 11
}
