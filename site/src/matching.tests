import random
import ./helpers/lists { at_unix_seconds, list_of }
import ./helpers/parts { evidence_of, pinning }
import ./helpers/winters { count_shared, count_true, evidence_in, hard_winter }
import ./stamps { day, minute }
import ./volcano { Recipe, Swarm, Truth, Upset, Winter, autumn }

test "nearly every shared tremor is paired, and nearly every pair is true" {
  winter = hard_winter(each(0..40))
  pairs = find_pairs(evidence_in(winter), Rulings {}).pairs
  expect count_true(pairs, winter) >= count_shared(winter) - 2
  expect count_true(pairs, winter) >= pairs.size - 1
}

test "stations that share few of their tremors are still matched" {
  winter = volcano.simulate_winter(Recipe {
    seed: each(0..10),
    days: 100.0,
    tremors_a_day: 6.0,
    hearing: 0.35,
  })

  pairs = find_pairs(evidence_in(winter), Rulings {}).pairs
  expect count_true(pairs, winter) == pairs.size
  expect pairs.size * 100 >= count_shared(winter) * 90
}

test "a wrong pin is kept, and costs only the pairs that clash with it" {
  winter = hard_winter(1)
  free = find_pairs(evidence_in(winter), Rulings {})
  pin = Pair { station: free.pairs[40].station, neighbor: free.pairs[42].neighbor }
  pinned = find_pairs(evidence_in(winter), pinning([(pin.station, pin.neighbor)]))
  expect pinned.pairs == free.pairs[..40] + [pin] + free.pairs[43..]
}

test "a barred pair is left out, and nothing else is" {
  winter = hard_winter(2)
  free = find_pairs(evidence_in(winter), Rulings {})
  barred = find_pairs(evidence_in(winter), Rulings { bars: Set.of([free.pairs[10]]) })
  expect barred.pairs == free.pairs[..10] + free.pairs[11..]
}

test "one pin is enough for lists that are too short to have a rhythm" {
  evidence = evidence_of("5000\n5700\n6900", "0\n700.3\n1500")
  expect find_pairs(evidence, Rulings {}).pairs == []
  expect find_pairs(evidence, pinning([(0, 0)])) == pinning([(0, 0), (1, 1)]).pins
}

test "a pin at each end settles an even drumbeat" {
  drumbeat = list_of(at_unix_seconds(List.filled_by(200, at => at * 600)))
  pairs = find_pairs(evidence_of(drumbeat, drumbeat), pinning([(3, 0), (199, 196)])).pairs
  expect pairs == List.filled_by(197, at => Pair { station: at + 3, neighbor: at })
}

// An ordinary winter with a drumbeat in the middle, and no strengths to tell the beats apart. The
// station's clock is 30 s ahead throughout.
fn drumming_winter(seed: Int, beats: Int, period: Int, jitter: Int, hearing: F64) -> Winter {
  var rng = random.new(seed), winter = Winter {}, neighbor_count: Size = 0
  var origins = List.filled_by(400, _ => autumn + rng.below(100 * day))
  for beat in 0..beats {
    origins.push(autumn + 50 * day + beat * period + rng.below(jitter + 1))
  }

  for origin in origins.sorted() {
    var partner: Size? = none
    if rng.chance(hearing) {
      winter.neighbor.add("{stamps.plain(origin)}\n")
      partner = neighbor_count
      neighbor_count += 1
    }

    if rng.chance(hearing) {
      arrival = origin + 100 + rng.below(1400)
      winter.station.add("{stamps.plain(arrival + 30_000)}\n")
      winter.truths.push(Truth { arrival, partner })
    }
  }

  winter
}

test "a drumbeat among ordinary tremors is paired in step with them" {
  winter = drumming_winter(8, 150, minute, 0, 0.8)
  pairs = find_pairs(evidence_in(winter), Rulings {}).pairs
  expect count_true(pairs, winter) == pairs.size and pairs.size == count_shared(winter)
}

test "however regular a part of the winter is, its pairs are true and a steady clock stays steady" {
  set_time_limit(120s)
  (hearing, most_missed) = each((0.8, 2), (0.5, 6))
  for seed in 0..200 {
    var rng = random.new(seed)
    jitter = [0, 500, 2000, 5000][rng.below(4)]
    winter =
      drumming_winter(seed, 10 + rng.below(500), 15_000 + rng.below(20 * minute), jitter, hearing)
    evidence = evidence_in(winter)
    pairing = find_pairs(evidence, Rulings {})
    for stretch in stretches.fit(pairing, evidence)
        .filter(it => it.is_verified(evidence.settings)) {
      expect stretch.line.middle.error.is_near(30_000.0, 300.0)
    }

    found = count_true(pairing.pairs, winter)
    expect found >= pairing.pairs.size - 2 and found >= count_shared(winter) - most_missed
  }
}

test "a wrong pin in a swarm doesn't gather enough chance pairs to be verified" {
  seed = each(0..20)
  recipe = Recipe {
    seed,
    days: 1.0,
    tremors_a_day: 0.0,
    swarms: [Swarm { on_day: 0.0, hours: 3.0, tremors: 300 }],
  }

  other = volcano.simulate_winter(Recipe { ..recipe, seed: seed + 100 })
  evidence = evidence_of(volcano.simulate_winter(recipe).station, other.neighbor)
  fitted = stretches.fit(find_pairs(evidence, pinning([(100, 100)])), evidence)
  expect not fitted.any(stretch => stretch.is_verified(evidence.settings))
}

test "thousands of tremors that are half a minute apart are matched" {
  winter = volcano.simulate_winter(Recipe {
    seed: 1,
    days: 2.0,
    tremors_a_day: 3000.0,
    upsets: [Upset { on_day: 1.0, jump_seconds: 500.0, seconds_a_day: 4.0 }],
  })

  pairs = find_pairs(evidence_in(winter), Rulings {}).pairs
  expect count_true(pairs, winter) * 100 >= count_shared(winter) * 99
  expect count_true(pairs, winter) * 100 >= pairs.size * 99
}
