// Simulated winters, and how to measure a result against their truth.
import ../pairing { Pair }
import ../project { Project }
import ../settings { Settings }
import ../stretches { Evidence }
import ../volcano { Recipe, Swarm, Upset, Winter }
import ./parts { evidence_of }

// A winter with a swarm, a bend, a jump back of 25 hours and a small jump forward.
pub fn hard_winter(seed: Int) -> Winter {
  volcano.simulate_winter(Recipe {
    seed,
    days: 100.0,
    tremors_a_day: 3.0,
    swarms: [Swarm { on_day: 50.0, hours: 10.0, tremors: 100 }],
    upsets: [
      Upset { on_day: 0.0, seconds_a_day: 4.0 },
      Upset { on_day: 30.0, jump_seconds: -90_000.0, seconds_a_day: -9.0 },
      Upset { on_day: 55.0, seconds_a_day: -6.0 },
      Upset { on_day: 75.0, jump_seconds: 40.0, seconds_a_day: -6.0 },
    ],
  })
}

pub fn project_of(winter: Winter) -> Project {
  Project { station_text: winter.station, neighbor_text: winter.neighbor }
}

pub fn evidence_in(winter: Winter) -> Evidence {
  evidence_of(winter.station, winter.neighbor, settings: Settings { lag: 0.8 })
}

pub fn count_true(pairs: [Pair], winter: Winter) -> Int {
  pairs.count(pair => winter.truths[pair.station].partner == pair.neighbor)
}

pub fn count_shared(winter: Winter) -> Int {
  winter.truths.count(truth => truth.partner is not none)
}
