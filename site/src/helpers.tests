import ./catalog
import ./floors { Floor }
import ./pairing { Pair, Pairing, Rulings }
import ./project { Project }
import ./settings { Settings }
import ./sieve { Sieve }
import ./stamps { minute, second }
import ./stretches { Evidence }
import ./volcano { Recipe, Swarm, Upset, Winter }

// A winter with a swarm, a bend, a jump back of 25 hours and a small jump forward.
pub fn hard_winter(seed: Int) -> Winter {
  volcano.simulate_winter(Recipe {
    seed,
    days: 100.0,
    tremors_a_day: 3.0,
    swarms: [Swarm { on_day: 50.0, hours: 10.0, tremors: 100 }],
    upsets: [
      Upset { on_day: 0.0, seconds_a_day: 4.0 },
      Upset { on_day: 30.0, jump_seconds: -90_000.0, seconds_a_day: -9.0 },
      Upset { on_day: 55.0, seconds_a_day: -6.0 },
      Upset { on_day: 75.0, jump_seconds: 40.0, seconds_a_day: -6.0 },
    ],
  })
}

pub fn evidence_of(station: Str, neighbor: Str, settings: Settings = Settings {}) -> Evidence {
  Evidence {
    station: catalog.read_station(station).tremors,
    neighbor: catalog.read_neighbor(neighbor).tremors,
    settings,
  }
}

pub fn evidence_in(winter: Winter) -> Evidence {
  evidence_of(winter.station, winter.neighbor, settings: Settings { lag: 0.8 })
}

pub fn all_clear(evidence: Evidence) -> Sieve { Sieve(evidence.station, none, []) }

pub fn pinning(pairs: [(Size, Size)]) -> Rulings {
  var pins = Pairing()
  for (station, neighbor) in pairs { pins.add(Pair { station, neighbor }) }
  Rulings { pins }
}

pub fn count_true(pairs: [Pair], winter: Winter) -> Int {
  pairs.count(pair => winter.truths[pair.station].partner == pair.neighbor)
}

pub fn count_shared(winter: Winter) -> Int {
  winter.truths.count(truth => truth.partner is not none)
}

// Returns the stamp of a time of day on 2025-11-03.
pub fn stamp_at(time: Str) -> Int {
  stamps.read_date_time("2025-11-03", time) else panic("{time} isn't a time")
}

pub data Line { stamp: Int, strength: Text }

pub fn list_of(lines: [Line]) -> Text {
  lines.map(it => "{stamps.plain(it.stamp)} {it.strength}").join("\n")
}

pub fn short_list() -> List<Line> {
  times = """
    00:10:07 00:23:41 01:01:19 01:08:52 01:40:03 02:27:36
    03:42:14 04:05:48 04:11:25 05:00:57 05:19:09 06:16:33
    """
  times.words().list().map(time => Line { stamp: stamp_at(time), strength: "2" })
}

// The short list's tremors 30 s later, among weak ones that come at even intervals.
pub fn long_list(weak: Size = 390, from: Str = "00:00:00", interval: Int = minute) -> List<Line> {
  start = stamp_at(from)
  lines = short_list().map(it => Line { ..it, stamp: it.stamp + 30 * second })
    + List.filled_by(weak, at => Line { stamp: start + at * interval, strength: "0.5" })
  lines.sorted_by(it => it.stamp)
}

pub fn unequal_project(
  floor: Floor = :automatic,
  station: [Line] = long_list(),
  neighbor: [Line] = short_list(),
) -> Project {
  Project { station_text: list_of(station), neighbor_text: list_of(neighbor), station_floor: floor }
}
