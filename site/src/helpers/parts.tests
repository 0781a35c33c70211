// Makes the parts of a study, for tests that call one of its stages directly.
import ../catalog
import ../correction { Correction }
import ../fit { Fit }
import ../pairing { Pair, Pairing, Rulings }
import ../project { Mark, Tag }
import ../settings { Settings }
import ../sieve { Sieve }
import ../standings { Standing }
import ../stretches { Evidence }
import ./lists { at_unix_seconds, list_of }

pub fn evidence_of(station: Str, neighbor: Str, settings: Settings = Settings {}) -> Evidence {
  Evidence {
    station: catalog.read_station(station).tremors,
    neighbor: catalog.read_neighbor(neighbor).tremors,
    settings,
  }
}

pub fn pinning(pairs: [(Size, Size)]) -> Rulings {
  var pins = Pairing()
  for (station, neighbor) in pairs { pins.add(Pair { station, neighbor }) }
  Rulings { pins }
}

// Corrects the station's list by these pairs, with no tremor faint.
pub fn corrected_by(
  pairing: Pairing,
  evidence: Evidence,
  pins: Pairing = Pairing(),
) -> List<Correction> {
  (fitted, sieve) = (stretches.fit(pairing, evidence), Sieve(evidence.station, none, []))
  correction.correct(Fit { stretches: fitted, pairing, pins, sieve, evidence })
}

// Corrects the station's seconds by the given pairs alone. Three pairs verify a stretch.
pub fn corrected(
  station: [Int],
  neighbor: [Int],
  pairs: [(Size, Size)],
  pins: [(Size, Size)] = [],
) -> List<Correction> {
  evidence = evidence_of(
    list_of(at_unix_seconds(station)),
    list_of(at_unix_seconds(neighbor)),
    settings: Settings { fewest_pairs: 3 },
  )
  corrected_by(pinning(pairs).pins, evidence, pins: pinning(pins).pins)
}

pub fn seconds_of(corrections: [Correction]) -> List<Int> { corrections.map(it => it.time / 1000) }

pub fn standings_of(corrections: [Correction]) -> List<Standing> {
  corrections.map(it => it.standing)
}

// Names a pair by the Unix seconds of its tremors.
pub fn mark(station_seconds: Int, neighbor_seconds: Int, repeat: Int = 0) -> Mark {
  Mark {
    station: Tag { stamp: station_seconds * 1000, repeat },
    neighbor: Tag { stamp: neighbor_seconds * 1000, repeat: 0 },
  }
}
