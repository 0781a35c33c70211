// Makes the parts of a study, for tests that call one of its stages directly.
import ../catalog
import ../correction { Correction, Standing }
import ../pairing { Pair, Pairing, Rulings }
import ../settings { Settings }
import ../sieve { Sieve }
import ../stretches { Evidence }
import ./lists { at_unix_seconds, list_of }

pub fn evidence_of(station: Str, neighbor: Str, settings: Settings = Settings {}) -> Evidence {
  Evidence {
    station: catalog.read_station(station).tremors,
    neighbor: catalog.read_neighbor(neighbor).tremors,
    settings,
  }
}

pub fn all_clear(evidence: Evidence) -> Sieve { Sieve(evidence.station, none, []) }

pub fn pinning(pairs: [(Size, Size)]) -> Rulings {
  var pins = Pairing()
  for (station, neighbor) in pairs { pins.add(Pair { station, neighbor }) }
  Rulings { pins }
}

// Corrects the station's seconds by the given pairs alone. Three pairs verify a stretch.
pub fn corrected(
  station: [Int],
  neighbor: [Int],
  pairs: [(Size, Size)],
  pins: [(Size, Size)] = [],
) -> List<Correction> {
  evidence = evidence_of(
    list_of(at_unix_seconds(station)),
    list_of(at_unix_seconds(neighbor)),
    settings: Settings { fewest_pairs: 3 },
  )
  correction.correct(
    stretches.fit(pinning(pairs).pins, evidence),
    pinning(pins).pins,
    all_clear(evidence),
    evidence,
  )
}

pub fn seconds_of(corrections: [Correction]) -> List<Int> { corrections.map(it => it.time / 1000) }

pub fn standings_of(corrections: [Correction]) -> List<Standing> {
  corrections.map(it => it.standing)
}
