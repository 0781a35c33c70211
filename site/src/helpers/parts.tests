// Makes the parts of a study, for tests that call one of its stages directly.
import ../catalog
import ../pairing { Pair, Pairing, Rulings }
import ../settings { Settings }
import ../sieve { Sieve }
import ../stretches { Evidence }

pub fn evidence_of(station: Str, neighbor: Str, settings: Settings = Settings {}) -> Evidence {
  Evidence {
    station: catalog.read_station(station).tremors,
    neighbor: catalog.read_neighbor(neighbor).tremors,
    settings,
  }
}

pub fn all_clear(evidence: Evidence) -> Sieve { Sieve(evidence.station, none, []) }

pub fn pinning(pairs: [(Size, Size)]) -> Rulings {
  var pins = Pairing()
  for (station, neighbor) in pairs { pins.add(Pair { station, neighbor }) }
  Rulings { pins }
}
