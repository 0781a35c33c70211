import ./stamps { day, second }

// One pair a day, whose errors are these many seconds.
fn daily(errors: [Int], settings: Settings = Settings {}) -> (Pairing, Evidence) {
  var pairing = Pairing(), evidence = Evidence { station: [], neighbor: [], settings }
  for at, error in errors {
    time = (20_000 + at) * day
    evidence.station.push(Tremor { stamp: time + error * second, strength: none, line: at + 1 })
    evidence.neighbor.push(Tremor { stamp: time, strength: none, line: at + 1 })
    pairing.add(Pair { station: at, neighbor: at })
  }

  (pairing, evidence)
}

fn outline(errors: [Int]) -> Text {
  (pairing, evidence) = daily(errors)
  stretches = fit(pairing, evidence)
  var parts = List<Text>()
  for at, stretch in stretches {
    if at > 0 {
      parts.push(match break_between(stretches[at - 1], stretch, evidence) {
        :bend => "bend"
        :jump(size) => "jump {(size / 1000.0).to_fixed(0)}"
      })
    }

    parts.push("{stretch.pairs.size} at {(stretch.line.slope * 86_400.0).to_fixed(1)}")
  }

  parts.join(", ")
}

expect outline([]) == ""
expect outline([7]) == "1 at 0.0"
expect outline([0, 2, 4, 6, 8, 10]) == "6 at 2.0"
expect outline([0, 2, 4, 6, 68, 70, 72]) == "4 at 2.0, jump 60, 3 at 2.0"
expect outline([0, 4, 8, 12, 16, 15, 9, 3, -3]) == "5 at 4.0, bend, 4 at -6.0"
expect outline([5, 5, 5, 5, 905, 5, 5, 5]) == "4 at 0.0, jump 900, 1 at 0.0, jump -900, 3 at 0.0"

// A clock that's reset to 1970 still has its drift measured.
expect outline([0, 3, 6, -1_728_000_000, -1_727_999_997, -1_727_999_994])
  == "3 at 3.0, jump -1728000009, 3 at 3.0"

test "travel time isn't counted as clock error" {
  (pairing, evidence) = daily([3, 3, 3, 3], settings: Settings { lag: 2.5 })
  expect fit(pairing, evidence)[0].line.error_at(F64(20_001 * day)).is_near(500.0, 0.001)
}

test "a line's margin is two standard errors, and grows away from its pairs" {
  (pairing, evidence) = daily([0, 0, 0, 0])
  line = fit(pairing, evidence)[0].line

  // The noise is 500 ms. The days are 0.5 and 1.5 from their middle, so their squares add up to 5.
  expect line.margin_at(20_001.5 * F64(day)).is_near(1000.0 / 2.0, 0.001)
  expect line.margin_at(20_011.5 * F64(day)).is_near(1000.0 * (0.25 + 100.0 / 5.0).sqrt(), 2.0)
}

// Tries every way to cut the readings.
fn least_cost(readings: [Reading], price: F64) -> F64 {
  var least = if readings.is_empty() { 0.0 } else { F64.infinity() }
  for end in 1..=readings.size {
    least = min(least, misfit_of(readings[..end]) + price + least_cost(readings[end..], price))
  }

  least
}

fn misfit_of(readings: [Reading]) -> F64 {
  var tally = Tally(Settings {})
  for reading in readings { tally.add(reading) }
  tally.misfit()
}

test "no other way to cut the pairs fits better" (errors: [i8; 9]) {
  (pairing, evidence) = daily(errors.map(error => Int(error) % 16))
  price = 3.0 * 10.0.ln() + 8.0
  var cost = 0.0
  for stretch in fit(pairing, evidence) {
    cost += misfit_of(stretch.pairs.map(pair => evidence.reading(pair))) + price
  }

  expect cost.is_near(least_cost(pairing.pairs.map(pair => evidence.reading(pair)), price), 0.01)
}
