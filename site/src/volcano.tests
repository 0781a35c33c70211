import ./catalog

test "the station's list is the true times plus the clock's error" {
  upsets: List<Upset> = [
    Upset { on_day: 0.0, seconds_a_day: 2.0 },
    Upset { on_day: 10.0, jump_seconds: -100.0, seconds_a_day: 1.0 },
  ]
  expect clock_error(upsets, autumn + 5 * day) == 10 * second
  expect clock_error(upsets, autumn + 13 * day) == -77 * second

  winter = simulate_winter(Recipe { seed: 1, days: 20.0, tremors_a_day: 5.0, upsets })
  station = catalog.read_station(winter.station).tremors
  neighbor = catalog.read_neighbor(winter.neighbor).tremors
  expect 60 < station.size == winter.truths.size
  for at, truth in winter.truths {
    expect 0 <= truth.arrival + clock_error(upsets, truth.arrival) - station[at].stamp < 10
    if truth.partner is some(partner) {
      expect 100 <= truth.arrival - neighbor[partner].stamp <= 1510
    }
  }
}
