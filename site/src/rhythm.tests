import ./catalog
import ./helpers/lists { at_unix_seconds, list_of }
import ./helpers/winters { count_shared, count_true, hard_winter }
import ./volcano { Recipe, Swarm }

fn proposals(station: Str, neighbor: Str) -> List<Pair> {
  propose(
    catalog.read_station(station).tremors,
    catalog.read_neighbor(neighbor).tremors,
    Rulings {},
    Settings {},
  )
}

test "a rhythm is found under any offset, past tremors that only one station heard" {
  found =
    proposals("70000\n71300\n72000\n75100\n75900\n79000", "0\n1300.4\n5100\n5500\n5899.7\n9000.2")
  expect found.map(pair => (Int(pair.station), Int(pair.neighbor)))
    == [(0, 0), (1, 1), (3, 2), (4, 4), (5, 5)]
}

test "most pairs are found across drift and jumps, and hardly any are false" {
  winter = hard_winter(each(0..10))

  found = proposals(winter.station, winter.neighbor)
  expect count_true(found, winter) * 100 >= count_shared(winter) * 85
  expect count_true(found, winter) * 100 >= found.size * 98
}

test "lists from different volcanoes give no pairs" {
  seed = each(0..10)
  recipe = Recipe {
    seed,
    days: 60.0,
    tremors_a_day: 4.0,
    swarms: [Swarm { on_day: 20.0, hours: 3.0, tremors: 150 }],
  }

  other = Recipe { ..recipe, seed: seed + 100 }
  expect proposals(volcano.simulate_winter(recipe).station, volcano.simulate_winter(other).neighbor)
    == []
}

test "an even drumbeat fits at every offset, so it gives no pairs" {
  drumbeat = list_of(at_unix_seconds(List.filled_by(each(12, 100, 400), at => at * 600)))
  expect proposals(drumbeat, drumbeat) == []
}

test "tremors of equal strength share a rank" {
  tremors = catalog.read_station("1 5\n2 900\n3\n4 5\n5 0.1").tremors
  expect strength_ranks(tremors) == [0.5, 0.875, none, 0.5, 0.125]
}
