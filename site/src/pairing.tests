fn pair(station: Size, neighbor: Size) -> Pair { Pair { station, neighbor } }

test "a pair that shares a tremor with another, or crosses it, is refused" {
  var pairing = Pairing()
  expect pairing.add(pair(5, 7))
  expect not pairing.add(pair(5, 9)) and not pairing.add(pair(2, 7))
  expect not pairing.add(pair(6, 3)) and not pairing.add(pair(4, 8))
  expect pairing.add(pair(1, 0))
  expect pairing.pairs == [pair(1, 0), pair(5, 7)]
  expect pairing.partner_of_station(5) == 7 and pairing.partner_of_station(4) is none
  expect pairing.partner_of_neighbor(0) == 1 and pairing.partner_of_neighbor(8) is none
}

test "pins come first, then the earlier proposals, and a barred pair never" {
  var pins = Pairing()
  pins.add(pair(2, 2))
  rulings = Rulings { pins, bars: Set.of([pair(4, 4)]) }
  settled = rulings.settle([pair(2, 3), pair(4, 4), pair(4, 5), pair(4, 6), pair(0, 1)])
  expect settled.pairs == [pair(0, 1), pair(2, 2), pair(4, 5)]
}
