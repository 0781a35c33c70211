import ./helpers/parts { corrected, seconds_of }

test "a tremor that could be on either side of a jump has an uncertainty that covers both" {
  found = corrected(
    [0, 10, 20, 400, 1060, 1070, 1080],
    [0, 10, 20, 1000, 1010, 1020],
    [(0, 0), (1, 1), (2, 2), (4, 3), (5, 4), (6, 5)],
  )
  expect found[3].time == 400_000 and found[3].standing == :between_stretches
  expect 60_000 < found[3].uncertainty < 61_500
}

test "a jump forward is placed in the longest silence, and the tremors on both sides allow for it" {
  found = corrected(
    [0, 10, 20, 200, 300, 800, 900, 1060, 1070, 1080],
    [0, 10, 20, 1000, 1010, 1020],
    [(0, 0), (1, 1), (2, 2), (7, 3), (8, 4), (9, 5)],
  )
  expect seconds_of(found[3..7]) == [200, 300, 740, 840]
  expect found[3..7].all(
    it => it.standing == :between_stretches and 60_000 < it.uncertainty < 61_500
  )
}

test "a jump back is placed where the stamps go back, and leaves no doubt" {
  found = corrected(
    [900, 910, 920, 950, 100, 200, 210, 220],
    [900, 910, 920, 1100, 1110, 1120],
    [(0, 0), (1, 1), (2, 2), (5, 3), (6, 4), (7, 5)],
  )
  expect seconds_of(found) == [900, 910, 920, 950, 1000, 1100, 1110, 1120]
  expect found.all(it => it.uncertainty < 1000)
}
