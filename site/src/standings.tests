import ./helpers/parts { corrected, seconds_of, standings_of }

test "only tremors among enough pairs are verified" {
  found = corrected(
    [60, 150, 250, 270, 350, 1000, 1100, 1200],
    [100, 200, 300, 500, 600],
    [(1, 0), (2, 1), (4, 2), (5, 3), (6, 4)],
    pins: [(4, 2)],
  )
  expect seconds_of(found) == [10, 100, 200, 220, 300, 500, 600, 700]
  expect standings_of(found) == [
    :far_from_pairs, :verified, :verified, :verified, :verified, :few_pairs, :few_pairs,
    :far_from_pairs,
  ]

  // Three pairs give 2 × 500 ms / √3, and the doubt about travel time adds 200 ms.
  expect found[2].uncertainty == 778
}

test "of two unpaired tremors that are out of order, either could be wrong, so neither is verified" {
  found = corrected([0, 100, 160, 150, 200], [0, 100, 200], [(0, 0), (1, 1), (4, 2)])
  expect standings_of(found) == [:verified, :verified, :out_of_order, :out_of_order, :verified]
}

test "a long run without pairs is unverified, even inside a verified stretch" {
  unpaired = each(20, 21)
  station = List.filled_by(unpaired + 3, at => at * 100)
  last = station.size - 1
  found = corrected(station, [0, 100, last * 100], [(0, 0), (1, 1), (last, 2)])
  expect found.count(it => it.standing == :far_from_pairs) == if unpaired == 20 { 0 } else { 21 }
}

test "a jump in the lull between two swarms passes for drift, so a tremor there isn't verified" {
  // The clock jumps by 2 min on the 10th of 30 days, and only the station hears a tremor on the
  // 15th.
  (lull, spring) = (15 * 86_400, 30 * 86_400)
  found = corrected(
    [0, 100, 300, lull + 120, spring + 120, spring + 320, spring + 420],
    [0, 100, 300, spring, spring + 200, spring + 300],
    [(0, 0), (1, 1), (2, 2), (4, 3), (5, 4), (6, 5)],
  )
  expect seconds_of(found)[3] - lull > 55
  expect standings_of(found)
    == [:verified, :verified, :verified, :far_from_pairs, :verified, :verified, :verified]
}

test "a gap may be half of its stretch, or as long as it takes to drift by a travel time" {
  // At 20 s a day, it takes 4,320 s to drift by 1 s.
  (rest, longest) = each((10_000, 10_000), (100, 4319))
  gap = longest + each(0, 2)
  found =
    corrected([0, rest, rest + 50, rest + gap], [0, rest, rest + gap], [(0, 0), (1, 1), (3, 2)])
  expect (found[2].standing == :verified) == (gap == longest)
}
