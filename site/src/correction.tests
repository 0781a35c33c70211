import random
import ./helpers/parts { corrected, corrected_by, seconds_of, standings_of }
import ./helpers/winters { evidence_in, hard_winter }
import ./matching
import ./pairing { Rulings }
import ./volcano { Recipe, Swarm, Upset }

expect corrected([1, 2], [1, 2], []) == []

test "only tremors among enough pairs are verified" {
  found = corrected(
    [60, 150, 250, 270, 350, 1000, 1100, 1200],
    [100, 200, 300, 500, 600],
    [(1, 0), (2, 1), (4, 2), (5, 3), (6, 4)],
    pins: [(4, 2)],
  )
  expect seconds_of(found) == [10, 100, 200, 220, 300, 500, 600, 700]
  expect standings_of(found) == [
    :far_from_pairs, :verified, :verified, :verified, :verified, :few_pairs, :few_pairs,
    :far_from_pairs,
  ]

  // Three pairs give 2 × 500 ms / √3, and the doubt about travel time adds 200 ms.
  expect found[2].uncertainty == 778
}

test "on each side of a jump, the nearest pair and the lone tremors beside it need a pin" {
  // The clock jumps twice. Every other tremor in a stretch has no partner.
  station = [0, 5, 10, 15, 20, 1060, 1065, 1070, 1075, 1080, 2200, 2205, 2210, 2215, 2220]
  neighbor = [0, 10, 20, 1000, 1010, 1020, 2000, 2010, 2020]
  pairs: List<(Size, Size)> = [
    (0, 0), (2, 1), (4, 2), (5, 3), (7, 4), (9, 5), (10, 6), (12, 7), (14, 8),
  ]
  marks = [pairs[..0], pairs[1..2], pairs[2..3], pairs[3..4], pairs[5..7]].map(pins => {
    found = standings_of(corrected(station, neighbor, pairs, pins: pins))
    expect found.all(it => it is :verified | :next_to_jump)
    found.map(it => if it == :verified { "." } else { "j" }).join("")
  })

  expect marks == [
    "...jjjj.jjjj...",
    "...jjjj.jjjj...",
    ".....jj.jjjj...",
    "...jj...jjjj...",
    "...jjjj........",
  ]
}

// The clock goes back 100 s between the pairs that it stamps 1000 and 1050, so the overlap is from
// 900 to 1150. The pairs are pinned, so that none is doubted for being next to the jump.
fn around_jump_back(lone: [Int]) -> List<Correction> {
  paired = [700, 800, 1000, 1050, 1300, 1400]
  station = (paired.list() + lone).sorted()
  pairs = List.filled_by(6, at => (position_of(paired[at], station), Size(at)))
  found = corrected(station, [700, 800, 1000, 1150, 1400, 1500], pairs, pins: pairs)
  lone.map(stamp => found[position_of(stamp, station)])
}

fn position_of(stamp: Int, stamps: [Int]) -> Size { stamps.count(it => it < stamp) }

test "an overlap takes in its ends, and a tremor there keeps its time and any other reason" {
  found = around_jump_back([899, 900, 1020, 1150, 1151])
  expect standings_of(found)
    == [:verified, :shown_twice, :between_stretches, :shown_twice, :verified]
  expect seconds_of(found) == [899, 900, 1020, 1250, 1251]
  expect found.map(it => it.uncertainty / 1000) == [0, 100, 100, 100, 0]
}

test "a tremor in the overlaps of two jumps allows for the sides of both" {
  // The clock goes back 100 s, and then 300 s.
  pairs: List<(Size, Size)> = [
    (0, 0), (1, 1), (2, 2), (3, 3), (5, 4), (6, 5), (7, 6), (8, 7), (9, 8),
  ]
  found = corrected(
    [0, 10, 20, 30, 35, 40, 50, 60, 70, 80],
    [0, 10, 20, 130, 140, 150, 460, 470, 480],
    pairs,
    pins: pairs,
  )
  expect found[4].time == 135_000 and found[4].uncertainty / 1000 == 300
  expect found[4].standing == :shown_twice and found.count(it => it.standing == :verified) == 9
}

test "a mistyped stamp keeps its place, is marked, and moves no paired tremor" {
  found =
    corrected([0, 100, 99_999, 200, 300], [0, 100, 200, 300], [(0, 0), (1, 1), (3, 2), (4, 3)])
  expect found.map(it => it.time) == [0, 100_000, 199_999, 200_000, 300_000]
  expect standings_of(found) == [:verified, :verified, :out_of_order, :verified, :verified]
  expect found[2].uncertainty > 99_799_000
}

test "a mistyped stamp moves no paired tremor in an unverified stretch either" {
  found = corrected([0, 99_999, 100, 150], [0, 100], [(0, 0), (2, 1)])
  expect found.map(it => it.time) == [0, 99_999, 100_000, 150_000]
}

test "equal stamps end up a millisecond apart, and are still verified" {
  found = corrected([0, 100, 150, 150, 150, 200], [0, 100, 200], [(0, 0), (1, 1), (5, 2)])
  expect found.map(it => it.time) == [0, 100_000, 150_000, 150_001, 150_002, 200_000]
  expect found[4].uncertainty == found[2].uncertainty + 2
  expect found.all(it => it.standing == :verified)
}

test "of two unpaired tremors that are out of order, either could be wrong, so neither is verified" {
  found = corrected([0, 100, 160, 150, 200], [0, 100, 200], [(0, 0), (1, 1), (4, 2)])
  expect standings_of(found) == [:verified, :verified, :out_of_order, :out_of_order, :verified]
}

test "a long run without pairs is unverified, even inside a verified stretch" {
  unpaired = each(20, 21)
  station = List.filled_by(unpaired + 3, at => at * 100)
  last = station.size - 1
  found = corrected(station, [0, 100, last * 100], [(0, 0), (1, 1), (last, 2)])
  expect found.count(it => it.standing == :far_from_pairs) == if unpaired == 20 { 0 } else { 21 }
}

test "a jump in the lull between two swarms passes for drift, so a tremor there isn't verified" {
  // The clock jumps by 2 min on the 10th of 30 days, and only the station hears a tremor on the
  // 15th.
  (lull, spring) = (15 * 86_400, 30 * 86_400)
  found = corrected(
    [0, 100, 300, lull + 120, spring + 120, spring + 320, spring + 420],
    [0, 100, 300, spring, spring + 200, spring + 300],
    [(0, 0), (1, 1), (2, 2), (4, 3), (5, 4), (6, 5)],
  )
  expect seconds_of(found)[3] - lull > 55
  expect standings_of(found)
    == [:verified, :verified, :verified, :far_from_pairs, :verified, :verified, :verified]
}

test "a gap may be half of its stretch, or as long as it takes to drift by a travel time" {
  // At 20 s a day, it takes 4,320 s to drift by 1 s.
  (rest, longest) = each((10_000, 10_000), (100, 4319))
  gap = longest + each(0, 2)
  found =
    corrected([0, rest, rest + 50, rest + gap], [0, rest, rest + gap], [(0, 0), (1, 1), (3, 2)])
  expect (found[2].standing == :verified) == (gap == longest)
}

test "over many winters, the true time is nearly always within the uncertainty" {
  var total = 0, verified = 0, by_jumps = 0, missed = 0, widest = 0
  for seed in 0..40 {
    winter = hard_winter(seed)
    evidence = evidence_in(winter)
    pairing = matching.find_pairs(evidence, Rulings {})
    for at, correction in corrected_by(pairing, evidence) {
      miss = (correction.time - winter.truths[at].arrival).abs()
      total += 1
      if miss > correction.uncertainty { missed += 1 }
      if correction.standing == :next_to_jump { by_jumps += 1 }
      if correction.standing != :verified { continue }
      verified += 1
      widest = max(widest, correction.uncertainty)
      expect miss < 2000
    }
  }

  expect missed * 100 <= total and (verified + by_jumps) * 100 >= total * 98 and widest < 1200

  // Each winter has two jumps, and about one tremor in five has no partner.
  expect 40 * 4 <= by_jumps <= 40 * 6
}

// A quiet volcano with a few swarms, a neighbor that's off for a while, and a jump on any day.
fn patchy_winter(seed: Int) -> Recipe {
  var rng = random.new(seed)
  silent_from = 40.0 * rng.float()
  Recipe {
    seed,
    days: 60.0,
    tremors_a_day: 0.05 + 0.5 * rng.float(),
    swarms: List.filled_by(1 + rng.below(3), _ => Swarm {
      on_day: 60.0 * rng.float(),
      hours: 1.0 + 5.0 * rng.float(),
      tremors: 30,
    }),
    neighbor_outage: (silent_from, silent_from + 40.0 * rng.float()),
    upsets: [
      Upset { on_day: 0.0, seconds_a_day: 2.0 },
      Upset {
        on_day: 60.0 * rng.float(),
        jump_seconds: 600.0 * rng.float() - 300.0,
        seconds_a_day: 2.0,
      },
    ],
  }
}

test "however patchy the pairs are, a verified time is never far from the truth" {
  set_time_limit(120s)
  var paired = 0, verified = 0
  for seed in 0..1000 {
    winter = volcano.simulate_winter(patchy_winter(seed))
    evidence = evidence_in(winter)
    pairing = matching.find_pairs(evidence, Rulings {})
    paired += pairing.pairs.size
    for at, correction in corrected_by(pairing, evidence) {
      if correction.standing != :verified { continue }
      verified += 1
      expect (correction.time - winter.truths[at].arrival).abs() < 5000
    }
  }

  // Tremors that have no partner are still verified where it's safe.
  expect verified * 10 > paired * 11
}
