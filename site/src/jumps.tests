import test_tabs
import ./examples { Example }
import ./helpers/exports { export_rows, unverified_lines }
import ./helpers/page { choose, figures, headline, open_saved, pin_lines, set, settle }
import ./helpers/parts { corrected, standings_of }
import ./helpers/projects { chance_pair_project }
import ./helpers/winters { project_of }
import ./story
import ./study { Study }
import ./volcano { Recipe, Swarm, Upset }
import ./words

test "on each side of a jump, the nearest pair and the lone tremors beside it need a pin" {
  // The clock jumps twice. Every other tremor in a stretch has no partner.
  station = [0, 5, 10, 15, 20, 1060, 1065, 1070, 1075, 1080, 2200, 2205, 2210, 2215, 2220]
  neighbor = [0, 10, 20, 1000, 1010, 1020, 2000, 2010, 2020]
  pairs: List<(Size, Size)> = [
    (0, 0), (2, 1), (4, 2), (5, 3), (7, 4), (9, 5), (10, 6), (12, 7), (14, 8),
  ]
  marks = [pairs[..0], pairs[1..2], pairs[2..3], pairs[3..4], pairs[5..7]].map(pins => {
    found = standings_of(corrected(station, neighbor, pairs, pins: pins))
    expect found.all(it => it is :verified | :next_to_jump)
    found.map(it => if it == :verified { "." } else { "j" }).join("")
  })

  expect marks == [
    "...jjjj.jjjj...",
    "...jjjj.jjjj...",
    ".....jj.jjjj...",
    "...jj...jjjj...",
    "...jjjj........",
  ]
}

test "a chance pair next to a jump isn't verified, and nor is the tremor before it" with test_tabs {
  tab = open_saved(project: chance_pair_project())
  expect headline(tab) == "The clock jumped once."
  expect unverified_lines(tab) == ["8: next to a jump", "9: next to a jump", "10: next to a jump"]
  expect figures(tab)[..2] == ["15 of 16", "13 of 16"]
  ninth = export_rows(tab)[8]
  expect ninth.cells(["corrected_time", "partner_time", "uncertainty_s"])
    == ["2025-11-03T04:05:00.000Z", "2025-11-03T04:05:00.000Z", "0.860"]
  expect export_rows(tab).all(row => row.cell("warning") == "")
}

test "a pin next to a jump verifies its own side of it" with test_tabs {
  tab = open_saved(project: chance_pair_project())
  pin_lines(tab, 10, 9)
  expect unverified_lines(tab) == ["8: next to a jump", "9: next to a jump"]
  pin_lines(tab, 9, 8)
  expect unverified_lines(tab) == [] and figures(tab)[1] == "16 of 16"
}

test "once a chance pair is ruled out, the pair before it is next to the jump" with test_tabs {
  tab = open_saved(project: chance_pair_project())
  choose(tab, "station", 9)
  choose(tab, "neighbor", 8)
  tab.click("Not a pair")
  settle()
  expect unverified_lines(tab) == [
    "7: next to a jump",
    "8: between two stretches",
    "9: between two stretches",
    "10: next to a jump",
  ]
}

test "a pair next to a jump counts in its stretch, and keeps any other reason" with test_tabs {
  tab = open_saved(project: chance_pair_project())
  set(tab, "Pairs to verify a stretch", "8")
  expect unverified_lines(tab)
    == ["8: next to a jump", "9: next to a jump"]
      + List.filled_by(7, at => "{10 + at}: too few pairs")
}

test "the tremors on either side of a change of pace are verified" {
  study = Study(Example.long_winter.project())
  bend = story.chapters(study)[1]
  expect bend.title() == "Changed pace"
  expect words.period(bend.from, bend.to) == "30 Nov 01:43 – 1 Dec 03:35"
  expect study.corrections
      .filter(it => it.time == bend.from or it.time == bend.to)
      .map(it => it.standing)
    == [:verified, :verified]
}

test "when a jump is found in a thick swarm, a chance pair leaves no verified time far out" {
  set_time_limit(120s)
  var with_chance_pair = 0
  for seed in 0..200 {
    jump_seconds = if seed % 2 == 0 { 600.0 } else { -200.0 }
    winter = volcano.simulate_winter(Recipe {
      seed,
      days: 2.0,
      tremors_a_day: 5.0,
      hearing: 0.5,
      lag_seconds: 0.0,
      swarms: [Swarm { on_day: 1.0, hours: 2.0, tremors: 100 }],
      upsets: [Upset { on_day: 1.02, jump_seconds, seconds_a_day: 0.0 }],
    })

    study = Study(project_of(winter))

    // With no pairs on one side, a jump can't be found, and the end of a list doesn't count as one.
    if study.stretches.size < 2 { continue }
    misses = List.filled_by(
      winter.truths.size,
      at => (study.time_of(at) - winter.truths[at].arrival).abs(),
    )
    if study.pairing.pairs.any(pair => misses[pair.station] > 5000) { with_chance_pair += 1 }
    for at, it in study.corrections {
      if it.standing == :verified { expect misses[at] <= 5000 }
    }
  }

  expect with_chance_pair >= 4
}
