// The largest lists, through the whole page.
import test_tabs { css }
import ./helpers/exports { export_rows }
import ./helpers/page { figures, open_saved, settle }
import ./helpers/projects { strong_and_weak, unequal_project }
import ./helpers/winters { project_of }
import ./volcano { Recipe, Upset }

with test_tabs

test "the largest lists go through the page, and come out near their true times" {
  set_time_limit(120s)
  winter = volcano.simulate_winter(Recipe {
    seed: 1,
    days: 180.0,
    tremors_a_day: 144.0,
    lag_seconds: 0.0,
    upsets: [
      Upset { on_day: 0.0, seconds_a_day: 3.0 },
      Upset { on_day: 90.0, jump_seconds: -7200.0, seconds_a_day: -5.0 },
    ],
  })

  tab = open_saved(project: project_of(winter))
  file = export_rows(tab)
  expect file.size == 20_000 and file.count(row => row.is_verified) >= 19_800
  expect tab.has_text(css(".toast"), "{winter.truths.size - 20_000} lines were left out.")
  for at, row in file {
    if row.is_verified {
      expect (row.corrected - winter.truths[at].arrival).abs() < 200
    }
  }

  tab.type("Give times to", "1 s")
  settle()
  in_seconds = export_rows(tab)
  expect in_seconds.size == 20_000 and in_seconds.count(row => row.is_verified) >= 19_800
  for at, row in in_seconds {
    expect row.corrected % 1000 == 0 and (at == 0 or in_seconds[at - 1].corrected < row.corrected)
    expect (row.corrected - file[at].corrected).abs() + file[at].uncertainty == row.uncertainty
  }
}

test "a list holds 20,000 tremors, and the page says how many of its clear ones aren't matched" {
  set_time_limit(120s)
  station = strong_and_weak(weak: 19_989, from: "00:00:00.5", interval: 1000)
  is_off = each(false, true)
  tab = open_saved(
    project: unequal_project(floor: if is_off { :off } else { :at(2.0) }, station: station)
  )
  expect tab.texts(css(".problems > *"))
    == ["1 line is left out.", "Line 20001 is past the limit of 20,000 tremors."]
  if is_off {
    expect tab.texts(css(".station .unmatched strong")) == ["15,000 weren't matched."]
  } else {
    expect tab.count(css(".unmatched")) == 0
      and figures(tab)[..2] == ["11 of 11", "18,553 of 20,000"]
  }
}
