import test_tabs { BrowserTab, css }
import ./examples { Example }
import ./helpers/exports { Exported, export_rows }
import ./helpers/page { figures, open_example, open_saved, set }
import ./helpers/projects { fast_drift_project, scattered_project, two_places_project }
import ./helpers/winters { hard_winter, project_of }
import ./project { Project }
import ./settings { Settings }
import ./story
import ./volcano { Recipe, Upset }

const small_jump = "a jump may be a change of travel time"

// Returns each row's status and warning.
fn statuses_and_warnings(tab: BrowserTab) -> List<Text> {
  export_rows(tab).map(row => row.cells(["status", "warning"]).join(": "))
}

fn warnings_in(file: [Exported]) -> List<Text> { file.map(row => row.cell("warning")) }

test "every row carries the warning about drift, and is still verified" with test_tabs {
  tab = open_saved(project: fast_drift_project())
  expect statuses_and_warnings(tab) == ["verified: drift is faster than allowed"; 15]
  set(tab, "Most drift in a day", "30")
  expect statuses_and_warnings(tab) == ["verified: "; 15]
}

test "every row carries the warning about travel time, and is still verified" with test_tabs {
  tab = open_saved(project: scattered_project())
  expect statuses_and_warnings(tab) == ["verified: travel times vary more than allowed"; 24]
  set(tab, "One tremor may differ by", "2")
  expect statuses_and_warnings(tab) == ["verified: "; 24]
}

test "an allowance for travel time that's too small is noticed" {
  project = Example.long_winter.project()
  expect not is_spread_too_tight(Study(project))
  expect is_spread_too_tight(Study(Project { ..project, settings: Settings { spread: 0.4 } }))
}

// A clock that keeps time, with travel times that differ by up to this many seconds either way.
fn scattered(seed: Int, spread_seconds: F64, settings: Settings = Settings {}) -> Study {
  winter = volcano.simulate_winter(Recipe {
    seed,
    days: 100.0,
    tremors_a_day: 3.0,
    lag_seconds: 0.0,
    spread_seconds,
  })

  Study(Project { ..project_of(winter), settings })
}

test "an allowance that's ten times too small is noticed, though the pairs that it lets in agree" {
  study = scattered(2, 10.0)
  expect (story.worst_error(study) else 0).abs() > 5000
  expect is_spread_too_tight(study)
}

test "whatever the travel times, the page warns if they spoil a verified time, and not if they're allowed for" {
  spread = each(0.5, 1.5, 2.0, 3.0, 5.0, 10.0, 20.0, 40.0)
  for seed in 0..20 {
    study = scattered(seed, spread)
    if (story.worst_error(study) else 0).abs() > 1000 { expect is_spread_too_tight(study) }
    expect not is_spread_too_tight(scattered(seed, spread, settings: Settings {
      spread: 1.2 * spread,
    }))
  }
}

test "swarms, bends and jumps don't bring on the warning about travel time" {
  winter = hard_winter(each(0..40))
  expect not is_spread_too_tight(Study(project_of(winter)))
}

// Each travel time is within "One tremor may differ by", and the stamps are the true times.
test "if a perfect clock seems to jump, the page warns or its verified times are right" (
  first: u8,
  rest: u8,
  split: u8,
) {
  spread = each(0.3, 1.0, 4.0)
  most = (spread * 1000.0).to_int_clamped()
  project = two_places_project(
    Int(first) * 2 * most / 255 - most,
    most - Int(rest) * 2 * most / 255,
    count: 10 + Int(split) % 70,
  )
  lag_doubt = spread * each(0.0, 0.2, 1.0)
  study = Study(Project { ..project, settings: Settings { spread, lag_doubt } })
  if story.chapters(study).all(it => it.jump() is none) or due(study) != [] { return }
  for at, it in study.corrections {
    if it.standing == :verified {
      expect (it.time - study.evidence.station[at].stamp).abs() <= it.uncertainty
    }
  }
}

test "a jump either way is warned of up to just twice the spread" {
  ((spread, ms), sign, excess) = (each((1.0, 1000), (1.005, 1005)), each(1, -1), each(0, 1))
  project = two_places_project(-sign * ms, sign * (ms + excess))
  study = Study(Project { ..project, settings: Settings { spread } })
  expect story.chapters(study).count(it => it.jump() is not none) == 1
  expect due(study) == if excess == 0 { [Warning.small_jump] } else { [] }
}

test "a swarm from one place that passes for a jump is warned of, until it's allowed for"
    with test_tabs {
  tab = open_saved(project: two_places_project(-800, 800))
  expect tab.is_visible("Jumped forward 1.60 s") and figures(tab)[1] == "88 of 90"
  expect tab.texts(css(".alert")) == [
    "So small a jump may be tremors from another place, and not the clock. Try raising “That average is known to” to match “One tremor may differ by”.",
  ]
  expect warnings_in(export_rows(tab)) == [small_jump; 90]
  expect tab.is_visible(
    "Exported 90 times. 2 are marked unverified. The file carries a warning: {small_jump}."
  )

  set(tab, "That average is known to", "0.9")
  expect warnings_in(export_rows(tab)) == [small_jump; 90]
  set(tab, "That average is known to", "1")
  expect warnings_in(export_rows(tab)) == [""; 90] and tab.count(css(".alert")) == 0
  verified = export_rows(tab).filter(row => row.is_verified)
  expect verified.size == 88 and verified.all(row => row.error.abs() <= row.uncertainty)
}

test "a jump is only warned of if travel times could make it" with test_tabs {
  tab = open_saved(project: two_places_project(-1200, 1200))
  expect tab.is_visible("Jumped forward 2.40 s") and warnings_in(export_rows(tab)) == [""; 90]
  set(tab, "One tremor may differ by", "1.5")
  expect warnings_in(export_rows(tab)) == [small_jump; 90]
}

test "a small jump among scattered pairs gets both warnings" with test_tabs {
  tab = open_saved(project: two_places_project(-800, 800, scatter: 700))
  expect tab.is_visible("Jumped forward 1.57 s") and tab.count(css(".alert")) == 2
  both = "travel times vary more than allowed; {small_jump}"
  expect warnings_in(export_rows(tab)) == List.filled(90, "{both}")
  expect tab.is_visible(
    "Exported 90 times. 2 are marked unverified. The file carries a warning: {both}."
  )
}

test "the export and its message have just the warnings that the page shows" with test_tabs {
  (is_fast, is_wide) = (each(false, true), each(false, true))
  winter = volcano.simulate_winter(Recipe {
    seed: 1,
    days: 20.0,
    tremors_a_day: 4.0,
    lag_seconds: 0.0,
    spread_seconds: if is_wide { 1.5 } else { 0.5 },
    upsets: [Upset { on_day: 0.0, seconds_a_day: if is_fast { 21.0 } else { 2.0 } }],
  })

  tab = open_saved(project: project_of(winter))
  alerts = tab.texts(css(".alert")).join(" ")
  expect alerts.contains("Try raising “Most drift in a day”.") == is_fast
  expect alerts.contains("Try raising “One tremor may differ by”.") == is_wide

  // Drift that isn't allowed for is cut into jumps, and in one of these winters a jump is small.
  has_small_jump = tab.is_visible("Jumped forward 1.98 s")
  expect alerts.contains("So small a jump") == has_small_jump

  warning = match (is_fast, is_wide) {
    (true, true) => "drift is faster than allowed; travel times vary more than allowed"
    (true, false) => "drift is faster than allowed; a jump may be a change of travel time"
    (false, true) => "travel times vary more than allowed"
    (false, false) => ""
  }

  expect export_rows(tab).map(row => row.cell("warning"))
    == List.filled(winter.truths.size, "{warning}")
  expect tab.has_text(css(".toast"), "warning") == (is_fast or is_wide)
  if warning != "" {
    expect tab.has_text(css(".toast"), "The file carries a warning: {warning}.")
  }
}

test "the page says when a limit is too tight for the lists" with test_tabs {
  tab = open_example()
  expect tab.count(css(".alert")) == 0
  set(tab, "Most drift in a day", "8")
  expect tab.has_text(css(".alert"), "Try raising “Most drift in a day”.")
  tab.click("Undo")
  expect tab.value("Most drift in a day") == "20"
  set(tab, "One tremor may differ by", "0.4")
  expect tab.has_text(css(".alert"), "Try raising “One tremor may differ by”.")
}
