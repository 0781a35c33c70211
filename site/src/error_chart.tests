import test_tabs { BrowserTab, css }
import ./helpers/page { open_lists, open_saved, path_starts, percent_in, set }
import ./helpers/projects { chance_pair_project, doubtful_project, jump_back_project, station_list }

with test_tabs

// The chart runs from minute 10 to minute 540, with 1.5% more at each end.
fn across(minutes: F64) -> F64 { (minutes - 10.0 + 7.95) / 545.9 * 1000.0 }

// Returns how far down the axis puts one of its labels.
fn down(tab: BrowserTab, label: Str) -> F64 {
  at = tab.texts(css(".error-axis text")).find(label) else panic("the axis has no {label}")
  percent_in(tab, ".error-axis text:nth-of-type({at + 1})", "y") * 10.0
}

test "each pair is drawn at its true time and its error, and the jump is flagged between them" {
  tab = open_lists()
  per_second = (down(tab, "+10 min") - down(tab, "0")) / 600.0
  minutes = [10, 23, 61, 68, 100, 147, 222, 251, 300, 319, 376, 410, 452, 465, 540]
  dots = path_starts(tab, ".dots")
  expect dots.size == 15 and per_second < 0.0
  for at, (x, y) in dots {
    expect x.is_near(across(F64(minutes[at])), 0.1)
    expect y.is_near(down(tab, "0") + per_second * (if at < 7 { 30.0 } else { 630.0 }), 0.3)
  }

  expect path_starts(tab, ".fit:nth-of-type(4)") == [dots[0]]
  expect path_starts(tab, ".fit:nth-of-type(5)") == [dots[7]]
  expect tab.texts(css(".flag")) == ["+10 min"]
  expect percent_in(tab, ".flag line", "x1").is_near(across(236.5) / 10.0, 0.01)
  expect tab.texts(css(".error-chart .time-axis text")) == ["02:00", "04:00", "06:00", "08:00"]
}

test "the other lenses take out the jumps, and then the whole fit" {
  tab = open_lists()
  tab.click("Without jumps")
  expect path_starts(tab, ".dots").all(dot => dot.1.is_near(down(tab, "+30 s"), 0.2))
  tab.click("Left over")
  expect path_starts(tab, ".dots").all(dot => dot.1.is_near(500.0, 0.1))

  // At the first pair, the margin is 0.558 s and the doubt about travel time is 0.2 s.
  per_second = (down(tab, "+0.50 s") - 500.0) * 2.0
  expect path_starts(tab, ".band:nth-of-type(1)")[0].1.is_near(500.0 + 0.758 * per_second, 1.0)
}

test "a stretch with too few pairs is shaded and dashed" {
  tab = open_lists()
  shade = ".error-chart rect.unverified"

  // At first, only the pairs on either side of the jump are shaded.
  expect tab.count(css(shade)) == 1 and tab.count(css(".fit.unsure")) == 0
  expect percent_in(tab, shade, "x").is_near(across(147.0) / 10.0, 0.01)
  expect percent_in(tab, shade, "width").is_near((across(300.0) - across(147.0)) / 10.0, 0.01)
  set(tab, "Pairs to verify a stretch", "8")
  expect tab.count(css(".fit.unsure")) == 1
  expect percent_in(tab, shade, "x").is_near(across(10.0) / 10.0, 0.01)
  expect percent_in(tab, shade, "width").is_near((across(300.0) - across(10.0)) / 10.0, 0.01)
}

test "a chance pair next to a jump is shaded, with the tremor before it and the pair after it" {
  tab = open_saved(project: chance_pair_project())
  shade = ".error-chart rect.unverified"

  // The chart is 468.65 minutes wide, and the verified times round the jump are at 222 and 300.
  expect tab.count(css(shade)) == 1
  expect percent_in(tab, shade, "x").is_near((222.0 - 10.0 + 6.825) / 4.6865, 0.01)
  expect percent_in(tab, shade, "width").is_near((300.0 - 222.0) / 4.6865, 0.01)
}

test "a pair that's late is drawn above the others" {
  tab = open_lists(station: station_list().replace("1762134030 ", "1762134030.7 "))
  tab.click("Left over")
  dots = path_starts(tab, ".dots")

  // It's the fifth of seven pairs and near their middle, so the line takes a seventh of its 0.7 s.
  per_second = (down(tab, "+0.50 s") - down(tab, "0")) * 2.0
  expect ((dots[4].1 - down(tab, "0")) / per_second).is_near(0.6, 0.01)
}

// Expects just these periods to be shaded. The chart runs from minute 10 to minute `last`, with
// 1.5% more at each end.
fn expect_shaded(tab: BrowserTab, periods: [(F64, F64)], last: F64) {
  shade = ".error-chart rect.unverified"
  (margin, percent) = (0.015 * (last - 10.0), 0.0103 * (last - 10.0))
  expect tab.count(css(shade)) == periods.size
  for at, (from, to) in periods {
    one = "{shade}:nth-of-type({at + 1})"
    expect percent_in(tab, one, "x").is_near((from - 10.0 + margin) / percent, 0.02)
    expect percent_in(tab, one, "width").is_near((to - from) / percent, 0.02)
  }
}

test "every unverified tremor is shaded, whatever the reason" {
  doubtful = open_saved(project: doubtful_project())
  expect_shaded(doubtful, [(10.0, 300.0), (300.0, 319.0), (540.0, 549.5)], 549.5)

  // Each period reaches to the verified times round it. The second is the one next to the jump.
  sorted = open_saved(project: jump_back_project(is_sorted: true))
  periods = [(105.0, 147.0), (147.0, 251.0), (251.0, 273.0), (273.0, 300.0), (300.0, 308.0)]
  expect_shaded(sorted, periods, 465.0)
}
