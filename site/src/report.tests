import test_tabs { open_tab }
import ./page_helpers { open_lists, pin, set, settle, station_list }

test "the export has every tremor, with its time, uncertainty and standing" with test_tabs {
  tab = open_lists(station: "{station_list()}\n1762161630\nsmudge")
  pin(tab, 10, 10)
  set(tab, "Pairs to verify a stretch", "8")
  tab.click("Export CSV")
  expect tab.is_visible("Exported 17 times. 9 are marked unverified. 1 line was left out.")
  expect tab.downloads().map(file => file.name) == ["corrected-times.csv"]
  lines = tab.downloads()[0].text().trim().split_text("\r\n").list().map(line => "{line}")
  expect lines.size == 18
  expect lines[0]
    == "line,recorded_time,corrected_time,uncertainty_s,clock_error_s,strength,status,note,partner_time,pinned"

  // Each uncertainty is 0.2 s + 1 s × √(1/n + d² / leverage), at d minutes from a stretch's middle.
  // It is rounded up.
  expect lines[6]
    == "6,2025-11-03T02:00:30.000Z,2025-11-03T02:00:00.000Z,0.608,30.000,1.5,unverified,too few pairs,,no"
  expect lines[10]
    == "10,2025-11-03T05:10:30.000Z,2025-11-03T05:00:00.000Z,0.689,630.000,1.5,verified,,2025-11-03T05:00:00.000Z,yes"
  expect lines[11]
    == "11,2025-11-03T05:29:30.000Z,2025-11-03T05:19:00.000Z,0.642,630.000,1.5,verified,,2025-11-03T05:19:00.000Z,no"
  expect lines[17]
    == "17,2025-11-03T09:20:30.000Z,2025-11-03T09:10:00.000Z,0.903,630.000,,unverified,no pairs around it,,no"
}

test "nothing can be exported without a fit, or while the fit is out of date" with test_tabs {
  tab = open_lists(station: "5")
  expect tab.is_disabled("Export CSV")
  tab.type("Station to correct", station_list())
  settle()
  expect tab.is_enabled("Export CSV")
  tab.type("Station to correct", "{station_list()}\n1762161630")
  expect tab.is_disabled("Export CSV")
}
