import codec
import sha256
import test_tabs
import ./examples { Example }
import ./helpers/exports { export_file, export_rows }
import ./helpers/page { choose, messages, open_lists, open_saved, pin_lines, set, settle }
import ./helpers/projects {
  doubtful_project, jump_back_project, neighbor_list, station_list, twelve_project,
}

test "the export has every tremor, with its time, uncertainty and standing" with test_tabs {
  tab = open_lists(station: "{station_list()}\n1762161630\nsmudge")
  pin_lines(tab, 10, 10)
  set(tab, "Pairs to verify a stretch", "8")
  file = export_file(tab)
  expect tab.is_visible("Exported 17 times. 10 are marked unverified. 1 line was left out.")
  expect tab.downloads().map(it => it.name) == ["corrected-times.csv"]
  lines = file.trim().split_text("\r\n").list().map(line => "{line}")
  expect lines.size == 18
  expect lines[0]
    == "line,recorded_time,corrected_time,uncertainty_s,clock_error_s,strength,status,note,partner_time,pinned,warning,faint"

  // Each uncertainty is 0.2 s + 1 s × √(1/n + d² / leverage), at d minutes from a stretch's middle.
  // It is rounded up.
  expect lines[6]
    == "6,2025-11-03T02:00:30.000Z,2025-11-03T02:00:00.000Z,0.608,30.000,1.5,unverified,too few pairs,,no,,no"
  expect lines[10]
    == "10,2025-11-03T05:10:30.000Z,2025-11-03T05:00:00.000Z,0.689,630.000,1.5,verified,,2025-11-03T05:00:00.000Z,yes,,no"
  expect lines[11]
    == "11,2025-11-03T05:29:30.000Z,2025-11-03T05:19:00.000Z,0.642,630.000,1.5,verified,,2025-11-03T05:19:00.000Z,no,,no"
  expect lines[17]
    == "17,2025-11-03T09:20:30.000Z,2025-11-03T09:10:00.000Z,0.903,630.000,,unverified,no pairs around it,,no,,no"
}

test "nothing can be exported without a fit, or while the fit is out of date" with test_tabs {
  tab = open_lists(station: "5")
  expect tab.is_disabled("Export CSV")
  tab.type("Station to correct", station_list())
  settle()
  expect tab.is_enabled("Export CSV")
  tab.type("Station to correct", "{station_list()}\n1762161630")
  expect tab.is_disabled("Export CSV")
}

test "no change to the settings, the neighbor or the pins can be missed by an export"
    with test_tabs {
  deed = each("set", "step", "paste", "pin")
  tab = open_saved()
  choose(tab, "station", 3)
  choose(tab, "neighbor", 3)

  match deed {
    "set" => {
      tab.type("Pairs to verify a stretch", "8")
      tab.press("enter")
    }
    "step" => tab.type("Give times to", "1 s")
    "paste" => tab.type("Trusted neighbor", "5\n{neighbor_list()}")
    else => tab.click("Pin")
  }

  expect tab.is_disabled("Export CSV")
  settle()
  expect tab.is_enabled("Export CSV")
}

test "the export calls a time unverified, whatever the reason" with test_tabs {
  tab = open_saved(project: doubtful_project())
  said = export_rows(tab).map(row => row.status_and_note())
  expect tab.is_visible("Exported 19 times. 12 are marked unverified.")
  expect said[..8].all(it => it == "unverified: too few pairs")
  expect said[8..13] == [
    "unverified: between two stretches",
    "unverified: next to a jump",
    "verified: ",
    "unverified: out of order",
    "verified: ",
  ]
  expect said[13..18].all(it => it == "verified: ") and said[18] == "unverified: no pairs around it"

  sorted = open_saved(project: jump_back_project(is_sorted: true))
  expect export_rows(sorted)[5..7].map(row => row.status_and_note())
    == ["verified: ", "unverified: stamp shown twice"]
}

test "at 0.001 s, the export is to the millisecond, even after a coarser step" with test_tabs {
  tab = open_saved(project: twelve_project(step: :second))
  tab.type("Give times to", "0.001 s")
  settle()
  expect export_file(tab)
    == """
      line,recorded_time,corrected_time,uncertainty_s,clock_error_s,strength,status,note,partner_time,pinned,warning,faint
      1,2025-11-03T00:10:37.000Z,2025-11-03T00:10:07.000Z,0.696,30.000,,verified,,2025-11-03T00:10:07.000Z,no,,no
      2,2025-11-03T00:24:11.249Z,2025-11-03T00:23:41.249Z,0.669,30.000,,verified,,2025-11-03T00:23:41.249Z,no,,no
      3,2025-11-03T01:01:49.250Z,2025-11-03T01:01:19.250Z,0.601,30.000,,verified,,2025-11-03T01:01:19.250Z,no,,no
      4,2025-11-03T01:09:22.499Z,2025-11-03T01:08:52.499Z,0.589,30.000,,verified,,2025-11-03T01:08:52.499Z,no,,no
      5,2025-11-03T01:40:33.500Z,2025-11-03T01:40:03.500Z,0.543,30.000,,verified,,2025-11-03T01:40:03.500Z,no,,no
      6,2025-11-03T02:28:06.744Z,2025-11-03T02:27:36.744Z,0.497,30.000,,verified,,2025-11-03T02:27:36.744Z,no,,no
      7,2025-11-03T03:42:44.745Z,2025-11-03T03:42:14.745Z,0.510,30.000,,verified,,2025-11-03T03:42:14.745Z,no,,no
      8,2025-11-03T04:06:18.995Z,2025-11-03T04:05:48.995Z,0.535,30.000,,verified,,2025-11-03T04:05:48.995Z,no,,no
      9,2025-11-03T04:11:55.004Z,2025-11-03T04:11:25.004Z,0.542,30.000,,verified,,2025-11-03T04:11:25.004Z,no,,no
      10,2025-11-03T05:01:27.050Z,2025-11-03T05:00:57.050Z,0.619,30.000,,verified,,2025-11-03T05:00:57.050Z,no,,no
      11,2025-11-03T05:19:39.949Z,2025-11-03T05:19:09.949Z,0.652,30.000,,verified,,2025-11-03T05:19:09.949Z,no,,no
      12,2025-11-03T06:00:29.600Z,2025-11-03T05:59:59.600Z,0.732,30.000,,verified,,2025-11-03T05:59:59.600Z,no,,no

      """.replace("\n", "\r\n")
  expect messages(tab) == ["Exported 12 times."]
}

// It has drift, a bend, jumps and swarms, so nearly any change to an answer shows here.
test "the long winter's export has just these bytes" {
  expect codec.hex(sha256.sha256(as_csv(Study(Example.long_winter.project()))))
    == "4346994d12d82938c23d06816257c25bcce2fca9158fb69ecca420299fb161ac"
}
