import test_tabs { css }
import ./helpers/exports { export_file }
import ./helpers/page { figures, headline, open_example, open_lists, open_saved, settle }
import ./helpers/projects { neighbor_list, station_list }

with test_tabs

test "the page opens on a worked example, and offers others" {
  tab = open_example()
  expect headline(tab) == "The clock drifted, changed pace once and jumped 3 times."
  tab.click("Examples")
  tab.click("Reset to 1970")
  settle()
  expect headline(tab) == "The clock drifted and jumped once."
}

test "README's two lists give the headline and the file that it shows" {
  station = """
    2025-11-03 00:10:37 1.4
    2025-11-03 00:24:11 0.9
    2025-11-03 01:01:49 2.1
    2025-11-03 01:09:22 1.2
    2025-11-03 01:25:00 0.4
    2025-11-03 01:40:33 1.7
    2025-11-03 02:28:06 1.1
    2025-11-03 03:05:30 0.5
    """
  neighbor = """
    2025-11-03 00:10:07 1.3
    2025-11-03 00:23:41 0.8
    2025-11-03 01:01:19 2.0
    2025-11-03 01:08:52 1.0
    2025-11-03 01:40:03 1.6
    2025-11-03 02:02:15 0.6
    2025-11-03 02:27:36 0.9
    """
  tab = open_lists(station: station, neighbor: neighbor)
  expect headline(tab) == "The clock was 30.0 s ahead."
  expect export_file(tab)
    == """
      line,recorded_time,corrected_time,uncertainty_s,clock_error_s,strength,status,note,partner_time,pinned,warning,faint
      1,2025-11-03T00:10:37.000Z,2025-11-03T00:10:07.000Z,0.799,30.000,1.4,verified,,2025-11-03T00:10:07.000Z,no,,no
      2,2025-11-03T00:24:11.000Z,2025-11-03T00:23:41.000Z,0.729,30.000,0.9,verified,,2025-11-03T00:23:41.000Z,no,,no
      3,2025-11-03T01:01:49.000Z,2025-11-03T01:01:19.000Z,0.612,30.000,2.1,verified,,2025-11-03T01:01:19.000Z,no,,no
      4,2025-11-03T01:09:22.000Z,2025-11-03T01:08:52.000Z,0.609,30.000,1.2,verified,,2025-11-03T01:08:52.000Z,no,,no
      5,2025-11-03T01:25:00.000Z,2025-11-03T01:24:30.000Z,0.626,30.000,0.4,verified,,,no,,no
      6,2025-11-03T01:40:33.000Z,2025-11-03T01:40:03.000Z,0.672,30.000,1.7,verified,,2025-11-03T01:40:03.000Z,no,,no
      7,2025-11-03T02:28:06.000Z,2025-11-03T02:27:36.000Z,0.918,30.000,1.1,verified,,2025-11-03T02:27:36.000Z,no,,no
      8,2025-11-03T03:05:30.000Z,2025-11-03T03:05:00.000Z,1.161,30.000,0.5,unverified,no pairs around it,,no,,no

      """.replace("\n", "\r\n")
}

test "the page asks for each list in turn, and then sums up the match" {
  tab = open_lists(station: "", neighbor: "")
  expect headline(tab) == "Paste two lists of tremors."
  tab.type("Station to correct", station_list())
  settle()
  expect headline(tab) == "Now paste the neighbor's list."
  tab.type("Trusted neighbor", neighbor_list())
  settle()
  expect headline(tab) == "The clock jumped once."

  expect figures(tab)[..3] == ["15 of 16", "14 of 16", "+10 min 30 s"]
  expect tab.texts(css(".report")) == ["16 tremors, 3 Nov 2025 – 3 Nov 2025"; 2]
}

test "lists with nothing in common get advice, and no figures" {
  tab = open_lists(station: "1\n500\n2000")
  expect headline(tab) == "No shared rhythm was found." and figures(tab) == []
}

test "clicking and typing at random never breaks the page" {
  set_time_limit(120s)
  tab = open_saved()
  expect headline(tab) == "The clock jumped once."
  simulate(only: [], () => tab.run_random_steps(40))
}

test "the page fits a phone" {
  tab = open_example()
  tab.resize(360, 740)
  tab.click("Later at the station")
  expect not tab.overflows_horizontally(css("html"))
}
