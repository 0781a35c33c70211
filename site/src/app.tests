import test_tabs { css }
import ./helpers/page { figures, headline, open_example, open_lists, open_saved, settle }
import ./helpers/projects { neighbor_list, station_list }

with test_tabs

test "the page opens on a worked example, and offers others" {
  tab = open_example()
  expect headline(tab) == "The clock drifted, changed pace once and jumped 3 times."
  tab.click("Examples")
  tab.click("Reset to 1970")
  settle()
  expect headline(tab) == "The clock drifted and jumped once."
}

test "the page asks for each list in turn, and then sums up the match" {
  tab = open_lists(station: "", neighbor: "")
  expect headline(tab) == "Paste two lists of tremors."
  tab.type("Station to correct", station_list())
  settle()
  expect headline(tab) == "Now paste the neighbor's list."
  tab.type("Trusted neighbor", neighbor_list())
  settle()
  expect headline(tab) == "The clock jumped once."

  expect figures(tab)[..3] == ["15 of 16", "14 of 16", "+10 min 30 s"]
  expect tab.texts(css(".report")) == ["16 tremors, 3 Nov 2025 – 3 Nov 2025"; 2]
}

test "lists with nothing in common get advice, and no figures" {
  tab = open_lists(station: "1\n500\n2000")
  expect headline(tab) == "No shared rhythm was found." and figures(tab) == []
}

test "clicking and typing at random never breaks the page" {
  set_time_limit(120s)
  tab = open_saved()
  expect headline(tab) == "The clock jumped once."
  simulate(only: [], () => tab.run_random_steps(40))
}

test "the page fits a phone" {
  tab = open_example()
  tab.resize(360, 740)
  tab.click("Later at the station")
  expect not tab.overflows_horizontally(css("html"))
}
