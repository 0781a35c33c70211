import test_tabs { css, open_tab }
import ./catalog
import ./helpers/exports { export_rows }
import ./helpers/lists { list_of }
import ./helpers/page { figures, headline, open_example, open_lists, open_saved, set, settle }
import ./helpers/projects { neighbor_list, station_list, the_twelve, twelve_project }
import ./project { Project }
import ./stamps

with test_tabs

test "the page opens on a worked example, and offers others" {
  tab = open_example()
  expect headline(tab) == "The clock drifted, changed pace once and jumped 3 times."
  tab.click("Examples")
  tab.click("Reset to 1970")
  settle()
  expect headline(tab) == "The clock drifted and jumped once."
}

test "the page asks for each list in turn, and then sums up the match" {
  tab = open_lists(station: "", neighbor: "")
  expect headline(tab) == "Paste two lists of tremors."
  tab.type("Station to correct", station_list())
  settle()
  expect headline(tab) == "Now paste the neighbor's list."
  tab.type("Trusted neighbor", neighbor_list())
  settle()
  expect headline(tab) == "The clock jumped once."

  expect figures(tab)[..3] == ["15 of 16", "14 of 16", "+10 min 30 s"]
  expect tab.texts(css(".report")) == ["16 tremors, 3 Nov 2025 – 3 Nov 2025"; 2]
}

test "lists with nothing in common get advice, and no figures" {
  tab = open_lists(station: "1\n500\n2000")
  expect headline(tab) == "No shared rhythm was found." and figures(tab) == []
}

test "lines that can't be read are named" {
  tab = open_lists(station: "{station_list()}\nyesterday\n5 big")
  expect tab.texts(css(".problems > *")) == [
    "2 lines are left out.",
    "Line 17 needs a time such as 2026-11-03 04:05:06.25.",
    "Line 18 has a strength that isn't a number.",
  ]
  expect figures(tab)[0] == "15 of 16"
}

// The station's twelve, each written in a form that has TIME or SECONDS.
fn twelve_written_as(form: Str) -> Project {
  project = twelve_project()
  lines = catalog.read_station(project.station_text).tremors.map(tremor => {
    time = stamps.plain(tremor.stamp)[11..].replace(".", ",")
    seconds = (F64(tremor.stamp) / 1000.0).to_fixed(3).replace(".", ",")
    form.replace("TIME", time).replace("SECONDS", seconds)
  })

  Project { ..project, station_text: lines.join("\n") }
}

test "a quoted time keeps the fraction after its comma" {
  (form, strength) = each(
    (`"2025-11-03 TIME"`, ""),
    (`2025-11-03,"TIME"`, ""),
    (`2025-11-03,"TIME",`, ""),
    (`"3.11.2025","TIME"`, ""),
    (`"SECONDS"`, ""),
    (`2025-11-03,"TIME",1.5`, "1.5"),
  )
  tab = open_saved(project: twelve_written_as(form))
  expect tab.count(css(".problems")) == 0
  eighth = export_rows(tab)[7]
  expect eighth.cells(["recorded_time", "corrected_time"])
    == ["2025-11-03T04:06:18.995Z", "2025-11-03T04:05:48.995Z"]
  expect eighth.cell("strength") == strength
}

test "a date and a time in bare digits are named, and aren't taken for 1970" {
  has_fraction = each(true, false)
  lines = twelve_written_as("20251103 TIME").station_text.replace(":", "").lines()
  tab = open_lists(
    station: lines.map(it => if has_fraction { it.replace(",", ".") } else { it[..15] }).join("\n")
  )
  expect tab.texts(css(".problems > *"))
    == ["12 lines are left out."]
      + [1, 2, 3].map(line => "Line {line} needs a time such as 2026-11-03 04:05:06.25.")
}

test "a list that seems to be in no order is sorted only while the technician says so" {
  sort = "It's in no order, so sort it by time"
  tab = open_lists()
  expect not tab.is_visible(sort)
  lines = station_list().lines()
  tab.type("Station to correct", List.filled_by(16, at => "{lines[at * 7 % 16]}").join("\n"))
  settle()
  expect tab.has_text(css(".station .report"), "It seems to be in no order")
  expect headline(tab) == "No shared rhythm was found."
  tab.click(sort)
  tab.reload()
  settle()
  expect tab.has_text(css(".station .report"), "so it's sorted by time")
  expect figures(tab)[..2] == ["15 of 16", "14 of 16"]
  tab.click(sort)
  settle()
  expect headline(tab) == "No shared rhythm was found."
}

test "a list that runs from the newest is turned round, and the page says so" {
  tab = open_lists(station: station_list().lines().reversed().join("\n"))
  expect tab.has_text(
    css(".station .report"),
    "It ran from the newest, so it's read from the bottom.",
  )
  expect figures(tab)[..2] == ["15 of 16", "14 of 16"]
}

test "the neighbor's list is sorted without asking, and may be pasted first" {
  tab = open_lists(station: "", neighbor: list_of(the_twelve().reversed()))
  expect headline(tab) == "Now paste the station's list."
  expect tab.texts(css(".neighbor .report"))
    == ["12 tremors, 3 Nov 2025 – 3 Nov 2025. It wasn't in order, so it's sorted by time."]
  expect tab.count(css(".inputs [type=checkbox]")) == 0
  tab.paste("Station to correct", twelve_project().station_text)
  settle()
  expect figures(tab)[..2] == ["12 of 12", "12 of 12"]
  expect headline(tab) == "The clock was 30.0 s ahead."
}

test "each setting changes the result, and one that's out of range is refused" {
  tab = open_lists()
  set(tab, "Tremors reach the station later by", "-4")
  expect figures(tab)[2] == "+10 min 34 s"
  set(tab, "That average is known to", "50")

  // The median margin is the one at minute 319, which is 1 s × √(1/8 + 70² / 70,203), or 0.442 s.
  expect figures(tab)[3] == "±50.4 s"
  set(tab, "Pairs to verify a stretch", "8")
  expect figures(tab)[1] == "7 of 16"
  set(tab, "Pairs to verify a stretch", "1")
  set(tab, "One tremor may differ by", "wide")
  expect figures(tab)[1] == "7 of 16"
}

test "a list can come from a file" {
  tab = open_lists(station: "")
  tab.add_file("askja.txt", "text/plain", station_list().bytes)
  tab.add_file("photo.jpg", "image/jpeg", [0xff, 0xd8, 0xff])
  tab.drop_files(css(".list-field.station"), ["askja.txt"])
  tab.drop_files(css(".list-field.neighbor"), ["photo.jpg"])
  settle()
  expect tab.is_visible("That file couldn't be read as UTF-8 text.")
  expect figures(tab)[0] == "15 of 16"
}

test "a file of over 8,000,000 bytes is refused, and both lists stay" {
  set_time_limit(120s)
  twelve = twelve_project()
  tab = open_saved(project: twelve)
  tab.add_file("huge.txt", "text/plain", "1".repeat(8_000_001).bytes)
  tab.type("Open a file for the station", "huge.txt")
  settle()
  expect tab.is_visible("That file is too large to be a list of tremors.")
  expect tab.value("Station to correct") == twelve.station_text
  expect tab.value("Trusted neighbor") == twelve.neighbor_text
}

test "lists outlast a reload, and Undo brings back ones that were replaced" {
  tab = open_lists()
  tab.reload()
  expect tab.is_disabled("Undo")
  tab.click("New lists")
  tab.click("Cancel")
  expect tab.value("Station to correct") == station_list()
  tab.click("New lists")
  tab.click("Replace")
  expect tab.value("Station to correct") == "" and tab.is_focused("Station to correct")
  tab.click("Undo")
  settle()
  expect headline(tab) == "The clock jumped once."
  tab.click("Redo")
  expect tab.value("Trusted neighbor") == ""
}

test "a run of typing is one step, and another tab's edit ends the history" {
  tab = open_lists()
  tab.type("Station to correct", "1")
  tab.type("Station to correct", "12")
  tab.click("Undo")
  expect tab.value("Station to correct") == station_list()

  other = open_tab("/")
  other.type("Trusted neighbor", "5")
  settle()
  expect tab.value("Trusted neighbor") == "5"
    and tab.is_disabled("Undo")
    and tab.is_disabled("Redo")
}

test "the page still works when nothing can be saved" {
  tab = open_lists(station: "")
  tab.set_storage_full(true)
  tab.type("Station to correct", station_list())
  settle()
  expect headline(tab) == "The clock jumped once."
}

test "the page says when a limit is too tight for the lists" {
  tab = open_example()
  expect tab.count(css(".alert")) == 0
  set(tab, "Most drift in a day", "8")
  expect tab.has_text(css(".alert"), "Try raising “Most drift in a day”.")
  tab.click("Undo")
  expect tab.value("Most drift in a day") == "20"
  set(tab, "One tremor may differ by", "0.4")
  expect tab.has_text(css(".alert"), "Try raising “One tremor may differ by”.")
}

test "clicking and typing at random never breaks the page" {
  set_time_limit(120s)
  tab = open_saved()
  expect headline(tab) == "The clock jumped once."
  simulate(only: [], () => tab.run_random_steps(40))
}

test "the page fits a phone" {
  tab = open_example()
  tab.resize(360, 740)
  tab.click("Later at the station")
  expect not tab.overflows_horizontally(css("html"))
}
