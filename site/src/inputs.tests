import test_tabs { BrowserTab, css }
import ./helpers { long_list, unequal_project }
import ./page_helpers { figures, open_saved, set, settle }

with test_tabs

// Returns the page's own toasts, and any notices from Stet.
fn messages(tab: BrowserTab) -> List<Text> {
  tab.texts(css(".toast, #notices"))
    .map(it => "{it.replace("×", "").trim()}")
    .filter(it => it != "")
}

// Types in a setting and leaves it. Returns what the page says about that, once it has gone again.
fn messages_after(tab: BrowserTab, setting: Str, text: Str) -> List<Text> {
  set(tab, setting, text)
  tab.focus("Search")
  said = messages(tab)
  test_tabs.wait(10s)
  said
}

test "a refused setting is named with its range, and the fit keeps the last good value" {
  tab = open_saved()
  before = figures(tab)
  for text in ["100", "abc"] {
    expect messages_after(tab, "One tremor may differ by", text)
      == ["“One tremor may differ by” takes from 0.01 to 60 seconds."]
    expect tab.value("One tremor may differ by") == "1" and figures(tab) == before
  }

  expect messages_after(tab, "Pairs to verify a stretch", "2")
    == ["“Pairs to verify a stretch” takes from 3 to 1000 pairs."]
}

test "a refusal is said once, however the technician leaves the field" {
  tab = open_saved()
  expect messages_after(tab, "Most drift in a day", "30") == []
  tab.type("Most drift in a day", each("3000", "fast"))
  if each(false, true) { tab.press("tab") } else { tab.click("Without jumps") }
  settle()
  expect messages(tab) == ["“Most drift in a day” takes from 0.1 to 1000 seconds a day."]
  expect tab.value("Most drift in a day") == "30"

  // It isn't a step for Undo.
  tab.click("Undo")
  expect tab.value("Most drift in a day") == "20"
}

table Limit | caption: Str                         | least: F64 | most: F64 | unit: Str {
  lag       | "Tremors reach the station later by" | -600.0     | 600.0     | "seconds"
  doubt     | "That average is known to"           | 0.0        | 60.0      | "seconds"
  spread    | "One tremor may differ by"           | 0.01       | 60.0      | "seconds"
  drift     | "Most drift in a day"                | 0.1        | 1000.0    | "seconds a day"
  pairs     | "Pairs to verify a stretch"          | 3.0        | 1000.0    | "pairs"
}

test "every setting takes just the range that its message gives, and says so of anything else" {
  limit = Limit.all[each(0..5)]
  tab = open_saved()
  expect tab.count(css(".settings input")) == Limit.all.size
  refusal = "“{limit.caption}” takes from {limit.least} to {limit.most} {limit.unit}."
  step = if limit == :pairs { 1.0 } else { 0.0001 }
  for (good, beyond) in [(limit.least, limit.least - step), (limit.most, limit.most + step)] {
    expect messages_after(tab, limit.caption, "{good}") == []
    saved = tab.stored(:local, "project")
    for bad in ["{beyond}", "abc", "", "5 s", "NaN", "Infinity", "1e999", "99999999999999999999"] {
      expect messages_after(tab, limit.caption, bad) == [refusal]
      expect tab.value(limit.caption) == "{good}" and tab.stored(:local, "project") == saved
    }

    tab.reload()
    settle()
    expect tab.value(limit.caption) == "{good}"
  }
}

test "a setting may have the decimal mark of the technician's language" {
  tab = test_tabs.open_blank_tab()
  tab.set_language("de")
  tab.visit("/")
  settle()
  expect messages_after(tab, "One tremor may differ by", "0,5") == []
  tab.reload()
  expect tab.value("One tremor may differ by") == "0.5"
}

test "a list holds 20,000 tremors, and the page says how many of its clear ones aren't matched" {
  set_time_limit(120s)
  station = long_list(weak: 19_989, from: "00:00:00.5", interval: 1000)
  is_off = each(false, true)
  tab = open_saved(
    project: unequal_project(floor: if is_off { :off } else { :at(2.0) }, station: station)
  )
  expect tab.texts(css(".problems > *"))
    == ["1 line is left out.", "Line 20001 is past the limit of 20,000 tremors."]
  if is_off {
    expect tab.texts(css(".station .unmatched strong")) == ["15,000 weren't matched."]
  } else {
    expect tab.count(css(".unmatched")) == 0
      and figures(tab)[..2] == ["11 of 11", "18,553 of 20,000"]
  }
}
