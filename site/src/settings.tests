import test_tabs { css }
import ./helpers/page { figures, messages_after, open_lists, open_saved, set, settle }

with test_tabs

test "each setting changes the result, and one that's out of range is refused" {
  tab = open_lists()
  set(tab, "Tremors reach the station later by", "-4")
  expect figures(tab)[2] == "+10 min 34 s"
  set(tab, "That average is known to", "50")

  // The median margin is the one at minute 319, which is 1 s × √(1/8 + 70² / 70,203), or 0.442 s.
  expect figures(tab)[3] == "±50.4 s"
  set(tab, "Pairs to verify a stretch", "8")
  expect figures(tab)[1] == "7 of 16"
  set(tab, "Pairs to verify a stretch", "1")
  set(tab, "One tremor may differ by", "wide")
  expect figures(tab)[1] == "7 of 16"
}

test "a refused setting is named with its range, and the fit keeps the last good value" {
  tab = open_saved()
  before = figures(tab)
  for text in ["100", "abc"] {
    expect messages_after(tab, "One tremor may differ by", text)
      == ["“One tremor may differ by” takes from 0.01 to 60 seconds."]
    expect tab.value("One tremor may differ by") == "1" and figures(tab) == before
  }

  expect messages_after(tab, "Pairs to verify a stretch", "2")
    == ["“Pairs to verify a stretch” takes from 3 to 1000 pairs."]
}

table Limit | caption: Str                         | least: F64 | most: F64 | unit: Str {
  lag       | "Tremors reach the station later by" | -600.0     | 600.0     | "seconds"
  doubt     | "That average is known to"           | 0.0        | 60.0      | "seconds"
  spread    | "One tremor may differ by"           | 0.01       | 60.0      | "seconds"
  drift     | "Most drift in a day"                | 0.1        | 1000.0    | "seconds a day"
  pairs     | "Pairs to verify a stretch"          | 3.0        | 1000.0    | "pairs"
}

test "every setting takes just the range that its message gives, and says so of anything else" {
  limit = Limit.all[each(0..5)]
  tab = open_saved()
  expect tab.count(css(".settings input")) == Limit.all.size
  refusal = "“{limit.caption}” takes from {limit.least} to {limit.most} {limit.unit}."
  step = if limit == :pairs { 1.0 } else { 0.0001 }
  for (good, beyond) in [(limit.least, limit.least - step), (limit.most, limit.most + step)] {
    expect messages_after(tab, limit.caption, "{good}") == []
    saved = tab.stored(:local, "project")
    for bad in ["{beyond}", "abc", "", "5 s", "NaN", "Infinity", "1e999", "99999999999999999999"] {
      expect messages_after(tab, limit.caption, bad) == [refusal]
      expect tab.value(limit.caption) == "{good}" and tab.stored(:local, "project") == saved
    }

    tab.reload()
    settle()
    expect tab.value(limit.caption) == "{good}"
  }
}

test "a setting may have the decimal mark of the technician's language" {
  tab = test_tabs.open_blank_tab()
  tab.set_language("de")
  tab.visit("/")
  settle()
  expect messages_after(tab, "One tremor may differ by", "0,5") == []
  tab.reload()
  expect tab.value("One tremor may differ by") == "0.5"
}
