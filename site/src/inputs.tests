import test_tabs { BrowserTab, css }
import ./page_helpers { figures, open_saved, set }

with test_tabs

// Types in a setting and leaves it. Returns all that the page says about that, and clears it away.
fn messages_after(tab: BrowserTab, setting: Str, text: Str) -> List<Text> {
  set(tab, setting, text)
  tab.focus("Search")
  said = tab.texts(css(".toast, #notices")).map(it => "{it.replace("Dismiss", "").trim()}")
  test_tabs.wait(10s)
  said.filter(it => it != "")
}

test "a refused setting is named with its range, and the fit keeps the last good value" {
  tab = open_saved()
  before = figures(tab)
  for text in ["100", "abc"] {
    expect messages_after(tab, "One tremor may differ by", text)
      == ["“One tremor may differ by” takes from 0.01 to 60 seconds."]
    expect tab.value("One tremor may differ by") == "1" and figures(tab) == before
  }

  expect messages_after(tab, "Pairs to verify a stretch", "2")
    == ["“Pairs to verify a stretch” takes from 3 to 1000 pairs."]
}
