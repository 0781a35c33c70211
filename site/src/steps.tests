import test_tabs { BrowserTab, css }
import time
import ./helpers/lists { stamp_at }
import ./helpers/page { open_saved, settle }
import ./helpers/projects { twelve_project }
import ./stamps { Stamp }

expect [1249, 1250, 1251].map(it => Step.tenth.count_to(it)) == [12, 13, 13]

// Before 1970, the later step is the one that's nearer 0.
expect [-1501, -1500, -500, -499].map(it => Step.second.count_to(it)) == [-2, -1, 0, 0]

test "a time is written with just its step's decimals, even if they're zeros" {
  whole = stamp_at("04:05:10")
  expect Step.all.map(step => step.iso(whole)) == [
    "2025-11-03T04:05:10.000Z",
    "2025-11-03T04:05:10.00Z",
    "2025-11-03T04:05:10.0Z",
    "2025-11-03T04:05:10Z",
  ]
  expect Step.tenth.plain(whole + 300) == "2025-11-03 04:05:10.3"
  expect Step.second.plain(whole) == "2025-11-03 04:05:10"
  expect Step.tenth.iso(-100) == "1969-12-31T23:59:59.9Z"
}

test "any whole number of steps reads back as it was" (stamp: Stamp, step: Step) {
  rounded = step.count_to(stamp) * step.ms
  expect time.parse(step.iso(rounded))?.ms() == rounded
  expect step.iso(rounded) == "{step.plain(rounded).replace(" ", "T")}Z"
}

const step_choice = "Give times to"

fn choose_step(tab: BrowserTab, label: Str) {
  tab.type(step_choice, label)
  settle()
}

fn first_corrected(tab: BrowserTab) -> Text { tab.texts(css(".ledger tbody td:nth-child(3)"))[0] }

test "the step is saved, Undo takes it back, and new lists start at 0.001 s" with test_tabs {
  tab = open_saved(project: twelve_project())
  expect tab.texts(css("#step option")) == ["0.001 s", "0.01 s", "0.1 s", "1 s"]
  choose_step(tab, "1 s")
  tab.reload()
  settle()
  expect tab.value(step_choice) == "second" and first_corrected(tab) == "2025-11-03 00:10:07"

  choose_step(tab, "0.1 s")
  expect first_corrected(tab) == "2025-11-03 00:10:07.0"
  if each(false, true) { tab.click("Undo") } else { tab.press_in(step_choice, "ctrl+z") }
  settle()
  expect tab.value(step_choice) == "second" and first_corrected(tab) == "2025-11-03 00:10:07"

  for target in each(["New lists"].list(), ["Examples", "Reset to 1970"].list()) {
    tab.click(target)
  }

  tab.click("Replace")
  expect tab.value(step_choice) == "thousandth"
}
