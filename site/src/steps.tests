import time
import ./helpers/lists { stamp_at }
import ./stamps { Stamp }

expect [1249, 1250, 1251].map(it => Step.tenth.count_to(it)) == [12, 13, 13]

// Before 1970, the later step is the one that's nearer 0.
expect [-1501, -1500, -500, -499].map(it => Step.second.count_to(it)) == [-2, -1, 0, 0]

test "a time is written with just its step's decimals, even if they're zeros" {
  whole = stamp_at("04:05:10")
  expect Step.all.map(step => step.iso(whole)) == [
    "2025-11-03T04:05:10.000Z",
    "2025-11-03T04:05:10.00Z",
    "2025-11-03T04:05:10.0Z",
    "2025-11-03T04:05:10Z",
  ]
  expect Step.tenth.plain(whole + 300) == "2025-11-03 04:05:10.3"
  expect Step.second.plain(whole) == "2025-11-03 04:05:10"
  expect Step.tenth.iso(-100) == "1969-12-31T23:59:59.9Z"
}

test "any whole number of steps reads back as it was" (stamp: Stamp, step: Step) {
  rounded = step.count_to(stamp) * step.ms
  expect time.parse(step.iso(rounded))?.ms() == rounded
  expect step.iso(rounded) == "{step.plain(rounded).replace(" ", "T")}Z"
}
