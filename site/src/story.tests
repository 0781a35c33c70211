import ./examples { Example }
import ./helpers/lists { at_unix_seconds, later_by }
import ./helpers/projects { project_with }
import ./stamps { second }

fn titles(study: Study) -> List<Text> { chapters(study).map(chapter => chapter.title()) }

test "the story of each example is the one in its recipe" {
  expect titles(Study(Example.long_winter.project())) == [
    "Gained 2.40 s a day",
    "Changed pace",
    "Gained 9.50 s a day",
    "Jumped back 21 min",
    "Gained 9.50 s a day",
    // The recipe has 9 min and 6 s a day, but this stretch has only five pairs to go by.
    "Jumped forward 9 min 1 s",
    "Gained 5.83 s a day",
    "Jumped back 5 min 10 s",
    "Gained 3.10 s a day",
  ]
  expect titles(Study(Example.flat_battery.project()))
    == ["Lost 1.80 s a day", "Jumped back 55.9 years", "Lost 4.20 s a day"]
}

// The neighbor's tremors, as a clock that's this many seconds ahead would list them.
fn steady_clock(ahead: Int, count: Int = 9) -> Study {
  neighbor = at_unix_seconds([0, 700, 1900, 2300, 4400, 5000, 7700, 8000, 9500][..count])
  Study(project_with(later_by(ahead * second, neighbor), neighbor))
}

expect headline(steady_clock(0)) == "The clock kept time."
expect headline(steady_clock(-75)) == "The clock was 1 min 15 s behind."

expect headline(steady_clock(5, count: 5))
  == "There are too few pairs to be sure what the clock did."

test "pairs in different stretches don't add up to enough" {
  seconds = [0, 700, 1900, 2300, 4400, 5000, 7700, 8000, 9500, 9900]
  stamped = seconds.map(it => it + if it < 5000 { 5 } else { 300 })
  study = Study(project_with(at_unix_seconds(stamped), at_unix_seconds(seconds)))
  expect study.stretches.map(stretch => stretch.pairs.size) == [5, 5]
  expect headline(study) == "There are too few pairs to be sure what the clock did."
}

expect worst_error(steady_clock(-75)) == -75_000
expect worst_error(steady_clock(5, count: 5)) is none
