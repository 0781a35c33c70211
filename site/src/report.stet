// The corrected times as they leave the page.
import csv
import ./correction { Correction }
import ./stamps
import ./study { Study }

const headings: List<Text> = [
  "line", "recorded_time", "corrected_time", "uncertainty_s", "clock_error_s", "strength",
  "status", "note", "partner_time", "pinned",
]

// Every cell is a number, a time or one of the page's own words, so none can be run as a formula.
pub fn as_csv(study: Study) -> Text {
  var writer = csv.Writer.for_programs(',')
  writer.write_row(headings)
  for at, correction in study.corrections { writer.write_row(cells(at, correction, study)) }
  writer.take_text()
}

fn cells(at: Size, correction: Correction, study: Study) -> List<Text> {
  tremor = study.evidence.station[at]
  partner = study.partner_of(:station, at)
  [
    "{tremor.line}",
    stamps.iso(tremor.stamp),
    stamps.iso(correction.time),
    seconds(correction.uncertainty),
    seconds(tremor.stamp - correction.time),
    tremor.strength.map(strength => "{strength}") else "",
    if correction.standing == :verified { "verified" } else { "unverified" },
    correction.standing.reason,
    partner.map(neighbor => stamps.iso(study.evidence.neighbor[neighbor].stamp)) else "",
    if study.is_pinned(:station, at) { "yes" } else { "no" },
  ]
}

fn seconds(ms: Int) -> Text { (F64(ms) / 1000.0).to_fixed(3) }

// What to tell someone who has just exported, so that no gap in the file comes as a surprise.
pub fn receipt(study: Study) -> Text {
  unverified = study.corrections.size - study.verified_count()
  left_out = study.station.problems.size
  var text = "Exported {study.corrections.size.with_noun("time", "times")}."
  if unverified > 0 {
    text.add(" {unverified.with_noun("is", "are")} marked unverified.")
  }

  if left_out > 0 {
    text.add(" {left_out.with_noun("line was", "lines were")} left out.")
  }

  text
}
