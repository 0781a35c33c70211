// The corrected times as they leave the page.
import csv
import ./correction { Correction }
import ./stamps
import ./study { Study }
import ./warnings

const headings: List<Text> = [
  "line", "recorded_time", "corrected_time", "uncertainty_s", "clock_error_s", "strength",
  "status", "note", "partner_time", "pinned", "warning", "faint",
]

// Every cell is a number, a time or one of the page's own words, so none can be run as a formula.
pub fn as_csv(study: Study) -> Text {
  claim result.bytes == csv_line(headings) + rows(study).flat_map(row => csv_line(row))

  var writer = csv.Writer.for_programs(',')
  writer.write_row(headings)
  for row in rows(study) { writer.write_row(row) }
  writer.take_text()
}

spec fn csv_line(row: [Text]) -> [u8] { csv.format_row(row, row.size, ',') + "\r\n".bytes }

fn rows(study: Study) -> List<List<Text>> {
  // Each tremor has a row, in the order that it was recorded.
  claim result.size == study.corrections.size
  claim every at, row in result { tells_of(row, at, study) }

  warning = warning_of(study)
  List.filled_by(study.corrections.size, at => cells(at, study.corrections[at], warning, study))
}

// The file is all that its reader gets, so every row repeats what the page warns of.
fn warning_of(study: Study) -> Text { warnings.due(study).map(it => "{it.note}").join("; ") }

// Whether each cell that a rule is about says what the study found, under the right heading.
spec fn tells_of(row: [Text], at: Int, study: Study) -> Bool {
  tremor = study.evidence.station[at]
  found = study.corrections[at]
  is_pinned = any pin in study.rulings.pins.pairs { pin.station == at }
  row.size == headings.size
    and cell(row, "line") == "{tremor.line}"
    and cell(row, "recorded_time") == stamps.iso(tremor.stamp)
    and cell(row, "corrected_time") == study.project.step.iso(found.time)
    and cell(row, "uncertainty_s") == seconds(found.uncertainty)
    and cell(row, "clock_error_s") == seconds(tremor.stamp - found.time)
    and cell(row, "status") == (if found.standing == :verified { "verified" } else { "unverified" })
    and cell(row, "note") == found.standing.reason
    and cell(row, "pinned") == (if is_pinned { "yes" } else { "no" })
    and cell(row, "warning") == warnings.due(study).map(it => "{it.note}").join("; ")
    and cell(row, "faint") == (if study.station_sieve.is_faint[at] { "yes" } else { "no" })
    and (if not study.pairing.has_partner(at) { cell(row, "partner_time") == "" })
    and every pair in study.pairing.pairs {
      if pair.station == at {
        cell(row, "partner_time") == stamps.iso(study.evidence.neighbor[pair.neighbor].stamp)
      }
    }
}

spec fn cell(row: [Text], heading: Str) -> Text? { row.get(try headings.find(heading)) }

fn cells(at: Size, correction: Correction, warning: Str, study: Study) -> List<Text> {
  tremor = study.evidence.station[at]
  partner = study.partner_of(:station, at)
  [
    "{tremor.line}",
    stamps.iso(tremor.stamp),
    study.project.step.iso(correction.time),
    seconds(correction.uncertainty),
    seconds(tremor.stamp - correction.time),
    tremor.strength.map(strength => "{strength}") else "",
    if correction.standing == :verified { "verified" } else { "unverified" },
    correction.standing.reason,
    partner.map(neighbor => stamps.iso(study.evidence.neighbor[neighbor].stamp)) else "",
    if study.is_pinned(:station, at) { "yes" } else { "no" },
    warning,
    if study.is_faint(:station, at) { "yes" } else { "no" },
  ]
}

fn seconds(ms: Int) -> Text { (F64(ms) / 1000.0).to_fixed(3) }

// What to tell someone who has just exported, so that no gap in the file comes as a surprise.
pub fn receipt(study: Study) -> Text {
  unverified = study.corrections.size - study.verified_count()
  left_out = study.station.problems.size
  step = study.project.step
  in_steps = if step == :thousandth { "" } else { " in steps of {step.label}" }
  var text = "Exported {study.corrections.size.with_noun("time", "times")}{in_steps}."
  if unverified > 0 {
    text.add(" {unverified.with_noun("is", "are")} marked unverified.")
  }

  if left_out > 0 {
    text.add(" {left_out.with_noun("line was", "lines were")} left out.")
  }

  warning = warning_of(study)
  if warning != "" { text.add(" The file carries a warning: {warning}.") }
  text
}
