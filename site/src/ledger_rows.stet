// Works out the rows of the tables of tremors.
import fields
import ./project { Side }
import ./stamps
import ./study { Study }

// A neighbor's row has no correction.
pub data Entry {
  at: Size,
  line: Int,
  recorded: Text,
  strength: F64?,
  pairing: Text,
  corrected: Text = "",
  uncertainty: Int? = none,
  error: Int? = none,
  status: Text = "Unverified",
  note: Text = "",
}

pub Entry is fields.Fields

pub fn entries(study: Study, side: Side) -> List<Entry> {
  claim result.size == study.tremors(side).size
  claim every at, row in result {
    is_verified = side == :station and study.corrections.get(at)?.standing == :verified
    row.at == at and row.status == if is_verified { "Verified" } else { "Unverified" }
  }

  claim every at, row in result { (row.pairing == "Faint") == study.is_faint(side, at) }
  claim every at, it in study.corrections {
    if side == :station {
      result[at].corrected == study.project.step.plain(it.time)
        and result[at].uncertainty == it.uncertainty
    }
  }

  List.filled_by(study.tremors(side).size, at => entry(study, side, at))
}

fn entry(study: Study, side: Side, at: Size) -> Entry {
  tremor = study.tremors(side)[at]
  pairing = if study.is_pinned(side, at) {
    "Pinned"
  } else if study.is_faint(side, at) {
    "Faint"
  } else if study.partner_of(side, at) is none {
    "Alone"
  } else {
    "Paired"
  }

  listed = Entry {
    at,
    line: tremor.line,
    recorded: stamps.plain(tremor.stamp),
    strength: tremor.strength,
    pairing,
  }

  if side == :neighbor { return listed }
  correction = study.corrections.get(at) else return listed
  Entry {
    ..listed,
    corrected: study.project.step.plain(correction.time),
    uncertainty: correction.uncertainty,
    error: tremor.stamp - correction.time,
    status: if correction.standing == :verified { "Verified" } else { "Unverified" },
    note: correction.standing.reason,
  }
}
