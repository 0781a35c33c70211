// Gives each of the station's tremors its true time, an uncertainty, and how far to trust them.
import ./estimates { Estimate, by_line }
import ./fit { Fit }
import ./order { Proposal }
import ./overlaps
import ./splits
import ./standings { Standing }
import ./stretches { Stretch }

// The time and its uncertainty either way are in milliseconds.
pub data Correction { time: Int, uncertainty: Int, standing: Standing }

pub fn Correction.of(estimate: Estimate, standing: Standing) -> Correction {
  Correction { time: estimate.time, uncertainty: estimate.uncertainty, standing }
}

pub fn Correction.estimate(self) -> Estimate { Estimate { time: @time, uncertainty: @uncertainty } }

// With no stretches there's nothing to correct by, so the result is empty.
pub fn correct(fit: Fit) -> List<Correction> {
  proved require fit.is_sound()

  claim result.size == if fit.stretches.is_empty() { 0 } else { fit.evidence.station.size }
  claim every later in 0..result.size {
    every earlier in 0..later { result[earlier].time < result[later].time }
  }

  claim every at, it in result {
    if it.standing == :verified {
      standings.is_supported(at, fit.stretches, fit.evidence.settings.fewest_pairs)
    }
  }

  claim every stretch in fit.stretches {
    every at, it in result {
      if stretch.spans(at) { it.follows(stretch, at, fit) }
    }
  }

  claim every next in 1..fit.stretches.size {
    (before, after) = (fit.stretches[next - 1], fit.stretches[next])
    every at, it in result {
      if before.last().station < at < after.first().station {
        splits.allows_for_both(it.estimate(), at, before, after, fit.evidence)
      }
    }
  }

  claim every next in 1..fit.stretches.size {
    (before, after) = (fit.stretches[next - 1], fit.stretches[next])
    every at, it in result {
      if not fit.pairing.has_partner(at)
          and overlaps.is_in_overlap(at, before, after, fit.evidence) {
        it.standing != :verified
          and overlaps.allows_for_overlap(it.estimate(), at, before, after, fit.evidence)
      }
    }
  }

  if fit.stretches.is_empty() { return [] }
  by_lines = estimate_all(fit)
  times = order.keep(List.filled_by(by_lines.size, at => Proposal {
    time: by_lines[at].time,
    is_anchored: fit.is_paired(at),
  }))

  all_overlaps = overlaps.find(fit)
  List.filled_by(times.size, at => {
    is_pushed_out = not by_lines[at].reaches(times[at])
    is_twice = overlaps.leave_in_doubt(all_overlaps, at, fit)
    moved = by_lines[at].moved_to(times[at])
    Correction.of(
      if is_twice { overlaps.widen(moved, at, all_overlaps, fit) } else { moved },
      standings.judge(at, is_pushed_out, is_twice, fit),
    )
  })
}

// Returns what the lines make of each tremor, before the order is kept.
fn estimate_all(fit: Fit) -> List<Estimate> {
  proved require fit.is_sound()

  claim result.size == fit.evidence.station.size
  claim every stretch in fit.stretches {
    every at, it in result {
      if stretch.spans(at) { it == by_line(at, stretch.line, fit.evidence) }
    }
  }

  claim every next in 1..fit.stretches.size {
    (before, after) = (fit.stretches[next - 1], fit.stretches[next])
    every at, it in result {
      if before.last().station < at < after.first().station {
        splits.allows_for_both(it, at, before, after, fit.evidence)
      }
    }
  }

  (fitted, evidence) = (fit.stretches, fit.evidence)
  split_after =
    List.filled_by(fitted.size - 1, at => splits.likeliest(fitted[at], fitted[at + 1], evidence))
  List.filled_by(evidence.station.size, at => match fit.place_of(at) {
    :within(nearest) | :outside(nearest) => by_line(at, fitted[nearest].line, evidence)
    :between(next) =>
      splits.estimate(at, fitted[next - 1], fitted[next], split_after[next - 1], evidence)
  })
}

// Whether a tremor within a stretch was corrected by that stretch's line, and has the standing
// that's due. If it had to be moved to keep the order, its uncertainty has grown by as much, and it
// grows further only as far as an overlap needs.
pub spec fn Correction.follows(self, stretch: Stretch, at: Int, fit: Fit) -> Bool {
  on_line = by_line(at, stretch.line, fit.evidence)
  moved = (@time - on_line.time).abs()
  is_widened = overlaps.is_shown_twice(at, fit)
    and @uncertainty > on_line.uncertainty + moved
    and overlaps.just_takes_in_a_side(@estimate(), at, fit)
  (@uncertainty == on_line.uncertainty + moved or is_widened)
    and @standing.is_right_for(at, moved > on_line.uncertainty, stretch, fit)
}
