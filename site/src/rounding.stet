// Gives corrected times in whole steps.
import ./correction { Correction }
import ./order { Proposal }
import ./pairing { Pairing }
import ./steps { Step }

// Rounding can give close tremors the same time, and sorting by it could then swap them. So the
// order is kept once more, in steps.
pub fn to_steps(unrounded: [Correction], step: Step, pairing: Pairing) -> List<Correction> {
  counts = order.keep(List.filled_by(unrounded.size, at => Proposal {
    time: step.count_to(unrounded[at].time),
    is_anchored: pairing.partner_of_station(at) is not none,
  }))

  List.filled_by(unrounded.size, at => {
    found = unrounded[at]
    moved = found.moved_to(counts[at] * step.ms)
    is_just_rounded = counts[at] == step.count_to(found.time)
    if is_just_rounded { Correction { ..moved, standing: found.standing } } else { moved }
  })
}
