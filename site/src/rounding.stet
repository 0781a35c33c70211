// Gives corrected times in whole steps.
import ./correction { Correction }
import ./order { Proposal }
import ./pairing { Pairing }
import ./steps { Step }

// Whether a time is in whole steps, and its uncertainty has grown by as much as it has changed. It
// keeps its standing, unless it's off its nearest step and has moved by more than its uncertainty.
pub spec fn is_given_for(given: Correction, found: Correction, step: Step) -> Bool {
  moved = (given.time - found.time).abs()
  is_pushed_out = not step.is_nearest(given.time, found.time) and moved > found.uncertainty
  given.time % step.ms == 0
    and given.uncertainty == found.uncertainty + moved
    and given.standing == if is_pushed_out { :out_of_order } else { found.standing }
}

// Whether the nearest steps are all different, and in order.
pub spec fn are_steps_apart(unrounded: [Correction], step: Step) -> Bool {
  every later in 0..unrounded.size {
    every earlier in 0..later {
      step.count_to(unrounded[earlier].time) < step.count_to(unrounded[later].time)
    }
  }
}

// Whether the nearest steps of the paired tremors leave a step for each tremor between them.
pub spec fn do_pairs_leave_room(unrounded: [Correction], step: Step, pairing: Pairing) -> Bool {
  every later in 0..unrounded.size {
    every earlier in 0..later {
      if pairing.has_partner(earlier) and pairing.has_partner(later) {
        step.count_to(unrounded[later].time) - step.count_to(unrounded[earlier].time)
          >= later - earlier
      }
    }
  }
}

// Rounding can give close tremors the same time, and sorting by it could then swap them. So the
// order is kept once more, in steps.
pub fn to_steps(unrounded: [Correction], step: Step, pairing: Pairing) -> List<Correction> {
  claim result.size == unrounded.size
  claim every at, given in result { is_given_for(given, unrounded[at], step) }
  claim every later in 0..result.size {
    every earlier in 0..later { result[earlier].time < result[later].time }
  }

  claim if are_steps_apart(unrounded, step) {
    every at, given in result { step.is_nearest(given.time, unrounded[at].time) }
  }

  claim if do_pairs_leave_room(unrounded, step, pairing) {
    every at, given in result {
      if pairing.has_partner(at) { step.is_nearest(given.time, unrounded[at].time) }
    }
  }

  counts = order.keep(List.filled_by(unrounded.size, at => Proposal {
    time: step.count_to(unrounded[at].time),
    is_anchored: pairing.partner_of_station(at) is not none,
  }))

  List.filled_by(unrounded.size, at => {
    (found, time) = (unrounded[at], counts[at] * step.ms)
    is_just_rounded = counts[at] == step.count_to(found.time)
    is_pushed_out = not is_just_rounded and not found.estimate().reaches(time)
    Correction.of(
      found.estimate().moved_to(time),
      if is_pushed_out { :out_of_order } else { found.standing },
    )
  })
}
