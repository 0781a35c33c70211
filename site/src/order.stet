// Keeps corrected times in the order that the station recorded them.

// The time that the fit gives a tremor. A paired one is anchored by its partner.
pub data Proposal { time: Int, is_anchored: Bool }

// Returns times that rise strictly, so that even sorting by them can't change the order.
pub fn keep(proposals: [Proposal]) -> List<Int> {
  claim result.size == proposals.size
  claim every later in 0..result.size {
    every earlier in 0..later { result[earlier] < result[later] }
  }

  // Times that are in order already aren't touched.
  claim if is_rising(proposals) {
    every at, proposal in proposals { result[at] == proposal.time }
  }

  // However wrong the loose times are, they don't move an anchored one if there's room for them.
  claim if has_room(proposals) {
    every at, proposal in proposals {
      if proposal.is_anchored { result[at] == proposal.time }
    }
  }

  var times = below_anchors(proposals)
  for at in 1..times.size {
    invariant if has_room(proposals) { gives_way(times, proposals, 0) }

    times[at] = max(times[at], times[at - 1] + 1)
  }

  times
}

spec fn is_rising(proposals: [Proposal]) -> Bool {
  every later in 0..proposals.size {
    every earlier in 0..later { proposals[earlier].time < proposals[later].time }
  }
}

// Whether the anchored times leave a millisecond for each tremor between them.
spec fn has_room(proposals: [Proposal]) -> Bool {
  every later in 0..proposals.size {
    every earlier in 0..later {
      if proposals[earlier].is_anchored and proposals[later].is_anchored {
        proposals[later].time - proposals[earlier].time >= later - earlier
      }
    }
  }
}

// Whether, from `start` on, the anchored times are untouched, and the others leave room for them.
spec fn gives_way(times: [Int], proposals: [Proposal], start: Int) -> Bool {
  times.size == proposals.size and every anchor, proposal in proposals {
    if proposal.is_anchored {
      times[anchor] == proposal.time
        and every at in max(0, start)..anchor { times[at] <= proposal.time - (anchor - at) }
    }
  }
}

// Holds each loose time below the next anchored one. Otherwise a single mistyped year would push
// the whole rest of the winter after it.
fn below_anchors(proposals: [Proposal]) -> List<Int> {
  claim result.size == proposals.size
  claim if is_rising(proposals) {
    every at, proposal in proposals { result[at] == proposal.time }
  }

  claim if has_room(proposals) { gives_way(result, proposals, 0) }

  var times = proposals.map(proposal => proposal.time), ceiling: Int? = none
  for at in reverse 0..proposals.size {
    invariant if is_rising(proposals) {
      (every i, proposal in proposals { times[i] == proposal.time })
        and (if ceiling is some(highest) {
          every i in 0..at { times[i] <= highest }
        })
    }

    invariant if has_room(proposals) {
      gives_way(times, proposals, at) and every anchor in at..proposals.size {
        if proposals[anchor].is_anchored {
          ceiling is some(highest) and highest <= proposals[anchor].time - (anchor - at) - 1
        }
      }
    }

    if proposals[at].is_anchored {
      ceiling = times[at] - 1
    } else if ceiling is some(highest) {
      times[at] = min(times[at], highest)
      ceiling = highest - 1
    }
  }

  times
}
