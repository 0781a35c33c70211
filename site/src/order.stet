// Keeps corrected times in the order that the station recorded them.

// The time that the fit gives a tremor. A paired one is anchored by its partner.
pub data Proposal { time: Int, is_anchored: Bool }

// Returns times that rise strictly, so that even sorting by them can't change the order.
pub fn keep(proposals: [Proposal]) -> List<Int> {
  claim result.size == proposals.size
  claim every later in 0..result.size {
    every earlier in 0..later { result[earlier] < result[later] }
  }

  // Times that are in order already aren't touched.
  claim if is_rising(proposals) {
    every at, proposal in proposals { result[at] == proposal.time }
  }

  var times = below_anchors(proposals)
  for at in 1..times.size { times[at] = max(times[at], times[at - 1] + 1) }
  times
}

spec fn is_rising(proposals: [Proposal]) -> Bool {
  every later in 0..proposals.size {
    every earlier in 0..later { proposals[earlier].time < proposals[later].time }
  }
}

// Holds each loose time below the next anchored one. Otherwise a single mistyped year would push
// the whole rest of the winter after it.
fn below_anchors(proposals: [Proposal]) -> List<Int> {
  claim result.size == proposals.size
  claim if is_rising(proposals) {
    every at, proposal in proposals { result[at] == proposal.time }
  }

  var times = proposals.map(proposal => proposal.time), ceiling: Int? = none
  for at in reverse 0..proposals.size {
    invariant if is_rising(proposals) {
      (every i, proposal in proposals { times[i] == proposal.time })
        and (if ceiling is some(highest) {
          every i in 0..at { times[i] <= highest }
        })
    }

    if proposals[at].is_anchored {
      ceiling = times[at] - 1
    } else if ceiling is some(highest) {
      times[at] = min(times[at], highest)
      ceiling = highest - 1
    }
  }

  times
}
