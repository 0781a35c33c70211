// The tremor that's chosen in each list. They're kept as tags, so they outlast edits to the lists.
import ./desk
import ./lookout
import ./pairing { Pair }
import ./project { Mark, Side, Tag }

var station_tag: Tag? = none
var neighbor_tag: Tag? = none

pub live station = @station_tag?.find_in(desk.study.evidence.station)
pub live neighbor = @neighbor_tag?.find_in(desk.study.evidence.neighbor)

pub live pair = if @station is some(here) and @neighbor is some(there) {
  some(Pair { station: here, neighbor: there })
} else {
  none
}

pub fn chosen(side: Side) -> Size? {
  if side == :station { @station } else { @neighbor }
}

pub fn clear() { (@station_tag, @neighbor_tag) = (none, none) }

fn set(station_at: Size?, neighbor_at: Size?) {
  evidence = desk.study.evidence
  @station_tag = station_at.map(at => project.tag_at(evidence.station, at))
  @neighbor_tag = neighbor_at.map(at => project.tag_at(evidence.neighbor, at))

  // The opening window follows the fit, and it mustn't move away when these two are pinned.
  lookout.show(lookout.window)
}

// A tremor brings its partner along, unless it's being tried against one that's chosen already.
pub fn pick(side: Side, at: Size) {
  partner = desk.study.partner_of(side, at)
  match side {
    :station =>
      set(at, if @station is none and @neighbor is not none { @neighbor } else { partner })
    :neighbor => set(if @station is none { partner } else { @station }, at)
  }
}

pub fn pick_and_show(side: Side, at: Size) {
  pick(side, at)
  if not (0.0 <= lookout.framing.x_of(desk.study, side, at) <= 1.0) {
    lookout.go_to(time_of(side, at))
  }
}

pub fn show_pair(shown: Pair) {
  set(shown.station, shown.neighbor)
  lookout.go_to(time_of(:neighbor, shown.neighbor))
}

// Moves to an earlier or later tremor. With none chosen yet, it starts at the nearest to the other
// list's choice, or to the middle of the close-up.
pub fn step(side: Side, by: Int) {
  last = desk.study.tremors(side).size - 1
  if chosen(side) is some(at) { return pick_and_show(side, (at + by).clamp(0, last)) }
  other: Side = if side == :station { :neighbor } else { :station }
  time = chosen(other).map(at => time_of(other, at)) else lookout.window.middle().to_int_clamped()
  positions = List.filled_by(last + 1, at => at)
  pick_and_show(side, positions.min_by(at => (time_of(side, at) - time).abs()) else return)
}

fn time_of(side: Side, at: Size) -> Int {
  if side == :station { desk.study.time_of(at) } else { desk.study.evidence.neighbor[at].stamp }
}
