// Works out the close-up of the two lists, with threads between partners. An `x` runs from 0 to 1
// across the window.
import ./pairing { Pair }
import ./project { Side }
import ./rhythm
import ./span { Span }
import ./stamps { minute, second }
import ./story
import ./study { Study }

pub const shortest_window = F64(10 * second)

const legible_count = 24

// One tremor. `at` is its position in its list, and `size` runs from 0 to 1.
pub data Blip { at: Size, x: F64, size: F64, kind: Kind }

pub type Kind = paired | lone | faint

pub data Thread { top: F64, bottom: F64, is_pinned: Bool }

// What's drawn: a window of time, with the station's tremors a `blend` of the way from their
// recorded times, at 0, to their corrected ones, at 1.
pub data Framing { window: Span, blend: F64 }

pub fn Framing.x_of(self, study: Study, side: Side, at: Size) -> F64 {
  stamp = F64(study.tremors(side)[at].stamp)
  @window.share(match side {
    :station => stamp + @blend * (F64(study.time_of(at)) - stamp)
    :neighbor => stamp
  })
}

// Sizes go by rank among the clear tremors, as the matching does, so that lists of different scale
// or reach look alike. A faint tremor has no size.
pub fn sizes_of(study: Study, side: Side) -> List<F64> {
  tremors = study.tremors(side)
  clear = List.filled_by(tremors.size, at => at).filter(at => not study.is_faint(side, at))
  var sizes = List.filled(tremors.size, 0.0)
  for place, rank in rhythm.strength_ranks(clear.map(at => tremors[at])) {
    sizes[clear[place]] = 0.2 + 0.8 * (rank else 0.6).powi(2)
  }

  sizes
}

pub fn blips(study: Study, side: Side, sizes: [F64], framing: Framing) -> List<Blip> {
  var found = List<Blip>()
  for at, size in sizes {
    x = framing.x_of(study, side, at)
    if 0.0 <= x <= 1.0 {
      found.push(Blip { at, x, size, kind: kind_of(study, side, at) })
    }
  }

  found
}

fn kind_of(study: Study, side: Side, at: Size) -> Kind {
  if study.is_faint(side, at) { return :faint }
  if study.partner_of(side, at) is none { :lone } else { :paired }
}

// Returns the strongest of the clear tremors, up to this many.
pub fn loudest(shown: [Blip], most: Size) -> List<Blip> {
  var clear = shown.filter(blip => blip.kind != :faint)
  clear.sort_with((a, b) => a.size > b.size)
  clear.truncate(most)
  clear
}

// Returns the tremor that a click at `x` is meant for. A tremor's ringing trails to its right. A
// faint one has to be plainly nearer, or a crowd of them would take every click.
pub fn nearest_blip(blips: [Blip], x: F64, reach: F64) -> Size? {
  var nearest: Size? = none, least = reach
  for blip in blips {
    handicap = if blip.kind == :faint { reach / 4.0 } else { 0.0 }
    distance = handicap + if x < blip.x { 2.0 * (blip.x - x) } else { x - blip.x }
    if distance < least { (nearest, least) = (blip.at, distance) }
  }

  nearest
}

pub fn thread(study: Study, pair: Pair, framing: Framing) -> Thread {
  Thread {
    top: framing.x_of(study, :station, pair.station),
    bottom: framing.x_of(study, :neighbor, pair.neighbor),
    is_pinned: study.rulings.pins.has(pair),
  }
}

// Returns the threads that have an end in the window.
pub fn threads(study: Study, framing: Framing) -> List<Thread> {
  study.pairing.pairs
    .map(pair => thread(study, pair, framing))
    .filter(it => 0.0 <= it.top <= 1.0 or 0.0 <= it.bottom <= 1.0)
}

// Returns the times that the window may move over.
pub fn bounds(study: Study) -> Span {
  station = List.filled_by(study.evidence.station.size, at => F64(study.time_of(at)))
  Span.around(station + study.evidence.neighbor.map(it => F64(it.stamp)), F64(minute), 0.04)
}

// Returns a window round a time that shows a legible number of tremors, in a swarm or a lull. Faint
// ones count only if there are too few that are clear.
pub fn window_at(study: Study, time: Int) -> Span {
  distances = List.filled_by(
    study.evidence.station.size,
    at => (study.is_faint(:station, at), (study.time_of(at) - time).abs()),
  )
  reach = distances.sorted()[..min(legible_count, distances.size)].map(it => it.1).max() else 0
  Span.centered(F64(time), F64(max(reach, minute)) * 2.15)
}

// The page opens on the largest jump, where there's most to see.
pub fn opening_window(study: Study) -> Span {
  if study.evidence.station.is_empty() { return bounds(study) }
  var time = study.time_of(study.evidence.station.size / 2), largest = 0.0
  for chapter in story.chapters(study) {
    size = (chapter.jump() else continue).abs()
    if size > largest { (largest, time) = (size, chapter.middle()) }
  }

  window_at(study, time)
}
