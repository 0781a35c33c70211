// Works out the chart of the clock's error. Its points run from 0 to 1, across and up.
import ./correction { Correction }
import ./estimates
import ./span { Span }
import ./stamps { minute }
import ./story
import ./stretches { Stretch }
import ./study { Study }
import ./words

// A jump of an hour hides a drift of seconds, and that hides the scatter, so there's a lens for
// each.
pub table Lens | title: Str {
  whole        | "Whole error"
  drift        | "Without jumps"
  leftover     | "Left over"
}

pub data Point { x: F64, y: F64 }

// A stretch's line, and the outline of its uncertainty.
pub data Segment { from: Point, to: Point, band: List<Point>, is_verified: Bool }

pub data Flag { x: F64, label: Text, is_jump: Bool }

pub data Plot {
  times: Span,
  errors: Span,
  dots: List<Point> = [],
  pins: List<Point> = [],
  segments: List<Segment> = [],
  flags: List<Flag> = [],
}

const band_steps = 12

pub fn plot(study: Study, lens: Lens) -> Plot {
  var dots = List<Point>(), pins = List<Point>(), segments = List<Segment>(), jumped = 0.0
  for chapter in story.chapters(study) {
    jumped += chapter.jump() else 0.0
    :steady(stretch) = chapter.event else continue
    segments.push(segment(stretch, lens, jumped, study))
    for pair in stretch.pairs {
      reading = study.evidence.reading(pair)
      time = stretch.line.true_time(reading.stamp)
      dot = Point {
        x: time,
        y: height(stretch, reading.stamp, lens, jumped) + stretch.line.miss(reading),
      }

      if study.rulings.pins.has(pair) { pins.push(dot) } else { dots.push(dot) }
    }
  }

  heights = (dots + pins + segments.flat_map(it => it.band)).map(point => point.y)
  frame = Plot { times: winter_of(study), errors: Span.around(heights + [0.0], 100.0, 0.08) }
  Plot {
    ..frame,
    dots: dots.map(dot => frame.place(dot)),
    pins: pins.map(pin => frame.place(pin)),
    segments: segments.map(it => Segment {
      ..it,
      from: frame.place(it.from),
      to: frame.place(it.to),
      band: it.band.map(point => frame.place(point)),
    }),
    flags: flags(study, frame.times),
  }
}

fn Plot.place(self, point: Point) -> Point {
  Point { x: @times.share(point.x), y: @errors.share(point.y) }
}

// Returns the true times that the station's list covers.
pub fn winter_of(study: Study) -> Span {
  Span.around(study.unrounded.map(it => F64(it.time)), F64(minute), 0.015)
}

fn height(stretch: Stretch, stamp: F64, lens: Lens, jumped: F64) -> F64 {
  match lens {
    :whole => stretch.line.error_at(stamp)
    :drift => stretch.line.error_at(stamp) - jumped
    :leftover => 0.0
  }
}

fn segment(stretch: Stretch, lens: Lens, jumped: F64, study: Study) -> Segment {
  claim result.is_verified == (stretch.pairs.size >= study.evidence.settings.fewest_pairs)

  first = study.evidence.reading(stretch.first()).stamp
  last = study.evidence.reading(stretch.last()).stamp
  var middle = List<Point>(), upper = List<Point>(), lower = List<Point>()
  for step in 0..=band_steps {
    stamp = first + (last - first) * F64(step) / F64(band_steps)
    (x, y) = (stretch.line.true_time(stamp), height(stretch, stamp, lens, jumped))
    margin = estimates.uncertainty_at(stamp, stretch.line, study.evidence.settings)
    middle.push(Point { x, y })
    upper.push(Point { x, y: y + margin })
    lower.push(Point { x, y: y - margin })
  }

  Segment {
    from: middle[0],
    to: middle[band_steps],
    band: upper + lower.reversed(),
    is_verified: stretch.is_verified(study.evidence.settings),
  }
}

fn flags(study: Study, times: Span) -> List<Flag> {
  var found = List<Flag>()
  for chapter in story.chapters(study) {
    x = times.share(F64(chapter.middle()))
    match chapter.event {
      :broke(:jump(size)) => found.push(Flag { x, label: words.signed(size), is_jump: true })
      :broke(:bend) => found.push(Flag { x, label: "new pace", is_jump: false })
      :steady(_) => {}
    }
  }

  found
}

pub fn unverified_spans(study: Study) -> List<Span> {
  claim result.size == unverified_periods(as_drawn(study)).size

  unverified_periods(as_drawn(study))
    .map(it => Span { start: F64(it.from), length: F64(it.to - it.from) })
}

// A tremor is drawn at its unrounded time, but it's shaded by the standing that it's given.
fn as_drawn(study: Study) -> List<Correction> {
  claim result.map(it => it.time) == study.unrounded.map(it => it.time)
  claim result.map(it => it.standing) == study.corrections.map(it => it.standing)

  List.filled_by(study.unrounded.size, at => Correction {
    ..study.unrounded[at],
    standing: study.corrections[at].standing,
  })
}

data Period { from: Int, to: Int }

spec fn is_covered(time: Int, periods: [Period]) -> Bool {
  any period in periods { period.from <= time <= period.to }
}

// Returns the periods that hold unverified tremors. Each reaches to the verified ones round it.
fn unverified_periods(corrections: [Correction]) -> List<Period> {
  proved require every later in 0..corrections.size {
    every earlier in 0..later { corrections[earlier].time < corrections[later].time }
  }

  claim every it in corrections {
    if it.standing == :verified {
      every period in result { not (period.from < it.time < period.to) }
    } else {
      is_covered(it.time, result)
    }
  }

  var periods = List<Period>(), start: Int? = none
  for at, it in corrections {
    // A period is open just while the latest tremor is unverified.
    invariant (start is none)
      == (at == 0 or at == corrections.size or corrections[at - 1].standing == :verified)
    invariant if start is some(since) { since <= corrections[at - 1].time }
    invariant every i, one in corrections {
      if one.standing == :verified {
        (every period in periods { not (period.from < one.time < period.to) })
          and (if start is some(since) { i >= at or one.time <= since })
      } else if i < at {
        is_covered(one.time, periods) or (start is some(since) and since <= one.time)
      }
    }

    is_verified = it.standing == :verified
    if not is_verified and start is none { start = corrections[max(0, at - 1)].time }
    if (is_verified or at == corrections.size - 1) and start.take() is some(since) {
      periods.push(Period { from: since, to: it.time })
    }
  }

  periods
}
