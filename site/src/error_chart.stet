// The chart of the clock's error over the whole winter.
import ./drawing { Shade, Stretched, TimeAxis, percent, units }
import ./error_plot { Flag, Lens, Plot, Point }
import ./lookout
import ./span
import ./study { Study }

// With more breaks than this, their labels would only cover each other.
const most_labels = 8

pub view ErrorChart(study: Study) {
  var lens = Lens.whole
  var is_scrubbing = false
  live plot = error_plot.plot(study, @lens)

  fn scrub(event: PointerEvent) {
    if not @is_scrubbing { return }
    lookout.go_to(@plot.times.at((event.x / event.width).clamp(0.0, 1.0)).to_int_clamped())
  }

  <section class="panel error-chart" aria-label="Clock error">
    <header>
      <h3>"How far ahead the clock was"</h3>
      <div class="segmented" role="group" aria-label="Show">
        for choice in Lens.all {
          <button class="small" aria-pressed={@lens == choice} on.click={@lens = choice}>
            {choice.title}
          </button>
        }
      </div>
    </header>
    <div class="frame">
      <svg
        class="chart"
        role="img"
        aria-label="The clock's error at each pair"
        on.pointerdown={
          @is_scrubbing = event.button == 0
          scrub(event)
        }
        on.pointermove={scrub(event)}
        on.pointerup={@is_scrubbing = false}
        on.pointercancel={@is_scrubbing = false}
      >
        for at, period in error_plot.unverified_spans(study) key at {
          <Shade class="unverified" period={period} times={@plot.times}/>
        }
        <TimeAxis times={@plot.times}/>
        <ErrorAxis plot={@plot}/>
        <Flags flags={@plot.flags}/>
        <Shade class="window" period={lookout.window} times={@plot.times}/>
        <Stretched><Marks plot={@plot}/></Stretched>
      </svg>
    </div>
    <ul class="legend">
      <li class="key-pair">"A pair"</li>
      <li class="key-pin">"Pinned"</li>
      <li class="key-fit">"The fit and its uncertainty"</li>
      <li class="key-unverified">"Unverified"</li>
      <li class="key-window">"Shown below (click to move)"</li>
    </ul>
  </section>
}

view ErrorAxis(plot: Plot) {
  <g class="error-axis">
    for at, tick in span.duration_ticks(plot.errors) key at {
      y = percent(1.0 - tick.share)
      <line class="grid" class.zero={tick.label == "0"} x1="0" x2="100%" y1={y} y2={y}/>
      <text x="-8" y={y} dy="4">{tick.label}</text>
    }
  </g>
}

view Flags(flags: [Flag]) {
  for at, flag in flags key at {
    x = percent(flag.x)
    top = if at % 2 == 0 { -6 } else { -20 }
    <g class="flag" class.jump={flag.is_jump}>
      <line x1={x} x2={x} y1={top + 4} y2="100%"/>
      if flags.size <= most_labels { <text x={x} y={top}>{flag.label}</text> }
    </g>
  }
}

view Marks(plot: Plot) {
  for at, segment in plot.segments key at {
    <path class="band" d="{path_through(segment.band)}Z"/>
  }
  <path class="dots" d={dots(plot.dots)}/>
  for at, segment in plot.segments key at {
    <path
      class="fit"
      class.unsure={not segment.is_verified}
      d={path_through([segment.from, segment.to])}
    />
  }
  <path class="pins" d={dots(plot.pins)}/>
}

fn place(point: Point) -> Text { "{units(point.x)} {units(1.0 - point.y)}" }

fn path_through(points: [Point]) -> Text { "M{points.map(place).join("L")}" }

// A line of no length with round ends is a dot, and stays round however the chart is stretched.
fn dots(points: [Point]) -> Text { points.map(point => "M{place(point)}h0").join("") }
