// The close-up: each station's tremors as a seismogram, with threads between partners.
import icons { Icon }
import extra/gestures { Motion }
import extra/zoomable/buttons
import ./drawing { Shade, Stretched, TimeAxis, units }
import ./error_plot
import ./inspector { Inspector }
import ./listening
import ./lookout
import ./project { Side }
import ./ribbon_plot { Blip, Thread }
import ./selection
import ./study { Study }

// These are shares of the chart's height.
const station_level = 0.2
const neighbor_level = 0.8
const tallest = 0.18
const faint_height = 0.03

// How many pixels from a tremor a click may be.
const tap_reach = 28.0

// The swings of a tremor as it rings down.
const swings = [-1.0, 0.85, -0.6, 0.62, -0.38, 0.3, -0.2, 0.13, -0.06, 0.0]

pub view Ribbon(study: Study) {
  <section id="close-up" class="panel ribbon dark" aria-label="Close-up">
    <header>
      <h3>"The rhythm, close up" <small>{lookout.window.period()}</small></h3>
      <button
        class="ghost small listen"
        data-tip="The station is in your left ear, and its neighbor in your right"
        on.click={listening.toggle()}
      >
        if listening.playhead is none {
          <Icon name={icons.headphones}/>"Listen"
        } else {
          <Icon name={icons.square}/>"Stop"
        }
      </button>
      if not study.stretches.is_empty() {
        <div class="segmented" role="group" aria-label="The station's times">
          <button
            class="small"
            aria-pressed={not lookout.shows_corrected}
            on.click={lookout.show_corrected(false)}
          >
            "As recorded"
          </button>
          <button
            class="small"
            aria-pressed={lookout.shows_corrected}
            on.click={lookout.show_corrected(true)}
          >
            "Corrected"
          </button>
        </div>
      }
    </header>
    <div class="frame">
      <span class="track-name station">"Station"</span>
      <span class="track-name neighbor">"Neighbor"</span>
      <Chart study={study}/>
    </div>
    <footer>
      <p>
        "Threads join partners, and only one station heard the gray tremors. "
        if Side.all.any(side => study.sieve(side).faint_count() > 0) {
          "The small ticks are faint ones. "
        }
        "Drag to move along."
      </p>
      <buttons.Buttons
        can_zoom_in={lookout.window.length > ribbon_plot.shortest_window}
        can_zoom_out={lookout.window.length < lookout.bounds.length}
        on.zoom={lookout.move(0.5, 0.5, value)}
      />
    </footer>
    <Inspector study={study}/>
  </section>
}

fn tap(event: PointerEvent) {
  side: Side = if event.y < event.height / 2.0 { :station } else { :neighbor }
  match ribbon_plot.nearest_blip(
    lookout.blips(side),
    event.x / event.width,
    tap_reach / event.width,
  ) {
    some(at) => selection.pick(side, at)
    none => selection.clear()
  }
}

fn follow(motion: Motion, width: F64) {
  lookout.move((motion.x - motion.dx) / width, motion.x / width, motion.scale)
}

// A plain turn of the wheel is left to scroll the page.
fn turn_wheel(event: PointerEvent) {
  if not (event.ctrl or event.meta or event.dx.abs() > event.dy.abs()) { return }
  event.prevent_default()
  follow(gestures.wheel(event), event.width)
}

fn press_key(event: KeyEvent) {
  if event.key is "ArrowUp" | "ArrowDown" { return }
  motion = gestures.key(event, drawing.side, drawing.side) else return
  event.prevent_default()
  follow(motion, drawing.side)
}

view Chart(study: Study) {
  var pointers = gestures.Pointers.new()
  live unverified = error_plot.unverified_spans(study)
  live threads = ribbon_plot.threads(study, lookout.framing)

  <svg
    class="chart"
    role="img"
    aria-label="Both stations' tremors. The arrow keys move along, and plus and minus zoom."
    tabindex="0"
    on.pointerdown={if event.button == 0 { @pointers.press(event) }}
    on.pointermove={if @pointers.move(event) is some(motion) { follow(motion, event.width) }}
    on.pointerup={if @pointers.lift(event) { tap(event) }}
    on.pointercancel={@pointers.cancel(event)}
    on.wheel={turn_wheel(event)}
    on.keydown={press_key(event)}
  >
    for at, period in @unverified key at {
      <Shade class="unverified" period={period} times={lookout.window}/>
    }
    <TimeAxis times={lookout.window}/>
    <Stretched>
      <path class="threads" d={curves(@threads.filter(it => not it.is_pinned))}/>
      <path class="pinned" d={curves(@threads.filter(it => it.is_pinned))}/>
      for side in Side.all { <Track side={side}/> }
      <Chosen study={study}/>
      if listening.playhead is some(x) { <path class="playhead" d="M{units(x)} 0v{drawing.side}"/> }
    </Stretched>
  </svg>
}

view Chosen(study: Study) {
  for side in Side.all {
    at = selection.chosen(side) else continue
    <path
      class="halo {side.name}"
      d="M{units(lookout.framing.x_of(study, side, at))} {units(level_of(side))}h0"
    />
  }
  if selection.pair is some(pair) {
    <path
      class="chosen"
      class.tried={not study.pairing.has(pair)}
      d={curves([ribbon_plot.thread(study, pair, lookout.framing)])}
    />
  }
}

view Track(side: Side) {
  live blips = lookout.blips(side)

  // The more clear tremors there are in view, the less room each one's ringing gets.
  live width = min(0.02, 0.6 / F64(@blips.count(it => it.kind != :faint) + 1))

  <g class="track {side.name}">
    <path class="faint" d={ticks(@blips.filter(it => it.kind == :faint), side)}/>
    <path class="ground" d="M0 {units(level_of(side))}h{drawing.side}"/>
    <path class="lone" d={traces(@blips.filter(it => it.kind == :lone), side, @width)}/>
    <path class="paired" d={traces(@blips.filter(it => it.kind == :paired), side, @width)}/>
  </g>
}

fn level_of(side: Side) -> F64 {
  if side == :station { station_level } else { neighbor_level }
}

fn traces(blips: [Blip], side: Side, width: F64) -> Text {
  // Ringing that's narrower than a pixel or two would only cost time.
  shown = if width < 0.002 { swings[..2] } else { swings[..] }
  var path = ""
  for blip in blips {
    path.add("M{units(blip.x)} {units(level_of(side))}")
    for step, swing in shown {
      x = blip.x + width * (0.4 + 0.6 * blip.size) * F64(step + 1) / F64(swings.size)
      path.add("L{units(x)} {units(level_of(side) + tallest * blip.size * swing)}")
    }
  }

  path
}

// A tick is shorter than any clear tremor's first swing, which goes the other way.
fn ticks(blips: [Blip], side: Side) -> Text {
  rest = " {units(level_of(side))}v{units(faint_height)}"
  blips.map(blip => "M{units(blip.x)}{rest}").join("")
}

fn curves(threads: [Thread]) -> Text {
  (high, middle, low) = (units(station_level), units(0.5), units(neighbor_level))
  threads
    .map(thread => {
      (top, bottom) = (units(thread.top), units(thread.bottom))
      "M{top} {high}C{top} {middle} {bottom} {middle} {bottom} {low}"
    })
    .join("")
}
