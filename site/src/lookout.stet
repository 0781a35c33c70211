// Which part of the winter is in the close-up, and whether its times are corrected.
import ./desk
import ./project { Side }
import ./ribbon_plot { Blip, Framing, shortest_window }
import ./span { Span }

const slide_ms = 700.0

// It's none until the person has moved it.
var chosen: Span? = none

pub var shows_corrected = false
var progress = 0.0

pub live bounds = ribbon_plot.bounds(desk.study)
live opening = ribbon_plot.opening_window(desk.study)

// A window that was chosen for other lists may be nowhere near these.
pub live window = if @chosen is some(span) and @bounds.has(span.middle()) {
  span.kept_in(@bounds)
} else {
  @opening.kept_in(@bounds)
}

// The slide eases in and out.
pub live framing = Framing {
  window: @window,
  blend: @progress * @progress * (3.0 - 2.0 * @progress),
}

live station_sizes = ribbon_plot.sizes_of(desk.study, :station)
live neighbor_sizes = ribbon_plot.sizes_of(desk.study, :neighbor)
live station_blips = ribbon_plot.blips(desk.study, :station, @station_sizes, @framing)
live neighbor_blips = ribbon_plot.blips(desk.study, :neighbor, @neighbor_sizes, @framing)

// Returns one station's tremors that are in view.
pub fn blips(side: Side) -> List<Blip> {
  if side == :station { @station_blips } else { @neighbor_blips }
}

task slide {
  restart on @shows_corrected

  goal = if @shows_corrected { 1.0 } else { 0.0 }
  if Window.matches_media("(prefers-reduced-motion: reduce)") { @progress = goal }
  var last_frame = await Window.next_frame()
  while @progress != goal {
    now = await Window.next_frame()
    step = (now - last_frame) / slide_ms
    @progress = goal.clamp(@progress - step, @progress + step)
    last_frame = now
  }
}

pub fn show_corrected(is_corrected: Bool) { @shows_corrected = is_corrected }

pub fn reset() { @chosen = none }

pub fn show(window: Span) { @chosen = window.kept_in(@bounds) }

pub fn go_to(time: Int) { show(ribbon_plot.window_at(desk.study, time)) }

// Magnifies the window by `scale`, and brings what was at one share of its width to another.
pub fn move(from: F64, to: F64, scale: F64) {
  length = (@window.length / scale).clamp(shortest_window, @bounds.length)
  show(Span { start: @window.at(from) - to * length, length })
}
