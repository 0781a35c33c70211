// What the two charts share. Neither is ever measured: labels are placed by percentages, and shapes
// are drawn in a square that's stretched to fit, with strokes that keep their width.
import ./span { Span }

pub const side = 1000.0

// Far-off points are brought in, since a clock can be decades out and browsers draw those badly.
pub fn units(share: F64) -> Text { (share.clamp(-1.0, 2.0) * side).to_fixed(1) }

pub fn percent(share: F64) -> Text { "{(share * 100.0).to_fixed(2)}%" }

pub view Stretched(children: view()) {
  <svg
    class="stretched"
    viewBox="0 0 {side} {side}"
    preserveAspectRatio="none"
    width="100%"
    height="100%"
  >
    children()
  </svg>
}

pub view TimeAxis(times: Span) {
  <g class="time-axis">
    for at, tick in span.time_ticks(times) key at {
      <line class="grid" x1={percent(tick.share)} x2={percent(tick.share)} y1="0" y2="100%"/>
      <text class.wide-only={at % 2 == 1} x={percent(tick.share)} y="100%" dy="16">
        {tick.label}
      </text>
    }
  </g>
}

// Shades the part of a period that's in view.
pub view Shade(period: Span, times: Span, ...rect) {
  live from = times.share(period.start).clamp(0.0, 1.0)
  live to = times.share(period.end()).clamp(0.0, 1.0)

  if @from < @to {
    <rect x={percent(@from)} width={percent(@to - @from)} height="100%" .../>
  }
}
