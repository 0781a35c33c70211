// Plays the close-up as sound, with the station in the left ear and its neighbor in the right. A
// wrong clock is an echo, and a corrected one is a single beat.
import browser
import ./desk
import ./lookout
import ./project { Side }
import ./ribbon_plot

const playing_seconds = 8.0

// More beats than this in one playing would be a buzz, so only the strongest are played.
const most_beats = 150

// A browser allows sound only after a click, so this is made for the first playing.
var audio: AudioContext? = none

var is_playing = false
var position = 0.0

// How far across the close-up the sound has got, from 0 to 1.
pub live playhead = if @is_playing { some(@position) } else { none }

pub fn toggle() {
  if @audio is none and window.supports("AudioContext") { @audio = AudioContext() }
  @is_playing = not @is_playing
  @position = 0.0
}

// Each frame sounds the tremors that it passed, so the sound follows a close-up that's moving.
task play {
  run while @is_playing

  var last_frame = await Window.next_frame()
  while @position < 1.0 {
    now = await Window.next_frame()
    reached = @position + min(now - last_frame, 100.0) / 1000.0 / playing_seconds
    for side in Side.all {
      for blip in ribbon_plot.loudest(lookout.blips(side), most_beats) {
        if @position <= blip.x < reached {
          thump(side, blip.size, (blip.x - @position) * playing_seconds)
        }
      }
    }

    (@position, last_frame) = (reached, now)
  }

  @is_playing = false
}

fn thump(side: Side, size: F64, delay: F64) {
  context = @audio else return
  (pitch, ear) = if side == :station { (220.0, -0.8) } else { (330.0, 0.8) }
  (start, end) = (context.current_time + delay, context.current_time + delay + 0.08 + 0.3 * size)
  tone = OscillatorNode(context, frequency: pitch, type: :triangle)
  volume = GainNode(context)
  volume.gain.set_value_at_time(0.05 + 0.15 * size, start)
  volume.gain.exponential_ramp_to_value_at_time(0.001, end)
  placing = StereoPannerNode(context, pan: ear)
  tone.connect(volume)
  volume.connect(placing)
  placing.connect(context.destination)
  tone.start(start)
  tone.stop(end)
}
