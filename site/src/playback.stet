// Animates what the game has already decided. No rule waits for this, so a quick player only cuts
// an animation short.
import ./art/frame { Frame, frames_of }
import ./turn { Stunt, Turn }

// This is none when nothing's moving.
pub var current: Frame? = none

pub fn show_turn(turn: Turn) { animate(frames_of(turn)) }

pub fn rewind(turn: Turn) { animate([Frame { from: turn.end, to: turn.start }]) }

pub fn stop() {
  animate.stop()
  @current = none
}

action animate(beats: List<Frame>) {
  restart if running

  for beat in beats { await show_beat(beat) }
  @current = none
}

fn show_beat(beat: Frame) {
  if Window.matches_media("(prefers-reduced-motion: reduce)") { return }
  @current = beat
  var last_frame = await Window.next_frame(), progress = 0.0
  while progress < 1.0 {
    now = await Window.next_frame()
    progress = min(progress + (now - last_frame) / milliseconds(beat.stunt), 1.0)
    last_frame = now
    @current = Frame { ..beat, progress }
  }
}

table milliseconds(stunt: Stunt) -> F64 {
  :rolls or :winds or :pays_out or :is_shoved => 300.0
  :bounces or :recoils                        => 380.0
  :is_spun                                    => 560.0
}
