// Animates what the game has already decided. No rule waits for this, so a quick player only cuts
// an animation short.
import ./art/frame { Frame, frames_of }
import ./commentary
import ./sound
import ./turn { Stunt, Turn }

pub type Phase = night | wrestling | morning

pub var phase = Phase.night

// This is none when the picture just shows the game's position.
pub var current: Frame? = none

// What the announcer is shouting, during the wrestling.
pub var call = ""

pub fn show_turn(turn: Turn) { animate(frames_of(turn), []) }

pub fn rewind(turn: Turn) { animate([Frame { from: turn.end, to: turn.start }], []) }

pub fn show_winning_turn(turn: Turn, night: [Turn]) {
  animate(frames_of(turn), night.flat_map(frames_of))
}

pub fn replay(night: [Turn]) { animate([], night.flat_map(frames_of)) }

pub fn skip_to(next: Phase) {
  animate.stop()
  @current = none
  @phase = next
}

// Shows some beats, and then a bout if there is one. Everything goes through this one action, so
// that whatever the player does next interrupts it.
action animate(beats: List<Frame>, bout: List<Frame>) {
  restart if running

  @phase = :night
  for beat in beats { await show_beat(beat) }
  @current = none
  if bout.is_empty() { return }

  // They get a moment's peace first.
  if not beats.is_empty() { await sleep(800ms) }
  await wrestle(bout)
  @phase = :morning
  sound.make(:birdsong)
}

fn wrestle(bout: [Frame]) {
  @phase = :wrestling
  @current = Frame.still(bout[0].from)
  @call = commentary.opening
  sound.make(:bell)
  await sleep(1s)
  for number, beat in bout {
    @call = commentary.call(beat.who, beat.stunt, number)
    await show_beat(beat, speed: 1.6)
    @current = Frame.still(beat.to)
    await sleep(380ms)
  }

  @current = none
  for count in commentary.count_out {
    @call = count
    await sleep(500ms)
  }

  await sleep(400ms)
}

fn show_beat(beat: Frame, speed: F64 = 1.0) {
  sound.make(:stunt(beat.stunt))
  if Window.matches_media("(prefers-reduced-motion: reduce)") { return }
  @current = beat
  var last_frame = await Window.next_frame(), progress = 0.0
  while progress < 1.0 {
    now = await Window.next_frame()
    progress = min(progress + speed * (now - last_frame) / milliseconds(beat.stunt), 1.0)
    last_frame = now
    @current = Frame { ..beat, progress }
  }
}

table milliseconds(stunt: Stunt) -> F64 {
  :rolls or :winds or :pays_out or :is_shoved => 300.0
  :bounces or :recoils                        => 380.0
  :is_spun                                    => 560.0
}
