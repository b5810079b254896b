// The night that's being played, and everything that a player can do to it.
import ./attempt { Attempt, is_undone }
import ./calendar { nights }
import ./diary
import ./playback
import ./solver { Advice }
import ./sound
import ./turn { Roll, Turn }

pub var night_index = diary.last_opened_index()
pub var attempt = diary.latest_attempt(nights[@night_index])

// What there is to tell the player about the last thing that they did.
pub type News = nothing | rolled(Turn) | cat_objects | hint(Advice)
pub var news = News.nothing

pub live night = nights[@night_index]
pub live position = @attempt.position()
pub live status = @attempt.status()

pub fn roll(chosen: Roll) {
  if @status != :restless { return }
  if @attempt.roll(chosen) and @attempt.turns.last() is some(turn) {
    diary.note_attempt(@night, @attempt)
    announce(turn)
  } else {
    @news = :cat_objects
    sound.make(:meow)
  }
}

fn announce(turn: Turn) {
  @news = :rolled(turn)
  match @status {
    :restless => playback.show_turn(turn)
    :on_the_floor => {
      playback.show_turn(turn)
      sound.make(:splat)
    }
    :asleep => {
      diary.note_solved(@night, @attempt.turns.size)
      playback.show_winning_turn(turn, @attempt.turns)
    }
  }
}

pub fn undo() {
  claim take_back.calls.size == 1
  claim never uses Attempt.undo except [take_back]
  claim never uses open_night
  claim before playback.rewind(shown) {
    any take_back() returned taken { taken == shown }
  }

  playback.rewind(take_back() else return)
  diary.note_attempt(@night, @attempt)
  @news = :nothing
}

// Returns the turn that it took back, if there was one. It's apart from `undo` because a proof has
// to suppose that starting an animation may change any var.
fn take_back() -> Turn? {
  claim is_undone(@attempt, old @attempt)
  claim result == (old @attempt).turns.last()

  turn = try @attempt.turns.last()
  @attempt.undo()
  turn
}

pub fn ask_for_hint() { @news = :hint(solver.advise(@attempt) else return) }

pub fn restart() {
  // With no rolls here to drop, saving would only wipe out another tab's.
  if not @attempt.turns.is_empty() {
    @attempt = Attempt(@night.bed, @night.start)
    diary.note_attempt(@night, @attempt)
  }

  show_at_rest()
}

pub fn open_night(index: Int) {
  latest = diary.latest_attempt(nights[index])

  // Choosing the night that's being played just goes back to it, unless it has moved on.
  if index == @night_index and latest == @attempt { return }
  @night_index = index
  @attempt = latest
  show_at_rest()
}

fn show_at_rest() {
  @news = :nothing
  diary.note_opened(@night)
  playback.skip_to(:night)
}
