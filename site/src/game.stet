// The night that's being played, and everything that a player can do to it.
import ./attempt { Attempt }
import ./calendar { nights }
import ./diary
import ./playback
import ./solver { Advice }
import ./sound
import ./turn { Roll, Turn }

pub var night_index = diary.last_opened_index()
pub var attempt = Attempt(nights[@night_index].bed, nights[@night_index].start)

// What there is to tell the player about the last thing that they did.
pub type News = nothing | rolled(Turn) | cat_objects | hint(Advice)
pub var news = News.nothing

pub live night = nights[@night_index]
pub live position = @attempt.position()
pub live status = @attempt.status()

pub fn roll(chosen: Roll) {
  if @status != :restless { return }
  if @attempt.roll(chosen) and @attempt.turns.last() is some(turn) {
    announce(turn)
  } else {
    @news = :cat_objects
    sound.make(:meow)
  }
}

fn announce(turn: Turn) {
  @news = :rolled(turn)
  match @status {
    :restless => playback.show_turn(turn)
    :on_the_floor => {
      playback.show_turn(turn)
      sound.make(:splat)
    }
    :asleep => {
      diary.note_solved(@night, @attempt.turns.size)
      playback.show_winning_turn(turn, @attempt.turns)
    }
  }
}

pub fn undo() {
  playback.rewind(@attempt.turns.last() else return)
  @attempt.undo()
  @news = :nothing
}

pub fn ask_for_hint() { @news = :hint(solver.advise(@attempt) else return) }

pub fn restart() { open_night(@night_index) }

pub fn open_night(index: Int) {
  @night_index = index
  @attempt = Attempt(@night.bed, @night.start)
  @news = :nothing
  diary.note_opened(@night)
  playback.skip_to(:night)
}
