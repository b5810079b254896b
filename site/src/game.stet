// The night that's being played, and everything that a player can do to it.
import ./attempt { Attempt }
import ./calendar { nights }
import ./narration
import ./turn { Roll }

pub var night_index = 0
pub var attempt = Attempt(nights[0].bed, nights[0].start)

// A sentence or two about what's just happened.
pub var news = ""

pub live night = nights[@night_index]
pub live position = @attempt.position()
pub live status = @attempt.status()

pub fn roll(chosen: Roll) {
  if @status != :restless { return }
  if @attempt.roll(chosen) and @attempt.turns.last() is some(turn) {
    @news = narration.of_turn(@night.bed, turn)
  } else {
    @news = narration.cat_objects
  }
}

pub fn undo() {
  @attempt.undo()
  @news = ""
}

pub fn restart() { open_night(@night_index) }

pub fn open_night(index: Int) {
  @night_index = index
  @attempt = Attempt(@night.bed, @night.start)
  @news = ""
}
