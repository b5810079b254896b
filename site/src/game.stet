// The night that's being played, and everything that a player can do to it. opening.stet decides
// which night that is.
import ./attempt { Attempt }
import ./calendar { nights }
import ./checks
import ./diary
import ./fitness { FitNight }
import ./night { Night }
import ./opening
import ./playback
import ./solver { Advice }
import ./sound
import ./turn { Roll, Turn }
import ./visit { Visit, is_taken_back }

pub type Choice = of_the_month(index: Int) | made(FitNight)

pub fn Choice.night(self) -> Night {
  match self {
    :of_the_month(index) => nights[index]
    :made(fit) => fit.night
  }
}

var choice = opening.first_choice()
pub var visit = Visit(diary.latest_attempt(@choice.night()))

// What there is to tell the player about the last thing that they did.
pub type News =
  | nothing
  | rolled(turn: Turn, did_cancel: Bool)
  | cat_objects
  | looking_ahead
  | hint(Advice)
  | bad_link

pub var news = News.nothing

// This is none for a made night.
pub live night_index: Int? = if @choice is :of_the_month(index) { index } else { none }

pub live night = @choice.night()
pub live attempt = @visit.attempt
pub live count = @attempt.count()
pub live position = @attempt.position()
pub live status = @attempt.status()

pub fn roll(chosen: Roll) {
  claim never uses switch_to
  claim never uses diary.note_opened

  if @status != :restless { return }
  count_before = @count
  if @visit.roll(chosen) and @attempt.turns.last() is some(turn) {
    diary.note_attempt(@night, @attempt)
    announce(turn, @count < count_before)
  } else {
    @news = :cat_objects
    sound.make(:meow)
  }
}

fn announce(turn: Turn, did_cancel: Bool) {
  @news = :rolled(turn, did_cancel)
  match @status {
    :restless => playback.show_turn(turn)
    :on_the_floor => {
      playback.show_turn(turn)
      sound.make(:splat)
    }
    :asleep => {
      diary.note_solved(@night, @count)
      playback.show_winning_turn(turn, @attempt.turns)
    }
  }
}

pub fn undo() {
  claim take_back.calls.size == 1
  claim never uses Attempt.undo except [take_back]
  claim never uses switch_to
  claim never uses diary.note_opened
  claim never uses Visit.restart
  claim before playback.rewind(shown) {
    any take_back() returned taken { taken == shown }
  }

  could_undo = @visit.can_undo()
  if take_back() is some(turn) { playback.rewind(turn) }
  if not could_undo { return }
  diary.note_attempt(@night, @attempt)
  @news = :nothing
}

// Returns the turn that it took back, or none for a restart or nothing. It's apart from `undo`
// because a proof has to suppose that starting an animation may change any var.
fn take_back() -> Turn? {
  claim is_taken_back(@visit, old @visit)
  claim result == (old @visit).attempt.turns.last()

  turn = copy @visit.attempt.turns.last()
  @visit.undo()
  turn
}

pub fn ask_for_hint() {
  if @status == :asleep { return }
  @news = if @choice is :made(_) {
    :looking_ahead
  } else {
    :hint(solver.advise(@attempt) else return)
  }
}

// Whatever moves anyone also changes the news, which stops this. So a hint is never out of date.
task find_hint {
  run while @news == :looking_ahead

  (bed, from) = (copy @night.bed, copy @position)
  @news = :hint(await checks.advice_at(bed, from) else panic("they're awake"))
}

pub fn report_bad_link() { @news = :bad_link }

pub fn forget_bad_link() {
  if @news == :bad_link { @news = :nothing }
}

pub fn restart() {
  claim never uses switch_to
  claim never uses diary.note_opened

  // With no unfinished rolls here to drop, saving would only wipe out another tab's.
  is_half_played = not @attempt.turns.is_empty() and @status != :asleep
  @visit.restart()
  if is_half_played { diary.note_attempt(@night, @attempt) }
  show_at_rest()
}

// Shows a night with its latest rolls. This has to stay the only code that sets `choice`, since the
// claims that rule out a change of night do so by naming it.
pub fn switch_to(chosen: Choice) {
  latest = diary.latest_attempt(chosen.night())

  // The night that's being played stays as it is, unless it has moved on.
  if chosen == @choice and latest == @attempt { return }
  @choice = chosen
  @visit = Visit(latest)
  show_at_rest()
}

fn show_at_rest() {
  @news = :nothing
  playback.skip_to(:night)
}
