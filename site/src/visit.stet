// A night from when it's opened until it's left: the attempt that's being played, and any restart
// that can still be taken back.
import ./attempt { Attempt, is_undone }
import ./turn { Roll }

pub type Visit {
  pub readonly attempt: Attempt,
  // What undo offers to bring back.
  pub readonly before_restart: Attempt?,
}
  // The offer stands only while nothing has been rolled, so taking it can't cost a roll.
  claim if @before_restart is some(earlier) {
    @attempt == Attempt(earlier.bed, earlier.start) and not earlier.turns.is_empty()
  }
  claim every method {
    @attempt.bed == (old @attempt).bed and @attempt.start == (old @attempt).start
  }

pub fn Visit.new(attempt: Attempt) -> Visit { Visit { attempt, before_restart: none } }

pub fn Visit.can_undo(self) -> Bool { not @attempt.turns.is_empty() or @before_restart is not none }

// Returns false if the roll is refused, which leaves any offer standing.
pub fn Visit.roll(edit self, roll: Roll) -> Bool {
  claim if result {
    @attempt.rolls == (old @attempt).rolls + [roll] and @before_restart is none
  } else {
    self == old self
  }

  if not @attempt.roll(roll) { return false }
  @before_restart = none
  true
}

pub fn Visit.restart(edit self) {
  spec before = old @attempt
  claim @attempt == Attempt(before.bed, before.start)
  claim if before.turns.is_empty() {
    self == old self
  } else if before.status() == :asleep {
    @before_restart is none
  } else {
    @before_restart == before
  }

  if @attempt.turns.is_empty() { return }
  if @attempt.status() != :asleep { @before_restart = @attempt }
  @attempt = Attempt(@attempt.bed, copy @attempt.start)
}

pub fn Visit.undo(edit self) {
  claim is_taken_back(self, old self)

  if @before_restart.take() is some(earlier) { @attempt = earlier } else { @attempt.undo() }
}

// The restart that was on offer has been taken back, or else the last turn has.
pub spec fn is_taken_back(after: Visit, before: Visit) -> Bool {
  if after.before_restart is not none { return false }
  earlier = before.before_restart else return is_undone(after.attempt, before.attempt)
  after.attempt == earlier
}

// Nothing calls this. It states that one undo repairs a stray restart, even if the key bounced.
pub fn restart_costs_nothing(before: Attempt, is_pressed_twice: Bool) -> Bool {
  claim result or before.status() == :asleep

  var visit = Visit(before)
  visit.restart()
  if is_pressed_twice { visit.restart() }
  visit.undo()
  visit == Visit(before)
}
