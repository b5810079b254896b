// One try at a night: the turns played so far, which can be taken back one at a time.
import ./bed { Bed }
import ./position { Position, Status, has_same_cloth }
import ./turn { Roll, Turn, play }

pub type Attempt {
  pub readonly bed: Bed,
  pub readonly start: Position,
  pub readonly turns: List<Turn>,
}
  // However the night goes, each stripe has the cloth that it had at bedtime.
  claim every turn in @turns { has_same_cloth(turn.end, @start) }

pub fn Attempt.new(bed: Bed, start: Position) -> Attempt { Attempt { bed, start, turns: [] } }

pub fn Attempt.position(self) -> Position {
  claim has_same_cloth(result, @start)

  if @turns.last() is some(turn) { turn.end } else { @start }
}

pub fn Attempt.status(self) -> Status { @position().status(@bed) }

// Returns false, and changes nothing, if the night is over or the cat objects.
pub fn Attempt.roll(edit self, roll: Roll) -> Bool {
  claim result or identical(self, old self)
  claim if (old self).status() != :restless { not result }

  if @status() != :restless { return false }
  turn = play(@bed, @position(), roll) else return false
  @turns.push(turn)
  true
}

pub fn Attempt.undo(edit self) { _ = @turns.pop() }

// Nothing calls this. It states that undo reverses any roll exactly, whatever the roll set off.
pub fn undo_reverses(before: Attempt, roll: Roll) -> Bool {
  claim result

  var attempt = copy before
  if attempt.roll(roll) { attempt.undo() }
  attempt == before
}
