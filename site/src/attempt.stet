// One try at a night: the turns played so far, which can be taken back one at a time.
import ./bed { Bed }
import ./laws
import ./position { Position, Status, has_same_cloth }
import ./sense { is_sensible }
import ./turn { Roll, Turn, makes_sense, play }

pub type Attempt {
  pub readonly bed: Bed,
  pub readonly start: Position,
  pub readonly turns: List<Turn>,
  // The roll that set off each turn. These are all that's saved.
  pub readonly rolls: List<Roll>,
}
  // However the night goes, each stripe has the cloth that it had at bedtime.
  claim every turn in @turns { has_same_cloth(turn.end, @start) }
  // Each turn starts where the one before it ended.
  claim every index, turn in @turns {
    turn.start == if index == 0 { @start } else { @turns[index - 1].end }
  }
  // Each turn is just what its roll does, and none comes after a win or a fall.
  claim @rolls.size == @turns.size
  claim every index, turn in @turns {
    turn.start.status(@bed) == :restless and play(@bed, turn.start, @rolls[index]) == turn
  }
  // A night that starts out sensible stays so.
  claim if is_sensible(@bed, @start) {
    every turn in @turns { makes_sense(@bed, turn) }
  }
  claim every method { @bed == old @bed and @start == old @start }

pub fn Attempt.new(bed: Bed, start: Position) -> Attempt {
  Attempt { bed, start, turns: [], rolls: [] }
}

// Picks up where some saved rolls left off. It starts afresh if they can't all be played, or if
// they end asleep.
pub fn Attempt.resumed(bed: Bed, start: Position, rolls: [Roll]) -> Attempt {
  claim result.bed == bed and result.start == start
  claim result.turns.is_empty() or (result.rolls == rolls and result.status() != :asleep)

  // Any unfinished attempt comes back from its rolls exactly, down to each stage of each turn.
  claim every left: Attempt {
    if is_saved_as(left, bed, start, rolls) and left.status() != :asleep { result == left }
  }

  var attempt = Attempt(bed, start)
  for done, roll in rolls {
    invariant is_saved_as(attempt, bed, start, rolls[..done])
    invariant every left: Attempt {
      if is_saved_as(left, bed, start, rolls) { attempt.turns == left.turns[..done] }
    }

    if not attempt.roll(roll) { return Attempt(bed, start) }
  }

  if attempt.status() == :asleep { Attempt(bed, start) } else { attempt }
}

spec fn is_saved_as(attempt: Attempt, bed: Bed, start: Position, rolls: [Roll]) -> Bool {
  attempt.bed == bed and attempt.start == start and attempt.rolls == rolls
}

pub fn Attempt.position(self) -> Position {
  claim has_same_cloth(result, @start)
  claim result == (@turns.last()?.end else @start)

  if @turns.last() is some(turn) { turn.end } else { @start }
}

pub fn Attempt.status(self) -> Status { @position().status(@bed) }

// Returns false, and changes nothing, if the night is over or the cat objects.
pub fn Attempt.roll(edit self, roll: Roll) -> Bool {
  claim result or identical(self, old self)
  claim if (old self).status() != :restless { not result }

  // Only a fall, a win or the cat stops a roll.
  claim if is_sensible(@bed, @start) and (old self).status() == :restless {
    result == not laws.disturbs_cat(@bed, (old self).position(), roll)
  }

  claim if result {
    play(@bed, (old self).position(), roll) is some(played) and @turns == old @turns + [played]
  }

  claim if result { @rolls == old @rolls + [roll] }

  if @status() != :restless { return false }
  turn = play(@bed, @position(), roll) else return false
  @turns.push(turn)
  @rolls.push(roll)
  true
}

pub fn Attempt.undo(edit self) {
  claim is_undone(self, old self)

  _ = @turns.pop()
  _ = @rolls.pop()
}

// The last turn has gone, if there was one, and everything is back where that turn started.
pub spec fn is_undone(after: Attempt, before: Attempt) -> Bool {
  last = before.turns.last() else return after == before
  after.bed == before.bed
    and after.start == before.start
    and after.turns + [last] == before.turns
    and after.position() == last.start
}

// The rolls that the player is charged for.
pub fn Attempt.count(self) -> Int {
  claim result == still_counting(self, @rolls.size).size

  @counted().turns.size
}

// The same attempt, without the rolls that cancel each other. A pair has to put the bed back as it
// was, or the blanket could be moved for free, and a night won in less than its fewest rolls.
pub fn Attempt.counted(self) -> Attempt {
  claim are_picked(result.turns, result.rolls, self, still_counting(self, @rolls.size))

  // The rolls that count would give this very bed by themselves.
  claim result.bed == @bed and result.start == @start and result.position() == @position()

  var turns = List<Turn>(), rolls = List<Roll>()
  for index, turn in @turns {
    invariant are_picked(turns, rolls, self, still_counting(self, index))
    invariant every place, kept in turns {
      kept.start == if place == 0 { @start } else { turns[place - 1].end }
    }

    invariant (turns.last()?.end else @start)
      == if index == 0 { @start } else { @turns[index - 1].end }

    roll = @rolls[index]
    if rolls.last() == roll.reversed() and turns.last()?.start == turn.end {
      _ = turns.pop()
      _ = rolls.pop()
    } else {
      turns.push(turn)
      rolls.push(roll)
    }
  }

  Attempt { bed: @bed, start: @start, turns, rolls }
}

// The places of the rolls that still count, once this many have been played.
spec fn still_counting(attempt: Attempt, played: Int) -> [Int] {
  claim every place in result { 0 <= place < played }

  if played <= 0 or played > attempt.rolls.size { return [] }
  now = played - 1
  earlier = still_counting(attempt, now)
  latest = earlier.last() else return [now]
  cancels = attempt.rolls[now].who == attempt.rolls[latest].who
    and attempt.rolls[now].toward != attempt.rolls[latest].toward
    and attempt.turns[now].end == attempt.turns[latest].start
  if cancels { earlier[..earlier.size - 1] } else { earlier + [now] }
}

spec fn are_picked(turns: [Turn], rolls: [Roll], from: Attempt, places: [Int]) -> Bool {
  turns.size == places.size and rolls.size == places.size and every index, place in places {
    turns[index] == from.turns[place] and rolls[index] == from.rolls[place]
  }
}

// Nothing calls this. It states that undo reverses any roll exactly, whatever the roll set off.
pub fn undo_reverses(before: Attempt, roll: Roll) -> Bool {
  claim result

  var attempt = copy before
  if attempt.roll(roll) { attempt.undo() }
  attempt == before
}
