// Finds the shortest way to sleep, for hints and for checking a made night.
import ./attempt { Attempt }
import ./bed { Bed }
import ./position { Position }
import ./turn { Roll, every_roll, play }

// The first way that was found to each position, in the order that they were found.
type Ways = Map<Position, List<Roll>>

// Returns none if there's no way `within` that many rolls. This searches every position within
// reach. The month's nights have a few thousand at most, but other beds can have far more.
pub fn shortest_solution(bed: Bed, start: Position, within: Size? = none) -> List<Roll>? {
  var ways = Ways(), done = 0
  ways[start] = []
  while done < ways.size {
    (position, rolls) = (ways.key_at(done), ways.value_at(done))
    match position.status(bed) {
      :asleep => return rolls
      :on_the_floor => {}
      :restless => if rolls.size != within { try_each_roll(bed, position, rolls, edit ways) }
    }

    done += 1
  }

  none
}

fn try_each_roll(bed: Bed, position: Position, rolls: [Roll], edit ways: Ways) {
  for roll in every_roll {
    turn = play(bed, position, roll) else continue
    if not ways.has(turn.end) { ways[turn.end] = rolls + [roll] }
  }
}

pub type Advice = roll(next: Roll, rolls_left: Int) | undo(rolls: Int) | none_within(rolls: Int)

// Returns none if they're already asleep.
pub fn advise(attempt: Attempt) -> Advice? {
  if shortest_solution(attempt.bed, attempt.position()) is some(rolls) {
    return :roll(try rolls.first(), rolls.size)
  }

  // Once a night is hopeless it stays so, which lets this bisect for the mistake.
  good_turns =
    attempt.turns.partition_point(turn => shortest_solution(attempt.bed, turn.end) is not none)
  :undo(attempt.turns.size - good_turns)
}

// For a night that may be too large to search in full. Returns none if they're already asleep.
pub fn look_ahead(bed: Bed, position: Position, within: Size) -> Advice? {
  rolls = shortest_solution(bed, position, within) else return :none_within(within)
  :roll(try rolls.first(), rolls.size)
}
