// Finds the shortest way to sleep, for hints.
import ./attempt { Attempt }
import ./bed { Bed }
import ./position { Position }
import ./turn { Roll, every_roll, play }

// Returns none if there's no way. This searches every position within reach, and the nights' tests
// check that there are never more than a few thousand.
pub fn shortest_solution(bed: Bed, start: Position) -> List<Roll>? {
  var seen = Set.of([start])
  var queue = Deque<(Position, List<Roll>)>()
  queue.push_back((start, []))
  while queue.pop_front() is some((position, rolls)) {
    match position.status(bed) {
      :asleep => return rolls
      :on_the_floor => continue
      :restless => {}
    }

    for roll in every_roll {
      turn = play(bed, position, roll) else continue
      if seen.has(turn.end) { continue }
      seen.add(turn.end)
      queue.push_back((turn.end, rolls + [roll]))
    }
  }

  none
}

pub type Advice = roll(next: Roll, rolls_left: Int) | undo(rolls: Int)

// Returns none if they're already asleep.
pub fn advise(attempt: Attempt) -> Advice? {
  if shortest_solution(attempt.bed, attempt.position()) is some(rolls) {
    return :roll(try rolls.first(), rolls.size)
  }

  // Once a night is hopeless it stays so, which lets this bisect for the mistake.
  good_turns =
    attempt.turns.partition_point(turn => shortest_solution(attempt.bed, turn.end) is not none)
  :undo(attempt.turns.size - good_turns)
}
