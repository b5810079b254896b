// Finds the shortest way to sleep, for hints and for checking a made night.
import ./attempt { Attempt }
import ./bed { Bed }
import ./position { Position }
import ./turn { Roll, every_roll, play }

part proofs/solver

pub spec fn is_win(attempt: Attempt, bed: Bed, start: Position) -> Bool {
  attempt.bed == bed and attempt.start == start and attempt.status() == :asleep
}

// The first way that was found to each position, in the order that they were found.
type Ways = Map<Position, List<Roll>>

// Returns none if there's no way `within` that many rolls. This searches every position within
// reach. The month's nights have a few thousand at most, but other beds can have far more.
pub fn shortest_solution(bed: Bed, start: Position, within: Size? = none) -> List<Roll>? {
  // No player can beat it.
  claim every won: Attempt {
    if is_win(won, bed, start) and won.turns.size <= (within else won.turns.size) {
      result is some(way) and way.size <= won.turns.size
    }
  }

  claim if result is some(way) and within is some(most) { way.size <= most }

  var ways = Ways(), done = 0
  ways[start] = []
  while done < ways.size {
    invariant every index in 0..done {
      is_done(bed, ways, within, ways.key_at(index), ways.value_at(index).size)
    }

    invariant every later in done..ways.size {
      count = ways.value_at(later).size
      count <= (within else count)
        and (every earlier in 0..later { ways.value_at(earlier).size <= count })
        and count <= ways.value_at(done).size + 1
    }

    (position, rolls) = (ways.key_at(done), ways.value_at(done))
    match position.status(bed) {
      :asleep => {
        proof rules_out_wins(bed, start, ways, within, rolls.size)
        return rolls
      }
      :on_the_floor => {}
      :restless => if rolls.size != within { try_each_roll(bed, position, rolls, edit ways) }
    }

    done += 1
  }

  proof rules_out_wins(bed, start, ways, within, Int.max_value())
  none
}

fn try_each_roll(bed: Bed, position: Position, rolls: [Roll], edit ways: Ways) {
  proved require every _, way in ways { way.size <= rolls.size + 1 }
  claim has_grown(ways, old ways, rolls.size + 1)
  claim every roll: Roll { is_tried(bed, ways, position, rolls.size, roll) }

  for roll in every_roll {
    turn = play(bed, position, roll) else continue
    if not ways.has(turn.end) { ways[turn.end] = rolls + [roll] }
  }
}

pub type Advice = roll(next: Roll, rolls_left: Int) | undo(rolls: Int) | none_within(rolls: Int)

// Returns none if they're already asleep.
pub fn advise(attempt: Attempt) -> Advice? {
  if shortest_solution(attempt.bed, attempt.position()) is some(rolls) {
    return :roll(try rolls.first(), rolls.size)
  }

  // Once a night is hopeless it stays so, which lets this bisect for the mistake.
  good_turns =
    attempt.turns.partition_point(turn => shortest_solution(attempt.bed, turn.end) is not none)
  :undo(attempt.turns.size - good_turns)
}

// For a night that may be too large to search in full. Returns none if they're already asleep.
pub fn look_ahead(bed: Bed, position: Position, within: Size) -> Advice? {
  rolls = shortest_solution(bed, position, within) else return :none_within(within)
  :roll(try rolls.first(), rolls.size)
}
