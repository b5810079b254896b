// Why the search can't miss a shorter way.
part of solver

spec fn is_reached(ways: Ways, position: Position, rolls: Int) -> Bool {
  ways.get(position) is some(way) and way.size <= rolls
}

spec fn is_tried(bed: Bed, ways: Ways, position: Position, rolls: Int, roll: Roll) -> Bool {
  if play(bed, position, roll) returns some(turn) { is_reached(ways, turn.end, rolls + 1) }
}

// The search has finished with a position, which it reached in this many rolls.
spec fn is_done(bed: Bed, ways: Ways, within: Size?, position: Position, rolls: Int) -> Bool {
  position.status(bed) != :asleep
    and if position.status(bed) == :restless and within != rolls {
      every roll: Roll { is_tried(bed, ways, position, rolls, roll) }
    }
}

// Nothing has changed, but for some new ways of this many rolls at the end.
spec fn has_grown(ways: Ways, before: Ways, rolls: Int) -> Bool {
  ways.size >= before.size
    and (every position, way in before { ways.get(position) == way })
    and (every index in 0..before.size {
      ways.key_at(index) == before.key_at(index) and ways.value_at(index) == before.value_at(index)
    })
    and every index in before.size..ways.size { ways.value_at(index).size == rolls }
}

spec fn is_done_below(bed: Bed, ways: Ways, within: Size?, rolls: Int) -> Bool {
  every position, way in ways {
    if way.size < rolls { is_done(bed, ways, within, position, way.size) }
  }
}

// The search gets to each position of an attempt at least as soon as the attempt does.
proof fn keeps_up(ways: Ways, within: Size?, attempt: Attempt, turns: Int) {
  require 0 <= turns <= attempt.turns.size, turns <= (within else turns)
  require is_reached(ways, attempt.start, 0), is_done_below(attempt.bed, ways, within, turns)
  claim is_reached(
    ways,
    if turns == 0 { attempt.start } else { attempt.turns[turns - 1].end },
    turns,
  )

  if turns > 0 {
    keeps_up(ways, within, attempt, turns - 1)
    turn = attempt.turns[turns - 1]
    prove is_tried(attempt.bed, ways, turn.start, ways[turn.start].size, attempt.rolls[turns - 1])
  }
}

proof fn rules_out_wins(bed: Bed, start: Position, ways: Ways, within: Size?, rolls: Int) {
  require is_reached(ways, start, 0), is_done_below(bed, ways, within, rolls)
  claim every won: Attempt {
    if is_win(won, bed, start) and won.turns.size <= (within else won.turns.size) {
      rolls <= won.turns.size
    }
  } by {
    keeps_up(ways, within, won, won.turns.size)
  }
}
