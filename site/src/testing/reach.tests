// Everywhere that a player can get to in a night.
import ../night { Night }
import ../position { Position }
import ../turn { Roll, Turn, every_roll }

// Every turn that a player can make in a night, from every position that they can reach.
pub fn every_turn(night: Night) -> List<(Roll, Turn)> {
  var seen = Set.of([night.start]), pending: List<Position> = [night.start]
  var turns = List<(Roll, Turn)>()
  while pending.pop() is some(position) {
    if position.status(night.bed) != :restless { continue }
    for roll in every_roll {
      played = turn.play(night.bed, position, roll) else continue
      turns.push((roll, played))
      if seen.has(played.end) { continue }
      seen.add(played.end)
      pending.push(played.end)
    }
  }

  turns
}

// Every position that a player can reach, with some rolls that lead there.
pub fn ways_through(night: Night) -> Map<Position, List<Roll>> {
  var ways = Map<Position, List<Roll>>()
  ways[night.start] = []
  for (roll, turn) in every_turn(night) {
    if ways.has(turn.end) or turn.end.status(night.bed) == :asleep { continue }
    ways[turn.end] = (ways.get(turn.start) else panic("it was reached first")) + [roll]
  }

  ways
}
