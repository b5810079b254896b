import ./calendar { nights }
import ./diagram

test "the search finds the shortest way" {
  (bed, start) = diagram.parse("""
    .  A  _  _  O  .
    .  <1 #  #  .  .
    .  <1 #  #  .  .
    .  <1 #  #  .  .
    """)
  expect shortest_solution(bed, start) is some([Roll { who: :ada, toward: :right }])
}

test "the search finds no way if the blanket can't span the toddler" {
  (bed, start) = diagram.parse("""
    .  A  T  T  O  _  .
    .  #  #  #  .  .  .
    .  #  #  #  .  .  .
    .  #  #  #  .  .  .
    """)
  expect shortest_solution(bed, start) is none
}

test "the search looks as far ahead as it's asked to, and no further" {
  night = nights[each(0..nights.size)]
  fewest = night.solution.size
  expect shortest_solution(night.bed, night.start, within: fewest)?.size == fewest
  expect shortest_solution(night.bed, night.start, within: fewest - 1) is none
}

test "advice to undo goes back to the last position that can be solved" (rolls: List<Roll>) {
  night = nights[14]
  var attempt = Attempt(night.bed, night.start)
  for roll in rolls { _ = attempt.roll(roll) }
  some(:undo(count)) = advise(attempt) else return
  for _ in 0..count {
    expect shortest_solution(night.bed, attempt.position()) is none
    attempt.undo()
  }

  expect shortest_solution(night.bed, attempt.position()) is not none
}
