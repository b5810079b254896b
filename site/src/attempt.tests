import ./calendar { nights }
import ./diagram
import ./night { parse_rolls }

const taut = """
  .  _  A  _  O  _  .
  .  .  #  #  >2 .  .
  .  .  #  #  >2 .  .
  .  .  #  #  >2 .  .
  """

test "nobody moves after a fall, until it's undone" {
  (bed, start) = diagram.parse(taut)
  var attempt = Attempt(bed, start)
  expect attempt.roll(Roll { who: :ada, toward: :left })
  expect attempt.status() == :on_the_floor
  expect not attempt.roll(Roll { who: :ada, toward: :right })
  attempt.undo()
  expect attempt.position() == start and attempt.status() == :restless
}

test "undo retraces every position, and then does nothing" (rolls: List<Roll>) {
  (bed, start) = diagram.parse(taut)
  var attempt = Attempt(bed, start), visited = List<Position>()
  for roll in rolls {
    before = attempt.position()
    if attempt.roll(roll) { visited.push(before) }
  }

  for position in reverse visited {
    attempt.undo()
    expect attempt.position() == position
  }

  attempt.undo()
  expect attempt == Attempt(bed, start)
}

// A none among the steps is an undo.
test "an unfinished attempt comes back from its rolls" (steps: List<Roll?>, choice: u8) {
  night = nights[Int(choice) % nights.size]
  var attempt = Attempt(night.bed, night.start)
  for step in steps {
    if step is some(roll) { _ = attempt.roll(roll) } else { attempt.undo() }
    if attempt.status() == :asleep { continue }
    expect Attempt.resumed(night.bed, night.start, attempt.rolls) == attempt
  }
}

test "rolls that go on after a fall, win, go on after a win or disturb the cat start afresh" {
  (number, rolls) = each((1, "O> O>"), (1, "A> A> O<"), (1, "A> A> O< O>"), (8, "O< O> O<"))
  night = nights[number - 1]
  expect Attempt.resumed(night.bed, night.start, parse_rolls(rolls))
    == Attempt(night.bed, night.start)
}
