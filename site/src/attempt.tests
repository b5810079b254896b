import ./diagram

const taut = """
  .  _  A  _  O  _  .
  .  .  #  #  >2 .  .
  .  .  #  #  >2 .  .
  .  .  #  #  >2 .  .
  """

test "nobody moves after a fall, until it's undone" {
  (bed, start) = diagram.parse(taut)
  var attempt = Attempt(bed, start)
  expect attempt.roll(Roll { who: :ada, toward: :left })
  expect attempt.status() == :on_the_floor
  expect not attempt.roll(Roll { who: :ada, toward: :right })
  attempt.undo()
  expect attempt.position() == start and attempt.status() == :restless
}

test "undo retraces every position, and then does nothing" (rolls: List<Roll>) {
  (bed, start) = diagram.parse(taut)
  var attempt = Attempt(bed, start), visited = List<Position>()
  for roll in rolls {
    before = attempt.position()
    if attempt.roll(roll) { visited.push(before) }
  }

  for position in reverse visited {
    attempt.undo()
    expect attempt.position() == position
  }

  attempt.undo()
  expect attempt == Attempt(bed, start)
}
