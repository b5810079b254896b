import random
import ./calendar { nights }
import ./diagram
import ./models/counting { slow_count }
import ./night { parse_rolls, write_rolls }
import ./testing/dice { made_night }
import ./turn { every_roll }

const taut = """
  .  _  A  _  O  _  .
  .  .  #  #  >2 .  .
  .  .  #  #  >2 .  .
  .  .  #  #  >2 .  .
  """

test "nobody moves after a fall, until it's undone" {
  (bed, start) = diagram.parse(taut)
  var attempt = Attempt(bed, start)
  expect attempt.roll(Roll { who: :ada, toward: :left })
  expect attempt.status() == :on_the_floor
  expect not attempt.roll(Roll { who: :ada, toward: :right })
  attempt.undo()
  expect attempt.position() == start and attempt.status() == :restless
}

test "undo retraces every position, and then does nothing" (rolls: List<Roll>) {
  (bed, start) = diagram.parse(taut)
  var attempt = Attempt(bed, start), visited = List<Position>()
  for roll in rolls {
    before = attempt.position()
    if attempt.roll(roll) { visited.push(before) }
  }

  for position in reverse visited {
    attempt.undo()
    expect attempt.position() == position
  }

  attempt.undo()
  expect attempt == Attempt(bed, start)
}

// A none among the steps is an undo.
test "an unfinished attempt comes back from its rolls" (steps: List<Roll?>, choice: u8) {
  night = nights[Int(choice) % nights.size]
  var attempt = Attempt(night.bed, night.start)
  for step in steps {
    if step is some(roll) { _ = attempt.roll(roll) } else { attempt.undo() }
    if attempt.status() == :asleep { continue }
    expect Attempt.resumed(night.bed, night.start, attempt.rolls) == attempt
  }
}

test "rolls that go on after a fall, win, go on after a win or disturb the cat start afresh" {
  (number, rolls) = each((1, "O> O>"), (1, "A> A> O<"), (1, "A> A> O< O>"), (8, "O< O> O<"))
  night = nights[number - 1]
  expect Attempt.resumed(night.bed, night.start, parse_rolls(rolls))
    == Attempt(night.bed, night.start)
}

// The count after each of some rolls.
fn counts(night_number: Int, rolls: Str) -> Text {
  night = nights[night_number - 1]
  var attempt = Attempt(night.bed, night.start), found = List<Text>()
  for roll in parse_rolls(rolls) {
    _ = attempt.roll(roll)
    found.push("{attempt.count()}")
  }

  found.join(" ")
}

test counts {
  1, "O< O< O> O> O<" => "1 2 1 0 1"
  1, "O< O> O< O>"    => "1 0 1 0"
  1, "O< A> A< O>"    => "1 2 1 0"
  1, "O< A> O> A> O<" => "1 2 3 4 5"
  9, "A> O> A<"       => "1 1 0"
}

test "a roll back that leaves the blanket moved counts, but can itself be cancelled" {
  expect counts(2, "A< A> O< O< O<") == "1 2 3 4 5"
  expect counts(1, "A> A> A< A>") == "1 2 3 2"
  expect counts(1, "A> A> A< A< O<") == "1 2 3 4 5"
}

test "no night's solution is counted as less than its fewest rolls" {
  for index, night in nights {
    expect counts(index + 1, write_rolls(night.solution)).ends_with(" {night.fewest_rolls()}")
  }
}

test "aimless rolls and undos are counted as the model counts them, in made nights too" {
  seed = each(0..60)
  night = nights.get(seed) else made_night(seed)
  var attempt = Attempt(night.bed, night.start), dice = random.new(seed)
  for _ in 0..80 {
    if attempt.status() != :restless or dice.below(8) == 0 {
      attempt.undo()
    } else {
      _ = attempt.roll(every_roll[dice.below(4)])
    }

    expect attempt.count() == slow_count(night, attempt.rolls)
    expect attempt.status() != :asleep or attempt.count() >= night.fewest_rolls()
  }
}
