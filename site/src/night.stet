// A night is one puzzle, with the words that go with it.
import ./attempt { Attempt }
import ./bed { Bed }
import ./diagram
import ./position { Position }
import ./turn { Roll }

pub data Night {
  title: Text,
  note: Text,
  bed: Bed,
  start: Position,
  // One of the shortest ways to sleep.
  solution: List<Roll>,
  // What each of them says in the morning.
  ada_says: Text,
  otto_says: Text,
}

// The solution is written as in "A> O<", for Ada rolling right and then Otto rolling left.
pub fn Night.new(title: Str, note: Str, picture: Str, solution: Str, ada: Str, otto: Str) -> Night {
  (bed, start) = diagram.parse(picture)
  Night { title, note, bed, start, solution: parse_rolls(solution), ada_says: ada, otto_says: otto }
}

pub fn parse_rolls(text: Str) -> List<Roll> {
  text.words().list().map(word => match word {
    "A<" => Roll { who: :ada, toward: :left }
    "A>" => Roll { who: :ada, toward: :right }
    "O<" => Roll { who: :otto, toward: :left }
    "O>" => Roll { who: :otto, toward: :right }
    else => panic("that isn't a roll")
  })
}

pub fn Night.fewest_rolls(self) -> Int { @solution.size }

// Plays the solution just as the page would, and sees whether it leaves them both asleep.
pub fn Night.is_solvable(self) -> Bool {
  var attempt = Attempt(@bed, @start)
  for roll in @solution {
    if not attempt.roll(roll) { return false }
  }

  attempt.status() == :asleep
}
