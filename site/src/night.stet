// A night is one puzzle, with the words that go with it.
import ./attempt { Attempt }
import ./bed { Bed, Side, Who }
import ./diagram
import ./plan { Plan }
import ./position { Position }
import ./turn { Roll, every_roll, play }

pub data Night {
  // Its score and rolls are kept under this. For one of the month's, it's the title.
  id: Text,
  title: Text,
  note: Text,
  bed: Bed,
  start: Position,
  // One of the shortest ways to sleep.
  solution: List<Roll>,
  // What each of them says in the morning.
  ada_says: Text,
  otto_says: Text,
}

// The solution is written as in "A> O<", for Ada rolling right and then Otto rolling left.
pub fn Night.new(title: Str, note: Str, picture: Str, solution: Str, ada: Str, otto: Str) -> Night {
  (bed, start) = diagram.parse(picture)
  Night {
    id: title,
    title,
    note,
    bed,
    start,
    solution: parse_rolls(solution),
    ada_says: ada,
    otto_says: otto,
  }
}

pub fn parse_rolls(text: Str) -> List<Roll> { read_rolls(text) else panic("that isn't a roll") }

// Returns none if any word isn't a roll.
fn read_rolls(text: Str) -> List<Roll>? {
  var rolls = List<Roll>()
  for word in text.words() {
    rolls.push(try every_roll.first_where(roll => word_for(roll.who, roll.toward) == word))
  }

  rolls
}

pub fn write_rolls(rolls: [Roll]) -> Text {
  rolls.map(roll => word_for(roll.who, roll.toward)).join(" ")
}

// Players' saved rolls are in these words too, so they can't change.
table word_for(who: Who, toward: Side) -> Str {
  :ada  | :left  => "A<"
  :ada  | :right => "A>"
  :otto | :left  => "O<"
  :otto | :right => "O>"
}

// The night as some saved rolls leave it. Text that isn't rolls leaves it at its start.
pub fn Night.resume(self, saved: Str) -> Attempt {
  Attempt.resumed(@bed, @start, read_rolls(saved) else [])
}

pub fn Night.plan(self) -> Plan { Plan { title: @title, bed: @bed, start: @start } }

pub fn Night.fewest_rolls(self) -> Int { @solution.size }

// Every roll of the solution can be played, and the last leaves them both asleep.
pub fn Night.is_solvable(self) -> Bool {
  var position = @start
  for roll in @solution {
    if position.status(@bed) != :restless { return false }
    turn = play(@bed, position, roll) else return false
    position = turn.end
  }

  position.status(@bed) == :asleep
}
