// A slow model of what each tab plays and what the browser keeps. It's written from the rules in
// README.md, and knows only lists of rolls. Keep it apart from the code.
import ../calendar { nights }
import ../position { Position, Status }
import ../turn { Roll }

pub type Step = roll(Roll) | undo | restart | hint | reload | choose(Int)

pub data Shelf { rolls: Map<Int, List<Roll>> = Map(), last_opened: Int = 0 }
pub data Seat { index: Int = 0, rolls: List<Roll> = [], offer: List<Roll> = [] }

pub fn Seat.position(self) -> Position {
  var position = nights[@index].start
  for roll in @rolls {
    position = turn.play(nights[@index].bed, position, roll)?.end else panic("it was played before")
  }

  position
}

pub fn Seat.status(self) -> Status { @position().status(nights[@index].bed) }

pub fn Seat.follow(edit self, edit shelf: Shelf, step: Step) {
  match step {
    :roll(roll) => {
      if @status() != :restless or turn.play(nights[@index].bed, @position(), roll) is none {
        return
      }

      @rolls.push(roll)
      @offer = []
      shelf.rolls[@index] = if @status() == :asleep { [] } else { @rolls }
    }
    :undo => {
      if @rolls.is_empty() and @offer.is_empty() { return }
      if @rolls.pop() is none { @rolls = replace(edit @offer, []) }
      shelf.rolls[@index] = @rolls
    }
    :restart => {
      if @rolls.is_empty() { return }
      if @status() != :asleep {
        @offer = @rolls
        shelf.rolls[@index] = []
      }

      @rolls = []
    }
    :hint => {}
    :reload => self = shelf.open(shelf.last_opened)
    :choose(index) => {
      if index != @index or shelf.open(index).rolls != @rolls { self = shelf.open(index) }
      shelf.last_opened = index
    }
  }
}

fn Shelf.open(self, index: Int) -> Seat { Seat { index, rolls: @rolls.get(index) else [] } }
