// Decides whether a made night is fit to play.
import ./bed { Bed }
import ./code
import ./night { Night }
import ./plan { Flaw, Plan }
import ./position { Position }
import ./solver { shortest_solution }
import ./turn { Roll, play }

pub const most_rolls = 15

// Only `judge` can make one.
pub type FitNight { pub readonly night: Night }

pub type Verdict = fit(FitNight) | unfit(Flaw)

pub const id_prefix = "blanket-made/"

// A made night's id holds all of it, so no two can share one.
pub fn id_of(plan: Plan) -> Text { id_prefix + code.encode(plan.trimmed()) }

// This can take a second or two.
pub fn judge(plan: Plan) -> Verdict {
  if plan.flaw() is some(flaw) { return :unfit(flaw) }
  Plan { title, bed, start } = plan.trimmed()
  solution = shortest_solution(bed, start, within: most_rolls) else return :unfit(:no_sleep)
  night = Night {
    id: id_of(plan),
    title,
    note: "",
    bed,
    start,
    solution,
    ada_says: "I slept beautifully. Who made the bed?",
    otto_says: "Beautifully. They must do it again.",
  }

  if not wins(bed, start, solution) { panic("the search's answer doesn't win") }
  :fit(FitNight { night })
}

// Every roll can be played, and the last leaves them asleep.
fn wins(bed: Bed, start: Position, rolls: [Roll]) -> Bool {
  var position = start
  for roll in rolls {
    if position.status(bed) != :restless { return false }
    turn = play(bed, position, roll) else return false
    position = turn.end
  }

  position.status(bed) == :asleep
}
