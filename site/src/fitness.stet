// Decides whether a made night is fit to play.
import ./attempt { Attempt }
import ./calendar { nights }
import ./code
import ./night { Night }
import ./plan { Flaw, Plan }
import ./sense { is_sensible }
import ./solver { is_win, shortest_solution }
import ./standards { is_well_made }

pub const most_rolls = 15

// Only `judge` can make one.
pub type FitNight { pub readonly night: Night }
  // So all that's claimed of turns and attempts holds in a made night.
  claim is_sensible(@night.bed, @night.start)
  claim 1 <= @night.solution.size <= 15 and @night.is_solvable()

pub type Verdict = fit(FitNight) | unfit(Flaw)

pub const id_prefix = "blanket-made/"

// A made night's id holds all of it, so no two can share one.
pub fn id_of(plan: Plan) -> Text { id_prefix + code.encode(plan.trimmed()) }

pub proof fn ids_differ(a: Plan, b: Plan) {
  claim if id_of(a) == id_of(b) {
    code.decode(code.encode(a.trimmed())) == a.trimmed() and a.trimmed() == b.trimmed()
  }
}

// Nor can it share one with any of the month's nights.
const is_prefix_unused: Bool = not nights.any(night => night.id.starts_with(id_prefix))

claim is_prefix_unused

// This can take a second or two.
pub fn judge(plan: Plan) -> Verdict {
  claim if result is :fit(fit) { is_well_made(plan) and fit.night.plan() == plan.trimmed() }
  claim if result is :fit(fit) { fit.night.id == id_of(plan) }

  // Its fewest rolls are the true fewest.
  claim every won: Attempt {
    if result is :fit(fit) and is_win(won, plan.bed, plan.start) {
      fit.night.fewest_rolls() <= won.turns.size
    }
  }

  // Nor can cancelled rolls bring a count below them.
  claim every won: Attempt {
    if result is :fit(fit) and is_win(won, plan.bed, plan.start) {
      is_win(won.counted(), plan.bed, plan.start) and fit.night.fewest_rolls() <= won.count()
    }
  }

  // No fit night is turned away.
  claim every won: Attempt {
    if is_well_made(plan) and is_win(won, plan.bed, plan.start) and won.turns.size <= 15 {
      result is :fit(_)
    }
  }

  if plan.flaw() is some(flaw) { return :unfit(flaw) }
  Plan { title, bed, start } = plan.trimmed()
  solution = shortest_solution(bed, start, within: most_rolls) else return :unfit(:no_sleep)
  night = Night {
    id: id_of(plan),
    title,
    note: "",
    bed,
    start,
    solution,
    ada_says: "I slept beautifully. Who made the bed?",
    otto_says: "Beautifully. They must do it again.",
  }

  if not night.is_solvable() { panic("the search's answer doesn't win") }
  :fit(FitNight { night })
}
