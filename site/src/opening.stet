// The ways to open a night. A made night has to be judged first, and a later choice overtakes it.
import ./calendar
import ./checks
import ./diary
import ./fitness { FitNight }
import ./game { Choice }
import ./shelf

pub type Wish = of_the_month(index: Int) | shelved(id: Text) | drafted(FitNight) | last_opened

// Meanwhile, no night is shown or played.
pub live is_waiting = open.running

pub action open(wish: Wish) {
  restart if running

  chosen: Choice = match wish {
    :of_the_month(index) => :of_the_month(index)
    :shelved(id) => await named(id)
    :drafted(fit) => shelve(fit)
    :last_opened => await named(diary.last_opened())
  }

  game.open_night(chosen)

  // The game doesn't note a night that it was on already, such as night 1 while a made one resumes.
  if chosen is :made(_) or was_on_made_night() { diary.note_opened(game.night) }
}

fn shelve(fit: FitNight) -> Choice {
  shelf.add(fit)
  checks.keep(fit.night.plan(), :fit(fit))
  :made(fit)
}

// Night 1 stands in for a night that's unfit or gone.
fn named(id: Str) -> Choice {
  entry = shelf.find(id) else return :of_the_month(calendar.index_of(id) else 0)
  if await checks.kept_verdict_on(entry.plan) is :fit(fit) and shelf.find(id) is not none {
    return :made(fit)
  }

  :of_the_month(0)
}

pub fn remove(id: Str) {
  if not shelf.remove(id) { return }
  diary.forget(id)
  if game.night.id == id { game.open_night(:of_the_month(0)) }
}

fn was_on_made_night() -> Bool { shelf.find(diary.last_opened()) is not none }

task resume {
  if was_on_made_night() { open(:last_opened) }
}
