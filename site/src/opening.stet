// The ways to open a night. A made night has to be judged first, and a later choice overtakes it.
import router
import ./calendar
import ./checks
import ./dialogs
import ./diary
import ./fitness { FitNight }
import ./game { Choice }
import ./link
import ./shelf

pub type Wish =
  | of_the_month(index: Int)
  | shelved(id: Text)
  | drafted(FitNight)
  | linked(fragment: Text)
  | last_opened

// Meanwhile, no night is shown or played.
pub live is_waiting = open.running

pub action open(wish: Wish) {
  restart if running

  found: Choice? = match wish {
    :of_the_month(index) => :of_the_month(index)
    :shelved(id) => await named(id)
    :drafted(fit) => shelve(fit)
    :linked(fragment) => await linked(fragment)
    :last_opened => none
  }

  if found is some(chosen) {
    game.open_night(chosen)
  } else {
    // Opening it again could overrule a night that another tab opens while this one is judged.
    game.return_to(await named(diary.last_opened()))
    if wish is :linked(_) { game.report_bad_link() }
  }

  drop_link()
}

fn shelve(fit: FitNight) -> Choice {
  shelf.add(fit)
  :made(fit)
}

fn linked(fragment: Str) -> Choice? {
  plan = try link.plan_in(fragment)
  if await checks.verdict_on(plan) is :fit(fit) { shelve(fit) } else { none }
}

// Otherwise a reload would follow it again.
fn drop_link() {
  (path, some(_)) = router.url.cut('#') else return
  router.replace(Href.on_this_site(path) else "/")
}

// Night 1 stands in for a night that's unfit or gone.
fn named(id: Str) -> Choice {
  entry = shelf.find(id) else return :of_the_month(calendar.index_of(id) else 0)
  if await shelf.verdict_on(entry) is :fit(fit) and shelf.find(id) is not none { return :made(fit) }

  :of_the_month(0)
}

pub fn remove(id: Str) {
  if not shelf.remove(id) { return }
  diary.forget(id)
  if game.night.id == id { game.open_night(:of_the_month(0)) }
}

fn was_on_made_night() -> Bool { shelf.find(diary.last_opened()) is not none }

task resume {
  if router.fragment().is_empty() and was_on_made_night() { open(:last_opened) }
}

// A link that's pasted into an open tab changes only the fragment.
task follow_link {
  restart on router.fragment()

  if router.fragment().is_empty() { return }
  dialogs.close()
  open(:linked(router.fragment()))
}
