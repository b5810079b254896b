// Decides which night is played. To open a night is to show it and make it the one that a reload
// opens. A reload or a bad link only goes back to that one.
import router
import ./calendar
import ./checks
import ./dialogs
import ./diary
import ./fitness { FitNight }
import ./game { Choice }
import ./link
import ./shelf

pub type Wish =
  | of_the_month(index: Int)
  | shelved(id: Text)
  | drafted(FitNight)
  | linked(fragment: Text)
  | last_opened

// Meanwhile, no night is shown or played.
pub live is_waiting = open.running

// A made night has to be judged first, and a later wish overtakes it.
pub action open(wish: Wish) {
  restart if running

  match wish {
    :of_the_month(index) => open_night(:of_the_month(index))
    :shelved(id) => open_night(await named(id))
    :drafted(fit) => shelve_and_open(fit)
    :linked(fragment) => await open_link(fragment)
    :last_opened => await go_back()
  }

  drop_link()
}

fn open_night(chosen: Choice) {
  claim diary.note_opened called

  diary.note_opened(chosen.night())
  game.forget_bad_link()
  game.switch_to(chosen)
}

fn shelve_and_open(fit: FitNight) {
  shelf.add(fit)
  open_night(:made(fit))
}

fn open_link(fragment: Str) {
  if link.plan_in(fragment) is some(plan) and await checks.verdict_on(plan) is :fit(fit) {
    shelve_and_open(fit)
  } else {
    await go_back()
    game.report_bad_link()
  }
}

// Opening the night again could overrule one that another tab opens while this one is judged.
fn go_back() {
  claim never uses diary.note_opened

  game.switch_to(await named(diary.last_opened()))
}

// Otherwise a reload would follow it again.
fn drop_link() {
  (path, some(_)) = router.url.cut('#') else return
  router.replace(Href.on_this_site(path) else "/")
}

// This goes around `open`, so that it doesn't overtake a night that's being judged.
pub fn remove(id: Str) {
  if not shelf.remove(id) { return }
  diary.forget(id)
  if game.night.id == id { open_night(:of_the_month(0)) }
}

// Night 1 stands in for any other night, such as a made one that's unfit or gone.
fn named_in_the_month(id: Str) -> Choice { :of_the_month(calendar.index_of(id) else 0) }

// Another tab may remove a made night while it's being judged.
fn named(id: Str) -> Choice {
  if shelf.find(id) is some(entry)
      and await shelf.verdict_on(entry) is :fit(fit)
      and shelf.find(id) is not none {
    return :made(fit)
  }

  named_in_the_month(id)
}

// The page starts on this, since a first value can't wait for a made night to be judged.
pub fn first_choice() -> Choice { named_in_the_month(diary.last_opened()) }

task resume_made_night {
  is_made = shelf.find(diary.last_opened()) is not none
  if is_made and router.fragment().is_empty() { open(:last_opened) }
}

// A link that's pasted into an open tab changes only the fragment.
task follow_link {
  restart on router.fragment()

  if router.fragment().is_empty() { return }
  dialogs.close()
  open(:linked(router.fragment()))
}
