// What's kept in the browser between visits. Nights go by id, so that they can be reordered.
import json { Json }
import storage
import ./attempt { Attempt }
import ./calendar { nights }
import ./night { Night, write_rolls }
import ./shelf

data Diary { best_rolls: Map<Text, Int> = Map(), last_opened: Text = "" }
Diary is Json

live saved = storage.slot("blanket-diary", Diary {})

// Rolls that the browser wouldn't store, by their key. They last until a reload.
var unsaved = Map<Text, Text>()

pub live solved_count = nights.count(night => best_rolls(night) is not none)

// Returns none if the night hasn't been solved.
pub fn best_rolls(night: Night) -> Int? { @saved.value.best_rolls.get(night.id) }

pub fn last_opened() -> Text { @saved.value.last_opened }

pub fn note_opened(night: Night) { @saved.change(it => it.last_opened = night.id) }

pub fn note_solved(night: Night, rolls: Int) {
  if shelf.is_removed(night.id) { return }
  @saved.change(it => {
    it.best_rolls[night.id] = min(rolls, it.best_rolls.get(night.id) else rolls)
  })
}

// Each half-played night's rolls have a key of their own, so that neither damage to them nor two
// tabs saving at once can cost a score, or another night's rolls.
const rolls_prefix = "blanket-rolls/"

fn rolls_key(night: Night) -> Text { rolls_prefix + night.id }

// The night as its latest roll, undo or restart left it, in any tab.
pub fn latest_attempt(night: Night) -> Attempt {
  if @unsaved.get(rolls_key(night)) is some(rolls) { return night.resume(rolls) }
  night.resume(Storage.get(:local, rolls_key(night)) else "")
}

// Follows the count of a night's latest attempt as other tabs play it. A live value can't read
// storage, so this has to be told when to count again.
pub helper latest_count(night: Night?) {
  pub var rolls = 0
  live other_tabs = storage.watch(rolls_prefix, on.outside_change: recount())

  task follow_night {
    restart on night

    recount()
  }

  fn recount() { @rolls = latest_attempt(night else return).count() }
}

pub fn note_attempt(night: Night, attempt: Attempt) {
  if shelf.is_removed(night.id) { return }
  rolls = if attempt.status() == :asleep { "" } else { write_rolls(attempt.rolls) }
  if Storage.set(:local, rolls_key(night), if rolls.is_empty() { none } else { rolls }) {
    _ = @unsaved.swap_remove(rolls_key(night))
  } else {
    @unsaved[rolls_key(night)] = rolls
  }
}

pub fn forget(id: Str) {
  _ = Storage.set(:local, rolls_prefix + id, none)
  _ = @unsaved.swap_remove(rolls_prefix + id)
  @saved.change(it => _ = it.best_rolls.swap_remove(id))
}

pub fn has_failed_to_save(night: Night) -> Bool { @unsaved.has(rolls_key(night)) }
