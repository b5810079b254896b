// What's kept in the browser between visits. Nights go by title, so that they can be reordered.
import json { Json }
import storage
import ./attempt { Attempt }
import ./calendar { nights }
import ./night { Night, write_rolls }

data Diary { best_rolls: Map<Text, Int> = Map(), last_opened: Text = "" }
Diary is Json

live saved = storage.slot("blanket-diary", Diary {})

// Each half-played night's rolls, as in "A> O<". They have a slot of their own, so that damage to
// them can't cost any scores.
data Unfinished { rolls: Map<Text, Text> = Map() }
Unfinished is Json

live unfinished = storage.slot("blanket-rolls", Unfinished {})

pub live solved_count = nights.count(night => best_rolls(night) is not none)

// Returns none if the night hasn't been solved.
pub fn best_rolls(night: Night) -> Int? { @saved.value.best_rolls.get(night.title) }

pub fn last_opened_index() -> Int {
  nights.find_where(night => night.title == @saved.value.last_opened) else 0
}

pub fn note_opened(night: Night) { @saved.change(it => it.last_opened = night.title) }

pub fn note_solved(night: Night, rolls: Int) {
  @saved.change(it => {
    it.best_rolls[night.title] = min(rolls, it.best_rolls.get(night.title) else rolls)
  })
}

// The night as its latest roll, undo or restart left it, in any tab.
pub fn latest_attempt(night: Night) -> Attempt {
  night.resume(@unfinished.value.rolls.get(night.title) else "")
}

// A tab that was frozen hasn't heard what the others saved.
pub fn catch_up() { @unfinished.read_again() }

pub fn note_attempt(night: Night, attempt: Attempt) {
  rolls = if attempt.status() == :asleep { "" } else { write_rolls(attempt.rolls) }
  @unfinished.change(it => it.rolls[night.title] = rolls)
}
