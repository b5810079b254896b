// What's kept in the browser between visits. Nights go by title, so that they can be reordered.
import json { Json }
import storage
import ./calendar { nights }
import ./night { Night }

data Diary { best_rolls: Map<Text, Int> = Map(), last_opened: Text = "" }
Diary is Json

live saved = storage.slot("blanket-diary", Diary {})

pub live solved_count = nights.count(night => best_rolls(night) is not none)

// Returns none if the night hasn't been solved.
pub fn best_rolls(night: Night) -> Int? { @saved.value.best_rolls.get(night.title) }

pub fn last_opened_index() -> Int {
  nights.find_where(night => night.title == @saved.value.last_opened) else 0
}

pub fn note_opened(night: Night) { @saved.change(it => it.last_opened = night.title) }

pub fn note_solved(night: Night, rolls: Int) {
  @saved.change(it => {
    it.best_rolls[night.title] = min(rolls, it.best_rolls.get(night.title) else rolls)
  })
}
