// The made nights that the browser keeps. Each has a key of its own, so that neither damage to it
// nor two tabs saving at once can cost another. The key is its id, which holds the whole night, and
// the value is its place in the list.
import storage
import ./checks
import ./code
import ./fitness { FitNight, Verdict, id_of, id_prefix }
import ./plan { Plan }

// Anything could have been stored, so an entry has to be judged before it's played.
pub data Entry { key id: Text, plan: Plan, place: Int }

var saved = read_saved()
live other_tabs = storage.watch(id_prefix, on.outside_change: read_again())

// Those that the browser wouldn't store. They last until a reload.
var unsaved = List<Entry>()

// These go by id. They're never stored, since they couldn't be trusted.
pub var verdicts = Map<Text, Verdict>()

pub live entries = (@saved + @unsaved).sorted_by(entry => entry.place)

pub fn find(id: Str) -> Entry? { @entries.first_where(entry => entry.id == id) }

pub fn has_failed_to_save(id: Str) -> Bool { @unsaved.any(entry => entry.id == id) }

pub fn verdict_on(entry: Entry) -> Verdict {
  if @verdicts.get(entry.id) is some(verdict) { return verdict }
  verdict = await checks.verdict_on(entry.plan)
  @verdicts[entry.id] = verdict
  verdict
}

// Puts a night last, unless it's there already.
pub fn add(fit: FitNight) {
  read_again()
  id = fit.night.id
  @verdicts[id] = :fit(fit)
  if @saved.any(entry => entry.id == id) { return }
  place = find(id)?.place else (@entries.last()?.place else 0).saturating_add(1)
  if not Storage.set(:local, id, "{place}") and not has_failed_to_save(id) {
    @unsaved.push(Entry { id, plan: fit.night.plan(), place })
  }

  read_again()
}

// Returns false if the browser wouldn't let go of it.
pub fn remove(id: Str) -> Bool {
  _ = Storage.set(:local, id, none)
  @unsaved.retain(entry => entry.id != id)
  read_again()
  is_removed(id)
}

// Whether this is a made night that some tab has removed, even if this one hasn't heard.
pub fn is_removed(id: Str) -> Bool {
  id.starts_with(id_prefix) and Storage.get(:local, id) is none and not has_failed_to_save(id)
}

pub fn read_again() {
  found = read_saved()
  @unsaved.retain(held => not found.any(entry => entry.id == held.id))
  @saved = found
}

fn read_saved() -> List<Entry> { Storage.keys(:local).filter_map(id => read_entry(id)) }

fn read_entry(id: Str) -> Entry? {
  plan = try code.decode(try id.strip_prefix(id_prefix))
  if plan.flaw() is not none or id_of(plan) != id { return none }

  // One whose place is damaged is still whole, and goes first.
  Entry { id, plan, place: (try Storage.get(:local, id)).to_int() else 0 }
}
