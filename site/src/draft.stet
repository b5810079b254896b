// The night that's being made.
import extra/undo { History }
import ./calendar { nights }
import ./checks
import ./code
import ./fitness { Verdict }
import ./game
import ./plan { Plan }
import ./tools { Edit, Refusal, edited }

const draft_key = "blanket-draft"

// `open` gives this its first real value.
pub var current = nights[0].plan()
pub var has_failed_to_save = false

// Why the last edit wasn't made.
pub var refusal: Refusal? = none

var history = History<Plan>.new(max_steps: Size.largest())
var is_typing = false

pub live can_undo = @history.can_undo()

var last_check: (Plan, Verdict)? = none

// This is none while the draft is being checked.
pub live verdict: Verdict? = if @last_check is some((checked, found)) and checked == @current {
  found
} else {
  none
}

pub fn check() {
  checked = copy @current
  found = await checks.verdict_on(checked)
  @last_check = (checked, found)
}

// Takes up the draft as its latest edit left it, in any tab, or else begins one.
pub fn open() {
  if not @has_failed_to_save { @current = saved_draft() else game.night.plan() }
  @history.clear()
  note_change()
}

fn saved_draft() -> Plan? {
  saved = try code.decode(try Storage.get(:local, draft_key))
  if saved.refused_flaw() is none { saved } else { none }
}

pub fn apply(change: Edit) {
  next = edited(@current, change) catch reason {
    @refusal = reason
    return
  }

  // A spell of typing is one step for Undo.
  is_typed = change is :retitle(_) and next != @current
  if is_typed and @is_typing { @current = next } else { step_to(next) }
  note_change()
  @is_typing = is_typed
}

pub fn stop_typing() { @is_typing = false }

pub fn copy_current_night() {
  step_to(game.night.plan())
  note_change()
}

fn step_to(next: Plan) {
  if next != @current { @history.record(replace(edit @current, next)) }
}

pub fn take_back() {
  var plan = @current
  if not @history.undo(edit plan) { return }
  @current = plan
  note_change()
}

pub fn dismiss_refusal() { @refusal = none }

fn note_change() {
  stop_typing()
  dismiss_refusal()
  @has_failed_to_save = not Storage.set(:local, draft_key, code.encode(@current))
}
