// The night that's being made.
import ./calendar { nights }
import ./checks
import ./code
import ./fitness { Verdict }
import ./game
import ./plan { Plan }
import ./tools { Edit, Refusal, edited }

const draft_key = "blanket-draft"

// `open` gives this its first real value.
pub var current = nights[0].plan()
pub var has_failed_to_save = false

// Why the last edit wasn't made.
pub var refusal: Refusal? = none

var last_check: (Plan, Verdict)? = none

// This is none while the draft is being checked.
pub live verdict: Verdict? = if @last_check is some((checked, found)) and checked == @current {
  found
} else {
  none
}

pub fn check() {
  checked = copy @current
  found = await checks.verdict_on(checked)
  @last_check = (checked, found)
}

// Takes up the draft as its latest edit left it, in any tab, or else begins one.
pub fn open() {
  if not @has_failed_to_save { @current = saved_draft() else game.night.plan() }
  note_change()
}

fn saved_draft() -> Plan? {
  saved = try code.decode(try Storage.get(:local, draft_key))
  if saved.impossibility() is none { saved } else { none }
}

pub fn apply(change: Edit) {
  @current = edited(@current, change) catch reason {
    @refusal = reason
    return
  }

  note_change()
}

pub fn dismiss_refusal() { @refusal = none }

fn note_change() {
  dismiss_refusal()
  @has_failed_to_save = not Storage.set(:local, draft_key, code.encode(@current))
}
