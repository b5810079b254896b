import widgets/dialog
import ./attempt
import ./controls { Controls, Report }
import ./dialogs { Dialogs }
import ./diary
import ./game
import ./keys
import ./marquee { Marquee }
import ./masthead { Masthead }
import ./morning { Morning, Ringside }
import ./opening
import ./playback
import ./shelf
import ./stage { Stage }

// No button, key or task can play or undo a turn of the night in any other way. Resuming plays
// saved rolls into a new attempt, and can't touch the one that's being played.
claim never uses attempt.Attempt.undo except [game.undo]
claim never uses attempt.Attempt.roll except [game.roll, attempt.Attempt.resumed]

// Only a wish for a night, or removing the one that's being played, changes the night.
claim never uses game.switch_to except [opening.open, opening.remove]

// Only opening a night sets the one that a reload opens.
claim never uses diary.note_opened except [opening.open_night]

// A made night, its score and its rolls are removed only once the player has agreed.
claim before shelf.remove(_) { dialog.confirm returned true }
claim before diary.forget(id) { shelf.remove(id) returned true }

view Page() {
  <main
    class="game light {playback.phase.name}"
    on.keydown={if not opening.is_waiting { keys.press(event) }}
  >
    <Masthead/>
    if opening.is_waiting {
      <p class="waiting" role="status">"Making the bed…"</p>
    } else {
      <Bedroom/>
    }
    <Dialogs/>
    <dialog.ConfirmDialog/>
  </main>
}

view Bedroom() {
  <Marquee/>
  <Stage/>
  <div class="bedside">
    if game.status != :asleep {
      <Report/>
      <Controls/>
    } else if playback.phase == :morning {
      <Morning/>
    } else {
      <Ringside/>
    }
  </div>
}
