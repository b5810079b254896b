import icons { Icon }
import widgets/dialog
import ./draft
import ./editor { Editor }
import ./game
import ./night_picker { NightPicker }
import ./opening { Wish }
import ./rulebook { Rulebook }
import ./sharing { ShownLink }
import ./shelf

pub table Topic | title: Str {
  nights        | "Choose a night"
  rules         | "The rules of the bed"
  editor        | "Your draft"
  link          | "Send it to a friend"
}

var topic: Topic? = none

pub fn open(chosen: Topic) {
  // A tab that was frozen has missed what the others saved.
  if chosen == :nights { shelf.read_again() }
  @topic = chosen
}

pub fn close() { @topic = none }

fn pick_night(wish: Wish) {
  opening.open(wish)
  close()
}

fn make_a_night() {
  draft.open()
  @topic = :editor
}

pub view Dialogs() {
  shown = @topic else return

  <dialog.Dialog
    key={shown}
    aria-label={shown.title}
    on.close={close()}
    on.keydown={if shown == :editor { editor.press(event) }}
  >
    <div class="row dialog-top">
      <h2>{shown.title}</h2>
      if shown == :nights {
        <button disabled={opening.is_waiting} on.click={make_a_night()}>"Make a night"</button>
      }
      <button class="ghost" aria-label="Close" on.click={close()}>
        <Icon name={icons.x}/>
      </button>
    </div>
    match shown {
      :nights => <NightPicker current_id={game.night.id} on.pick={pick_night(value)}/>
      :link => <ShownLink/>
      :rules => <Rulebook/>
      :editor => <Editor on.play={pick_night(:drafted(value))}/>
    }
  </dialog.Dialog>
}
