import icons { Icon }
import widgets/dialog
import ./draft
import ./editor { Editor }
import ./game
import ./night_picker { NightPicker }
import ./rulebook { Rulebook }

pub table Topic | title: Str {
  nights        | "Choose a night"
  rules         | "The rules of the bed"
  editor        | "Your draft"
}

var topic: Topic? = none

pub fn open(chosen: Topic) { @topic = chosen }

fn pick_night(chosen: game.Choice) {
  game.open_night(chosen)
  @topic = none
}

fn make_a_night() {
  draft.open()
  @topic = :editor
}

pub view Dialogs() {
  shown = @topic else return

  <dialog.Dialog key={shown} aria-label={shown.title} on.close={@topic = none} on.keydown={if shown == :editor { editor.press(event) }}>
    <div class="row dialog-top">
      <h2>{shown.title}</h2>
      if shown == :nights { <button on.click={make_a_night()}>"Make a night"</button> }
      <button class="ghost" aria-label="Close" on.click={@topic = none}>
        <Icon name={icons.x}/>
      </button>
    </div>
    match shown {
      :nights => <NightPicker current={game.night_index} on.pick={pick_night(:of_the_month(value))}/>
      :rules => <Rulebook/>
      :editor => <Editor on.play={pick_night(:made(value))}/>
    }
  </dialog.Dialog>
}
