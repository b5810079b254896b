import icons { Icon }
import widgets/dialog
import ./game
import ./night_picker { NightPicker }
import ./rulebook { Rulebook }

pub table Topic | title: Str {
  nights        | "Choose a night"
  rules         | "The rules of the bed"
}

var topic: Topic? = none

pub fn open(chosen: Topic) { @topic = chosen }

fn pick_night(index: Int) {
  game.open_night(index)
  @topic = none
}

pub view Dialogs() {
  shown = @topic else return

  <dialog.Dialog aria-label={shown.title} on.close={@topic = none}>
    <div class="row dialog-top">
      <h2>{shown.title}</h2>
      <button class="ghost end" aria-label="Close" on.click={@topic = none}>
        <Icon name={icons.x}/>
      </button>
    </div>
    match shown {
      :nights => <NightPicker current={game.night_index} on.pick={pick_night(value)}/>
      :rules => <Rulebook/>
    }
  </dialog.Dialog>
}
