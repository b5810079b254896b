// The keyboard's commands.
import widgets/shortcuts { Command, Keys }
import ./bed { Side, Who }
import ./game
import ./narration
import ./turn { Roll, every_roll }

pub type Action = roll(Roll) | undo | restart | hint

pub table for_roll(who: Who, toward: Side) -> Keys {
  :ada  | :left  => "a"
  :ada  | :right => "d"
  :otto | :left  => "left"
  :otto | :right => "right"
}

pub const commands: List<Command<Action>> = every_roll.map(roll_command) + [
  Command { id: Action.undo, label: "Undo", keys: "z" },
  Command { id: Action.restart, label: "Restart", keys: "r" },
  Command { id: Action.hint, label: "Hint", keys: "h" },
]

fn roll_command(roll: Roll) -> Command<Action> {
  Command {
    id: Action.roll(roll),
    label: narration.of_roll(roll),
    keys: for_roll(roll.who, roll.toward),
  }
}

var listener = shortcuts.Listener()

pub fn press(event: KeyEvent) {
  chosen = action_for(edit @listener, event) else return
  match chosen {
    :roll(roll) => game.roll(roll)
    :undo => game.undo()
    :restart => game.restart()
    :hint => game.ask_for_hint()
  }
}

fn action_for(edit keyboard: shortcuts.Listener, event: KeyEvent) -> Action? {
  keyboard.press(event, commands)
}
