// The keyboard's commands.
import unicode
import widgets/shortcuts { Command, Keys }
import ./bed { Side, Who }
import ./game
import ./narration
import ./turn { Roll, every_roll }

pub type Action = roll(Roll) | undo | restart | hint

pub table for_roll(who: Who, toward: Side) -> Keys {
  :ada  | :left  => "a"
  :ada  | :right => "d"
  :otto | :left  => "left"
  :otto | :right => "right"
}

pub const commands: List<Command<Action>> = every_roll.map(roll_command) + [
  Command { id: Action.undo, label: "Undo", keys: "z" },
  Command { id: Action.restart, label: "Restart", keys: "r" },
  Command { id: Action.hint, label: "Hint", keys: "h" },
]

fn roll_command(roll: Roll) -> Command<Action> {
  Command {
    id: Action.roll(roll),
    label: narration.of_roll(roll),
    keys: for_roll(roll.who, roll.toward),
  }
}

var listener = shortcuts.Listener()

pub fn press(event: KeyEvent) {
  chosen = action_for(edit @listener, event) else return
  match chosen {
    :roll(roll) => game.roll(roll)
    :undo => game.undo()
    :restart => game.restart()
    :hint => game.ask_for_hint()
  }
}

// This leaves the other commands' keys to the browser.
pub fn is_undo(event: KeyEvent) -> Bool {
  action_for(edit @listener, event, among: commands.filter(command => command.id == :undo)) == :undo
}

fn action_for(
  edit keyboard: shortcuts.Listener,
  event: KeyEvent,
  among: [Command<Action>] = commands,
) -> Action? {
  keyboard.press(KeyEvent { ..event, key: us_letter(event) else event.key }, among)
}

// The letter in a key's place on a US keyboard, if that key types in another alphabet.
fn us_letter(event: KeyEvent) -> Text? {
  place = try event.code.strip_prefix("Key")
  if event.key.chars.any(is_of_another_alphabet) { place.lower_ascii() } else { none }
}

// Unicode counts the vowel signs that Hindi and Thai keys type as marks, and not as letters.
fn is_of_another_alphabet(typed: Char) -> Bool {
  (unicode.is_letter(typed) or unicode.mark_category(typed) is not none)
    and unicode.script(typed) is not :latin | :common | :inherited
}
