// A test's tab has only a US keyboard, so these make the events that other layouts send.
import ./turn { Roll }

fn action_of(event: KeyEvent) -> Action? {
  var keyboard = shortcuts.Listener()
  action_for(edit keyboard, event)
}

test "on a Russian layout, the keys in D's and Z's places roll Ada and undo" {
  expect action_of(KeyEvent { key: "в", code: "KeyD" }) == :roll(Roll { who: :ada, toward: :right })
  expect action_of(KeyEvent { key: "я", code: "KeyZ" }) == :undo
}

test "on a French layout, the key that types z undoes, and the one in Z's place does nothing" {
  expect action_of(KeyEvent { key: "z", code: "KeyW" }) == :undo
  expect action_of(KeyEvent { key: "w", code: "KeyZ" }) is none
}
