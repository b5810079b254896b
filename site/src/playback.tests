import test_tabs { becomes_true, css, open_tab, wait }
import ./testing/driving { open_night, play, text_of, x_of }

with test_tabs

test "a solved night replays the player's own rolls, and then they say they slept beautifully" {
  tab = open_tab("/")
  play(tab, "O< O<")
  tab.click("Undo")
  play(tab, "A> A>")
  wait(1500ms)
  expect tab.count(css(".ring")) == 1
  expect x_of(tab, ".sleeper.ada") == 50.0 and x_of(tab, ".sleeper.otto") == 450.0

  var calls = List<Text>()
  while tab.texts(css(".call")) is [shout] {
    if calls.last() != shout { calls.push(shout) }
    wait(100ms)
  }

  expect calls[1..5]
    == ["Otto is on the move!", "A reverse burrito!", "Ada rolls out the carpet!", "One!"]
  expect tab.count(css(".ring")) == 0 and tab.count(css(".picture .face.beaming")) == 2
  expect text_of(tab, ".remark.ada") == "Ada: I slept beautifully."
  expect text_of(tab, ".remark.otto") == "Otto: So did I. I don't think either of us moved."
  expect text_of(tab, ".verdict") == "Night 1 took 3 rolls. It can't be done in fewer."
}

test "Enter skips the replay, and then starts the next night" {
  tab = open_tab("/")
  play(tab, "O< A> O> A> O<")
  wait(2s)
  tab.press("enter")
  expect text_of(tab, ".verdict") == "Night 1 took 5 rolls. It can be done in 3."
  expect x_of(tab, ".sleeper.ada") == 250.0
  tab.press("enter")
  wait(10s)
  expect text_of(tab, "h2") == "Night 2 Overboard"
}

test "undo in the middle of the replay goes back to bed, and morning doesn't come" {
  tab = open_tab("/")
  play(tab, "A> A> O<")
  wait(2500ms)
  tab.press("z")
  wait(10s)
  expect text_of(tab, "h2") == "Night 1 The burrito"
  expect x_of(tab, ".sleeper.ada") == 250.0 and x_of(tab, ".sleeper.otto") == 450.0
}

test "in the morning, the match can be watched again or the night played again" {
  tab = open_tab("/")
  play(tab, "A> A> O<")
  tab.click("Skip to morning")
  tab.click("Watch again")
  expect text_of(tab, ".call") == "Ada versus Otto! Ding ding!"
  wait(10s)
  tab.click("Play again")
  expect text_of(tab, ".tally") == "0 rolls · it can be done in 3"
}

test "a recoil starts from where the roll before it ended" {
  tab = open_night(13)
  play(tab, "A>")
  expect becomes_true(1s, () => tab.count(css(".sleeper.ada .startled")) == 1)
  expect x_of(tab, ".sleeper.ada") > 300.0
  wait(1s)
  expect x_of(tab, ".sleeper.ada") == 150.0
}

test "the last night's morning leads to the list, and doesn't claim the whole month" {
  tab = open_night(31)
  play(tab, "O< O< O> A> A> A< A> O< O<")
  tab.click("Skip to morning")
  expect text_of(tab, ".verdict") == "Night 31 took 9 rolls. It can't be done in fewer."
  expect not tab.is_visible("Next night")
  tab.click("See the month")
  expect text_of(tab, ".progress").starts_with("1 of 31 slept through.")
}
