// Playing a made night.
import test_tabs { css, open_tab, wait }
import ./testing/driving { choose_night, play, play_draft, text_of }
import ./testing/plans { long_night, short_night }

with test_tabs

test "a made night has a replay and remarks, and its morning leads to the list" {
  tab = open_tab("/")
  play_draft(tab, short_night())
  expect text_of(tab, "h2, .tally") == "The burrito | 0 rolls · it can be done in 2"
  play(tab, "A> A>")
  wait(1.5s)
  expect text_of(tab, ".call") == "Ada versus Otto! Ding ding!"
  tab.click("Skip to morning")
  expect text_of(tab, ".verdict") == "This night took 2 rolls. It can't be done in fewer."
  expect tab.has_text(css(".remark.ada"), "I slept beautifully.")
  tab.click("See your nights")
  expect text_of(tab, ".progress").starts_with("0 of 31") and tab.is_visible("Night 1: The burrito")
}

test "nights with the same title keep their own rolls" {
  tab = open_tab("/")
  play(tab, "O< O<")
  play_draft(tab, short_night())
  play(tab, "A>")
  play_draft(tab, short_night(otto_on: 3))
  expect text_of(tab, ".tally").starts_with("0 rolls")
  choose_night(tab, 1)
  expect text_of(tab, ".tally") == "2 rolls · it can be done in 3"
  play_draft(tab, short_night())
  for key in ["r", "z"] { tab.press(key) }
  expect text_of(tab, ".tally") == "1 roll · it can be done in 2"
}

test "Hint looks 15 rolls ahead, and says no more than it found" {
  tab = open_tab("/")
  play_draft(tab, long_night(ada_on: 6))
  tab.click("Hint")
  wait(1s)
  expect text_of(tab, ".news") == "Roll Ada left. Sleep is 15 rolls away."
  expect tab.name_of(css(".hinted")) == "Roll Ada left"
  for roll in ["A>", "O>"] {
    play(tab, roll)
    tab.click("Hint")
    wait(1s)
    expect text_of(tab, ".news") == "No sleep found within 15 rolls. Try Undo."
  }

  for _ in 0..2 { tab.click("Undo") }
  play(tab, "A< A< A< A< A< A> A> A< A< O< O< O< O< O< O<")
  expect tab.is_visible("Skip to morning")
}

test "a hint that's still being looked for is dropped if the player moves on" {
  (key, news) = each(
    ("d", "Ada rolls over. Those two rolls don't count."),
    ("z", ""),
    ("r", "Restarted. Undo brings back your 1 roll."),
  )
  tab = open_tab("/")
  play_draft(tab, long_night(ada_on: 6))
  for first in ["a", "h"] { tab.press(first) }
  expect text_of(tab, ".news") == "Looking ahead…"
  tab.press(key)
  wait(1s)
  expect text_of(tab, ".news") == news
}
