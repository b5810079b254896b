import test_tabs { BrowserTab, css, open_tab }
import ./narration
import ./testing/driving { open_night, play, text_of }

with test_tabs

fn solve(tab: BrowserTab, rolls: Str) {
  play(tab, rolls)
  tab.click("Skip to morning")
  tab.click("Play again")
}

test "the best score is kept, with a star only for the fewest rolls" {
  tab = open_tab("/")
  solve(tab, "O< A> O> A> O<")
  tab.click("Nights")
  expect tab.is_visible("Night 1: The burrito, solved in 5") and tab.count(css(".fewest")) == 0
  tab.click("Close")
  solve(tab, "A> A> O<")
  solve(tab, "O< A> O> A> O<")
  tab.reload()
  tab.click("Nights")
  expect text_of(tab, ".tile small") == "in 3" and tab.count(css(".fewest")) == 1
  expect text_of(tab, ".progress").starts_with("1 of 31 slept through.")
}

test "two tabs keep their own games, and share their scores" {
  first = open_tab("/")
  play(first, "A> A>")
  second = open_night(4)
  play(second, "O< A< A>")
  play(first, "O<")
  second.click("Nights")
  expect text_of(second, ".tile.solved b") == "1 | 4"
}

test "the whole month can be played through" {
  set_time_limit(120s)
  tab = open_tab("/")
  for index, night in nights {
    if index > 0 { tab.click("Next night") }
    for roll in night.solution { tab.click(narration.of_roll(roll)) }
    tab.click("Skip to morning")
    expect text_of(tab, ".verdict").ends_with("the whole month!") == (index == 30)
  }

  tab.click("See the month")
  expect tab.count(css(".fewest")) == 31
}
