import test_tabs { BrowserTab, css, open_tab }
import ./narration
import ./testing/driving { diary_key, open_night, play, store_diary, text_of }

with test_tabs

fn solve(tab: BrowserTab, rolls: Str) {
  play(tab, rolls)
  tab.click("Skip to morning")
  tab.click("Play again")
}

test "the best score is kept, with a star only for the fewest rolls" {
  tab = open_tab("/")
  solve(tab, "O< A> O> A> O<")
  tab.click("Nights")
  expect tab.is_visible("Night 1: The burrito, solved in 5") and tab.count(css(".fewest")) == 0
  tab.click("Close")
  solve(tab, "A> A> O<")
  solve(tab, "O< A> O> A> O<")
  tab.reload()
  tab.click("Nights")
  expect text_of(tab, ".tile small") == "in 3" and tab.count(css(".fewest")) == 1
  expect text_of(tab, ".progress").starts_with("1 of 31 slept through.")
}

test "a reload comes back to the same night, and a win counts before its replay is over" {
  tab = open_night(4)
  play(tab, "O< A< A>")
  tab.reload()
  expect text_of(tab, "h2") == "Night 4 Spin cycle"
  tab.click("Nights")
  expect tab.is_visible("Night 4: Spin cycle, solved in 3")
}

test "two tabs keep their own games, and share their scores" {
  first = open_tab("/")
  play(first, "A> A>")
  second = open_night(4)
  play(second, "O< A< A>")
  play(first, "O<")
  second.click("Nights")
  expect text_of(second, ".tile.solved b") == "1 | 4"
}

test "a diary that makes no sense starts at the first night" {
  tab = open_tab("/")
  if each(false, true) {
    store_diary(tab, best: ("Gone", 2), last_opened: "Gone")
  } else {
    tab.store(:local, diary_key, "scribble")
  }

  tab.reload()
  expect text_of(tab, "h2") == "Night 1 The burrito"
  tab.click("Nights")
  expect text_of(tab, ".progress").starts_with("0 of 31")
}

test "the whole month can be played through" {
  set_time_limit(120s)
  tab = open_tab("/")
  for index, night in nights {
    if index > 0 { tab.click("Next night") }
    for roll in night.solution { tab.click(narration.of_roll(roll)) }
    tab.click("Skip to morning")
    expect text_of(tab, ".verdict").ends_with("the whole month!") == (index == 30)
  }

  tab.click("See the month")
  expect tab.count(css(".fewest")) == 31
}
