// A half-played night's rolls are kept, through reloads, other nights and other tabs.
import test_tabs { css, open_blank_tab, open_tab, wait }
import ./testing/driving { at_rest, choose_night, glance, open_night, play, store_diary, text_of }

with test_tabs

test "a reload brings the rolls back at rest, and Undo takes them back one at a time" {
  tab = open_night(4)
  play(tab, "O< A<")
  tab.reload()
  expect glance(tab) == "2 rolls, Ada on 3, Otto on 7"
  expect text_of(tab, ".ada .cocoon") == "1 | 1 | 1" and text_of(tab, ".otto .cocoon") == ""
  tab.click("Undo")
  if each(false, true) { tab.reload() }
  expect at_rest(tab) == "1 roll, Ada on 4, Otto on 5"
  expect text_of(tab, ".ada .cocoon") == "" and text_of(tab, ".otto .cocoon") == "2 | 2 | 2"
  expect tab.count(css(`[transform="translate(450 0)"] > .fold`)) == 3
}

test "each night keeps its own rolls, including a fall" {
  tab = open_tab("/")
  play(tab, "O>")
  wait(1s)
  expect tab.count(css(".jolted")) == 1
  choose_night(tab, 2)
  play(tab, "A<")
  choose_night(tab, 1)
  expect glance(tab) == "1 roll, Ada on 1, Otto on 6"
  expect text_of(tab, ".news") == "Otto is on the floor!"
  expect tab.count(css(".splat")) == 1 and tab.count(css(".jolted")) == 0
  tab.click("Undo")
  expect at_rest(tab) == "0 rolls, Ada on 1, Otto on 5"
  choose_night(tab, 2)
  expect glance(tab) == "1 roll, Ada on 1, Otto on 5"
}

test "a won night starts afresh, unless the win was undone" {
  (keys, expected) =
    each(("", "0 rolls, Ada on 1, Otto on 5"), ("z", "2 rolls, Ada on 3, Otto on 5"))
  tab = open_tab("/")
  play(tab, "A> A> O<")
  for key in keys.words() { tab.press(key) }
  tab.reload()
  expect glance(tab) == expected
  tab.click("Nights")
  expect tab.count(css(".fewest")) == 1
}

test "saved rolls that can't be played, or that win, cost no score and no other night's rolls" {
  rolls = each("O> O>", "A> A> O<", "A> scribble")
  best = each(3, 5)
  tab = open_blank_tab()
  store_diary(tab, best: ("The burrito", best), last_opened: "The burrito")
  tab.store(:local, "blanket-rolls/The burrito", rolls)
  tab.store(:local, "blanket-rolls/Spin cycle", "O< A<")
  tab.visit("/")
  expect glance(tab) == "0 rolls, Ada on 1, Otto on 5"
  choose_night(tab, 4)
  expect glance(tab) == "2 rolls, Ada on 3, Otto on 7"
  tab.click("Nights")
  expect tab.is_visible("Night 1: The burrito, solved in {best}")
}

test "scores survive from before rolls were saved" {
  tab = open_blank_tab()
  store_diary(tab, best: ("The burrito", 3), last_opened: "Overboard")
  tab.visit("/")
  play(tab, "A<")
  tab.reload()
  expect glance(tab) == "1 roll, Ada on 1, Otto on 5"
  tab.click("Nights")
  expect tab.is_visible("Night 1: The burrito, solved in 3")
}

test "another tab's rolls show only when the night is opened or reloaded" {
  (first, second) = (open_tab("/"), open_tab("/"))
  play(first, "A>")
  play(second, "O< O<")
  expect at_rest(first) == "1 roll, Ada on 2, Otto on 5"
  match each("reload", "choose", "go and return") {
    "reload" => first.reload()
    "choose" => choose_night(first, 1)
    else => for number in [2, 1] { choose_night(first, number) }
  }

  expect glance(first) == "2 rolls, Ada on 1, Otto on 3"
}

test "Z and R in a tab with no rolls leave another tab's saved" {
  (first, second) = (open_tab("/"), open_tab("/"))
  play(first, "A>")
  for key in ["z", "r"] { second.press(key) }
  expect at_rest(second) == "0 rolls, Ada on 1, Otto on 5"
  first.reload()
  expect glance(first) == "1 roll, Ada on 2, Otto on 5"
}

test "a tab that was frozen while another saved still opens the latest rolls" {
  tab = open_tab("/")
  tab.store(:local, "blanket-rolls/Spin cycle", "O< A<", is_heard: false)
  play(tab, each("", "A>"))
  choose_night(tab, 4)
  expect glance(tab) == "2 rolls, Ada on 3, Otto on 7"
}

test "with the storage full, the page says so, and holds the rolls until it can save them" {
  tab = open_tab("/")
  play(tab, "A>")
  tab.set_storage_full(true)
  play(tab, "A>")
  choose_night(tab, each(1, 2))
  choose_night(tab, 1)
  expect text_of(tab, ".tally") == "2 rolls · it can be done in 3 · not saved"
  expect at_rest(tab) == "2 rolls, Ada on 3, Otto on 5"
  tab.set_storage_full(false)
  play(tab, "A<")
  expect text_of(tab, ".tally") == "3 rolls · it can be done in 3"
  tab.reload()
  expect glance(tab) == "3 rolls, Ada on 2, Otto on 5"
}

test "playing a won night again leaves another tab's rolls saved" {
  (first, second) = (open_tab("/"), open_tab("/"))
  play(first, "A> A> O<")
  first.click("Skip to morning")
  play(second, "O< O<")
  if each(false, true) { first.press("r") } else { first.click("Play again") }
  expect glance(first) == "0 rolls, Ada on 1, Otto on 5"
  expect text_of(first, ".tally") == "0 rolls · it can be done in 3"
  second.reload()
  expect glance(second) == "2 rolls, Ada on 1, Otto on 3"
  expect text_of(second, ".tally") == "2 rolls · it can be done in 3"
  second.click("Nights")
  expect second.is_visible("Night 1: The burrito, solved in 3, 2 rolls so far")
  expect second.count(css(".fewest")) == 1
}

test "a fall down the gap is reported with its roll, and by itself after a reload" {
  tab = open_night(22)
  play(tab, "O<")
  expect text_of(tab, ".news") == "Otto rolls over. Otto is down the gap!"
  expect text_of(tab, ".pad.otto .warmth") == "Otto: out of bed"
  tab.reload()
  expect text_of(tab, ".news, .tally") == "Otto is down the gap! | 1 roll · it can be done in 5"
}
