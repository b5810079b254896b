// Which night a reload opens.
import test_tabs { BrowserTab, css, open_tab, wait }
import ./testing/driving { choose_night, follow, link_to, play, play_draft, remove_first, store_diary, text_of }
import ./testing/plans { long_night, short_night }

with test_tabs

fn after_reload(tab: BrowserTab) -> Text {
  tab.reload()
  wait(1s)
  text_of(tab, "h2, .tally")
}

const night_1 = "Night 1 The burrito | 0 rolls · it can be done in 3"
const night_5 = "Night 5 On the bias | 0 rolls · it can be done in 6"

test "Restart doesn't change which night a reload opens" {
  (first, second) = (open_tab("/"), open_tab("/"))
  choose_night(second, 5)
  play(second, "A>")
  play(first, each("", "O<"))
  first.press("r")
  expect after_reload(second) == "Night 5 On the bias | 1 roll · it can be done in 6"
}

test "nor does winning and playing again, even in a made night that another tab has removed" {
  (first, second) = (open_tab("/"), open_tab("/"))
  play_draft(first, short_night())
  choose_night(second, 5)
  if each(false, true) { remove_first(second) }
  play(first, "A> A>")
  for button in ["Skip to morning", "Play again"] { first.click(button) }
  expect after_reload(second) == night_5
}

test "nor does a reload that's still making the bed when another tab chooses a night" {
  (first, second) = (open_tab("/"), open_tab("/"))
  play_draft(first, short_night())
  first.reload()
  choose_night(second, 5)
  expect first.is_visible("Making the bed…")
  wait(1s)
  expect text_of(first, "h2") == "The burrito"
  expect after_reload(second) == night_5
}

test "nor does a bad link, in a tab that hasn't heard of the night that was last opened" {
  tab = open_tab("/")
  play_draft(tab, short_night())
  store_diary(tab, last_opened: "On the bias", is_heard: false)
  tab.visit("/#night=scribble")
  expect after_reload(tab) == night_5
}

test "nor does a win, in a tab that couldn't save its choice of night" {
  (first, second) = (open_tab("/"), open_tab("/"))
  first.set_storage_full(true)
  choose_night(first, 4)
  first.set_storage_full(false)
  choose_night(second, 5)
  play(first, "O< A< A>")
  expect after_reload(second) == night_5
}

test "choosing the night that you're on does, and keeps the offer to undo a Restart" {
  (first, second) = (open_tab("/"), open_tab("/"))
  play(first, "O<")
  first.press("r")
  choose_night(second, 5)
  choose_night(first, 1)
  expect text_of(first, ".news") == "Restarted. Undo brings back your 1 roll."
  expect after_reload(each(first, second)) == night_1
}

test "so does choosing it in a tab that hasn't heard of the other's choice" {
  tab = driving.open_night(5)
  store_diary(tab, last_opened: "Overboard", is_heard: false)
  choose_night(tab, 5)
  expect after_reload(tab) == night_5
}

test "so do Next night, and removing the night that you're on" {
  (first, second) = (driving.open_night(4), open_tab("/"))
  play(first, "O< A< A>")
  choose_night(second, 2)
  for button in ["Skip to morning", "Next night"] { first.click(button) }
  expect after_reload(second) == night_5
  play_draft(first, short_night())
  choose_night(second, 2)
  remove_first(first)
  expect after_reload(second) == night_1
}

test "Next night opens that night with the rolls that were left in it" {
  tab = driving.open_night(2)
  play(tab, "A<")
  choose_night(tab, 1)
  for key in ["d", "d", "left"] { tab.press(key) }
  tab.click("Skip to morning")
  expect text_of(tab, ".verdict") == "Night 1 took 3 rolls. It can't be done in fewer."
  tab.click("Next night")
  expect text_of(tab, "h2, .tally") == "Night 2 Overboard | 1 roll · it can be done in 5"
  expect tab.is_enabled("Undo")
}

test "a bad link goes to the night that another tab last opened, and costs no rolls" {
  (first, second) = (open_tab("/"), open_tab("/"))
  play(first, "A>")
  choose_night(second, 5)
  follow(first, "/#night=scribble")
  expect text_of(first, "h2, .news")
    == "Night 5 On the bias | That link doesn't work, so no night was added."
  choose_night(first, 1)
  expect text_of(first, ".tally") == "1 roll · it can be done in 3"
}

test "removing the night that you're on doesn't overtake a link that's being judged" {
  tab = open_tab("/")
  play_draft(tab, short_night())
  tab.visit(link_to(long_night(ada_on: 6)))
  remove_first(tab)
  expect tab.is_visible("Making the bed…")
  wait(1s)
  expect text_of(tab, ".marquee h2") == "The long way"
}
