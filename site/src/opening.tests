// Which night a reload or a bad link opens, and what counts as opening one.
import test_tabs { BrowserTab, css, open_blank_tab, open_tab, wait }
import ./fitness { id_of }
import ./testing/driving {
  choose_night, diary_key, follow, link_to, play, play_draft, remove_first, store_diary, text_of,
  your_nights,
}
import ./testing/plans { long_night, short_night }

with test_tabs

fn after_reload(tab: BrowserTab) -> Text {
  tab.reload()
  wait(1s)
  text_of(tab, "h2, .tally")
}

const night_1 = "Night 1 The burrito | 0 rolls · it can be done in 3"
const night_5 = "Night 5 On the bias | 0 rolls · it can be done in 6"

test "a reload comes back to the same night, and a win counts before its replay is over" {
  tab = driving.open_night(4)
  play(tab, "O< A< A>")
  tab.reload()
  expect text_of(tab, "h2") == "Night 4 Spin cycle"
  tab.click("Nights")
  expect tab.is_visible("Night 4: Spin cycle, solved in 3")
}

test "a made night comes back with its rolls, and its star is its own" {
  tab = open_tab("/")
  expect your_nights(tab) == ""
  play_draft(tab, short_night())
  play(tab, "A>")
  tab.reload()

  // Until it has been judged again, no key reaches it or night 1.
  expect tab.is_visible("Making the bed…")
  tab.press("d")
  wait(1s)
  expect text_of(tab, "h2, .tally") == "The burrito | 1 roll · it can be done in 2"
  play(tab, "A>")
  tab.reload()
  expect your_nights(tab) == "1 The burrito in 2"
  tab.click("Nights")
  expect tab.count(css(".fewest")) == 1 and tab.is_visible("Night 1: The burrito")
  expect text_of(tab, ".progress").starts_with("0 of 31")
}

test "a diary that makes no sense starts at the first night" {
  tab = open_tab("/")
  if each(false, true) {
    store_diary(tab, best: ("Gone", 2), last_opened: "Gone")
  } else {
    tab.store(:local, diary_key, "scribble")
  }

  tab.reload()
  expect text_of(tab, "h2") == "Night 1 The burrito"
  tab.click("Nights")
  expect text_of(tab, ".progress").starts_with("0 of 31")
}

test "a stored night that's damaged or unfit is never played, and costs no other" {
  var huge = short_night()
  huge.bed.width = 1000
  whole = id_of(short_night())
  bad = ["{whole[..whole.size - 1]}", id_of(huge), id_of(long_night(ada_on: 7))][each(0..3)]
  tab = open_blank_tab()
  tab.store(:local, bad, "1")
  tab.store(:local, whole, each("2", "scribble", "9223372036854775807"))
  store_diary(tab, last_opened: bad)
  tab.visit("/")
  expect your_nights(tab) == "1 The burrito"
  expect text_of(tab, "h2") == "Night 1 The burrito"
  play_draft(tab, short_night(otto_on: 3))
  expect your_nights(tab) == "1 The burrito | 2 The burrito"
}

test "a bad link goes to the night that another tab last opened, and costs no rolls" {
  (first, second) = (open_tab("/"), open_tab("/"))
  play(first, "A>")
  choose_night(second, 5)
  follow(first, "/#night=scribble")
  expect text_of(first, "h2, .news")
    == "Night 5 On the bias | That link doesn't work, so no night was added."
  choose_night(first, 1)
  expect text_of(first, ".tally") == "1 roll · it can be done in 3"
}

test "Restart doesn't change which night a reload opens" {
  (first, second) = (open_tab("/"), open_tab("/"))
  choose_night(second, 5)
  play(second, "A>")
  play(first, each("", "O<"))
  first.press("r")
  expect after_reload(second) == "Night 5 On the bias | 1 roll · it can be done in 6"
}

test "a win and Play again don't change which night a reload opens, even in a removed night" {
  (first, second) = (open_tab("/"), open_tab("/"))
  play_draft(first, short_night())
  choose_night(second, 5)
  if each(false, true) { remove_first(second) }
  play(first, "A> A>")
  for button in ["Skip to morning", "Play again"] { first.click(button) }
  expect after_reload(second) == night_5
}

test "a reload that's still making the bed doesn't overrule a night that another tab chooses" {
  (first, second) = (open_tab("/"), open_tab("/"))
  play_draft(first, short_night())
  first.reload()
  choose_night(second, 5)
  expect first.is_visible("Making the bed…")
  wait(1s)
  expect text_of(first, "h2") == "The burrito"
  expect after_reload(second) == night_5
}

test "a bad link doesn't change which night a reload opens, in a tab that hasn't heard of it" {
  tab = open_tab("/")
  play_draft(tab, short_night())
  store_diary(tab, last_opened: "On the bias", is_heard: false)
  tab.visit("/#night=scribble")
  expect after_reload(tab) == night_5
}

test "a win doesn't change which night a reload opens, in a tab that couldn't save its choice" {
  (first, second) = (open_tab("/"), open_tab("/"))
  first.set_storage_full(true)
  choose_night(first, 4)
  first.set_storage_full(false)
  choose_night(second, 5)
  play(first, "O< A< A>")
  expect after_reload(second) == night_5
}

test "choosing the night that you're on makes a reload open it, and keeps the offer to undo" {
  (first, second) = (open_tab("/"), open_tab("/"))
  play(first, "O<")
  first.press("r")
  choose_night(second, 5)
  choose_night(first, 1)
  expect text_of(first, ".news") == "Restarted. Undo brings back your 1 roll."
  expect after_reload(each(first, second)) == night_1
}

test "a reload opens the night that a tab chose again, though it hadn't heard of another's choice" {
  tab = driving.open_night(5)
  store_diary(tab, last_opened: "Overboard", is_heard: false)
  choose_night(tab, 5)
  expect after_reload(tab) == night_5
}

test "Next night, and removing the night that you're on, each set the night that a reload opens" {
  (first, second) = (driving.open_night(4), open_tab("/"))
  play(first, "O< A< A>")
  choose_night(second, 2)
  for button in ["Skip to morning", "Next night"] { first.click(button) }
  expect after_reload(second) == night_5
  play_draft(first, short_night())
  choose_night(second, 2)
  remove_first(first)
  expect after_reload(second) == night_1
}

test "Next night opens that night with the rolls that were left in it" {
  tab = driving.open_night(2)
  play(tab, "A<")
  choose_night(tab, 1)
  for key in ["d", "d", "left"] { tab.press(key) }
  tab.click("Skip to morning")
  expect text_of(tab, ".verdict") == "Night 1 took 3 rolls. It can't be done in fewer."
  tab.click("Next night")
  expect text_of(tab, "h2, .tally") == "Night 2 Overboard | 1 roll · it can be done in 5"
  expect tab.is_enabled("Undo")
}

test "removing the night that's being played opens night 1, even with the storage full" {
  tab = driving.open_night(4)
  play_draft(tab, short_night())
  tab.set_storage_full(each(false, true))
  remove_first(tab)
  expect text_of(tab, "h2") == "Night 1 The burrito"
  tab.reload()
  expect text_of(tab, "h2") == "Night 1 The burrito" and your_nights(tab) == ""
}

test "choosing a night overtakes one that's still being judged" {
  tab = open_tab("/")
  play_draft(tab, short_night())
  tab.reload()
  expect tab.is_visible("Making the bed…")
  choose_night(tab, each(1, 4))
  chosen = text_of(tab, "h2")
  wait(1s)
  expect text_of(tab, "h2") == chosen
  tab.reload()
  expect text_of(tab, "h2") == chosen
}

test "a night that's chosen while a link is being judged stays open" {
  tab = open_tab(link_to(short_night()))
  expect tab.is_visible("Making the bed…")
  choose_night(tab, 4)
  for _ in 0..2 {
    wait(1s)
    expect text_of(tab, "h2") == "Night 4 Spin cycle"
    tab.reload()
  }
}

test "removing the night that you're on doesn't overtake a link that's being judged" {
  tab = open_tab("/")
  play_draft(tab, short_night())
  tab.visit(link_to(long_night(ada_on: 6)))
  remove_first(tab)
  expect tab.is_visible("Making the bed…")
  wait(1s)
  expect text_of(tab, ".marquee h2") == "The long way"
}
