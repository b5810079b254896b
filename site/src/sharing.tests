import test_tabs { css, open_tab, wait }
import ./plan { Plan }
import ./testing/driving {
  choose_night, follow, link_to, open_editor, open_night, play, play_draft, text_of, use_tool, x_of,
  your_nights,
}
import ./testing/plans { long_night, short_night }

with test_tabs

const odd_title = "Zoë & <b>кот</b> #1? 100%"

test "a link gives a friend just the night, once, and lets go of it" {
  mine = open_tab("/")
  open_editor(mine)
  use_tool(mine, "Otto", 4)
  mine.type("Title", odd_title)
  wait(1s)
  for button in ["Play", "Roll Ada right", "Copy link"] { mine.click(button) }
  path = link_to(Plan { ..short_night(), title: odd_title })
  sent = mine.value("Link")
  expect mine.is_visible("Copied.") and mine.copied() == sent
  expect sent.starts_with("http") and sent.ends_with(path)

  theirs = open_tab(path, browser: "friend")
  wait(1s)
  expect text_of(theirs, "h2, .tally") == "{odd_title} | 0 rolls · it can be done in 2"
  expect x_of(theirs, ".sleeper.otto") == 350.0
  play(theirs, "A>")
  follow(theirs, path)
  expect your_nights(theirs) == "1 {odd_title} 1 roll so far"
  expect text_of(theirs, ".tally") == "1 roll · it can be done in 2"
  choose_night(theirs, 4)
  theirs.reload()
  wait(1s)
  expect text_of(theirs, "h2") == "Night 4 Spin cycle"
}

test "a link that's cut short, unreadable or unfit says so, and adds nothing" {
  var huge = short_night()
  huge.bed.width = 1000
  whole = link_to(Plan { ..short_night(), title: odd_title })
  paths: List<Text> = [
    whole[..whole.size - 1],
    "/#night=",
    "/#ni",
    "/#night=%ff%",
    link_to(long_night(ada_on: 7)),
    link_to(huge),
  ]
  tab = open_night(4)
  play(tab, "O<")
  for path in paths {
    opened = open_tab(path)
    wait(1s)
    expect text_of(opened, "h2, .news, .tally")
      == "Night 4 Spin cycle | That link doesn't work, so no night was added."
        + " | 1 roll · it can be done in 3"
    expect your_nights(opened) == ""
    opened.close()
  }
}

test "a link leaves the draft alone, and a bad one goes back to a made night too" {
  tab = open_night(2)
  open_editor(tab)
  follow(tab, link_to(short_night()))
  expect text_of(tab, "h2") == "The burrito"
  follow(tab, "/#night=scribble")
  expect text_of(tab, "h2, .news") == "The burrito | That link doesn't work, so no night was added."
  open_editor(tab)
  expect tab.value("Title") == "Overboard"
}

test "the month's nights have no link, and a made night's morning does" {
  tab = open_tab("/")
  expect not tab.is_visible("Copy link")
  play_draft(tab, short_night())
  play(tab, "A> A>")
  tab.click("Skip to morning")
  expect tab.is_visible("Copy link")
}

test "tabs that follow links at the same time keep every night, once" {
  plans = [short_night(), long_night(ada_on: 6), short_night()]
  tabs = plans.map(plan => open_tab(link_to(plan)))
  for tab in tabs { expect tab.is_visible("Making the bed…") }
  wait(1s)
  for index, tab in tabs {
    expect text_of(tab, "h2") == plans[index].title
    tab.click("Nights")
    expect tab.texts(css(".made-night .title")).sorted() == ["The burrito", "The long way"]
  }
}

const complaint = "That link doesn't work, so no night was added."

test "the whole link ends the complaint about one that was cut short" {
  tab = open_tab("/")
  open_editor(tab)
  wait(1s)
  for button in ["Play", "Roll Ada right", "Copy link"] { tab.click(button) }
  path = "/#" + (tab.value("Link").cut('#').1 else panic("it has no fragment"))
  follow(tab, path[..path.size - 1])
  expect text_of(tab, ".news") == complaint
  follow(tab, path)
  expect text_of(tab, ".news") == ""
  expect text_of(tab, ".tally") == "1 roll · it can be done in 3"
  expect your_nights(tab) == "1 The burrito 1 roll so far"
}

test "choosing the night that you're on ends the complaint about a bad link" {
  tab = open_night(4)
  follow(tab, "/#night=scribble")
  expect text_of(tab, ".news") == complaint
  choose_night(tab, 4)
  expect text_of(tab, ".news") == ""
}

type Way = by_link | by_list | by_editor

test "any way of opening any night ends the complaint about a bad link, and costs no offer to undo" {
  plans = [short_night(), short_night(otto_on: 3)]
  tab = open_tab("/")
  for plan in plans { follow(tab, link_to(plan)) }
  for key in ["d", "r"] { tab.press(key) }
  follow(tab, "/#night=scribble")
  expect text_of(tab, ".news") == "{complaint} Undo brings back your 1 roll."
  (index, news) = each((0, ""), (1, "Restarted. Undo brings back your 1 roll."))
  match each(Way.all) {
    :by_link => follow(tab, link_to(plans[index]))
    :by_list => for button in ["Nights", "Your night {index + 1}: The burrito"] {
      tab.click(button)
    }
    :by_editor => play_draft(tab, plans[index])
  }

  expect text_of(tab, ".news") == news
}
