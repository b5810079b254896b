import test_tabs { css, open_tab, wait }
import ./calendar { nights }
import ./testing/driving {
  ask_to_remove_first, choose_night, open_editor, play, play_draft, remove_first, text_of, use_tool,
  your_nights,
}
import ./testing/plans { long_night, short_night }

with test_tabs

test "Play puts a night last, unless its trimmed title, bed and start are there already" {
  tab = open_tab("/")
  play_draft(tab, short_night())
  play(tab, "A> A>")
  play_draft(tab, short_night(otto_on: 3))
  play(tab, "O>")
  for title in ["Again", " The burrito ", "The burrito"] {
    play_draft(tab, Plan { ..short_night(), title })
  }

  tab.reload()
  expect your_nights(tab) == "1 The burrito in 2 | 2 The burrito 1 roll so far | 3 Again"
  for button in ["Nights", "Your night 2: The burrito, 1 roll so far"] { tab.click(button) }
  expect tab.name_of(css(".picture")).contains("Otto is at 4.") and tab.is_enabled("Undo")
}

test "two tabs keep each other's nights, and their own beds" {
  (first, second) = (open_tab("/"), open_tab("/"))
  play_draft(first, long_night(ada_on: 6))
  play_draft(second, short_night())
  expect text_of(first, "h2, .tally") == "The long way | 0 rolls · it can be done in 15"
  for tab in [first, second] {
    tab.reload()
    expect your_nights(tab) == "1 The long way | 2 The burrito"
  }
}

test "a tab keeps another's night, even if it hasn't heard of it" {
  tab = open_tab("/")
  play_draft(tab, short_night())
  open_editor(tab)
  tab.type("Title", "Later")
  wait(1s)
  tab.store(:local, id_of(long_night(ada_on: 6)), "2", is_heard: false)
  tab.click("Play")
  expect your_nights(tab) == "1 The burrito | 2 The long way | 3 Later"
}

test "a night that can't be saved says so, and lasts with its score until a reload" {
  tab = open_tab("/")
  open_editor(tab)
  use_tool(tab, "Otto", 4)
  wait(1s)
  tab.set_storage_full(true)
  tab.click("Play")
  expect tab.is_visible("This night isn't saved, and lasts until a reload.")
  play(tab, "A> A>")
  choose_night(tab, 4)
  expect your_nights(tab) == "1 The burrito in 2 not saved"
  for button in ["Nights", "Your night 1: The burrito, solved in 2"] { tab.click(button) }
  expect text_of(tab, "h2") == "The burrito"
  tab.reload()
  expect your_nights(tab) == ""
}

test "removing a night asks first, and takes its score and rolls but no other's" {
  tab = open_tab("/")
  for otto_on in [4, 3] {
    play_draft(tab, short_night(otto_on))
    play(tab, "A> A>")
    tab.press("z")
  }

  remove_first(tab, answer: "Cancel")
  expect your_nights(tab) == "1 The burrito in 2 1 roll so far | 2 The burrito in 2 1 roll so far"
  remove_first(tab)
  expect text_of(tab, "h2") == "The burrito"
    and tab.name_of(css(".picture")).contains("Otto is at 3.")
  if each(false, true) { tab.reload() }
  wait(1s)
  play_draft(tab, short_night())
  expect your_nights(tab) == "1 The burrito in 2 1 roll so far | 2 The burrito"
}

test "no key rolls anyone behind the list, once the focused night has gone from it" {
  tab = open_tab("/")
  play_draft(tab, short_night())
  choose_night(tab, 1)
  ask_to_remove_first(tab)
  tab.click("Remove")
  for key in ["d", "escape"] { tab.press(key) }
  expect text_of(tab, "h2, .tally") == "Night 1 The burrito | 0 rolls · it can be done in 3"
}

test "a tab that's still on a removed night brings back neither it, a score nor rolls" {
  (first, second) = (open_tab("/"), open_tab("/"))
  play_draft(first, short_night())
  remove_first(second)
  expect first.is_visible("Another tab removed this, so nothing is saved.")
  play(first, "A> A>")
  first.press("z")
  expect your_nights(second) == ""
  play_draft(second, short_night())
  expect your_nights(second) == "1 The burrito"
}

test "Remove names the night and what goes with it, and Escape keeps it" {
  tab = open_tab("/")
  play_draft(tab, nights[0].plan())
  play(tab, "A>")
  ask_to_remove_first(tab)
  expect tab.is_visible("Remove “The burrito”?")
  expect tab.is_visible("Its score and rolls go with it.")
  tab.press("escape")
  expect not tab.is_visible("Its score and rolls go with it.")
  expect text_of(tab, ".made-night") == "1 The burrito 1 roll so far"
}
