import test_tabs { BrowserTab, css }
import ./calendar { nights }
import ./testing/driving { choose_night, open_night, play, text_of }

with test_tabs

test "choosing the night that's being played goes back to it, with its rolls" {
  tab = open_night(4)
  play(tab, "O< O<")
  tab.press_in("Nights", "enter")
  tab.press("enter")
  expect text_of(tab, "h2, .tally") == "Night 4 Spin cycle | 2 rolls · it can be done in 3"
}

// All that a player can do without asking to roll, undo, restart or go to another night.
type Errand = read_rules | close_nights | choose_this_night | ask_for_hint | use_another_tab

fn run(tab: BrowserTab, errand: Errand) {
  match errand {
    :read_rules => {
      tab.click("Rules")
      for key in ["r", "z", "escape"] { tab.press(key) }
    }
    :close_nights => for button in ["Nights", "Close"] { tab.click(button) }
    :choose_this_night => {
      tab.click("Nights")
      tab.click(css(".tile[aria-current=true]"))
    }
    :ask_for_hint => tab.click("Hint")
    :use_another_tab => open_night(2).close()
  }
}

fn state_of_play(tab: BrowserTab) -> Text {
  text_of(tab, "h2, .tally") + tab.name_of(css(".picture"))
}

test "no errand costs a player any rolls, even after a fall or with no way to sleep" {
  (number, rolls) = each((1, "A>"), (4, "A<"), (19, "O> O<"))
  tab = open_night(number)
  play(tab, rolls)
  before = state_of_play(tab)
  run(tab, each(Errand.all))
  expect state_of_play(tab) == before
}

test "choosing a night that has just been won starts it again" {
  tab = open_night(1)
  play(tab, "A> A> O<")
  run(tab, :choose_this_night)
  expect text_of(tab, ".tally") == "0 rolls · it can be done in 3"
}

test "the list has every title, and the rolls of each half-played night beside any score" {
  tab = open_night(1)
  play(tab, "O>")
  choose_night(tab, 2)
  play(tab, "A<")
  choose_night(tab, 4)
  play(tab, "O< A< A>")
  tab.press("z")
  tab.click("Nights")
  expect tab.texts(css(".tile .title")) == nights.map(night => night.title)
  expect text_of(tab, ".tile:has(.so-far) .title") == "The burrito | Overboard | Spin cycle"
  expect text_of(tab, ".tile small") == "1 roll so far | 1 roll so far | in 3 | 2 rolls so far"
  expect tab.is_visible("Night 4: Spin cycle, solved in 3, 2 rolls so far")
}

test "the list follows other tabs, and counts only rolls that would come back" {
  tab = open_night(2)
  tab.click("Nights")
  for (rolls, shown) in [("O>", "1 roll so far"), ("O> O>", ""), ("A> A> O<", "")] {
    tab.store(:local, "blanket-rolls/The burrito", rolls)
    expect text_of(tab, ".tile small") == shown
  }
}

test "the list's buttons stay in view as it scrolls, and don't hide the night that has the focus" {
  (width, height) = each((360, 640), (1280, 600))
  tab = open_night(28)
  tab.resize(width, height)
  tab.click("Nights")
  for _ in 0..28 {
    for button in ["Close", "Make a night"] {
      box = tab.bounding_box(button)
      expect 0.0 <= box.y and box.y + box.height <= tab.bounding_box(css(".tile:focus")).y
    }

    tab.press("shift+tab")
  }
}
