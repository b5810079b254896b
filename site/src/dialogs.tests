import test_tabs { BrowserTab, css }
import ./testing/driving { open_night, play, text_of }

with test_tabs

test "choosing the night that's being played goes back to it, with its rolls" {
  tab = open_night(4)
  play(tab, "O< O<")
  tab.press_in("Nights", "enter")
  tab.press("enter")
  expect text_of(tab, "h2, .tally") == "Night 4 Spin cycle | 2 rolls · it can be done in 3"
}

// All that a player can do without asking to roll, undo, restart or go to another night.
type Errand = read_rules | close_nights | choose_this_night | ask_for_hint | use_another_tab

fn run(tab: BrowserTab, errand: Errand) {
  match errand {
    :read_rules => {
      tab.click("Rules")
      for key in ["r", "z", "escape"] { tab.press(key) }
    }
    :close_nights => for button in ["Nights", "Close"] { tab.click(button) }
    :choose_this_night => {
      tab.click("Nights")
      tab.click(css(".tile[aria-current=true]"))
    }
    :ask_for_hint => tab.click("Hint")
    :use_another_tab => open_night(2).close()
  }
}

fn state_of_play(tab: BrowserTab) -> Text {
  text_of(tab, "h2, .tally") + tab.name_of(css(".picture"))
}

test "no errand costs a player any rolls, even after a fall or with no way to sleep" {
  (number, rolls) = each((1, "A>"), (4, "A<"), (19, "O> O<"))
  tab = open_night(number)
  play(tab, rolls)
  before = state_of_play(tab)
  run(tab, each(Errand.all))
  expect state_of_play(tab) == before
}

test "choosing a night that has just been won starts it again" {
  tab = open_night(1)
  play(tab, "A> A> O<")
  run(tab, :choose_this_night)
  expect text_of(tab, ".tally") == "0 rolls · it can be done in 3"
}
