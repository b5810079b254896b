import test_tabs
import ./helpers { open_night, play, text_of }

with test_tabs

test "choosing the night that's being played goes back to it, with its rolls" {
  tab = open_night(4)
  play(tab, "O< O<")
  tab.press_in("Nights", "enter")
  tab.press("enter")
  expect text_of(tab, "h2, .tally") == "Night 4 Spin cycle | 2 rolls · it can be done in 3"
}
