import test_tabs { open_tab, wait }
import ./testing/driving { play }

test "sound is off at first, and stays on once it's chosen" with test_tabs {
  set_time_limit(120s)
  tab = open_tab("/")
  expect tab.attribute("Sound", "aria-pressed") == "false"
  tab.click("Sound")
  tab.reload()
  expect tab.attribute("Sound", "aria-pressed") == "true"
  play(tab, "A> A> O<")
  wait(10s)
  expect tab.is_visible("Next night")
}
