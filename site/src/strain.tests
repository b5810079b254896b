// Which stripes the page draws with strain lines.
import test_tabs { BrowserTab, css, wait }
import ./bed { Row }
import ./testing/driving { open_night, play, text_of }

with test_tabs

fn strained_at_rest(tab: BrowserTab) -> Text {
  wait(2s)
  rows = Row.all.filter(row => tab.count(css(".stripe.{row.name} .strain")) > 0)
  rows.map(row => row.name).join(" ")
}

test "night 4 has strain lines before each roll that could spin someone, and none once it's won" {
  tab = open_night(4)
  expect strained_at_rest(tab) == "chest knees toes"
  play(tab, "O<")
  expect strained_at_rest(tab) == "chest knees toes"
  play(tab, "A<")
  expect text_of(tab, ".news") == "Otto is spun by the taut cloth."
  expect strained_at_rest(tab) == "chest knees toes"
  play(tab, "A>")
  tab.click("Skip to morning")
  expect strained_at_rest(tab) == ""
}

test "each stripe is strained or slack by itself" {
  (number, rolls, strained) = each((28, "", "knees"), (15, "O<", "chest knees"), (1, "", ""))
  tab = open_night(number)
  play(tab, rolls)
  expect strained_at_rest(tab) == strained
}

test "strain lines show even if the cat would stop the roll" {
  tab = open_night(8)
  play(tab, "O<")
  expect strained_at_rest(tab) == "chest knees toes"
  play(tab, "O>")
  expect text_of(tab, ".news") == "That would disturb the cat, so nobody moves."
}
