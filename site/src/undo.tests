// Undo takes back a roll, whatever it set off, or a Restart.
import test_tabs { BrowserTab, css, wait }
import ./testing/driving { at_rest, choose_night, glance, open_night, play, text_of, x_of }

with test_tabs

// A night, the rolls that lead up to a pileup, the roll that sets it off, and what the page says.
data Pileup { night: Int, lead_up: Text, roll: Text, news: Text }

const pileups = [
  Pileup {
    night: 29,
    lead_up: "O< A< O<",
    roll: "A>",
    news: "Ada rolls over. Ada bounces off the spring. Otto recoils from those feet.",
  },
  Pileup {
    night: 28,
    lead_up: "A< A< A> O< O<",
    roll: "O>",
    news: "Ada is spun by the taut cloth. Otto bounces off the spring.",
  },
  Pileup {
    night: 30,
    lead_up: "O<",
    roll: "A>",
    news: "Otto is shoved along. Ada bounces off the spring. Otto is shoved along.",
  },
  Pileup {
    night: 12,
    lead_up: "A< O< O<",
    roll: "A>",
    news: "Ada winds the blanket on. Ada recoils from those feet. Ada is on the floor!",
  },
]

// Everything that's drawn inside an element, down to the outline of each stroke.
fn drawing(tab: BrowserTab, parent: Str) -> List<Text> {
  var marks = List<Text>()
  for number in 1..=tab.count(css("{parent} > *")) {
    child = "{parent} > :nth-child({number})"
    for name in ["class", "transform", "d"] {
      if tab.attribute(css(child), name) is some(value) { marks.push("{name}={value}") }
    }

    marks += drawing(tab, child)
  }

  marks
}

fn whole_bed(tab: BrowserTab) -> List<Text> {
  [tab.name_of(css(".picture")), text_of(tab, ".picture text, .warmth, .tally")]
    + drawing(tab, ".picture")
}

test "Undo puts back every stroke of the bed after a pileup, and so does Z in the middle of one" {
  set_time_limit(120s)
  pileup = pileups[each(0..pileups.size)]
  tab = open_night(pileup.night)
  play(tab, pileup.lead_up)
  wait(2s)
  before = whole_bed(tab)

  play(tab, pileup.roll)
  wait(2s)
  expect text_of(tab, ".news") == pileup.news
  expect whole_bed(tab)[2..] != before[2..]
  tab.click("Undo")
  wait(2s)
  expect whole_bed(tab) == before and text_of(tab, ".news") == ""

  play(tab, pileup.roll)
  wait(650ms)
  tab.press("z")
  wait(2s)
  expect whole_bed(tab) == before
}

test "undo is drawn as a move from where a pileup ended to where it began" {
  tab = open_night(29)
  play(tab, "O< A< O< A>")
  wait(2s)
  tab.click("Undo")
  expect x_of(tab, ".sleeper.otto") == 650.0
  wait(200ms)
  expect 450.0 < x_of(tab, ".sleeper.otto") < 550.0
}

test "Undo takes back a restart, even after a second one and a hint" {
  tab = open_night(4)
  play(tab, "O< A<")
  for key in ["r", "r"] { tab.press(key) }
  expect text_of(tab, ".news") == "Restarted. Undo brings back your 2 rolls."
  tab.press("h")
  expect text_of(tab, ".news")
    == "Roll Otto left. Sleep is 3 rolls away. Undo brings back your 2 rolls."
  tab.press("z")
  expect glance(tab) == "2 rolls, Ada on 3, Otto on 7" and text_of(tab, ".news") == ""
  play(tab, "A>")
  tab.reload()
  expect glance(tab) == "0 rolls, Ada on 4, Otto on 6" and tab.is_disabled("Undo")
  tab.click("Nights")
  expect tab.is_visible("Night 4: Spin cycle, solved in 3") and tab.count(css(".fewest")) == 1
}

test "a refused roll, and choosing the same night, leave the offer to undo a Restart standing" {
  tab = open_night(8)
  play(tab, "A<")
  tab.click("Restart")
  play(tab, "A>")
  choose_night(tab, 8)
  expect text_of(tab, ".news")
    == "That would disturb the cat, so nobody moves. Undo brings back your 1 roll."
  tab.click("Undo")
  expect glance(tab) == "1 roll, Ada on 1, Otto on 5"
}

test "a roll, a reload or a change of night ends the offer to undo a Restart" {
  tab = open_night(4)
  play(tab, "O< A<")
  tab.click("Restart")
  match each("roll", "reload", "go and return") {
    "roll" => for button in ["Roll Otto left", "Undo"] { tab.click(button) }
    "reload" => tab.reload()
    else => for number in [2, 4] { choose_night(tab, number) }
  }

  expect at_rest(tab) == "0 rolls, Ada on 4, Otto on 6"
  expect tab.is_disabled("Undo") and text_of(tab, ".news") == ""
}

test "restarting a won night makes no offer to undo it" {
  tab = open_night(4)
  play(tab, "O< A< A>")
  tab.press("r")
  expect tab.is_disabled("Undo") and text_of(tab, ".news") == ""
}
