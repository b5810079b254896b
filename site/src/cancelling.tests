// A roll that's rolled straight back isn't counted.
import test_tabs { BrowserTab, css, open_blank_tab, open_tab, wait }
import ./testing/driving { open_night, play, play_draft, store_diary, text_of, x_of }
import ./testing/plans { short_night }

with test_tabs

fn tally(tab: BrowserTab) -> Text { text_of(tab, ".tally").cut(' ').0 }

// What the tally reads after each of some rolls.
fn tallies(tab: BrowserTab, rolls: Str) -> Text {
  var read = List<Text>()
  for roll in rolls.words() {
    play(tab, roll)
    read.push(tally(tab))
  }

  read.join(" ")
}

// The scores and unfinished counts in the list of nights, after a ★ for each star.
fn listed(tab: BrowserTab) -> Text {
  tab.click("Nights")
  wait(1s)
  found = "★".repeat(tab.count(css(".fewest"))) + text_of(tab, ".tile small")
  tab.click("Close")
  found
}

fn morning(tab: BrowserTab) -> Text {
  tab.click("Skip to morning")
  text_of(tab, ".verdict")
}

// Squares count from 1.
fn ottos_square(tab: BrowserTab) -> F64 {
  wait(1s)
  x_of(tab, ".sleeper.otto") / 100.0 + 0.5
}

test "a slip that's rolled straight back costs no rolls and no star" {
  tab = open_tab("/")
  play(tab, "O<")
  expect text_of(tab, ".news, .tally") == "Otto rolls over. | 1 roll · it can be done in 3"
  play(tab, "O>")
  expect text_of(tab, ".tally") == "0 rolls · it can be done in 3"
  expect text_of(tab, ".news") == "Otto rolls over. Those two rolls don't count."
  play(tab, "A>")
  expect text_of(tab, ".news") == "Ada pays out a wrap."
  play(tab, "A> O<")
  expect morning(tab) == "Night 1 took 3 rolls. It can't be done in fewer."
  expect listed(tab) == "★in 3"
}

test "left, left, right, right comes to nothing" {
  expect tallies(open_tab("/"), "O< O< O> O> O<") == "1 2 1 0 1"
}

test "the other sleeper's roll is no obstacle once it's cancelled, and the list leaves out a 0" {
  tab = open_tab("/")
  expect tallies(tab, "O< A> A< O>") == "1 2 1 0"
  expect listed(tab) == ""
  tab.click("Nights")
  expect tab.is_visible("Night 1: The burrito")
}

test "the other sleeper's roll in between keeps a roll from being cancelled" {
  tab = open_tab("/")
  expect tallies(tab, "O< A> O> A>") == "1 2 3 4"
  play(tab, "O<")
  expect morning(tab) == "Night 1 took 5 rolls. It can be done in 3."
  expect listed(tab) == "in 5"
}

test "a hint and a reload in between don't keep a roll from being cancelled" {
  tab = open_tab("/")
  play(tab, "O< O<")
  tab.click("Hint")
  tab.reload()
  play(tab, "O>")
  expect text_of(tab, ".news") == "Otto rolls over. Those two rolls don't count."
  expect tally(tab) == "1" and listed(tab) == "1 roll so far"
  tab.reload()
  expect tally(tab) == "1" and listed(tab) == "1 roll so far" and ottos_square(tab) == 4.0
}

test "Undo and Restart go by every roll" {
  tab = open_tab("/")
  play(tab, "O< O>")
  if each(false, true) { tab.reload() }
  tab.click("Undo")
  expect ottos_square(tab) == 4.0 and tally(tab) == "1"
  expect text_of(tab, ".news") == "Drag a sleeper sideways, or use the buttons or their keys."
  play(tab, "O>")
  tab.click("Restart")
  expect text_of(tab, ".news") == "Restarted. Undo brings back your 2 rolls."
  tab.click("Undo")
  expect ottos_square(tab) == 5.0 and tally(tab) == "0"
  tab.click("Undo")
  expect ottos_square(tab) == 4.0 and tally(tab) == "1"
}

test "a roll that the cat refuses doesn't keep another from being cancelled" {
  tab = open_night(9)
  expect tallies(tab, "A> O>") == "1 1"
  expect text_of(tab, ".news") == "That would disturb the cat, so nobody moves."
  expect tallies(tab, "A<") == "0"
}

test "rolls cancel in a made night too" {
  tab = open_tab("/")
  play_draft(tab, short_night())
  expect tallies(tab, "O> O< A>") == "1 0 1" and listed(tab) == "1 roll so far"
  play(tab, "A>")
  expect morning(tab) == "This night took 2 rolls. It can't be done in fewer."
  expect listed(tab) == "★in 2"
}

test "a roll back that leaves the blanket moved counts, so night 2 still takes its fewest rolls" {
  tab = open_night(2)
  expect tallies(tab, "A< A>") == "1 2" and text_of(tab, ".news") == "Ada winds the blanket on."
  play(tab, "O< O< O<")
  expect morning(tab) == "Night 2 took 5 rolls. It can't be done in fewer."
  expect listed(tab) == "★in 5"
}

test "rolls and scores that were saved before cancelling come back, and no score gets worse" {
  (best, before, after) = each((3, "★in 3", "★in 3"), (4, "in 4", "in 4"), (7, "in 7", "in 5"))
  tab = open_blank_tab()
  store_diary(tab, best: ("The burrito", best))
  tab.store(:local, "blanket-rolls/The burrito", "O< O< O> A> O>")
  tab.visit("/")
  expect tally(tab) == "3" and ottos_square(tab) == 5.0
  expect listed(tab) == "{before} | 3 rolls so far"
  play(tab, "A> O<")
  expect morning(tab) == "Night 1 took 5 rolls. It can be done in 3." and listed(tab) == after
}

test "Hint's advice on how many to undo goes by every roll" {
  tab = open_night(7)
  expect tallies(tab, "O< A> A<") == "1 2 1"
  tab.click("Hint")
  expect text_of(tab, ".news") == "There's no sleep from here. Undo 3 rolls."
}

test "the replay shows the rolls that were cancelled" {
  tab = open_tab("/")
  play(tab, "O< O> A> A> O<")
  wait(2.4s)
  expect text_of(tab, ".call") == "Otto is on the move!"
}

test "the rules tell of cancelling" {
  tab = open_tab("/")
  tab.click("Rules")
  expect tab.has_text(css("dialog > p"), "neither roll counts.")
}
