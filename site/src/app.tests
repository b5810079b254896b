import test_tabs { becomes_true, css, open_tab, wait }
import ./testing/driving { open_night, play, text_of, x_of }

with test_tabs

test "the first night shows Ada in two wraps, and Otto out in the cold" {
  tab = open_tab("/")
  expect tab.texts(css(".sleeper.ada .cocoon")) == ["2", "2", "2"]
  expect tab.count(css(".sleeper.ada .chest .band")) == 2
  expect tab.count(css(".stripe.chest .patch")) == 2
  expect tab.count(css(".sleeper.ada .shiver")) == 1
  expect tab.count(css(".sleeper.otto .shiver")) == 3
}

test "a roll moves the sleeper, pays out a wrap, and is reported" {
  tab = open_tab("/")
  expect text_of(tab, ".warmth") == "Ada: cold toes | Otto: cold all over"
  play(tab, "A> A>")
  wait(1s)
  expect x_of(tab, ".sleeper.ada") == 250.0 and x_of(tab, ".sleeper.otto") == 450.0
  expect tab.count(css(".stripe.toes .patch")) == 4 and tab.count(css(".cocoon")) == 0
  expect text_of(tab, ".news") == "Ada pays out a wrap."
  expect text_of(tab, ".warmth") == "Ada: snug | Otto: cold all over"
  expect text_of(tab, ".tally") == "2 rolls · it can be done in 3"
}

test "a screen reader is told which way to pay out a wrap" {
  tab = open_tab("/")
  expect tab.name_of(css(".picture"))
    .contains("The chest stripe covers 1 to 2, with 2 wraps on Ada, paid out by rolling right.")
  play(tab, "A>")
  expect tab.name_of(css(".picture"))
    .contains("The chest stripe covers 1 to 3, with 1 wrap on Ada, paid out by rolling right.")
}

test "after a fall nobody can roll, until it's undone" {
  tab = open_tab("/")
  play(tab, "O>")
  expect text_of(tab, ".news") == "Otto rolls over. Otto is on the floor!"
  expect tab.is_disabled("Roll Ada right")
  tab.press("d")
  expect text_of(tab, ".tally") == "1 roll · it can be done in 3"
  tab.click("Undo")
  wait(1s)
  expect x_of(tab, ".sleeper.otto") == 450.0
  expect tab.is_disabled("Undo") and tab.is_enabled("Roll Ada right")
}

test "the keys roll, undo and restart" {
  tab = open_tab("/")
  for key in ["z", "left", "left", "right", "d", "a", "z"] { tab.press(key) }
  wait(1s)
  expect x_of(tab, ".sleeper.ada") == 150.0 and x_of(tab, ".sleeper.otto") == 350.0
  tab.press("r")
  expect x_of(tab, ".sleeper.ada") == 50.0 and x_of(tab, ".sleeper.otto") == 450.0
}

test "a roll is animated, and a fall ends in a splat that undo wipes away" {
  tab = open_tab("/")
  play(tab, "O>")
  wait(100ms)
  expect 450.0 < x_of(tab, ".sleeper.otto") < 550.0 and tab.count(css(".splat")) == 0
  wait(1s)
  expect x_of(tab, ".splat") == 550.0
  tab.click("Undo")
  wait(1s)
  expect tab.count(css(".splat")) == 0
}

test "restarting in the middle of a roll leaves nothing moving" {
  tab = open_tab("/")
  play(tab, "A>")
  wait(100ms)
  tab.click("Restart")
  expect x_of(tab, ".sleeper.ada") == 50.0
  wait(100ms)
  expect x_of(tab, ".sleeper.ada") == 50.0
}

test "with reduced motion, a roll shows at once" {
  tab = open_tab("/")
  tab.set_reduced_motion(true)
  play(tab, "A>")
  expect x_of(tab, ".sleeper.ada") == 150.0
}

test "taut cloth is drawn strained, and spins Otto out of three wraps and off the bed" {
  tab = open_night(4)
  expect tab.count(css(".strain")) == 3 and tab.count(css(".sleeper.ada .fist")) == 3
  play(tab, "A<")
  wait(1s)
  expect text_of(tab, ".news") == "Otto is spun by the taut cloth. Otto is on the floor!"
  expect x_of(tab, ".splat") == 850.0 and tab.count(css(".strain")) == 0
  expect tab.count(css(".sleeper.otto .cocoon")) == 0
}

test "Otto stays on the spring when his roll has spun Ada off the bed" {
  tab = open_night(27)
  play(tab, "O>")
  wait(2s)
  expect text_of(tab, ".news") == "Ada is spun by the taut cloth. Ada is on the floor!"
  expect x_of(tab, ".sleeper.otto") == 450.0 and x_of(tab, "g:has(> .spring)") == 450.0
}

test "a bounce that shoves Otto says so, and startles him" {
  tab = open_night(28)
  play(tab, "A>")
  expect text_of(tab, ".news")
    == "Ada rolls over. Ada bounces off the spring. Otto is shoved along."
  expect becomes_true(1s, () => tab.count(css(".sleeper.otto .startled")) == 1)
}

test "a roll that the cat objects to isn't counted" {
  tab = open_night(8)
  expect text_of(tab, ".fold-tag") == "+2 | +2 | +2" and tab.count(css(".fold")) == 6
  play(tab, "A>")
  expect text_of(tab, ".news") == "That would disturb the cat, so nobody moves."
  expect tab.count(css(".cat.glaring")) == 1 and tab.is_disabled("Undo")
  play(tab, "A<")
  expect tab.count(css(".cat.glaring")) == 0
}

test "the keys don't roll anyone while the rules are open" {
  tab = open_tab("/")
  tab.click("Rules")
  tab.press("d")
  tab.press("escape")
  tab.press("d")
  expect text_of(tab, ".tally") == "1 roll · it can be done in 3"
}

test "following the hints solves a night, even after a detour" {
  tab = open_night(22)
  play(tab, "O>")
  for _ in 0..6 {
    if tab.is_visible("Skip to morning") { break }
    tab.click("Hint")
    tab.click(css(".hinted"))
    expect tab.count(css(".hinted")) == 0
  }

  expect tab.is_visible("Skip to morning")
}

test "a hint counts the rolls that are left, or the rolls to take back" {
  tab = open_night(7)
  tab.press("h")
  expect text_of(tab, ".news") == "Roll Ada right. Sleep is 4 rolls away."
  play(tab, "O> O> O> O>")
  tab.press("h")
  expect text_of(tab, ".news") == "There's no sleep from here. Undo 1 roll."
}

test "the bed and the controls fit on a phone, held either way" {
  (width, height) = each((360, 640), (844, 390))
  tab = open_night(23)
  tab.resize(width, height)
  for selector in [".picture", ".pad.ada", ".pad.otto", ".tools"] {
    box = tab.bounding_box(css(selector))
    expect box.x >= 0.0 and box.x + box.width <= F64(width) and box.y + box.height <= F64(height)
  }
}

test "nothing that's pressed at random breaks the page" {
  set_time_limit(120s)
  open_night(each(1, 31)).run_random_steps(80)
}

test "the cloth and each hazard are drawn where the night puts them" {
  tab = open_night(31)
  expect x_of(tab, ".pip") == 400.0 and x_of(tab, "g:has(> .spring)") == 550.0
  expect tab.attribute(css("g:has(> .cat)"), "transform") == "translate(350 293)"
  expect tab.count(css(".stripe.chest .patch")) == 4 and tab.count(css(".stripe.knees .patch")) == 5
  expect x_of(tab, ".stripe.knees .cloth + .patch") == 100.0
  expect tab.attribute(css(".sleeper.ada .chest .unwind"), "transform") == "scale(-1 1)"

  hotel = open_night(24)
  expect x_of(hotel, ".gap") == 350.0
  expect hotel.count(css(".snowflake")) == 1 and hotel.count(css(".otto .snowflake")) == 1
}
