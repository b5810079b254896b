// What has to be plain to see, measured on the screen.
import random
import test_tabs { BrowserTab, css, open_tab, wait }
import ./attempt { Attempt }
import ./bed { Bed, Who }
import ./calendar { nights }
import ./keys
import ./models/counting { slow_count }
import ./narration
import ./night { Night, write_rolls }
import ./position { Position }
import ./testing/dice { made_night }
import ./testing/driving { open_night, play, store_diary }
import ./testing/measuring {
  are_apart, expect_fit_for_phone, expect_legible, expect_nothing_covered, open_on_phone,
}
import ./testing/reach { every_turn, ways_through }
import ./turn { Roll, every_roll }

with test_tabs

test "the toes' fold tag is clear of Otto's shivering feet" {
  tab = open_night(4)
  play(tab, "O<")
  wait(1s)
  expect tab.count(css(".fold-tag")) == 3 and tab.count(css(".sleeper.otto .foot")) == 2
  expect are_apart(tab, ".fold-tag", ".foot")
}

// What shares a column with some folds. The lists have an entry for each stripe.
data Crowd {
  folds: List<Bool>,
  wraps: List<Bool>?,
  is_icy: Bool,
  is_off_the_bed: Bool,
  has_spring: Bool,
}

fn crowd_at(bed: Bed, position: Position, column: Int) -> Crowd {
  sleeper = Who.all.first_where(who => position.column(who) == column)
  Crowd {
    folds: position.stripes.map(stripe => stripe.folds_at(column) > 0),
    wraps: sleeper.map(who => position.stripes.map(stripe => stripe.wraps_on(who) > 0)),
    is_icy: sleeper is not none and bed.cold_feet == sleeper,
    is_off_the_bed: sleeper is not none and not bed.has_mattress_at(column),
    has_spring: bed.spring == column,
  }
}

// A night and some rolls for each kind of crowd that a player can bring about.
fn every_crowd() -> List<(Night, List<Roll>)> {
  var found = Map<Crowd, (Night, List<Roll>)>()
  for night in nights {
    for position, rolls in ways_through(night) {
      for column in position.stripes.flat_map(stripe => stripe.folds) {
        crowd = crowd_at(night.bed, position, column)
        if not found.has(crowd) { found[crowd] = (night, rolls) }
      }
    }
  }

  found.values()
}

fn show(tab: BrowserTab, night: Night, rolls: [Roll]) {
  if not nights.has(night) { tab.store(:local, night.id, "1") }
  store_diary(tab, last_opened: night.id)
  tab.store(:local, "blanket-rolls/{night.id}", write_rolls(rolls))
  tab.reload()
  if not nights.has(night) { wait(50ms) }
  expect tab.has_text(css("h2"), night.title)
  expect tab.has_text(css(".tally"), "{slow_count(night, rolls)} roll")
}

// The same for the further kinds that a few aimless rolls bring about in some made nights.
fn crowds_in_made_nights() -> List<(Night, List<Roll>)> {
  var found = Map<Crowd, (Night, List<Roll>)>(), dice = random.new(1)
  for seed in 0..600 {
    night = made_night(seed)
    var attempt = Attempt(night.bed, night.start)
    for _ in 0..40 {
      if attempt.status() != :restless { attempt.undo() }
      if not attempt.roll(every_roll[dice.below(4)]) or attempt.status() == :asleep { continue }
      position = attempt.position()
      for column in position.stripes.flat_map(stripe => stripe.folds) {
        crowd = crowd_at(night.bed, position, column)
        if not found.has(crowd) { found[crowd] = (night, attempt.rolls) }
      }
    }
  }

  // What's clear in a fuller column is clear in this one too.
  found.filter((crowd, _) => not found.any((other, _) => is_fuller(other, crowd))).values()
}

fn is_fuller(crowd: Crowd, other: Crowd) -> Bool {
  tags = crowd.folds + (crowd.wraps else [])
  other_tags = other.folds + (other.wraps else [])
  crowd != other
    and Crowd { ..crowd, folds: other.folds, wraps: other.wraps } == other
    and tags.size == other_tags.size
    and every index in 0..tags.size { tags[index] or not other_tags[index] }
}

test "whatever shares a column with some folds, the tags, the feet and the spring are clear" {
  set_time_limit(300s)
  tab = if each(false, true) { open_on_phone() } else { open_tab("/") }
  for (night, rolls) in every_crowd() {
    show(tab, night, rolls)
    expect_nothing_covered(tab)
  }
}

test "the tags, the feet and the spring are clear in the fullest columns of made nights" {
  set_time_limit(300s)
  tab = if each(false, true) { open_on_phone() } else { open_tab("/") }
  for (night, rolls) in crowds_in_made_nights() {
    show(tab, night, rolls)
    expect_nothing_covered(tab)
  }
}

test "at night 28's start, the spring is clear of the fold on its square" {
  tab = open_night(28)
  expect tab.count(css(".spring")) == 1 and tab.count(css(".knees .fold")) == 1
  expect are_apart(tab, ".spring", ".fold, .tag rect")
}

test "the counts can be read on a phone" {
  tab = open_on_phone()
  show(tab, nights[each(2, 23, 31) - 1], [])
  expect tab.count(css(".tag")) > 0
  expect_legible(tab)
}

test "every night is legible on a phone without scrolling, even with its longest words showing" {
  set_time_limit(120s)
  night = nights[each(0..nights.size)]
  (roll, turn) = every_turn(night).max_by(((_, turn)) => narration.of_turn(night.bed, turn).size)
    else panic("every night has a turn")
  tab = open_on_phone()
  tab.set_reduced_motion(true)
  show(tab, night, ways_through(night).get(turn.start) else panic("it can be reached"))
  tab.click(narration.of_roll(roll))
  expect_fit_for_phone(tab)

  // This shows the start, with a hint and the offer to undo.
  for key in ["r", "h"] { tab.press(key) }
  expect_fit_for_phone(tab)

  for next in night.solution { tab.press(keys.for_roll(next.who, next.toward)) }
  tab.click("Skip to morning")
  expect_fit_for_phone(tab)
}

// Some rolls that end in the cancelling one with the longest report, if a night has any.
fn wordiest_cancelling(night: Night) -> List<Roll>? {
  var longest: List<Roll>? = none, most_letters = 0
  ways = ways_through(night)
  for (roll, there) in every_turn(night) {
    if there.end.status(night.bed) != :restless { continue }
    back = turn.play(night.bed, there.end, roll.reversed()) else continue
    letters = narration.of_turn(night.bed, back).size
    if back.end != there.start or letters <= most_letters { continue }
    way = ways.get(there.start) else panic("it can be reached")

    // The first of the pair mustn't itself be a cancelling roll.
    if slow_count(night, way + [roll]) <= way.size { continue }
    longest = way + [roll, roll.reversed()]
    most_letters = letters
  }

  longest
}

test "every night fits a phone under its longest report of two rolls that don't count" {
  set_time_limit(120s)
  tab = open_on_phone()
  tab.set_reduced_motion(true)
  night = nights[each(0..nights.size)]
  rolls = wordiest_cancelling(night) else panic("some roll can be rolled back")
  show(tab, night, rolls[..rolls.size - 1])
  tab.click(narration.of_roll(rolls[rolls.size - 1]))
  expect tab.has_text(css(".news"), "Those two rolls don't count.")
  expect_fit_for_phone(tab)
}
