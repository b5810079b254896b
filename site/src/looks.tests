// What has to be plain to see, measured on the screen.
import random
import test_tabs { BoundingBox, BrowserTab, css, open_tab, wait }
import ./attempt { Attempt }
import ./bed { Bed, Who }
import ./calendar { nights }
import ./code
import ./diagram
import ./fitness
import ./keys
import ./models/counting { slow_count }
import ./narration
import ./night { Night, write_rolls }
import ./plan { Plan }
import ./position { Position }
import ./testing/dice { made_night }
import ./testing/driving { follow, link_to, open_night, play, play_draft, remove_first, store_diary, text_of }
import ./testing/plans { long_night }
import ./testing/reach { every_turn, ways_through }
import ./turn { Roll, every_roll }

with test_tabs

fn boxes(tab: BrowserTab, selector: Str) -> List<BoundingBox> {
  if tab.count(css(selector)) == 0 { [] } else { tab.bounding_boxes(css(selector)) }
}

fn are_apart(tab: BrowserTab, some_marks: Str, other_marks: Str) -> Bool {
  others = boxes(tab, other_marks)
  boxes(tab, some_marks).all(box => not others.any(other => other.overlaps(box)))
}

test "the toes' fold tag is clear of Otto's shivering feet" {
  tab = open_night(4)
  play(tab, "O<")
  wait(1s)
  expect tab.count(css(".fold-tag")) == 3 and tab.count(css(".sleeper.otto .foot")) == 2
  expect are_apart(tab, ".fold-tag", ".foot")
}

// What shares a column with some folds. The lists have an entry for each stripe.
data Crowd {
  folds: List<Bool>,
  wraps: List<Bool>?,
  is_icy: Bool,
  is_off_the_bed: Bool,
  has_spring: Bool,
}

fn crowd_at(bed: Bed, position: Position, column: Int) -> Crowd {
  sleeper = Who.all.first_where(who => position.column(who) == column)
  Crowd {
    folds: position.stripes.map(stripe => stripe.folds_at(column) > 0),
    wraps: sleeper.map(who => position.stripes.map(stripe => stripe.wraps_on(who) > 0)),
    is_icy: sleeper is not none and bed.cold_feet == sleeper,
    is_off_the_bed: sleeper is not none and not bed.has_mattress_at(column),
    has_spring: bed.spring == column,
  }
}

// A night and some rolls for each kind of crowd that a player can bring about.
fn every_crowd() -> List<(Night, List<Roll>)> {
  var found = Map<Crowd, (Night, List<Roll>)>()
  for night in nights {
    for position, rolls in ways_through(night) {
      for column in position.stripes.flat_map(stripe => stripe.folds) {
        crowd = crowd_at(night.bed, position, column)
        if not found.has(crowd) { found[crowd] = (night, rolls) }
      }
    }
  }

  found.values()
}

fn show(tab: BrowserTab, night: Night, rolls: [Roll]) {
  if not nights.has(night) { tab.store(:local, night.id, "1") }
  store_diary(tab, last_opened: night.id)
  tab.store(:local, "blanket-rolls/{night.id}", write_rolls(rolls))
  tab.reload()
  if not nights.has(night) { wait(50ms) }
  expect tab.has_text(css("h2"), night.title)
  expect tab.has_text(css(".tally"), "{slow_count(night, rolls)} roll")
}

// The same for the further kinds that a few aimless rolls bring about in some made nights.
fn crowds_in_made_nights() -> List<(Night, List<Roll>)> {
  var found = Map<Crowd, (Night, List<Roll>)>(), dice = random.new(1)
  for seed in 0..600 {
    night = made_night(seed)
    var attempt = Attempt(night.bed, night.start)
    for _ in 0..40 {
      if attempt.status() != :restless { attempt.undo() }
      if not attempt.roll(every_roll[dice.below(4)]) or attempt.status() == :asleep { continue }
      position = attempt.position()
      for column in position.stripes.flat_map(stripe => stripe.folds) {
        crowd = crowd_at(night.bed, position, column)
        if not found.has(crowd) { found[crowd] = (night, attempt.rolls) }
      }
    }
  }

  // What's clear in a fuller column is clear in this one too.
  found.filter((crowd, _) => not found.any((other, _) => is_fuller(other, crowd))).values()
}

fn is_fuller(crowd: Crowd, other: Crowd) -> Bool {
  tags = crowd.folds + (crowd.wraps else [])
  other_tags = other.folds + (other.wraps else [])
  crowd != other
    and Crowd { ..crowd, folds: other.folds, wraps: other.wraps } == other
    and tags.size == other_tags.size
    and every index in 0..tags.size { tags[index] or not other_tags[index] }
}

fn expect_nothing_covered(tab: BrowserTab) {
  tags = boxes(tab, ".tag rect")
  for index, tag in tags { expect not tags[..index].any(other => other.overlaps(tag)) }
  expect are_apart(tab, ".fold-tag rect", ".foot, .toes .shiver, .snowflake")
  expect are_apart(tab, ".spring", ".fold, .fold-tag rect")
}

test "whatever shares a column with some folds, the tags, the feet and the spring are clear" {
  set_time_limit(300s)
  tab = if each(false, true) { open_on_phone() } else { open_tab("/") }
  for (night, rolls) in every_crowd() {
    show(tab, night, rolls)
    expect_nothing_covered(tab)
  }
}

test "so they are in made nights" {
  set_time_limit(300s)
  tab = if each(false, true) { open_on_phone() } else { open_tab("/") }
  for (night, rolls) in crowds_in_made_nights() {
    show(tab, night, rolls)
    expect_nothing_covered(tab)
  }
}

test "at night 28's start, the spring is clear of the fold on its square" {
  tab = open_night(28)
  expect tab.count(css(".spring")) == 1 and tab.count(css(".knees .fold")) == 1
  expect are_apart(tab, ".spring", ".fold, .tag rect")
}

fn open_on_phone() -> BrowserTab {
  tab = open_tab("/")
  tab.resize(360, 640)
  tab
}

// A test can't ask for a type size, so it goes by the tag, which is 1.1 em tall.
fn expect_legible(tab: BrowserTab) {
  for tag in boxes(tab, ".tag rect") { expect tag.height / 1.1 >= 11.0 }
  expect tab.count(css(`.tag rect[height="1.1em"]`)) == tab.count(css(".tag"))
}

test "the counts can be read on a phone" {
  tab = open_on_phone()
  show(tab, nights[each(2, 23, 31) - 1], [])
  expect tab.count(css(".tag")) > 0
  expect_legible(tab)
}

fn expect_fit_for_phone(tab: BrowserTab) {
  expect_legible(tab)
  expect_nothing_covered(tab)
  expect tab.bounding_box(css("html")).height <= 640.0
    and not tab.overflows_horizontally(css("html"))
}

test "every night is legible on a phone without scrolling, even with its longest words showing" {
  set_time_limit(120s)
  night = nights[each(0..nights.size)]
  (roll, turn) = every_turn(night).max_by(((_, turn)) => narration.of_turn(night.bed, turn).size)
    else panic("every night has a turn")
  tab = open_on_phone()
  tab.set_reduced_motion(true)
  show(tab, night, ways_through(night).get(turn.start) else panic("it can be reached"))
  tab.click(narration.of_roll(roll))
  expect_fit_for_phone(tab)

  // This shows the start, with a hint and the offer to undo.
  for key in ["r", "h"] { tab.press(key) }
  expect_fit_for_phone(tab)

  for next in night.solution { tab.press(keys.for_roll(next.who, next.toward)) }
  tab.click("Skip to morning")
  expect_fit_for_phone(tab)
}

// Some rolls that end in the cancelling one with the longest report, if a night has any.
fn wordiest_cancelling(night: Night) -> List<Roll>? {
  var longest: List<Roll>? = none, most_letters = 0
  ways = ways_through(night)
  for (roll, there) in every_turn(night) {
    if there.end.status(night.bed) != :restless { continue }
    back = turn.play(night.bed, there.end, roll.reversed()) else continue
    letters = narration.of_turn(night.bed, back).size
    if back.end != there.start or letters <= most_letters { continue }
    way = ways.get(there.start) else panic("it can be reached")

    // The first of the pair mustn't itself be a cancelling roll.
    if slow_count(night, way + [roll]) <= way.size { continue }
    longest = way + [roll, roll.reversed()]
    most_letters = letters
  }

  longest
}

test "so is every night under its longest report of two rolls that don't count" {
  set_time_limit(120s)
  tab = open_on_phone()
  tab.set_reduced_motion(true)
  night = nights[each(0..nights.size)]
  rolls = wordiest_cancelling(night) else panic("some roll can be rolled back")
  show(tab, night, rolls[..rolls.size - 1])
  tab.click(narration.of_roll(rolls[rolls.size - 1]))
  expect tab.has_text(css(".news"), "Those two rolls don't count.")
  expect_fit_for_phone(tab)
}

test "so is the widest made night, under the longest title" {
  set_time_limit(120s)
  tab = open_on_phone()
  tab.set_reduced_motion(true)
  var plan = long_night(ada_on: 6)
  plan.title = each("W", "猫").repeat(40)
  play_draft(tab, plan)
  for key in ["a", "r", "h"] { tab.press(key) }
  wait(1s)
  expect_fit_for_phone(tab)
  play(tab, "A< A< A< A< A< A> A> A< A< O< O< O< O< O< O<")
  tab.click("Skip to morning")
  expect_fit_for_phone(tab)
}

test "a title's line breaks are shown as spaces, and are still in its link" {
  plan = Plan { ..nights[0].plan(), title: "a" + "\n".repeat(38) + "b" }
  tab = open_on_phone()
  follow(tab, link_to(plan))
  expect_fit_for_phone(tab)
  expect tab.bounding_box(css("h2")).height < 30.0
  tab.click("Copy link")
  expect tab.value("Link").ends_with(link_to(plan))
  for button in ["Close", "Nights"] { tab.click(button) }
  expect tab.bounding_box(css(".made-night .title")).height < 30.0
  for button in ["Make a night", "Copy the current night"] { tab.click(button) }
  expect tab.value("Title") == "a" + " ".repeat(38) + "b"
  expect tab.stored(:local, "blanket-draft") == code.encode(plan)
}

test "a long title fits on a phone once another tab has removed its night" {
  plan = Plan { ..nights[0].plan(), title: each("W", "😀").repeat(40) }
  (tab, other) = (open_on_phone(), open_tab("/"))
  follow(tab, link_to(plan))
  remove_first(other, plan.title)
  expect tab.is_visible("Another tab removed this, so nothing is saved.")
  expect_fit_for_phone(tab)
}

// Its first roll to the right has the longest report that a search of made nights found.
fn wordiest_night(title: Str) -> Plan {
  (bed, start) = diagram.parse("""
    .  _  _  _  _  A* @  O  _  _  .
    .  .  .  #  #  >1 .  .  .  .  .
    .  .  .  #  #  >1 .  .  .  .  .
    .  .  .  #  #  >1 .  .  .  .  .
    """)
  Plan { title, bed, start }
}

// Wide characters, words that waste half a line, each kind of gap, and the longest single letters.
const bulky_titles: List<Text> = [
  "W".repeat(40),
  "😀".repeat(40),
  "\u{1f469}\u{200d}\u{1f4a9}\u{200d}\u{1f680}".repeat(40),
  "ǄǄǄǄǄǄǄǄǄ ".repeat(4),
  "W\nW\rW\r\nW\u{b}W\u{c}W\u{85}W\u{2028}W\u{2029}W\tW\u{3000}".repeat(2),
  "W\t".repeat(20),
  "\u{1100}".repeat(1280),
  "W" + "\u{301}".repeat(1279),
]

type Notice = no_notice | removed | not_saved

test "no fit title makes a phone scroll, under any notice and the longest reports" {
  set_time_limit(120s)
  (plan, notice) = (wordiest_night(each(bulky_titles)), each(Notice.all))
  tab = open_on_phone()
  tab.set_reduced_motion(true)
  tab.set_storage_full(notice == :not_saved)
  follow(tab, link_to(plan))
  if notice == :removed { tab.store(:local, fitness.id_of(plan), none) }
  expect tab.count(css(".unsaved")) == if notice == :no_notice { 0 } else { 1 }
  tab.press("d")
  expect text_of(tab, ".news")
    == "Ada winds the blanket on. Ada bounces off the spring. Otto is shoved along."
      + " Otto recoils from those feet. Otto is on the floor!"
  expect_fit_for_phone(tab)
  for box in boxes(tab, ".marquee > *") { expect 0.0 <= box.x and box.x + box.width <= 360.0 }
  for key in ["r", "h"] { tab.press(key) }
  wait(1s)
  expect_fit_for_phone(tab)
  tab.click("Nights")
  if notice == :no_notice { tab.click(css(".remove")) }
  expect not tab.overflows_horizontally(css("dialog"))
}
