// "Every wrap is countable." These tests count what's drawn, as a player would, and expect to get
// the whole position back. A square is 100 wide, and the stripes start at y = 128 and are 110 deep.
import random
import test_tabs { BrowserTab, css, open_tab, wait }
import ./attempt { Attempt }
import ./bed { Pair, Row }
import ./calendar { nights }
import ./night { Night, parse_rolls }
import ./position { Position }
import ./stripe { Stripe }
import ./testing/dice { made_night }
import ./testing/driving { open_night, play_draft, text_of, x_of }
import ./testing/plans { laid }
import ./turn { Roll, every_roll }

with test_tabs

fn read_position(tab: BrowserTab) -> Position {
  Position {
    columns: Pair {
      ada: in_squares(x_of(tab, ".sleeper.ada") - 50.0),
      otto: in_squares(x_of(tab, ".sleeper.otto") - 50.0),
    },
    stripes: [read_stripe(tab, :chest), read_stripe(tab, :knees), read_stripe(tab, :toes)],
    toddler: if tab.count(css(".pip")) == 0 { none } else { in_squares(x_of(tab, ".pip")) - 1 },
  }
}

fn in_squares(x: F64) -> Int {
  expect x.floor_mod(100.0) == 0.0
  (x / 100.0).to_int() else panic("it isn't a number")
}

fn read_stripe(tab: BrowserTab, row: Row) -> Stripe {
  (left, right) = read_flat_squares(tab, ".stripe.{row.name}")
  wraps = Pair { ada: read_wraps(tab, :ada, row), otto: read_wraps(tab, :otto, row) }
  laid(left, right, read_folds(tab, row, left, right), wraps)
}

// The squares have to lie side by side and fill the cloth, with a stitch between each two.
fn read_flat_squares(tab: BrowserTab, stripe: Str) -> (Int, Int) {
  squares = tab.count(css("{stripe} .patch"))
  left = in_squares(x_of(tab, "{stripe} .cloth + .patch"))
  for column in left..left + squares {
    expect tab.count(css("{stripe} .patch{placed_at(100 * column, 0)}")) == 1
  }

  expect tab.count(css("{stripe} .stitch")) == squares - 1
  outline = tab.attribute(css("{stripe} .cloth"), "d") else panic("it has no outline")
  expect outline.contains(" {100 * left - 4},55")
    and outline.contains(" {100 * (left + squares) + 4},55")
  (left, left + squares - 1)
}

// Each heap's tag has to agree with its pleats.
fn read_folds(tab: BrowserTab, row: Row, left: Int, right: Int) -> List<Int> {
  var folds = List<Int>()
  for column in left..=right {
    x = 100 * column + 50
    pleats = count_apart(tab, ".stripe.{row.name} > {placed_at(x, 0)} > .fold", "transform")
    tag = text_of(tab, "{placed_at(x, 128 + 110 * Int(row))} > .fold-tag")
    expect tag == if pleats == 0 { "" } else { "+{pleats}" }
    folds.grow_by(pleats, column)
  }

  expect tab.count(css(".stripe.{row.name} .fold")) == folds.size
  folds
}

// The tag has to agree with the bands. Its arrow points the way to unwind them.
fn read_wraps(tab: BrowserTab, who: Who, row: Row) -> Int {
  cocoon = ".sleeper.{who.name} .{row.name} .cocoon"
  bands = count_apart(tab, "{cocoon} > .band", "d")
  expect text_of(tab, cocoon) == if bands == 0 { "" } else { "{bands}" }
  if bands == 0 { return 0 }
  match tab.attribute(css("{cocoon} .unwind"), "transform") else "" {
    "scale(-1 1)" => bands
    "scale(1 1)" => -bands
    else => panic("the arrow points neither way")
  }
}

// Counts some marks, and fails if any is drawn right on top of another.
fn count_apart(tab: BrowserTab, marks: Str, place: Str) -> Int {
  count = tab.count(css(marks))
  places =
    List.filled_by(count, index => tab.attribute(css("{marks}:nth-of-type({index + 1})"), place))
  expect Set.of(places).size == count
  count
}

fn placed_at(x: Int, y: Int) -> Text { "[transform=\"translate({x} {y})\"]" }

fn expect_countable(number: Int, rolls: [Roll]) {
  expect_countable_in(open_night(number), nights[number - 1], rolls)
}

fn expect_countable_in(tab: BrowserTab, night: Night, rolls: [Roll]) {
  var attempt = Attempt(night.bed, night.start)
  tab.set_frame_rate(10)
  expect read_position(tab) == night.start
  for roll in rolls {
    if attempt.status() != :restless {
      tab.press("z")
      attempt.undo()
    }

    tab.click(narration.of_roll(roll))
    _ = attempt.roll(roll)
    if attempt.status() == :asleep { tab.click("Skip to morning") }
    wait(3s)
    expect read_position(tab) == attempt.position()
  }
}

test "the position can be counted off the picture all the way through every night" {
  set_time_limit(120s)
  number = each(1..=nights.size)
  expect_countable(number, nights[number - 1].solution)
}

test "the most wraps, the deepest heap, the longest stripe and a wrapped fall can all be counted" {
  set_time_limit(120s)
  (number, rolls) = each((4, "O> O>"), (15, "A> O> A> A> A<"), (8, "A< A> O> A> O<"), (1, "A<"))
  expect_countable(number, parse_rolls(rolls))
}

test "the position can be counted off the picture wherever some aimless rolls lead in each night" {
  set_time_limit(120s)
  number = each(1..=nights.size)
  var dice = random.new(number)
  expect_countable(number, List.filled_by(6, _ => every_roll[dice.below(every_roll.size)]))
}

test "six wraps on a sleeper, or six folds in a heap, can be counted off a made night's picture" {
  set_time_limit(120s)
  wants_wraps = each(false, true)
  var seed = each(0, 1000, 2000)
  while not made_night(seed).start.stripes.any(stripe => has_six(stripe, wants_wraps)) { seed += 1 }
  night = made_night(seed)
  tab = open_tab("/")
  play_draft(tab, night.plan())
  expect_countable_in(tab, night, night.solution)
}

fn has_six(stripe: Stripe, of_wraps: Bool) -> Bool {
  if of_wraps { Who.all.any(who => stripe.wraps_on(who) == 6) } else { stripe.folds.size == 6 }
}

test "in the middle of a roll, a wrap turns into a fold all at once" {
  tab = open_night(4)
  tab.click("Roll Otto left")
  var counts = List<(Int, Int)>()
  for _ in 0..20 {
    count = (tab.count(css(".picture .band")), tab.count(css(".picture .fold")))
    if counts.last() != count { counts.push(count) }
    wait(20ms)
  }

  expect counts == [(9, 0), (6, 3)]
}

test "no tag covers another, where a sleeper has both wraps and folds, in bed or on either floor" {
  set_time_limit(120s)
  (number, rolls, count) = each((4, "O<", 6), (4, "A> O> O> A> O< A> A>", 6), (18, "A< O< O<", 9))
  tab = open_night(number)
  driving.play(tab, rolls)
  wait(1s)
  tags = tab.bounding_boxes(css(".picture .tag rect"))
  expect tags.size == count
  for index, tag in tags { expect not tags[..index].any(other => other.overlaps(tag)) }
}
