// Two tabs take turns, and are compared with a slow model of what's kept.
import random
import test_tabs { BrowserTab, css, open_tab }
import ./calendar { nights }
import ./keys
import ./models/counting { slow_count }
import ./models/tabs { Seat, Shelf, Step }
import ./narration
import ./night { parse_rolls }
import ./position { Status }
import ./testing/driving { choose_night, text_of }
import ./turn { every_roll }

fn perform(tab: BrowserTab, step: Step) {
  match step {
    :roll(roll) => tab.press(keys.for_roll(roll.who, roll.toward))
    :undo => tab.press("z")
    :restart => tab.press("r")
    :hint => tab.press("h")
    :reload => tab.reload()
    :choose(index) => choose_night(tab, index + 1)
  }
}

fn expect_shown(tab: BrowserTab, seat: Seat) {
  expect tab.name_of(css(".picture"))
    == narration.of_picture(nights[seat.index].bed, seat.position())
  if seat.status() == :asleep { return }
  expect text_of(tab, ".tally").starts_with("{slow_count(nights[seat.index], seat.rolls)} roll")
  expect tab.is_disabled("Undo") == (seat.rolls.is_empty() and seat.offer.is_empty())
  (_, offered) = text_of(tab, ".news").cut_text("Undo brings back your ")
  expect (offered else "0").cut(' ').0 == "{seat.offer.size}"
}

// Two tabs, and what the model makes of them.
data Household { tabs: List<BrowserTab>, seats: List<Seat>, shelf: Shelf = Shelf {} }

fn Household.new() -> Household {
  Household { tabs: [open_tab("/"), open_tab("/")], seats: [Seat {}, Seat {}] }
}

fn Household.run(edit self, which: Int, step: Step) {
  perform(@tabs[which], step)
  @seats[which].follow(edit @shelf, step)
}

fn Household.expect_shown(self) {
  for index, tab in @tabs { expect_shown(tab, @seats[index]) }
}

test "two tabs keep and share rolls just as the model does" with test_tabs {
  set_time_limit(120s)
  var dice = random.new(each(1, 2))
  var house = Household(), statuses = Set<Status>()
  for _ in 0..250 {
    which = dice.below(2)

    // Night 1 is soon won, and on night 8 the cat refuses rolls.
    solution = nights[house.seats[which].index].solution
    var steps: List<Step> = [
      :undo, :undo, :restart, :restart, :hint, :reload, :choose(0), :choose(7),
    ]
    steps += every_roll.map(roll => Step.roll(roll))
    steps.grow_by(8, :roll(solution[house.seats[which].rolls.size % solution.size]))
    house.run(which, steps[dice.below(steps.size)])
    house.expect_shown()
    statuses.add(house.seats[which].status())
  }

  expect statuses.size == Status.all.size
}

fn rolling(rolls: Str) -> List<Step> { parse_rolls(rolls).map(roll => Step.roll(roll)) }

// Night 1 at its start, half played, restarted, after a fall, won, and restarted after that.
const lead_ups: List<List<Step>> = [
  [],
  rolling("A>"),
  rolling("A>") + [Step.restart],
  rolling("O>"),
  rolling("A> A> O<"),
  rolling("A> A> O<") + [Step.restart],
]

const last_steps: List<Step> =
  rolling("A>") + [Step.undo, Step.restart, Step.hint, Step.reload, Step.choose(0)]

// Turns taken at random seldom reload at just the moment that would show a loss.
test "whatever a tab does, from wherever it has got to, the other reloads what the model kept"
    with test_tabs {
  var house = Household()
  for step in lead_ups[each(0..lead_ups.size)] { house.run(0, step) }
  for step in rolling("O< O<") + [Step.choose(7)] { house.run(1, step) }
  house.run(0, each(last_steps))
  for step in [Step.reload, Step.choose(0)] {
    house.run(1, step)
    house.expect_shown()
  }
}
