import ./bed { Pair, Square }
import ./calendar { nights }
import ./narration
import ./stripe { Stripe }
import ./testing/plans { laid, long_night, sleepless_night }

fn said_of(plan: Plan) -> Text { narration.of_verdict(judge(plan)) }

fn said_after(number: Int, change: fn(edit Plan)) -> Text {
  var plan = nights[number - 1].plan()
  change(edit plan)
  said_of(plan)
}

fn said_of_blanket(stripe: Stripe) -> Text {
  said_after(1, it => it.start.stripes = [stripe, stripe, stripe])
}

test "a copy of each night is fit, with that night's fewest rolls" {
  night = nights[each(0..nights.size)]
  expect judge(night.plan()) is :fit(fit)
    and fit.night.plan() == night.plan()
    and fit.night.fewest_rolls() == night.fewest_rolls()
}

test "15 rolls are allowed, and 16 aren't" {
  expect judge(long_night(ada_on: 6)) is :fit(fit) and fit.night.fewest_rolls() == 15
  longer = long_night(ada_on: 7)
  expect shortest_solution(longer.bed, longer.start)?.size == 16
  expect said_of(longer) == "There's no sleep within 15 rolls."
  expect judge(sleepless_night()) == :unfit(:no_sleep)
}

test "the bed is 5 to 9 squares wide" {
  width = each(Int.min_value(), 4, 5, 9, 10, 1000, Int.max_value())
  expect said_after(1, it => it.bed.width = width)
    == if width is 5 | 9 { "It can be done in 3." } else { "A bed is 5 to 9 squares wide." }
}

test "the stripes have equal cloth, 3 to 7 squares each, and stop at the floor" {
  expect said_after(1, it => it.start.stripes[0] = laid(0, 1, [1], Pair { ada: -2 }))
    == "The stripes have 5, 4 and 4 squares of cloth, but must be equal."
  expect said_after(1, it => it.start.stripes[2] = laid(0, 2))
    == "The stripes have 4, 4 and 3 squares of cloth, but must be equal."
  expect said_of_blanket(laid(0, 1)) == "Each stripe has 2 squares of cloth, but needs 3 to 7."
  expect said_of_blanket(laid(0, 2)) == "It can be done in 2."
  expect said_of_blanket(laid(-1, 3, [1, 1])) == "It can be done in 1."
  expect said_of_blanket(laid(-1, 3, [1, 1, 1]))
    == "Each stripe has 8 squares of cloth, but needs 3 to 7."
  for stripe in [laid(-2, 1), laid(3, 6), laid(Int.min_value(), Int.max_value())] {
    expect said_of_blanket(stripe) == "The chest stripe can reach only one square off the bed."
  }

  for stripe in [laid(0, 0, [0; 7]), laid(0, 0, wraps: Pair { ada: Int.min_value() })] {
    expect said_of_blanket(stripe) == "The chest stripe can have at most 7 squares of cloth."
  }
}

test "everyone lies in order, and under any stripe that they're wrapped in" {
  order = "Ada, any Pip and Otto must lie in that order, without overlapping."
  expect said_after(1, it => it.start.columns.otto = 0) == order
  expect said_after(3, it => it.start.columns.otto = 0) == order
  for pip in [0, 3] { expect said_after(1, it => it.start.toddler = pip) == order }
  expect said_after(1, it => it.start.columns.ada = 2)
    == "Ada is wrapped in the chest stripe, but isn't under it."
}

test "the sleepers and hazards are in different columns of the bed" {
  expect said_after(22, it => it.bed.spring = 3) == "The spring is in the gap's column."
  expect said_after(1, it => it.bed.cat = Square { column: 4, row: :toes })
    == "The cat is in Otto's column."
  expect said_after(3, it => it.bed.gap = 1) == "The gap is in Ada's column."
  expect said_after(1, it => it.start.columns.otto = 5) == "Otto has to be on the bed."
  expect said_after(1, it => it.start.toddler = 4) == "Pip has to be on the bed."
  expect said_after(1, it => it.bed.spring = -1) == "The spring has to be on the bed."
  for gap in [0, 5] {
    expect said_after(3, it => it.bed.gap = gap) == "The gap can't be in the first or last column."
  }
}

test "nothing is hidden by the cat, about to recoil, or over already" {
  expect said_after(22, it => it.bed.cat = Square { column: 2, row: :knees })
    == "There's a fold under the cat."
  expect said_after(3, it => it.bed.cold_feet = :otto) == "Ada starts beside Otto's cold feet."
  expect said_of_blanket(laid(0, 4)) == "It's already won."
}
