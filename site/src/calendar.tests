import ./bed { Bed, Row, Who }
import ./position { Position, toddler_length }
import ./solver { shortest_solution }
import ./testing/reach { every_turn }

expect nights.size == 31
expect Set.of(nights.map(night => night.title)).size == nights.size

test "every night starts awake, with three stripes of the same length" {
  for night in nights {
    expect night.start.status(night.bed) == :restless
    lengths = night.start.stripes.map(stripe => {
      stripe.right
        - stripe.left
        + stripe.folds.size
        + stripe.wraps_on(:ada)
        + stripe.wraps_on(:otto)
    })

    expect lengths.min() == lengths.max()
  }
}

// She'd hide it from a player who's counting.
test "no night starts with a fold under the cat" {
  for night in nights {
    square = night.bed.cat else continue
    expect night.start.stripe(square.row).folds_at(square.column) == 0
  }
}

test "each night's solution is as short as can be" {
  night = nights[each(0..nights.size)]
  expect shortest_solution(night.bed, night.start)?.size == night.fewest_rolls()
}

fn expect_sensible(bed: Bed, position: Position) {
  expect -1 <= position.column(:ada) < position.column(:otto) <= bed.width
  if position.toddler is some(column) {
    expect position.column(:ada) < column and column + toddler_length <= position.column(:otto)
  }

  for who in Who.all {
    column = position.column(who)
    expect not bed.has_cat_at(column)
    expect bed.spring != column or position.has_fallen(bed, who.partner())
    for stripe in position.stripes {
      expect stripe.wraps_on(who) == 0 or stripe.covers(column)
      expect -1 <= stripe.left and stripe.right <= bed.width
    }
  }
}

// Counts the cloth to the left of the cat, if she's lying on a stripe.
fn cloth_left_of_cat(bed: Bed, position: Position) -> Int? {
  square = try bed.cat
  stripe = position.stripe(square.row)
  if not stripe.covers(square.column) { return none }
  wraps =
    Who.all.sum(who => if position.column(who) < square.column { stripe.wraps_on(who) } else { 0 })
  square.column - stripe.left + stripe.folds.count(fold => fold < square.column) + wraps
}

test "every position that a player can reach makes sense, and no cloth slides under the cat" {
  set_time_limit(120s)
  night = nights[each(0..nights.size)]
  expect_sensible(night.bed, night.start)
  turns = every_turn(night)
  for (_, turn) in turns {
    expect_sensible(night.bed, turn.end)
    pinned = cloth_left_of_cat(night.bed, turn.start)
    expect pinned is none or pinned == cloth_left_of_cat(night.bed, turn.end)
  }

  // A hint may have to try each roll from all of these while the player waits.
  seen = Set.of([night.start] + turns.map(((_, turn)) => turn.end))
  expect seen.count(position => position.status(night.bed) == :restless) < 3000
}

test "a solution that stops short, or goes on too long, doesn't count" {
  for night in nights {
    expect not Night { ..night, solution: night.solution[1..] }.is_solvable()
    expect not Night { ..night, solution: night.solution + night.solution }.is_solvable()
  }
}

test "a solution that ends on the floor doesn't count" {
  expect not Night { ..nights[0], solution: night.parse_rolls("O>") }.is_solvable()
}
