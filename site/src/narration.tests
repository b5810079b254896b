import random
import ./art/frame { frames_of }
import ./bed { Pair, Side, Square }
import ./calendar { nights }
import ./diagram
import ./stripe { Stripe }
import ./testing/dice { any_plan }
import ./testing/plans { laid }
import ./testing/reach { every_turn }

test "the picture's description has everything in it" {
  (bed, position) = diagram.parse("""
    .  A  T  T  |  O* @  .
    .  <2 #  #c .  .  .  .
    .  .  .  ## #  >1 .  .
    #  #  .  .  .  .  .  .
    """)
  expect of_picture(bed, position)
    == "A bed 6 squares wide. Ada is at 1. Otto is at 5."
      + " The chest stripe covers 1 to 3, with 2 wraps on Ada, paid out by rolling right."
      + " The knees stripe covers 3 to 5, with a fold at 3,"
      + " with 1 wrap on Otto, paid out by rolling left."
      + " The toes stripe covers 0 to 1. The cat is at 3, by the chest. Otto has icy feet."
      + " Pip is at 2 and 3. The gap is at 4. The spring is at 6."
  expect of_warmth(position, :ada) == "cold knees"
  expect of_warmth(position, :otto) == "cold chest and toes"
}

// What a listener makes of a description. If that's always right, no two beds can share one.
fn heard(description: Str) -> (Bed, Position) {
  var bed = Bed { width: 0 }, columns = Pair {}, stripes = List<Stripe>(), toddler: Int? = none
  for sentence in description.split('.') {
    match sentence.words().list() {
      [] => {}
      ["A", "bed", width, "squares", "wide"] => bed.width = number(width)
      ["Pip", "is", "at", head, "and", _] => toddler = column(head)
      [name, "is", "at", square] => columns.add(sleeper(name), column(square))
      [name, "has", "icy", "feet"] => bed.cold_feet = sleeper(name)
      ["The", "cat", "is", "at", square, "by", "the", row] => bed.cat = Square {
        column: column(square),
        row: Row.from_name(row) else panic("no row"),
      }
      ["The", "gap", "is", "at", square] => bed.gap = column(square)
      ["The", "spring", "is", "at", square] => bed.spring = column(square)
      else => stripes.push(heard_stripe(sentence, Row.all[stripes.size]))
    }
  }

  (bed, Position { columns, stripes: [stripes[0], stripes[1], stripes[2]], toddler })
}

fn heard_stripe(sentence: Str, row: Row) -> Stripe {
  var left = 0, right = 0, folds = List<Int>(), wraps = Pair {}
  for clause in sentence.split_text(", with ") {
    match clause.words().list() {
      ["The", name, "stripe", "covers", from, "to", to] if name == row.name =>
        (left, right) = (column(from), column(to))
      ["a", "fold", "at", square] => folds.push(column(square))
      [count, _, "on", name, "paid", "out", "by", "rolling", way] => {
        paying_out = Side.from_name(way) else panic("that's no way to roll")
        wraps.add(sleeper(name), number(count) * paying_out.opposite().step)
      }
      else => panic("a listener can't lay out “{clause}”")
    }
  }

  laid(left, right, folds, wraps)
}

fn number(word: Str) -> Int {
  word.replace(",", "").to_int() else panic("that isn't a number")
}

fn column(square: Str) -> Int { number(square) - 1 }

fn sleeper(name: Str) -> Who {
  Who.all.first_where(who => who.title == name.replace(",", "")) else panic("that's no sleeper")
}

test "a description gives back the whole bed and position, in any draft" {
  var dice = random.new(1)
  for _ in 0..5000 {
    plan = any_plan(edit dice)
    expect heard(of_picture(plan.bed, plan.start)) == (plan.bed, plan.start)
  }
}

test "a description gives back the whole bed and position, wherever a player gets to in the month" {
  set_time_limit(120s)
  night = nights[each(0..nights.size)]
  for position in Set.of(every_turn(night).map(((_, turn)) => turn.end)) {
    expect heard(of_picture(night.bed, position)) == (night.bed, position)
  }
}

test "in every turn of every night, a partner is named and drawn thrown exactly if they're moved" {
  set_time_limit(120s)
  night = nights[each(0..nights.size)]
  for (roll, turn) in every_turn(night) {
    partner = roll.who.partner()
    stages = frames_of(turn)
    knocks = stages.filter(stage => stage.squares_moved(partner) != 0)
    expect stages.filter(stage => stage.is_thrown(partner)) == knocks

    // There's a sentence for each knock, and one for a fall.
    mentions = of_turn(night.bed, turn).words().list().count(word => word == partner.title)
    expect mentions == knocks.size + (if turn.end.has_fallen(night.bed, partner) { 1 } else { 0 })
  }
}
