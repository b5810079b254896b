// No claim covers a turn that panics, or says where all of the cloth lies after a whole turn. So
// this compares turns with a slow model and with their reflections, even in beds that no night has.
import random
import ./attempt { Attempt }
import ./bed { Bed, Pair, Square }
import ./calendar { nights }
import ./models/turns { Model }
import ./position { Position, toddler_length }
import ./sense { is_sensible }
import ./stripe { Stripe }
import ./testing/dice { any_layout }
import ./testing/plans { laid }
import ./testing/reach { every_turn }
import ./turn { Roll, Stunt, every_roll, play }

// Left and right change places, and so do Ada and Otto.
fn reflection(bed: Bed, position: Position) -> (Bed, Position) {
  last = bed.width - 1
  mirrored_bed = Bed {
    width: bed.width,
    cat: bed.cat.map(cat => Square { ..cat, column: last - cat.column }),
    cold_feet: bed.cold_feet.map(who => who.partner()),
    gap: bed.gap.map(column => last - column),
    spring: bed.spring.map(column => last - column),
  }

  [chest, knees, toes] = position.stripes
  mirrored_position = Position {
    columns: Pair { ada: last - position.columns.otto, otto: last - position.columns.ada },
    stripes: [reflected(chest, last), reflected(knees, last), reflected(toes, last)],
    toddler: position.toddler.map(column => bed.width - column - toddler_length),
  }

  (mirrored_bed, mirrored_position)
}

fn reflected(stripe: Stripe, last: Int) -> Stripe {
  folds = stripe.folds.map(fold => last - fold)
  wraps = Pair { ada: -stripe.wraps.otto, otto: -stripe.wraps.ada }
  laid(last - stripe.right, last - stripe.left, folds, wraps)
}

test "any bed plays just as its reflection does, down to each fold" (seed: u32) {
  var dice = random.new(seed), stunts = Set<Stunt>()
  for _ in 0..1000 {
    (bed, start) = any_layout(edit dice)
    if not is_sensible(bed, start) { continue }
    (mirrored_bed, mirrored_start) = reflection(bed, start)
    var attempt = Attempt(bed, start), mirror = Attempt(mirrored_bed, mirrored_start)
    for _ in 0..6 {
      roll = every_roll[dice.below(every_roll.size)]
      mirrored_roll = Roll { who: roll.who.partner(), toward: roll.toward.opposite() }
      expect attempt.roll(roll) == mirror.roll(mirrored_roll)
      expect reflection(bed, attempt.position()).1 == mirror.position()
    }

    for beat in attempt.turns.flat_map(turn => turn.beats) { stunts.add(beat.stunt) }
  }

  expect stunts.size == Stunt.all.size
}

fn expect_modeled(bed: Bed, position: Position) {
  if position.status(bed) != :restless { return }
  for roll in every_roll {
    played = play(bed, position, roll).map(turn => Model(bed, turn.end))
    expect played == Model(bed, position).after(roll)
  }
}

test "every roll that a player can make leaves each layer of cloth where the model does" {
  set_time_limit(120s)
  night = nights[each(0..nights.size)]
  for position in Set.of([night.start] + every_turn(night).map(((_, turn)) => turn.end)) {
    expect_modeled(night.bed, position)
  }
}

test "any roll in any bed leaves each layer of cloth where the model does" (seed: u32) {
  set_time_limit(120s)
  var dice = random.new(seed)
  for _ in 0..300 {
    (bed, position) = any_layout(edit dice)
    if is_sensible(bed, position) { expect_modeled(bed, position) }
  }
}
