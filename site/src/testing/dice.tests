// Beds and nights that nobody chose, with any mix of hazards.
import random
import ../bed { Bed, Pair, Row, Square, Who }
import ../fitness { judge }
import ../night { Night }
import ../plan { Plan }
import ../position { Position }
import ../solver { shortest_solution }
import ../stripe { Stripe }
import ./plans { laid }

// It can be won within six rolls, which keeps the search short.
pub fn made_night(seed: Int) -> Night {
  var dice = random.new(seed)
  loop {
    plan = any_plan(edit dice)
    if plan.flaw() is not none { continue }
    if shortest_solution(plan.bed, plan.start, within: 6) is none { continue }
    :fit(fit) = judge(plan) else panic("it has no flaw, and can be won")
    return fit.night
  }
}

// Like a draft, it's seldom fit. Its stripes have equal cloth, in piles as deep as a fit night's.
pub fn any_plan(edit dice: random.Rng) -> Plan {
  bed = any_bed(edit dice, narrowest: 5, hazard_one_in: 2)
  columns = Pair { ada: dice.below(bed.width), otto: dice.below(bed.width) }
  cloth = min(3 + dice.below(8), 7)
  chest = stripe_with(edit dice, cloth, bed.width, columns)
  knees = stripe_with(edit dice, cloth, bed.width, columns)
  toes = stripe_with(edit dice, cloth, bed.width, columns)
  toddler = perhaps_below(edit dice, bed.width, one_in: 2)
  Plan {
    title: "Pot luck",
    bed,
    start: Position { columns, stripes: [chest, knees, toes], toddler },
  }
}

// This goes where no night can, with beds as narrow as 3 and stripes of any length. It isn't always
// sensible.
pub fn any_layout(edit dice: random.Rng) -> (Bed, Position) {
  bed = any_bed(edit dice, narrowest: 3, hazard_one_in: 3)
  ada = between(edit dice, 0, bed.width - 2)
  columns = Pair { ada, otto: between(edit dice, ada + 1, bed.width - 1) }
  chest = any_stripe(edit dice, bed.width, columns)
  knees = any_stripe(edit dice, bed.width, columns)
  toes = any_stripe(edit dice, bed.width, columns)
  toddler = perhaps_below(edit dice, bed.width, one_in: 3)
  (bed, Position { columns, stripes: [chest, knees, toes], toddler })
}

fn any_bed(edit dice: random.Rng, narrowest: Int, hazard_one_in: Int) -> Bed {
  width = between(edit dice, narrowest, 9)
  row = Row.all[dice.below(3)]
  Bed {
    width,
    cat: perhaps_below(edit dice, width, hazard_one_in).map(column => Square { column, row }),
    cold_feet: perhaps_below(edit dice, 2, hazard_one_in).map(index => Who.all[index]),
    gap: perhaps_below(edit dice, width, hazard_one_in),
    spring: perhaps_below(edit dice, width, hazard_one_in),
  }
}

fn stripe_with(edit dice: random.Rng, cloth: Int, width: Int, sleepers: Pair) -> Stripe {
  flat = between(edit dice, 1, cloth)
  left = between(edit dice, -1, width + 1 - flat)
  var spare = cloth - flat, wraps = Pair {}
  for who in Who.all {
    if not (left <= sleepers.get(who) < left + flat) { continue }
    wraps.add(who, between(edit dice, -spare, spare))
    spare -= wraps.get(who).abs()
  }

  folds = List.filled_by(spare, _ => left + dice.below(flat))
  laid(left, left + flat - 1, folds, wraps)
}

fn any_stripe(edit dice: random.Rng, width: Int, sleepers: Pair) -> Stripe {
  left = between(edit dice, -1, width)
  right = between(edit dice, left, width)
  folds = List.filled_by(between(edit dice, 0, 3), _ => between(edit dice, left, right))
  var wraps = Pair {}
  for who in Who.all {
    if left <= sleepers.get(who) <= right { wraps.add(who, between(edit dice, -3, 3)) }
  }

  laid(left, right, folds, wraps)
}

fn between(edit dice: random.Rng, low: Int, high: Int) -> Int { low + dice.below(high - low + 1) }

fn perhaps_below(edit dice: random.Rng, limit: Int, one_in: Int) -> Int? {
  if dice.below(one_in) == 0 { dice.below(limit) } else { none }
}
