// Made nights that nobody chose, with any mix of hazards and the deepest piles of cloth.
import random
import ../bed { Bed, Pair, Row, Square, Who }
import ../fitness { judge }
import ../night { Night }
import ../plan { Plan }
import ../position { Position }
import ../solver { shortest_solution }
import ../stripe { Stripe }
import ./plans { laid }

// It can be won within six rolls, which keeps the search short.
pub fn made_night(seed: Int) -> Night {
  var dice = random.new(seed)
  loop {
    plan = any_plan(edit dice)
    if plan.flaw() is not none { continue }
    if shortest_solution(plan.bed, plan.start, within: 6) is none { continue }
    :fit(fit) = judge(plan) else panic("it has no flaw, and can be won")
    return fit.night
  }
}

// Like a draft, it's seldom fit.
pub fn any_plan(edit dice: random.Rng) -> Plan {
  width = 5 + dice.below(5)
  row = Row.all[dice.below(3)]
  bed = Bed {
    width,
    cat: perhaps_below(edit dice, width).map(column => Square { column, row }),
    cold_feet: perhaps_below(edit dice, 2).map(index => Who.all[index]),
    gap: perhaps_below(edit dice, width),
    spring: perhaps_below(edit dice, width),
  }

  columns = Pair { ada: dice.below(width), otto: dice.below(width) }
  cloth = min(3 + dice.below(8), 7)
  chest = any_stripe(edit dice, width, columns, cloth)
  knees = any_stripe(edit dice, width, columns, cloth)
  toes = any_stripe(edit dice, width, columns, cloth)
  toddler = perhaps_below(edit dice, width)
  Plan {
    title: "Pot luck",
    bed,
    start: Position { columns, stripes: [chest, knees, toes], toddler },
  }
}

fn perhaps_below(edit dice: random.Rng, limit: Int) -> Int? {
  if dice.below(2) == 0 { dice.below(limit) } else { none }
}

fn any_stripe(edit dice: random.Rng, width: Int, sleepers: Pair, cloth: Int) -> Stripe {
  flat = 1 + dice.below(cloth)
  left = dice.below(width + 3 - flat) - 1
  var spare = cloth - flat, wraps = Pair {}
  for who in Who.all {
    if not (left <= sleepers.get(who) < left + flat) { continue }
    wraps.add(who, dice.below(2 * spare + 1) - spare)
    spare -= wraps.get(who).abs()
  }

  folds = List.filled_by(spare, _ => left + dice.below(flat))
  laid(left, left + flat - 1, folds, wraps)
}
