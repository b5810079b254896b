// The rules of a turn as README.md gives them, for claims to use. None of this runs. It shares no
// logic with motion.stet or turn.stet, so that one slip can't change both.
import ./bed { Bed, Side, Who, along }
import ./position { Position }
import ./stripe { Stripe, is_wound_up, pulls, slack, squares_pulled, unwound }
import ./turn { Beat, Roll, Stunt }

// Where a sleeper lies, and their wraps of each stripe.
pub spec data Sleeper { column: Int, chest: Int, knees: Int, toes: Int }

// What one stage of a turn does to someone, and how it leaves them, their partner and the toddler.
pub spec data Outcome { who: Who, stunt: Stunt, mover: Sleeper, partner: Sleeper, toddler: Int? }

pub spec fn Outcome.sleeper(self, who: Who) -> Sleeper {
  if who == @who { @mover } else { @partner }
}

pub spec fn sleeper(position: Position, who: Who) -> Sleeper {
  Sleeper {
    column: position.columns.get(who),
    chest: position.stripes[0].wraps.get(who),
    knees: position.stripes[1].wraps.get(who),
    toes: position.stripes[2].wraps.get(who),
  }
}

pub spec fn outcome_of(beat: Beat) -> Outcome {
  Outcome {
    who: beat.who,
    stunt: beat.stunt,
    mover: sleeper(beat.position, beat.who),
    partner: sleeper(beat.position, beat.who.partner()),
    toddler: beat.position.toddler,
  }
}

// A whole turn is a roll, then perhaps a bounce, and then perhaps a recoil.
pub spec fn outcomes(bed: Bed, start: Position, roll: Roll) -> [Outcome] {
  rolled = after_roll(bed, start, roll)
  bounced = after_bounce(bed, rolled, roll)
  recoiled = after_recoil(bed, bounced else rolled)
  [rolled] + listed(bounced) + listed(recoiled)
}

pub spec fn listed(outcome: Outcome?) -> [Outcome] {
  if outcome is some(happened) { [happened] } else { [] }
}

pub spec fn after_roll(bed: Bed, start: Position, roll: Roll) -> Outcome {
  Roll { who, toward } = roll
  from = start.columns.get(who)
  partner = sleeper(start, who.partner())
  toddler = nudged(start.toddler, from, toward)
  roller = Sleeper {
    column: from + along(toward, 1),
    chest: spooled(start.stripes[0], who, from, toward),
    knees: spooled(start.stripes[1], who, from, toward),
    toes: spooled(start.stripes[2], who, from, toward),
  }

  if yanks_partner(start, who, toward) {
    thickest = max(partner.chest.abs(), max(partner.knees.abs(), partner.toes.abs()))
    spun = knocked(bed, partner, outward(who.partner()), max(thickest, 1))
    Outcome { who: who.partner(), stunt: :is_spun, mover: spun, partner: roller, toddler }
  } else if shoves(from, toward, start.toddler, partner.column) {
    shoved = knocked(bed, partner, toward, 1)
    Outcome { who: who.partner(), stunt: :is_shoved, mover: shoved, partner: roller, toddler }
  } else {
    stunt = name_of_roll(sleeper(start, who), roller)
    Outcome { who, stunt, mover: roller, partner, toddler }
  }
}

// A roller who's on the spring is thrown a square further, and shoves anyone who's in the way.
pub spec fn after_bounce(bed: Bed, before: Outcome, roll: Roll) -> Outcome? {
  Roll { who, toward } = roll
  (roller, partner) = (before.sleeper(who), before.sleeper(who.partner()))
  if has_a_fall(bed, before) or bed.spring != roller.column { return none }
  is_shoved = shoves(roller.column, toward, before.toddler, partner.column)
  Outcome {
    who,
    stunt: :bounces,
    mover: knocked(bed, roller, toward, 1),
    partner: if is_shoved { knocked(bed, partner, toward, 1) } else { partner },
    toddler: nudged(before.toddler, roller.column, toward),
  }
}

// Whoever's beside cold feet is knocked two squares away from them.
pub spec fn after_recoil(bed: Bed, before: Outcome) -> Outcome? {
  culprit = try bed.cold_feet
  who = culprit.partner()
  apart = (before.mover.column - before.partner.column).abs()
  if has_a_fall(bed, before) or apart != 1 { return none }
  Outcome {
    who,
    stunt: :recoils,
    mover: knocked(bed, before.sleeper(who), outward(who), 2),
    partner: before.sleeper(culprit),
    toddler: before.toddler,
  }
}

// The roller's wraps of one stripe. Rolling against them takes one off, and a pull puts one on
// unless the stripe is all wound up.
pub spec fn spooled(stripe: Stripe, who: Who, from: Int, toward: Side) -> Int {
  wraps = stripe.wraps.get(who)
  pays_out = along(toward, wraps) < 0
  winds = pulls(stripe, who, from, toward) and not is_wound_up(stripe)
  if pays_out or winds { wraps + along(toward, 1) } else { wraps }
}

// A knock goes a square further if it would end on the spring. It takes a wrap of each stripe for
// each square, even if the floor stops it short.
pub spec fn knocked(bed: Bed, before: Sleeper, toward: Side, squares: Int) -> Sleeper {
  distance = if bed.spring == before.column + along(toward, squares) {
    squares + 1
  } else {
    squares
  }

  Sleeper {
    column: landing(bed, before.column, toward, distance),
    chest: unwound(before.chest, distance),
    knees: unwound(before.knees, distance),
    toes: unwound(before.toes, distance),
  }
}

// The partner is ahead, with no empty square in between.
pub spec fn shoves(from: Int, toward: Side, toddler: Int?, partner_at: Int) -> Bool {
  partner_at == from + along(toward, if toddler is none { 1 } else { 3 })
}

// The toddler moves along if a sleeper steps into either of their two squares.
pub spec fn nudged(toddler: Int?, from: Int, toward: Side) -> Int? {
  column = try toddler
  to = from + along(toward, 1)
  if to == column or to == column + 1 { column + along(toward, 1) } else { column }
}

spec fn outward(who: Who) -> Side {
  if who == :ada { :left } else { :right }
}

spec fn has_a_fall(bed: Bed, outcome: Outcome) -> Bool {
  is_a_fall(bed, outcome.mover.column) or is_a_fall(bed, outcome.partner.column)
}

spec fn is_a_fall(bed: Bed, column: Int) -> Bool {
  column < 0 or column >= bed.width or bed.gap == column
}

// A roll that winds one stripe and pays out another is called winding.
spec fn name_of_roll(before: Sleeper, after: Sleeper) -> Stunt {
  if has_a_thicker_stripe(after, before) { return :winds }
  if has_a_thicker_stripe(before, after) { :pays_out } else { :rolls }
}

spec fn has_a_thicker_stripe(a: Sleeper, b: Sleeper) -> Bool {
  a.chest.abs() > b.chest.abs() or a.knees.abs() > b.knees.abs() or a.toes.abs() > b.toes.abs()
}

// A roll pulls more of a stripe than is slack between the roller and a column behind them.
pub spec fn yanks(stripe: Stripe, who: Who, from: Int, toward: Side, held_at: Int) -> Bool {
  along(toward, held_at - from) < 0
    and pulls(stripe, who, from, toward)
    and slack(stripe, from + along(toward, 1), held_at) < squares_pulled(stripe, from, toward)
}

pub spec fn grips(stripe: Stripe, who: Who, column: Int) -> Bool {
  stripe.wraps.get(who) != 0 or column == stripe.left or column == stripe.right
}

pub spec fn yanks_partner(position: Position, who: Who, toward: Side) -> Bool {
  partner_at = position.columns.get(who.partner())
  any row in 0..3 {
    stripe = position.stripes[row]
    grips(stripe, who.partner(), partner_at)
      and yanks(stripe, who, position.columns.get(who), toward, partner_at)
  }
}

// Where a sleeper stops, since nobody goes further than the floor.
pub spec fn landing(bed: Bed, from: Int, toward: Side, squares: Int) -> Int {
  max(-1, min(from + along(toward, squares), bed.width))
}

// Whether a move from one column to another would end on the cat's, or cross it.
pub spec fn meets_cat(bed: Bed, from: Int, to: Int) -> Bool {
  bed.cat is some(cat) and (from < cat.column <= to or to <= cat.column < from)
}

// The cat objects if the roll tugs at her stripe, or if any stage takes a sleeper to her column.
pub spec fn disturbs_cat(bed: Bed, start: Position, roll: Roll) -> Bool {
  tugs_cat(bed, start, roll)
    or any outcome in outcomes(bed, start, roll) { reaches_cat(bed, start, outcome) }
}

pub spec fn reaches_cat(bed: Bed, start: Position, outcome: Outcome) -> Bool {
  meets_cat(bed, start.columns.ada, outcome.sleeper(:ada).column)
    or meets_cat(bed, start.columns.otto, outcome.sleeper(:otto).column)
}

// A partner who's spun toward the cat sheds their wraps first. Those spread as far as her square,
// if the stripe was short of it, and the rest become slack.
pub spec fn tugs_cat(bed: Bed, start: Position, roll: Roll) -> Bool {
  Roll { who, toward } = roll
  cat = bed.cat else return false
  if cat.column < -1 or cat.column > bed.width { return false }
  stripe = start.stripes[Int(cat.row)]
  from = start.columns.get(who)
  is_partner_nearer = along(toward, start.columns.get(who.partner()) - cat.column) > 0
  shed = if is_partner_nearer and yanks_partner(start, who, toward) {
    stripe.wraps.get(who.partner()).abs()
  } else {
    0
  }

  spare = shed - shortfall(stripe, toward.opposite(), cat.column)
  spare >= 0 and tugs(stripe, who, from, toward, cat.column, spare)
}

// A roll away from the cat pulls more than is slack. The folds that she's lying on don't count.
pub spec fn tugs(
  stripe: Stripe,
  who: Who,
  from: Int,
  toward: Side,
  cat_at: Int,
  spare: Int,
) -> Bool {
  along(toward, cat_at - from) < 0
    and pulls(stripe, who, from, toward)
    and slack(stripe, from + along(toward, 1), beside(cat_at, from)) + spare
      < squares_pulled(stripe, from, toward)
}

// The column next to the cat's, on a sleeper's side of her.
pub spec fn beside(cat_at: Int, sleeper_at: Int) -> Int {
  if sleeper_at < cat_at { cat_at - 1 } else { cat_at + 1 }
}

// How far an edge would have to spread to reach a column.
pub spec fn shortfall(stripe: Stripe, side: Side, column: Int) -> Int {
  max(if side == :left { stripe.left - column } else { column - stripe.right }, 0)
}
