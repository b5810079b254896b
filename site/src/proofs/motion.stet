// The words that motion.stet's claims use, and their lemmas. They only serve to prove `turn.play`.
part of motion

// The partner keeps their place and their wraps, and the toddler stays put.
pub spec fn others_stay(after: Position, before: Position, who: Who) -> Bool {
  partner = who.partner()
  after.columns.get(partner) == before.columns.get(partner)
    and after.toddler == before.toddler
    and every row in 0..3 {
      after.stripes[row].wraps.get(partner) == before.stripes[row].wraps.get(partner)
    }
}

// The roller is on the bed, and won't drag a stripe off a partner who's wrapped in it.
pub spec fn is_free_to_roll(bed: Bed, position: Position, who: Who, toward: Side) -> Bool {
  from = position.columns.get(who)
  partner_at = position.columns.get(who.partner())
  blanket_fits(bed, position)
    and 0 <= from < bed.width
    and partner_at != from
    and not bed.has_cat_at(from)
    and every row in 0..3 {
      stripe = position.stripes[row]
      stripe.wraps.get(who.partner()) == 0 or not yanks(stripe, who, from, toward, partner_at)
    }
}

// A sleeper has gone so many squares, and lost as many wraps, without meeting the cat.
spec fn has_tumbled(
  bed: Bed,
  after: Position,
  before: Position,
  who: Who,
  toward: Side,
  squares: Int,
) -> Bool {
  from = before.columns.get(who)
  to = after.columns.get(who)
  to == landing(bed, from, toward, squares) and not meets_cat(bed, from, to) and every row in 0..3 {
    has_unwound(bed, after.stripes[row], before, who, row, toward, squares)
  }
}

// What a tumble of so many squares has done to one stripe.
spec fn has_unwound(
  bed: Bed,
  after: Stripe,
  start: Position,
  who: Who,
  row: Int,
  toward: Side,
  squares: Int,
) -> Bool {
  require 0 <= row < 3

  before = start.stripes[row]
  to = landing(bed, start.columns.get(who), toward, squares)
  after.wraps.get(who) == unwound(before.wraps.get(who), squares)
    and -1 <= after.left
    and after.right <= bed.width
    and (after.wraps.get(who) == 0 or after.left <= to <= after.right)
    and spreads(after, before, who, toward)
    and sheds(bed, after, start, who, row, toward)
}

// A wrap has come off, if there was one, and become a fold or a flat square.
spec fn has_paid_out(
  bed: Bed,
  after: Stripe,
  start: Position,
  who: Who,
  row: Int,
  toward: Side,
) -> Bool {
  require 0 <= row < 3

  before = start.stripes[row]
  if before.wraps.get(who) == 0 { return after == before }
  if after.wraps.get(who) != unwound(before.wraps.get(who), 1) { return false }
  (here, there) = (start.columns.get(who), start.columns.get(who.partner()))
  is_pinned = bed.cat is some(cat)
    and Int(cat.row) == row
    and before.left <= cat.column <= before.right
    and along(toward, cat.column - here) > 0
  is_gripped = laws.grips(before, who.partner(), there) and along(toward, there - here) > 0
  if is_pinned or is_gripped {
    gains_fold(after, before, max(before.left, min(here, before.right)))
  } else if before.edge(toward) == (if toward == :left { -1 } else { bed.width }) {
    gains_fold(after, before, before.edge(toward))
  } else {
    after.folds == before.folds
      and after.edge(toward) == before.edge(toward) + along(toward, 1)
      and after.edge(toward.opposite()) == before.edge(toward.opposite())
  }
}

proof fn unwinds_further(
  bed: Bed,
  after: Stripe,
  moved: Position,
  start: Position,
  who: Who,
  row: Int,
  toward: Side,
  gone: Int,
) {
  require 0 <= row < 3, gone >= 0, -1 <= start.columns.get(who) <= bed.width
  require stripe_fits(bed, start.columns, start.stripes[row]), others_stay(moved, start, who)
  require moved.columns.get(who) == landing(bed, start.columns.get(who), toward, gone + 1)
  require not meets_cat(bed, start.columns.get(who), moved.columns.get(who))
  require has_unwound(bed, moved.stripes[row], start, who, row, toward, gone)
  require has_paid_out(bed, after, moved, who, row, toward)
  claim has_unwound(bed, after, start, who, row, toward, gone + 1)

  before = moved.stripes[row]
  here = moved.columns.get(who)
  if bed.cat is some(cat)
      and leaves_partner(bed, start, who, toward)
      and after.folds != before.folds {
    fold_at = if gains_fold(after, before, here) { here } else { bed.floor(toward) }
    partner_at = start.columns.get(who.partner())
    by_cat = beside(cat.column, partner_at)
    fold_is_slack(after, before, fold_at, partner_at - along(toward, 1), by_cat)
  }
}

spec fn has_spooled(after: Position, before: Position, who: Who, row: Int, toward: Side) -> Bool {
  require 0 <= row < 3

  from = before.columns.get(who)
  after.stripes[row].wraps.get(who) == spooled(before.stripes[row], who, from, toward)
}

// A stripe that a sleeper unwinds only spreads ahead of them, and only if they had any wraps.
spec fn spreads(after: Stripe, before: Stripe, who: Who, toward: Side) -> Bool {
  if before.wraps.get(who) == 0 { return after == before }
  after.edge(toward.opposite()) == before.edge(toward.opposite())
    and along(toward, after.edge(toward) - before.edge(toward)) >= 0
}

pub spec fn yanks_cat(bed: Bed, position: Position, who: Who, toward: Side) -> Bool {
  cat = bed.cat else return false
  stripe = position.stripes[Int(cat.row)]
  stripe.left <= cat.column <= stripe.right
    and laws.tugs(stripe, who, position.columns.get(who), toward, cat.column, 0)
}

// A sleeper who's knocked away from their partner and toward the cat sheds wraps of her stripe.
// They spread as far as her, and the rest are slack for the partner's roll. If the cat's the other
// way, that slack doesn't change.
spec fn sheds(bed: Bed, after: Stripe, start: Position, who: Who, row: Int, toward: Side) -> Bool {
  require 0 <= row < 3

  cat = bed.cat else return true
  if row != Int(cat.row) or not (-1 <= cat.column <= bed.width) { return true }
  if not leaves_partner(bed, start, who, toward) { return true }
  before = start.stripes[row]
  partner_at = start.columns.get(who.partner())
  by_cat = beside(cat.column, partner_at)
  (following, leaving) = (partner_at + along(toward, 1), partner_at - along(toward, 1))
  if along(toward, cat.column - start.columns.get(who)) <= 0 {
    return slack(after, following, by_cat) == slack(before, following, by_cat)
      and slack(after, leaving, by_cat) == slack(before, leaving, by_cat)
  }

  shed = before.wraps.get(who).abs() - after.wraps.get(who).abs()
  spare = shed - shortfall(before, toward, cat.column)
  shortfall(after, toward, cat.column) == max(-spare, 0)
    and slack(after, leaving, by_cat) == slack(before, leaving, by_cat) + max(spare, 0)
}

// A sleeper is on the bed, and heading away from their partner.
spec fn leaves_partner(bed: Bed, position: Position, who: Who, toward: Side) -> Bool {
  from = position.columns.get(who)
  0 <= from < bed.width and along(toward, from - position.columns.get(who.partner())) > 0
}

// A sleeper who has knocked their partner away spools just as they would have. A shove makes no
// difference to the cat's stripe, and a spin makes the one that `laws.tugs_cat` allows for.
pub spec fn rolls_alike(
  bed: Bed,
  after: Position,
  before: Position,
  who: Who,
  toward: Side,
  away: Side,
) -> Bool {
  is_unwrapped = every row in 0..3 { after.stripes[row].wraps.get(who.partner()) == 0 }
  if not spools_alike(after, before, who, toward) { return false }
  if away == toward {
    return yanks_cat(bed, after, who, toward) == yanks_cat(bed, before, who, toward)
  }

  if not is_unwrapped or not yanks_partner(before, who, toward) { return true }
  yanks_cat(bed, after, who, toward) == laws.tugs_cat(bed, before, Roll { who, toward })
}

pub spec fn spools_alike(after: Position, before: Position, who: Who, toward: Side) -> Bool {
  from = before.columns.get(who)
  every row in 0..3 {
    spooled(after.stripes[row], who, from, toward)
      == spooled(before.stripes[row], who, from, toward)
  }
}

proof fn rolls_after_knock(
  bed: Bed,
  after: Position,
  before: Position,
  who: Who,
  toward: Side,
  away: Side,
  squares: Int,
) {
  spec from = before.columns.get(who)
  spec partner_at = before.columns.get(who.partner())

  require blanket_fits(bed, before), 0 <= partner_at < bed.width, along(away, partner_at - from) > 0
  require has_tumbled(bed, after, before, who.partner(), away, squares),
    others_stay(after, before, who.partner())

  claim rolls_alike(bed, after, before, who, toward, away)

  prove every row in 0..3 {
    (now, was) = (after.stripes[row], before.stripes[row])
    pulls(now, who, from, toward) == pulls(was, who, from, toward)
      and squares_pulled(now, from, toward) == squares_pulled(was, from, toward)
  } by {
    cases toward, away
  }

  if bed.cat is some(cat)
      and -1 <= cat.column <= bed.width
      and along(toward, cat.column - from) < 0 {
    (now, was) = (after.stripes[Int(cat.row)], before.stripes[Int(cat.row)])
    (to, by_cat) = (from + along(toward, 1), beside(cat.column, from))
    prove has_unwound(bed, now, before, who.partner(), Int(cat.row), away, squares)
    prove stripe_fits(bed, before.columns, was)
    if along(away, cat.column - partner_at) > 0 {
      spare = was.wraps.get(who.partner()).abs()
        - now.wraps.get(who.partner()).abs()
        - shortfall(was, away, cat.column)
      prove shortfall(now, away, cat.column) == max(-spare, 0)
      prove slack(now, to, by_cat) == slack(was, to, by_cat) + max(spare, 0)
    } else {
      prove slack(now, to, by_cat) == slack(was, to, by_cat)
      prove now.covers(cat.column) == was.covers(cat.column)
    }
  }

  cases toward, away
}

proof fn fold_is_slack(after: Stripe, before: Stripe, column: Int, a: Int, b: Int) {
  require gains_fold(after, before, column)
  claim slack(after, a, b)
    == slack(before, a, b) + (if min(a, b) <= column <= max(a, b) { 1 } else { 0 })
}

// A sleeper has stepped clear of the cat, and any stripe that they're wrapped in trails behind
// them.
spec fn is_trailing(bed: Bed, position: Position, who: Who, row: Row, toward: Side) -> Bool {
  stripe = position.stripes[Int(row)]
  here = position.columns.get(who)
  not bed.has_cat_at(here)
    and (stripe.wraps.get(who) == 0 or along(toward, here - stripe.edge(toward.opposite())) >= 0)
    and (stripe.wraps.get(who.partner()) == 0 or stripe.covers(position.columns.get(who.partner())))
    and -1 <= here <= bed.width
}

// No cloth is lost, so if the far side of a column keeps its share then so does the sleeper's.
proof fn holds_near_side(column: Int, after: Stripe, before: Stripe, sleepers: Pair, who: Who) {
  spec far_side = if sleepers.get(who) < column { Side.right } else { Side.left }

  require sleepers.get(who) != column, cloth(after) == cloth(before)
  require after.wraps.get(who.partner()) == before.wraps.get(who.partner())
  require if before.left <= column <= before.right { stays_past(after, before, column, far_side) }

  claim is_held_at(column, after, sleepers, before, sleepers)

  // Split the total at the column, and compare the parts.
  cloth_splits_at(before, column)
}
