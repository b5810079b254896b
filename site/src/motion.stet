// The two ways that a sleeper moves, and what each does to the blanket. They either turn over by
// choice, or are sent tumbling.
import ./bed { Bed, Row, Side, Who, along }
import ./laws { landing, meets_cat, spooled, yanks, yanks_cat, yanks_partner }
import ./position { Position, has_same_cloth }
import ./sense { blanket_fits, stripe_fits }
import ./stripe { Stripe, unwound }

// Nobody may cross the cat, or pull the cloth from under it.
pub data CatDisturbed {}

type Holder = cat | partner
data Hold { holder: Holder, column: Int }

// The nearest thing that holds a stripe still, on one side of a sleeper.
fn nearest_hold(bed: Bed, position: Position, who: Who, row: Row, side: Side) -> Hold? {
  spec held = position.stripes[Int(row)]
  spec here = position.columns.get(who)
  spec there = position.columns.get(who.partner())
  spec partner_holds = held.is_gripped(who.partner(), there) and along(side, there - here) > 0
  claim if bed.cat is some(cat)
      and cat.row == row
      and held.covers(cat.column)
      and along(side, cat.column - here) > 0
      and not (partner_holds and along(side, cat.column - there) > 0) {
    result == Hold { holder: :cat, column: cat.column }
  } else if partner_holds {
    result == Hold { holder: :partner, column: there }
  } else {
    result is none
  }

  stripe = position.stripe(row)
  var holds = List<Hold>()
  if bed.cat is some(cat) and cat.row == row and stripe.covers(cat.column) {
    holds.push(Hold { holder: :cat, column: cat.column })
  }

  partner_at = position.column(who.partner())
  if stripe.is_gripped(who.partner(), partner_at) {
    holds.push(Hold { holder: :partner, column: partner_at })
  }

  from = position.column(who)
  holds.retain(hold => (hold.column - from) * side.step > 0)
  holds.min_by(hold => (hold.column - from).abs())
}

// Whether a roll would need more cloth than the sleeper's partner leaves slack, in any stripe.
pub fn would_yank_partner(bed: Bed, position: Position, who: Who, toward: Side) -> Bool {
  // It overlooks a stripe that the cat holds nearer by, and then she stops the roll.
  claim if result { yanks_partner(position, who, toward) }
  claim if yanks_partner(position, who, toward) { result or yanks_cat(bed, position, who, toward) }

  from = position.column(who)
  Row.all.any(row => {
    stripe = position.stripe(row)
    hold = nearest_hold(bed, position, who, row, toward.opposite()) else return false
    hold.holder == :partner and stripe.is_taut(who, from, toward, hold.column)
  })
}

// The cat stays on its square even when a nearer sleeper has lost their grip.
fn would_yank_cat(bed: Bed, position: Position, who: Who, toward: Side) -> Bool {
  cat = bed.cat else return false
  stripe = position.stripe(cat.row)
  from = position.column(who)
  is_behind = (cat.column - from) * toward.step < 0
  is_behind and stripe.covers(cat.column) and stripe.is_taut(who, from, toward, cat.column)
}

// Rolls a sleeper one square, winding or paying out each stripe that they grip.
pub fn turn_over(bed: Bed, edit position: Position, who: Who, toward: Side) {
  claim has_same_cloth(position, old position)
  claim if succeeds {
    position.columns.get(who) == (old position).columns.get(who) + toward.step
  }

  claim others_stay(position, old position, who)
  claim fails
    == (yanks_cat(bed, old position, who, toward)
      or bed.has_cat_at((old position).columns.get(who) + along(toward, 1)))
  claim if succeeds and is_free_to_roll(bed, old position, who, toward) {
    blanket_fits(bed, position)
      and every row in 0..3 { has_spooled(position, old position, who, row, toward) }
  }

  from = position.column(who)
  if would_yank_cat(bed, position, who, toward) { fail CatDisturbed {} }
  step(bed, edit position, who, toward)
  for done, row in Row.all {
    invariant has_same_cloth(position, old position)
    invariant others_stay(position, old position, who)
    invariant every later in done..3 { position.stripes[later] == (old position).stripes[later] }
    invariant if is_free_to_roll(bed, old position, who, toward) {
      every earlier in 0..done {
        stripe_fits(bed, position.columns, position.stripes[earlier])
          and has_spooled(position, old position, who, earlier, toward)
      }
    }

    match position.stripe(row).spooling(who, from, toward) {
      :winds => position.stripes[Int(row)].wind(who, from, toward)
      :pays_out => pay_out(bed, edit position, who, row, toward)
      :slips => {}
    }
  }
}

// Knocks a sleeper along, which unwinds a wrap of each stripe for each square. They fly over the
// gap, and only the floor stops them early.
pub fn tumble(bed: Bed, edit position: Position, who: Who, toward: Side, squares: Int) {
  spec from = (old position).columns.get(who)
  spec starts_well = squares >= 0 and -1 <= from <= bed.width and blanket_fits(bed, old position)
  claim has_same_cloth(position, old position)
  claim others_stay(position, old position, who)
  claim if succeeds and starts_well {
    has_tumbled(bed, position, old position, who, toward, squares)
  }

  for gone in 0..squares {
    invariant has_same_cloth(position, old position)
    invariant others_stay(position, old position, who)
    invariant if starts_well { has_tumbled(bed, position, old position, who, toward, gone) }

    spec before = position
    if position.column(who) != bed.floor(toward) { step(bed, edit position, who, toward) }
    for done, row in Row.all {
      invariant has_same_cloth(position, old position)
      invariant others_stay(position, old position, who)
      invariant every later in done..3 { position.stripes[later] == before.stripes[later] }
      invariant if starts_well {
        every earlier in 0..done {
          stripe_fits(bed, position.columns, position.stripes[earlier])
            and position.stripes[earlier].wraps.get(who)
              == unwound(before.stripes[earlier].wraps.get(who), 1)
            and spreads(position.stripes[earlier], before.stripes[earlier], who, toward)
        }
      }

      pay_out(bed, edit position, who, row, toward)
    }
  }
}

fn step(bed: Bed, edit position: Position, who: Who, toward: Side) {
  if bed.has_cat_at(position.column(who) + toward.step) { fail CatDisturbed {} }
  position.columns.add(who, toward.step)
}

// A wrap rucks up where the sleeper lies if the cloth ahead is held, and heaps up on the floor if
// the stripe already reaches that far.
fn pay_out(bed: Bed, edit position: Position, who: Who, row: Row, toward: Side) {
  spec before = (old position).stripes[Int(row)]
  spec here = (old position).columns.get(who)
  spec there = (old position).columns.get(who.partner())
  claim has_same_cloth(position, old position)
  claim position.columns == (old position).columns and others_stay(position, old position, who)
  claim every other in 0..3 {
    other == Int(row) or position.stripes[other] == (old position).stripes[other]
  }

  claim position.stripes[Int(row)].wraps.get(who) == unwound(before.wraps.get(who), 1)

  claim spreads(position.stripes[Int(row)], before, who, toward)

  // The stripe catches up with a sleeper who has just come out from under its edge.
  claim if -1 <= before.left
      and before.right <= bed.width
      and -1 <= here <= bed.width
      and (before.wraps.get(who.partner()) == 0 or before.covers(there))
      and (before.wraps.get(who) == 0
        or before.covers(here)
        or here == before.edge(toward) + along(toward, 1)) {
    stripe_fits(bed, position.columns, position.stripes[Int(row)])
  }

  fold_at: Int? = if nearest_hold(bed, position, who, row, toward) is not none {
    position.column(who)
  } else if position.stripe(row).edge(toward) == bed.floor(toward) {
    bed.floor(toward)
  } else {
    none
  }

  position.stripes[Int(row)].pay_out(who, toward, fold_at)
}

// The partner keeps their place and their wraps, and the toddler stays put.
spec fn others_stay(after: Position, before: Position, who: Who) -> Bool {
  partner = who.partner()
  after.columns.get(partner) == before.columns.get(partner)
    and after.toddler == before.toddler
    and every row in 0..3 {
      after.stripes[row].wraps.get(partner) == before.stripes[row].wraps.get(partner)
    }
}

// The roller is on the bed, and won't drag a stripe off a partner who's wrapped in it.
pub spec fn is_free_to_roll(bed: Bed, position: Position, who: Who, toward: Side) -> Bool {
  from = position.columns.get(who)
  partner_at = position.columns.get(who.partner())
  blanket_fits(bed, position)
    and 0 <= from < bed.width
    and partner_at != from
    and every row in 0..3 {
      stripe = position.stripes[row]
      stripe.wraps.get(who.partner()) == 0 or not yanks(stripe, who, from, toward, partner_at)
    }
}

// A sleeper has gone so many squares, and lost as many wraps, without meeting the cat.
spec fn has_tumbled(
  bed: Bed,
  after: Position,
  before: Position,
  who: Who,
  toward: Side,
  squares: Int,
) -> Bool {
  from = before.columns.get(who)
  to = after.columns.get(who)
  to == landing(bed, from, toward, squares)
    and not meets_cat(bed, from, to)
    and blanket_fits(bed, after)
    and every row in 0..3 {
      after.stripes[row].wraps.get(who) == unwound(before.stripes[row].wraps.get(who), squares)
        and spreads(after.stripes[row], before.stripes[row], who, toward)
    }
}

spec fn has_spooled(after: Position, before: Position, who: Who, row: Int, toward: Side) -> Bool {
  require 0 <= row < 3

  from = before.columns.get(who)
  after.stripes[row].wraps.get(who) == spooled(before.stripes[row], who, from, toward)
}

// A stripe that a sleeper unwinds only spreads ahead of them, and only if they had any wraps.
spec fn spreads(after: Stripe, before: Stripe, who: Who, toward: Side) -> Bool {
  if before.wraps.get(who) == 0 { return after == before }
  after.edge(toward.opposite()) == before.edge(toward.opposite())
    and along(toward, after.edge(toward) - before.edge(toward)) >= 0
}
