// The two ways that a sleeper moves, and what each does to the blanket. They either turn over by
// choice, or are sent tumbling.
import ./bed { Bed, Pair, Row, Side, Who, along }
import ./laws { beside, landing, meets_cat, shortfall, spooled, yanks, yanks_partner }
import ./position { Position, has_same_cloth }
import ./sense { blanket_fits, is_held_at, stays_pinned, stripe_fits }
import ./stripe {
  Stripe, cloth, cloth_splits_at, gains_fold, stays_past, pulls, slack, squares_pulled, unwound,
}
import ./turn { Roll }

part proofs/motion

// Nobody may cross the cat, or pull the cloth from under it.
pub data CatDisturbed {}

type Holder = cat | partner
data Hold { holder: Holder, column: Int }

// The nearest thing that holds a stripe still, on one side of a sleeper.
fn nearest_hold(bed: Bed, position: Position, who: Who, row: Row, side: Side) -> Hold? {
  spec held = position.stripes[Int(row)]
  spec here = position.columns.get(who)
  spec there = position.columns.get(who.partner())
  spec partner_holds = held.is_gripped(who.partner(), there) and along(side, there - here) > 0
  claim if bed.cat is some(cat)
      and cat.row == row
      and held.covers(cat.column)
      and along(side, cat.column - here) > 0
      and not (partner_holds and along(side, cat.column - there) > 0) {
    result == Hold { holder: :cat, column: cat.column }
  } else if partner_holds {
    result == Hold { holder: :partner, column: there }
  } else {
    result is none
  }

  stripe = position.stripe(row)
  var holds = List<Hold>()
  if bed.cat is some(cat) and cat.row == row and stripe.covers(cat.column) {
    holds.push(Hold { holder: :cat, column: cat.column })
  }

  partner_at = position.column(who.partner())
  if stripe.is_gripped(who.partner(), partner_at) {
    holds.push(Hold { holder: :partner, column: partner_at })
  }

  from = position.column(who)
  holds.retain(hold => (hold.column - from) * side.step > 0)
  holds.min_by(hold => (hold.column - from).abs())
}

// Whether a roll would need more cloth than the sleeper's partner leaves slack, in any stripe.
pub fn would_yank_partner(bed: Bed, position: Position, who: Who, toward: Side) -> Bool {
  // It overlooks a stripe that the cat holds nearer by, and then she stops the roll.
  claim if result { yanks_partner(position, who, toward) }
  claim if yanks_partner(position, who, toward) { result or yanks_cat(bed, position, who, toward) }

  from = position.column(who)
  Row.all.any(row => {
    stripe = position.stripe(row)
    hold = nearest_hold(bed, position, who, row, toward.opposite()) else return false
    hold.holder == :partner and stripe.is_taut(who, from, toward, hold.column)
  })
}

// The cat stays on its square even when a nearer sleeper has lost their grip.
fn would_yank_cat(bed: Bed, position: Position, who: Who, toward: Side) -> Bool {
  cat = bed.cat else return false
  stripe = position.stripe(cat.row)
  from = position.column(who)
  is_behind = (cat.column - from) * toward.step < 0

  // A fold that she's lying on isn't slack.
  beside_her = cat.column + toward.step
  is_behind and stripe.covers(cat.column) and stripe.is_taut(who, from, toward, beside_her)
}

// Rolls a sleeper one square, winding or paying out each stripe that they grip.
pub fn turn_over(bed: Bed, edit position: Position, who: Who, toward: Side) {
  claim has_same_cloth(position, old position)
  claim if succeeds {
    position.columns.get(who) == (old position).columns.get(who) + toward.step
  }

  claim others_stay(position, old position, who)
  claim fails
    == (yanks_cat(bed, old position, who, toward)
      or bed.has_cat_at((old position).columns.get(who) + along(toward, 1)))
  claim if succeeds and is_free_to_roll(bed, old position, who, toward) {
    blanket_fits(bed, position)
      and stays_pinned(bed, position, old position)
      and every row in 0..3 { has_spooled(position, old position, who, row, toward) }
  }

  from = position.column(who)
  if would_yank_cat(bed, position, who, toward) { fail CatDisturbed {} }
  step(bed, edit position, who, toward)
  for done, row in Row.all {
    invariant has_same_cloth(position, old position)
    invariant others_stay(position, old position, who)
    invariant every later in done..3 { position.stripes[later] == (old position).stripes[later] }
    invariant if is_free_to_roll(bed, old position, who, toward) {
      stays_pinned(bed, position, old position) and every earlier in 0..done {
        stripe_fits(bed, position.columns, position.stripes[earlier])
          and has_spooled(position, old position, who, earlier, toward)
      }
    }

    spec moved = position
    match position.stripe(row).spooling(who, from, toward) {
      :winds => position.stripes[Int(row)].wind(who, from, toward)
      :pays_out => pay_out(bed, edit position, who, row, toward)
      :slips => {}
    }

    proof if is_free_to_roll(bed, old position, who, toward) {
      (after, before) = (position.stripes[done], moved.stripes[done])
      prove stripe_fits(bed, position.columns, after)
      prove has_spooled(position, old position, who, done, toward)
      if bed.cat is some(cat) and cat.row == row and pulls(before, who, from, toward) {
        holds_near_side(cat.column, after, before, position.columns, who)
      }

      prove stays_pinned(bed, position, moved)
    }
  }
}

// Knocks a sleeper along, which unwinds a wrap of each stripe for each square. They fly over the
// gap, and only the floor stops them early.
pub fn tumble(bed: Bed, edit position: Position, who: Who, toward: Side, squares: Int) {
  spec from = (old position).columns.get(who)
  spec starts_well = squares >= 0 and -1 <= from <= bed.width and blanket_fits(bed, old position)
  claim has_same_cloth(position, old position)
  claim others_stay(position, old position, who)
  claim if succeeds and starts_well and not bed.has_cat_at(from) {
    stays_pinned(bed, position, old position)
  }

  claim if starts_well {
    fails == meets_cat(bed, from, landing(bed, from, toward, squares))
  }

  claim if succeeds and starts_well {
    position.columns.get(who) == landing(bed, from, toward, squares)
      and blanket_fits(bed, position)
      and every row in 0..3 {
        position.stripes[row].wraps.get(who)
          == unwound((old position).stripes[row].wraps.get(who), squares)
      }
  }

  claim if succeeds and starts_well and leaves_partner(bed, old position, who, toward) {
    rolls_alike(bed, position, old position, who.partner(), toward, toward)
      and rolls_alike(bed, position, old position, who.partner(), toward.opposite(), toward)
  }

  for gone in 0..squares {
    invariant has_same_cloth(position, old position)
    invariant others_stay(position, old position, who)
    invariant if starts_well { has_tumbled(bed, position, old position, who, toward, gone) }
    invariant if starts_well and not bed.has_cat_at(from) {
      stays_pinned(bed, position, old position)
    }

    if position.column(who) != bed.floor(toward) { step(bed, edit position, who, toward) }
    spec moved = position
    for done, row in Row.all {
      invariant has_same_cloth(position, old position)
      invariant others_stay(position, old position, who) and position.columns == moved.columns
      invariant if starts_well and not bed.has_cat_at(from) {
        stays_pinned(bed, position, old position)
      }

      invariant every later in done..3 { position.stripes[later] == moved.stripes[later] }
      invariant if starts_well {
        every earlier in 0..done {
          has_unwound(bed, position.stripes[earlier], old position, who, earlier, toward, gone + 1)
        }
      }

      pay_out(bed, edit position, who, row, toward)
      proof if starts_well {
        unwinds_further(bed, position.stripes[done], moved, old position, who, done, toward, gone)
      }
    }
  }

  proof if starts_well and leaves_partner(bed, old position, who, toward) {
    rolls_after_knock(bed, position, old position, who.partner(), toward, toward, squares)
    rolls_after_knock(
      bed,
      position,
      old position,
      who.partner(),
      toward.opposite(),
      toward,
      squares,
    )
  }
}

fn step(bed: Bed, edit position: Position, who: Who, toward: Side) {
  if bed.has_cat_at(position.column(who) + toward.step) { fail CatDisturbed {} }
  position.columns.add(who, toward.step)
}

// A wrap rucks up where the sleeper lies if the cloth ahead is held, and heaps up on the floor if
// the stripe already reaches that far.
fn pay_out(bed: Bed, edit position: Position, who: Who, row: Row, toward: Side) {
  spec before = old position
  claim has_same_cloth(position, before)
  claim position.columns == before.columns and others_stay(position, before, who)
  claim every other in 0..3 {
    other == Int(row) or position.stripes[other] == before.stripes[other]
  }

  claim if is_trailing(bed, before, who, row, toward) { stays_pinned(bed, position, before) }
  claim has_paid_out(bed, position.stripes[Int(row)], before, who, Int(row), toward)

  fold_at: Int? = if nearest_hold(bed, position, who, row, toward) is not none {
    position.column(who)
  } else if position.stripe(row).edge(toward) == bed.floor(toward) {
    bed.floor(toward)
  } else {
    none
  }

  position.stripes[Int(row)].pay_out(who, toward, fold_at)
  proof if bed.cat is some(cat) and cat.row == row and is_trailing(bed, before, who, row, toward) {
    holds_near_side(
      cat.column,
      position.stripes[Int(row)],
      before.stripes[Int(row)],
      before.columns,
      who,
    )
  }
}
