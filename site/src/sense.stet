// What a position has to be like to make sense. turn.stet proves that no turn spoils any of this.
import ./bed { Bed, Pair, Side, along }
import ./position { Position, toddler_length }
import ./stripe { Stripe, cloth_past, slack }

pub fn is_sensible(bed: Bed, position: Position) -> Bool {
  is_in_order(bed, position) and blanket_fits(bed, position)
}

// Ada, the toddler and Otto lie in that order, each in their own squares. Neither sleeper is in
// the cat's column, or further out than the floor.
pub fn is_in_order(bed: Bed, position: Position) -> Bool {
  Pair { ada, otto } = position.columns
  if not (-1 <= ada < otto <= bed.width) { return false }
  if bed.cat is some(cat) and (cat.column == ada or cat.column == otto) { return false }
  toddler = position.toddler else return true
  ada < toddler <= otto - toddler_length
}

pub fn blanket_fits(bed: Bed, position: Position) -> Bool {
  every row in 0..3 { stripe_fits(bed, position.columns, position.stripes[row]) }
}

// A stripe stops at the floor, and lies over anyone who's wrapped in it.
pub fn stripe_fits(bed: Bed, columns: Pair, stripe: Stripe) -> Bool {
  -1 <= stripe.left
    and stripe.right <= bed.width
    and (stripe.wraps.ada == 0 or stripe.left <= columns.ada <= stripe.right)
    and (stripe.wraps.otto == 0 or stripe.left <= columns.otto <= stripe.right)
}

// A sensible position in which neither sleeper has fallen.
pub spec fn is_playable(bed: Bed, position: Position) -> Bool {
  is_sensible(bed, position)
    and bed.has_mattress_at(position.columns.ada)
    and bed.has_mattress_at(position.columns.otto)
}

pub spec fn could_follow(bed: Bed, after: Position, before: Position) -> Bool {
  is_sensible(bed, after)
    and keeps_sides_of_cat(bed, after, before)
    and stays_pinned(bed, after, before)
}

// Each sleeper is on the same side of the cat in both positions.
pub spec fn keeps_sides_of_cat(bed: Bed, a: Position, b: Position) -> Bool {
  cat = bed.cat else return true
  (a.columns.ada < cat.column) == (b.columns.ada < cat.column)
    and (a.columns.otto < cat.column) == (b.columns.otto < cat.column)
}

// If the cat was lying on her stripe she still is, with as much of it under her and on each side.
pub spec fn stays_pinned(bed: Bed, after: Position, before: Position) -> Bool {
  cat = bed.cat else return true
  row = Int(cat.row)
  is_held_at(cat.column, after.stripes[row], after.columns, before.stripes[row], before.columns)
}

pub spec fn is_held_at(
  column: Int,
  after: Stripe,
  columns: Pair,
  before: Stripe,
  were: Pair,
) -> Bool {
  if column < before.left or column > before.right { return true }
  after.left <= column <= after.right
    and slack(after, column, column) == slack(before, column, column)
    and share(after, columns, column, :left) == share(before, were, column, :left)
    and share(after, columns, column, :right) == share(before, were, column, :right)
}

// All of a stripe that's on one side of a column, counting the wraps of whoever lies there.
spec fn share(stripe: Stripe, sleepers: Pair, column: Int, side: Side) -> Int {
  ada = if along(side, sleepers.ada - column) > 0 { stripe.wraps.ada.abs() } else { 0 }
  otto = if along(side, sleepers.otto - column) > 0 { stripe.wraps.otto.abs() } else { 0 }
  cloth_past(stripe, column, side) + ada + otto
}
