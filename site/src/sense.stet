// What a position has to be like to make sense. turn.stet proves that no turn spoils any of this.
import ./bed { Bed, Pair, Row, Who }
import ./position { Position, toddler_length }
import ./stripe { Stripe }

pub fn is_sensible(bed: Bed, position: Position) -> Bool {
  is_in_order(bed, position) and blanket_fits(bed, position)
}

// Ada, the toddler and Otto lie in that order, each in their own squares. Neither sleeper is in
// the cat's column, or further out than the floor.
pub fn is_in_order(bed: Bed, position: Position) -> Bool {
  Pair { ada, otto } = position.columns
  if not (-1 <= ada < otto <= bed.width) { return false }
  if bed.cat is some(cat) and (cat.column == ada or cat.column == otto) { return false }
  toddler = position.toddler else return true
  ada < toddler <= otto - toddler_length
}

pub fn blanket_fits(bed: Bed, position: Position) -> Bool {
  every row in 0..3 { stripe_fits(bed, position.columns, position.stripes[row]) }
}

// A stripe stops at the floor, and lies over anyone who's wrapped in it.
pub fn stripe_fits(bed: Bed, columns: Pair, stripe: Stripe) -> Bool {
  -1 <= stripe.left
    and stripe.right <= bed.width
    and (stripe.wraps.ada == 0 or stripe.left <= columns.ada <= stripe.right)
    and (stripe.wraps.otto == 0 or stripe.left <= columns.otto <= stripe.right)
}

// A sensible position in which neither sleeper has fallen.
pub spec fn is_playable(bed: Bed, position: Position) -> Bool {
  is_sensible(bed, position)
    and bed.has_mattress_at(position.columns.ada)
    and bed.has_mattress_at(position.columns.otto)
}

// Each sleeper is on the same side of the cat in both positions.
pub spec fn keeps_sides_of_cat(bed: Bed, a: Position, b: Position) -> Bool {
  cat = bed.cat else return true
  (a.columns.ada < cat.column) == (b.columns.ada < cat.column)
    and (a.columns.otto < cat.column) == (b.columns.otto < cat.column)
}
