// The rules of a turn as README.md gives them, for claims to use. None of this runs. It shares no
// logic with motion.stet or turn.stet, so that one slip can't change both.
import ./bed { Bed, Side, Who, along }
import ./position { Position }
import ./stripe { Stripe, pulls, slack, squares_pulled }

// A roll pulls more of a stripe than is slack between the roller and a column behind them.
pub spec fn yanks(stripe: Stripe, who: Who, from: Int, toward: Side, held_at: Int) -> Bool {
  along(toward, held_at - from) < 0
    and pulls(stripe, who, from, toward)
    and slack(stripe, from + along(toward, 1), held_at) < squares_pulled(stripe, from, toward)
}

pub spec fn yanks_partner(position: Position, who: Who, toward: Side) -> Bool {
  partner_at = position.columns.get(who.partner())
  any row in 0..3 {
    stripe = position.stripes[row]
    grips = stripe.wraps.get(who.partner()) != 0
      or partner_at == stripe.left
      or partner_at == stripe.right
    grips and yanks(stripe, who, position.columns.get(who), toward, partner_at)
  }
}

pub spec fn yanks_cat(bed: Bed, position: Position, who: Who, toward: Side) -> Bool {
  cat = bed.cat else return false
  stripe = position.stripes[Int(cat.row)]
  stripe.left <= cat.column <= stripe.right
    and yanks(stripe, who, position.columns.get(who), toward, cat.column)
}

// Where a sleeper stops, since nobody goes further than the floor.
pub spec fn landing(bed: Bed, from: Int, toward: Side, squares: Int) -> Int {
  max(-1, min(from + along(toward, squares), bed.width))
}

// Whether a move from one column to another would end on the cat's, or cross it.
pub spec fn meets_cat(bed: Bed, from: Int, to: Int) -> Bool {
  bed.cat is some(cat) and (from < cat.column <= to or to <= cat.column < from)
}
