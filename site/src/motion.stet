// The two ways that a sleeper moves, and what each does to the blanket. They either turn over by
// choice, or are sent tumbling.
import ./bed { Bed, Row, Side, Who }
import ./position { Position, has_same_cloth }

// Nobody may cross the cat, or pull the cloth from under it.
pub data CatDisturbed {}

type Holder = cat | partner
data Hold { holder: Holder, column: Int }

// The nearest thing that holds a stripe still, on one side of a sleeper.
fn nearest_hold(bed: Bed, position: Position, who: Who, row: Row, side: Side) -> Hold? {
  stripe = position.stripe(row)
  var holds = List<Hold>()
  if bed.cat is some(cat) and cat.row == row and stripe.covers(cat.column) {
    holds.push(Hold { holder: :cat, column: cat.column })
  }

  partner_at = position.column(who.partner())
  if stripe.is_gripped(who.partner(), partner_at) {
    holds.push(Hold { holder: :partner, column: partner_at })
  }

  from = position.column(who)
  holds.retain(hold => (hold.column - from) * side.step > 0)
  holds.min_by(hold => (hold.column - from).abs())
}

// Whether a roll would need more cloth than the sleeper's partner leaves slack, in any stripe.
pub fn would_yank_partner(bed: Bed, position: Position, who: Who, toward: Side) -> Bool {
  from = position.column(who)
  Row.all.any(row => {
    stripe = position.stripe(row)
    hold = nearest_hold(bed, position, who, row, toward.opposite()) else return false
    hold.holder == :partner and stripe.is_taut(who, from, toward, hold.column)
  })
}

// The cat stays on its square even when a nearer sleeper has lost their grip.
fn would_yank_cat(bed: Bed, position: Position, who: Who, toward: Side) -> Bool {
  cat = bed.cat else return false
  stripe = position.stripe(cat.row)
  from = position.column(who)
  is_behind = (cat.column - from) * toward.step < 0
  is_behind and stripe.covers(cat.column) and stripe.is_taut(who, from, toward, cat.column)
}

// Rolls a sleeper one square, winding or paying out each stripe that they grip.
pub fn turn_over(bed: Bed, edit position: Position, who: Who, toward: Side) {
  claim has_same_cloth(position, old position)
  claim if succeeds {
    position.columns.get(who) == (old position).columns.get(who) + toward.step
  }

  from = position.column(who)
  if would_yank_cat(bed, position, who, toward) { fail CatDisturbed {} }
  step(bed, edit position, who, toward)
  for row in Row.all {
    invariant has_same_cloth(position, old position)

    match position.stripe(row).spooling(who, from, toward) {
      :winds => position.stripes[Int(row)].wind(who, from, toward)
      :pays_out => pay_out(bed, edit position, who, row, toward)
      :slips => {}
    }
  }
}

// Knocks a sleeper along, which unwinds a wrap of each stripe for each square. They fly over the
// gap, and only the floor stops them early.
pub fn tumble(bed: Bed, edit position: Position, who: Who, toward: Side, squares: Int) {
  claim has_same_cloth(position, old position)

  for _ in 0..squares {
    invariant has_same_cloth(position, old position)

    if position.column(who) != bed.floor(toward) { step(bed, edit position, who, toward) }
    for row in Row.all {
      invariant has_same_cloth(position, old position)

      pay_out(bed, edit position, who, row, toward)
    }
  }
}

fn step(bed: Bed, edit position: Position, who: Who, toward: Side) {
  if bed.has_cat_at(position.column(who) + toward.step) { fail CatDisturbed {} }
  position.columns.add(who, toward.step)
}

// A wrap rucks up where the sleeper lies if the cloth ahead is held, and heaps up on the floor if
// the stripe already reaches that far.
fn pay_out(bed: Bed, edit position: Position, who: Who, row: Row, toward: Side) {
  claim has_same_cloth(position, old position)

  fold_at: Int? = if nearest_hold(bed, position, who, row, toward) is not none {
    position.column(who)
  } else if position.stripe(row).edge(toward) == bed.floor(toward) {
    bed.floor(toward)
  } else {
    none
  }

  position.stripes[Int(row)].pay_out(who, toward, fold_at)
}
