// A night as a player lays it out, and whatever's wrong with it that shows without playing it.
import unicode
import ./bed { Bed, Pair, Row, Who }
import ./position { Position, toddler_length }
import ./standards { is_well_made }
import ./stripe { Stripe }
import ./titles { title_length }

pub const longest_title = 40
pub const least_width = 5
pub const most_width = 9
pub const least_cloth = 3
pub const most_cloth = 7

pub data Plan { title: Text, bed: Bed, start: Position }

pub table Thing | title: Str {
  ada           | "Ada"
  otto          | "Otto"
  pip           | "Pip"
  cat           | "the cat"
  gap           | "the gap"
  spring        | "the spring"
}

pub type Flaw =
  | empty_title
  | long_title
  | bad_width
  | off_the_bed(Thing)
  | gap_at_the_side
  | past_the_floor(Row)
  | piled_too_high(Row)
  | unequal_cloth(chest: Int, knees: Int, toes: Int)
  | wrong_cloth(Int)
  | out_of_order
  | wrapped_outside(Who, Row)
  | shared_column(Thing, Thing)
  | fold_under_cat
  | beside_cold_feet(Who)
  | already_won
  | no_sleep

pub fn Plan.trimmed(self) -> Plan { Plan { ..self, title: unicode.trim(@title) } }

// A flaw that the editor refuses to put in a draft, which keeps every draft small enough to draw.
// It makes an edit that leaves any other flaw. A plan may come from anywhere, so this does no sums
// on a number until it has seen that it's small.
pub fn Plan.refused_flaw(self) -> Flaw? {
  if not (least_width <= @bed.width <= most_width) { return :bad_width }
  last = @bed.width - 1
  for thing in Thing.all {
    if @column_of(thing) is some(column) and not (0 <= column <= last) {
      return :off_the_bed(thing)
    }
  }

  if @start.toddler is some(column) and not (0 <= column <= @bed.width - toddler_length) {
    return :off_the_bed(:pip)
  }

  if @bed.gap == 0 or @bed.gap == last { return :gap_at_the_side }
  for row in Row.all {
    stripe = @start.stripe(row)
    if stripe.left < -1 or stripe.right > @bed.width { return :past_the_floor(row) }
    if is_piled_too_high(stripe) { return :piled_too_high(row) }
  }

  none
}

// One heap of folds, or one sleeper's wraps, would leave no cloth to lie flat.
fn is_piled_too_high(stripe: Stripe) -> Bool {
  for column in stripe.left..=stripe.right {
    if stripe.folds_at(column) >= most_cloth { return true }
  }

  not Who.all.all(who => -most_cloth < stripe.wraps.get(who) < most_cloth)
}

// The column that a thing has to itself. Pip lies along the pillows, and has none.
fn Plan.column_of(self, thing: Thing) -> Int? {
  match thing {
    :ada => @start.columns.ada
    :otto => @start.columns.otto
    :pip => none
    :cat => @bed.cat?.column
    :gap => @bed.gap
    :spring => @bed.spring
  }
}

// Returns none if all that's left to ask is whether it can be won.
pub fn Plan.flaw(self) -> Flaw? {
  claim (result is none) == is_well_made(self)

  if @refused_flaw() is some(flaw) { return flaw }
  characters = title_length(@title)
  if characters < 1 { return :empty_title }
  if characters > longest_title { return :long_title }
  if @flaw_in_places() is some(flaw) { return flaw }
  if @flaw_in_blanket() is some(flaw) { return flaw }
  if @start.status(@bed) == :asleep { :already_won } else { none }
}

fn Plan.flaw_in_places(self) -> Flaw? {
  Pair { ada, otto } = @start.columns
  if ada >= otto { return :out_of_order }
  if @start.toddler is some(pip) and not (ada < pip <= otto - toddler_length) {
    return :out_of_order
  }

  for index, thing in Thing.all {
    column = @column_of(thing) else continue
    if Thing.all[..index].first_where(other => @column_of(other) == column) is some(other) {
      return :shared_column(thing, other)
    }
  }

  culprit = try @bed.cold_feet
  if otto - ada == 1 { :beside_cold_feet(culprit.partner()) } else { none }
}

fn Plan.flaw_in_blanket(self) -> Flaw? {
  for row in Row.all {
    stripe = @start.stripe(row)
    for who in Who.all {
      if stripe.wraps_on(who) > 0 and not stripe.covers(@start.column(who)) {
        return :wrapped_outside(who, row)
      }
    }
  }

  if @bed.cat is some(cat) and @start.stripe(cat.row).folds_at(cat.column) > 0 {
    return :fold_under_cat
  }

  [chest, knees, toes] = @start.stripes
  total = chest.total()
  if knees.total() != total or toes.total() != total {
    return :unequal_cloth(total, knees.total(), toes.total())
  }

  if least_cloth <= total <= most_cloth { none } else { :wrong_cloth(total) }
}
