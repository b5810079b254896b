// The ways to change a draft. It may be unfit along the way, but it can always be drawn.
import ./bed { Row, Side, Square, Who }
import ./plan { Flaw, Plan }
import ./position { Position }
import ./stripe { Stripe }

pub table Tool | label: Str   | help: Str {
  ada          | "Ada"        | "Choose a square for Ada."
  otto         | "Otto"       | "Choose a square for Otto."
  pip          | "Pip"        | "Choose a square for Pip's head, or that one again to remove Pip."
  cat          | "Cat"        | "Choose a square for the cat, or her own to remove her."
  cold_feet    | "Cold feet"  | "Choose who has cold feet, or them again to warm them."
  gap          | "Gap"        | "Choose a square for the gap, or its own to close it."
  spring       | "Spring"     | "Choose a square for the spring, or its own to remove it."
  left_edge    | "Left edge"  | "Choose the square where a stripe begins."
  right_edge   | "Right edge" | "Choose the square where a stripe ends."
  fold         | "Fold"       | "Choose a square of a stripe, to add a fold."
  unfold       | "Unfold"     | "Choose a square of a stripe, to take out a fold."
  wrap_left    | "Wrap left"  | "Choose a stripe on a sleeper, to wind it as rolling left would."
  wrap_right   | "Wrap right" | "Choose a stripe on a sleeper, to wind it as rolling right would."
  unwrap       | "Unwrap"     | "Choose a stripe on a sleeper, to take off a wrap."
}

// A square of the bed or the floor. Those along the pillows have no row.
pub data Spot { column: Int, row: Row? }

pub type Edit = retitle(Text) | widen(Int) | use(Tool, Spot)

pub type Refusal = flawed(Flaw) | no_stripe | no_cloth | no_fold | no_sleeper | no_wrap

// Fails with a Refusal.
pub fn edited(plan: Plan, change: Edit) -> Plan {
  claim if succeeds { result.refused_flaw() is none }

  var next = copy plan
  match change {
    :retitle(title) => next.title = title
    :widen(squares) => next.bed.width += squares
    :use(tool, spot) => use_tool(edit next, tool, spot)
  }

  if next.refused_flaw() is some(flaw) { fail Refusal.flawed(flaw) }
  next
}

fn use_tool(edit plan: Plan, tool: Tool, spot: Spot) {
  column = spot.column
  match tool {
    :ada => plan.start.columns.ada = column
    :otto => plan.start.columns.otto = column
    :pip => toggle(edit plan.start.toddler, column)
    :cat => toggle(edit plan.bed.cat, Square { column, row: row_of(spot) })
    :cold_feet => toggle(edit plan.bed.cold_feet, sleeper_at(plan.start, column))
    :gap => toggle(edit plan.bed.gap, column)
    :spring => toggle(edit plan.bed.spring, column)
    :left_edge => rework(edit plan.start, :move_left_edge, spot)
    :right_edge => rework(edit plan.start, :move_right_edge, spot)
    :fold => rework(edit plan.start, :fold, spot)
    :unfold => rework(edit plan.start, :unfold, spot)
    :wrap_left => rework(edit plan.start, :wind(:left), spot)
    :wrap_right => rework(edit plan.start, :wind(:right), spot)
    :unwrap => rework(edit plan.start, :unwrap, spot)
  }
}

fn toggle<T: Equal + Copy + Owned>(edit hazard: T?, place: T) {
  hazard = if hazard == place { none } else { place }
}

fn row_of(spot: Spot) -> Row { spot.row else fail Refusal.no_stripe }

fn sleeper_at(position: Position, column: Int) -> Who {
  Who.all.first_where(who => position.column(who) == column) else fail Refusal.no_sleeper
}

type ClothEdit = move_left_edge | move_right_edge | fold | unfold | wind(Side) | unwrap

fn rework(edit position: Position, change: ClothEdit, spot: Spot) {
  (row, column) = (row_of(spot), spot.column)
  stripe = position.stripe(row)
  var left = stripe.left, right = stripe.right
  var folds = copy stripe.folds, wraps = copy stripe.wraps
  match change {
    :move_left_edge => (left, right) = (column, max(column, right))
    :move_right_edge => (left, right) = (min(left, column), column)
    :fold => if stripe.covers(column) { folds.push(column) } else { fail Refusal.no_cloth }
    :unfold => _ = folds.remove(folds.find(column) else fail Refusal.no_fold)
    :wind(toward) => wraps.add(sleeper_at(position, column), toward.step)
    :unwrap => {
      who = sleeper_at(position, column)
      unwinding = stripe.unwinding(who) else fail Refusal.no_wrap
      wraps.add(who, unwinding.step)
    }
  }

  // An edge that moves inward drops the folds that it passes.
  folds.retain(fold => left <= fold <= right)
  reworked = Stripe.laid(left, right, folds, wraps) else panic("it's still in one piece")
  position.stripes[Int(row)] = reworked
}
