// Works out the edits that lay out a plan.
import ../bed { Row, Who }
import ../plan { Plan }
import ../tools { Edit, Spot, Tool }

// Columns count from 0, as they do in a Plan.
pub fn use_at(tool: Tool, column: Int, row: Row? = none) -> Edit {
  :use(tool, Spot { column, row })
}

// One way to turn a plan into another: clear the bed, and lay out the goal.
pub fn edits_between(plan: Plan, goal: Plan) -> List<Edit> {
  var edits = List.filled(9 - plan.bed.width, Edit.widen(1))
  edits += hazard_edits(plan) + pile_edits(plan, :unfold, :unwrap, :unwrap)
  edits += [use_at(:ada, goal.start.columns.ada), use_at(:otto, goal.start.columns.otto)]
  for row in Row.all {
    stripe = goal.start.stripe(row)
    edits += [use_at(:left_edge, stripe.left, row), use_at(:right_edge, stripe.right, row)]
  }

  edits += hazard_edits(goal) + pile_edits(goal, :fold, :wrap_left, :wrap_right)
  edits.grow_by(9 - goal.bed.width, :widen(-1))
  edits + [Edit.retitle(goal.title)]
}

fn hazard_edits(plan: Plan) -> List<Edit> {
  var edits = List<Edit>()
  if plan.start.toddler is some(column) { edits.push(use_at(:pip, column)) }
  if plan.bed.cat is some(cat) { edits.push(use_at(:cat, cat.column, cat.row)) }
  if plan.bed.cold_feet is some(who) { edits.push(use_at(:cold_feet, plan.start.column(who))) }
  if plan.bed.gap is some(column) { edits.push(use_at(:gap, column)) }
  if plan.bed.spring is some(column) { edits.push(use_at(:spring, column)) }
  edits
}

// An edit for each fold and wrap.
fn pile_edits(plan: Plan, for_fold: Tool, for_left: Tool, for_right: Tool) -> List<Edit> {
  var edits = List<Edit>()
  for row in Row.all {
    stripe = plan.start.stripe(row)
    edits += stripe.folds.map(column => use_at(for_fold, column, row))
    for who in Who.all {
      tool = if stripe.wraps.get(who) < 0 { for_left } else { for_right }
      edits.grow_by(stripe.wraps_on(who), use_at(tool, plan.start.column(who), row))
    }
  }

  edits
}
