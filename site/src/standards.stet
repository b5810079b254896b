// What's asked of a made night, worded apart from the code in plan.stet that checks it.
import ./bed { Pair, Who }
import ./plan { Plan }
import ./stripe { cloth }
import ./titles { title_length }

// All that makes a night fit, except that it can be won in time.
pub spec fn is_well_made(plan: Plan) -> Bool {
  1 <= title_length(plan.title) <= 40
    and 5 <= plan.bed.width <= 9
    and has_good_blanket(plan)
    and has_good_places(plan)
    and plan.start.status(plan.bed) != :asleep
}

pub spec fn has_good_blanket(plan: Plan) -> Bool {
  stripes = plan.start.stripes
  if plan.bed.cat is some(cat) and stripes[Int(cat.row)].folds.has(cat.column) { return false }
  3 <= cloth(stripes[0]) <= 7 and every row in 0..3 {
    stripe = stripes[row]
    cloth(stripe) == cloth(stripes[0])
      and -1 <= stripe.left
      and stripe.right <= plan.bed.width
      and every who: Who {
        stripe.wraps.get(who) == 0 or stripe.left <= plan.start.columns.get(who) <= stripe.right
      }
  }
}

pub spec fn has_good_places(plan: Plan) -> Bool {
  bed = plan.bed
  Pair { ada, otto } = plan.start.columns
  if plan.start.toddler is some(pip) and (pip <= ada or pip + 1 >= otto) { return false }
  if bed.cold_feet is not none and otto == ada + 1 { return false }
  0 <= ada < otto < bed.width
    and is_alone(plan, bed.cat?.column, bed.gap, margin: 0)
    and is_alone(plan, bed.gap, bed.spring, margin: 1)
    and is_alone(plan, bed.spring, bed.cat?.column, margin: 0)
}

// Any such hazard is this far inside the bed, and in no column with a sleeper or the other one.
spec fn is_alone(plan: Plan, hazard: Int?, other: Int?, margin: Int) -> Bool {
  column = hazard else return true
  margin <= column < plan.bed.width - margin
    and column != plan.start.columns.ada
    and column != plan.start.columns.otto
    and other != column
}
