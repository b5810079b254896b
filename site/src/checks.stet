// Long searches run in a worker, so that the page doesn't freeze. Stopping the caller stops the
// search. If the worker's script can't be loaded, the page has to do the work itself.
import worker
import ./bed { Bed }
import ./fitness { Verdict, judge, most_rolls }
import ./plan { Plan }
import ./position { Position }
import ./solver { Advice, look_ahead }

pub fn verdict_on(plan: Plan) -> Verdict {
  if plan.flaw() is some(flaw) { return :unfit(flaw) }
  await worker.run(() => judge(plan)) else judge(plan)
}

pub fn advice_at(bed: Bed, position: Position) -> Advice? {
  await worker.run(() => look_ahead(bed, position, most_rolls))
    else look_ahead(bed, position, most_rolls)
}
