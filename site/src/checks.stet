// Long searches run in a worker, so that the page doesn't freeze. Stopping the caller stops the
// search. If the worker's script can't be loaded, the page has to do the work itself.
import worker
import ./fitness { Verdict, judge }
import ./plan { Plan }

pub fn verdict_on(plan: Plan) -> Verdict {
  if plan.flaw() is some(flaw) { return :unfit(flaw) }
  await worker.run(() => judge(plan)) else judge(plan)
}
