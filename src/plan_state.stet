// Whether there's a plan to show. The screens and the planner all go by this.
import ./plan { Answer, ReadyPlan, Request }

pub type PlanState =
  | unwanted          // Neither Plan nor one of its pages is showing.
  | awaited(Request)  // The planner has this to work out.
  | stopped           // The search gave no plan, as after a panic.
  | ready(Frozen<ReadyPlan>)

// The state of the plan for this request. The latest answer may be for an earlier one.
pub fn of(request: Request, latest: Frozen<Answer>?) -> PlanState {
  answer = latest else return :awaited(request)

  // The rest of the advice follows from the results, and is too large to compare at every frame.
  is_current = answer.request.advice.results == request.advice.results
    and answer.request.choices == request.choices
  if not is_current { return :awaited(request) }
  if answer.ready is some(ready) { :ready(ready) } else { :stopped }
}

// What the planner has to work out, if anything.
pub fn PlanState.request(self) -> Request? {
  if self is :awaited(request) { request } else { none }
}
