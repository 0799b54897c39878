// The state of the interface, and the changes that reach across its parts. Those include every
// reset of what a screen remembers.
import ./advice { Advice }
import ./choices { Choices }
import ./course_list { CourseList }
import ./plan { Answer, Request, is_made_for }
import ./plan_list { PlanList }
import ./plan_state { PlanState }
import ./results_table { ResultsTable }
import ./retake_list { RetakeList }
import ./sittings { Sittings }
import ./university { Subject, University }

pub table Screen | title: Str {
  results        | "Results"
  courses        | "Courses"
  retakes        | "Retakes"
  plan           | "Plan"
}

// The box that names a sitting holds what has been typed into it so far.
pub type Dialog = name_sitting(Text) | remove_sitting | new_applicant | quit

pub data App {
  // What's known of the applicant. The state is copied at every key, and the advice can be large.
  advice: Frozen<Advice>,
  sittings: Sittings = Sittings.new(),
  choices: Choices = Choices.new(),
  // This may be out of date, so read it by `plan_state`.
  latest_answer: Frozen<Answer>? = none,

  // What's showing. A course's page covers the screen that it was opened from.
  screen: Screen = :results,
  opened_course: Size? = none,
  dialog: Dialog? = none,
  is_pick_refused: Bool = false,

  // What each screen remembers.
  results_table: ResultsTable = ResultsTable.new(),
  course_list: CourseList = CourseList.new(),
  retake_list: RetakeList = RetakeList.new(),
  plan_list: PlanList = PlanList {},
}

pub fn App.new(university: Frozen<University>) -> App {
  App { advice: Frozen.of(Advice.new(university, [])) }
}

pub fn App.set_advice(edit self, take changed: Advice) {
  @advice = Frozen.of(changed)
  @retake_list.cursor = 0  // The ranking is new.
}

pub fn App.start_again(edit self) { self = App.new(@advice.university) }

pub fn App.switch_screen(edit self, step: Int) {
  claim identical(@advice, old @advice)

  @results_table.end_run()
  @opened_course = none
  @screen = Screen.all[(Int(@screen) + step).floor_mod(Screen.all.size)]
  @plan_list = PlanList {}
}

pub fn App.plan_state(self) -> PlanState {
  // Whenever a plan arrives, it's shown only for the present results, picks and ruled-out subjects.
  claim if result is :ready(ready) {
    @screen is :plan
      and ready.plan.advice.results == @advice.results
      and is_made_for(ready.plan, @choices)
  }

  if @screen is not :plan { return :unwanted }
  plan_state.of(Request { advice: @advice, choices: @choices }, @latest_answer)
}

// Takes the planner's answer, unless it's no longer the one that's awaited.
pub fn App.receive_answer(edit self, answer: Frozen<Answer>) {
  claim identical(@advice, old @advice)

  if @plan_state() != :awaited(answer.request) { return }
  @latest_answer = answer
  if answer.ready is some(ready) { @plan_list.follow_into(ready.plan, @choices) }
  @plan_list.followed = none
}

// Picks a course or unpicks it. A pick too many is refused.
pub fn App.toggle_pick(edit self, course: Size) {
  claim identical(@advice, old @advice)

  if @choices.toggle_pick(course) {
    @plan_list.followed = if @plan_state() is :awaited(_) { course } else { none }
  } else {
    @is_pick_refused = true
  }
}

// Rules a subject out of the plan, or allows it again.
pub fn App.toggle_ruled_out(edit self, subject: Subject) {
  claim identical(@advice, old @advice)

  @choices.toggle_ruled_out(subject)
}
