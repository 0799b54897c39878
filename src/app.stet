// The state of the interface, and what the adviser can do to it.
import ./advice { Advice }
import ./course_list { CourseList }
import ./grade { Grade }
import ./plan { Answer, Plan, Request, is_made_for }
import ./results_table { ResultsTable }
import ./retake_list { RetakeList }
import ./sittings { Sittings }
import ./university { Subject, University }

pub const max_picks = 3

pub table Screen | title: Str {
  results        | "Results"
  courses        | "Courses"
  retakes        | "Retakes"
  plan           | "Plan"
}

// A row of the plan's list. A course is a position in the university's list.
pub type PlanRow = heading(Text) | planned(Subject, Grade) | course(Size) | ruled_out(Subject)

// The box that names a sitting holds what has been typed into it so far.
pub type Dialog = name_sitting(Text) | remove_sitting | new_applicant | quit

pub data App {
  // The state is copied at every key, and this part can be large.
  advice: Frozen<Advice>,
  sittings: Sittings = Sittings.new(),
  screen: Screen = :results,
  results_table: ResultsTable = ResultsTable.new(),
  course_list: CourseList = CourseList.new(),
  retake_list: RetakeList = RetakeList.new(),
  // The courses that the applicant wants, in the university's order.
  picked: List<Size> = [],
  is_pick_refused: Bool = false,
  // The subjects that the applicant won't sit, in the university's order.
  ruled_out: List<Subject> = [],
  // This may be out of date, so read it by `answer` or `plan`.
  latest_answer: Frozen<Answer>? = none,
  plan_row: Size = 0,
  // A course that was just picked or unpicked, for the cursor to find in the plan that's awaited.
  followed: Size? = none,
  // This covers the screen that it was opened from.
  opened_course: Size? = none,
  dialog: Dialog? = none,
}

pub fn App.new(university: Frozen<University>) -> App {
  App { advice: Frozen.of(Advice.new(university, [])) }
}

pub fn App.set_advice(edit self, take changed: Advice) {
  @advice = Frozen.of(changed)
  @retake_list.cursor = 0  // The ranking is new.
}

pub fn App.start_again(edit self) { self = App.new(@advice.university) }

pub fn App.switch_screen(edit self, step: Int) {
  claim identical(@advice, old @advice)

  @results_table.end_run()
  @opened_course = none
  @screen = Screen.all[(Int(@screen) + step).floor_mod(Screen.all.size)]
  @plan_row = 0
  @followed = none
}

// There's one only on Plan and its pages, once it has been worked out.
pub fn App.answer(self) -> Frozen<Answer>? {
  answer = try @latest_answer
  asked = answer.request

  // The rest of the advice follows from the results, and is too large to compare at every frame.
  is_current = asked.advice.results == @advice.results
    and asked.picked == @picked
    and asked.ruled_out == @ruled_out
  if @screen is :plan and is_current { answer } else { none }
}

pub fn App.plan(self) -> Frozen<Plan>? {
  // Whenever a plan arrives, it's shown only for the present results, picks and ruled-out subjects.
  claim if result is some(plan) {
    @screen is :plan
      and plan.advice.results == @advice.results
      and is_made_for(plan, @picked, @ruled_out)
  }

  (try @answer()).plan
}

// What the planner has to work out, if anything.
pub fn App.awaited(self) -> Request? {
  if @screen is not :plan or @answer() is not none { return none }
  Request { advice: @advice, picked: @picked, ruled_out: @ruled_out }
}

pub fn App.receive(edit self, answer: Frozen<Answer>) {
  claim identical(@advice, old @advice)

  if @awaited() != answer.request { return }
  @latest_answer = answer
  if @followed.take() is some(course) {
    @plan_row = @plan_rows().find(:course(course)) else @plan_row
  }
}

// Picks a course or unpicks it. A pick too many is refused.
pub fn App.toggle_pick(edit self, course: Size) {
  claim identical(@advice, old @advice)

  if @picked.find(course) is some(at) {
    _ = @picked.remove(at)
  } else if @picked.size < max_picks {
    @picked.push(course)
    @picked.sort()
  } else {
    @is_pick_refused = true
    return
  }

  @followed = if @awaited() is none { none } else { course }
}

// Rules a subject out of the plan, or allows it again.
pub fn App.toggle_ruled_out(edit self, subject: Subject) {
  claim identical(@advice, old @advice)

  if @ruled_out.find(subject) is some(at) {
    _ = @ruled_out.remove(at)
  } else {
    @ruled_out.push(subject)
    @ruled_out.sort()
  }
}

// The plan's subjects, the picks, the other courses that it would open, and what's ruled out.
pub fn App.plan_rows(self) -> List<PlanRow> {
  plan = @plan() else return []
  var rows = (plan.grades else []).map(line => PlanRow.planned(line.subject, line.grade))
  if not @picked.is_empty() { rows.push(:heading("Picked courses")) }
  rows.append(@picked.map(course => PlanRow.course(course)))
  if not plan.opened.is_empty() {
    others = plan.opened.filter(course => not @picked.has(course))
    rows.push(:heading("{others.size.with_noun("other course", "other courses")} would open"))
    rows.append(others.map(course => PlanRow.course(course)))
  }

  if not @ruled_out.is_empty() { rows.push(:heading("Ruled out")) }
  rows.append(@ruled_out.map(subject => PlanRow.ruled_out(subject)))
  rows
}
