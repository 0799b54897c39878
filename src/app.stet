// The state of the interface, and what the adviser can do to it.
part proofs/app

import unicode
import ./advice { Advice }
import ./fitting { ExamResult }
import ./grade { Grade }
import ./plan { Answer, Plan, Request, is_made_for }
import ./retakes { Opening }
import ./sitting_names
import ./spelling
import ./standing { Standing }
import ./university { Subject, University }

pub const max_picks = 3

pub table Screen | title: Str {
  results        | "Results"
  courses        | "Courses"
  retakes        | "Retakes"
  plan           | "Plan"
}

// A row of the list of courses. Both numbers are positions in the university's lists.
pub type CourseRow = faculty(Size) | course(faculty: Size, course: Size)

// A row of the list of retakes, which is a subject or one of the courses that it would open.
pub data RetakeRow { rank: Size, opening: Opening? = none }

// A row of the plan's list. A course is a position in the university's list.
pub type PlanRow = heading(Text) | planned(Subject, Grade) | course(Size) | ruled_out(Subject)

pub type Dialog = name_sitting | remove_sitting | new_applicant | quit

// The results and the cursor's row, as they were before a grade was typed.
pub data Checkpoint { results: Frozen<List<ExamResult>>, row: Size }

pub data App {
  // The state is copied at every key, and this part can be large.
  advice: Frozen<Advice>,
  // There's always at least one sitting.
  sitting_names: List<Text> = [""],
  // The cursor on the table of results, which has a row for each of the university's `names`.
  sitting: Size = 0,
  row: Size = 0,
  // The run of grades that Backspace can take back, with the latest last. Any other change to the
  // results, the cursor or the screen has to end it.
  run: List<Checkpoint> = [],
  // The sitting in that table's first column, if they don't all fit.
  first_shown: Size = 0,
  screen: Screen = :results,
  open_faculties: Set<Size> = Set(),
  // Courses whose standing is worse than this are hidden.
  worst_shown: Standing = :out_of_reach,
  course_row: Size = 0,
  open_retakes: Set<Subject> = Set(),
  retake_row: Size = 0,
  // The courses that the applicant wants, in the university's order.
  picked: List<Size> = [],
  is_pick_refused: Bool = false,
  // The subjects that the applicant won't sit, in the university's order.
  ruled_out: List<Subject> = [],
  // This may be out of date, so read it by `answer` or `plan`.
  latest_answer: Frozen<Answer>? = none,
  plan_row: Size = 0,
  // A course that was just picked or unpicked, for the cursor to find in the plan that's awaited.
  followed: Size? = none,
  // This covers the screen that it was opened from.
  opened_course: Size? = none,
  dialog: Dialog? = none,
  typed_name: Text = "",
}

pub fn App.new(university: Frozen<University>) -> App {
  App { advice: Frozen.of(Advice.new(university, [])) }
}

pub fn App.sitting_name(self, sitting: Size) -> Text {
  sitting_names.heading(@sitting_names, sitting)
}

// The names of the applicant's own sittings, on a page or in the plan.
pub fn App.presented_names(self) -> List<Text> {
  sitting_names.distinct(@sitting_names, is_beside_resit: @screen is :plan)
}

// One of those, or the plan's own, which may have the number of an empty sitting on Results.
pub fn App.presented_name(self, sitting: Size) -> Text {
  if @plan()?.sitting == sitting { sitting_names.resit } else { @presented_names()[sitting] }
}

fn App.set_advice(edit self, take changed: Advice) {
  @advice = Frozen.of(changed)
  @retake_row = 0  // The ranking is new.
}

fn App.set_grade(edit self, grade: Grade?) {
  (subject, name) = @advice.university.names()[@row]
  @set_advice(@advice.with_grade(@sitting, subject, grade, name))
}

// Moves on to the next row, so that a certificate can be typed straight down.
pub fn App.enter_grade(edit self, grade: Grade) {
  @run.push(Checkpoint { results: Frozen.of(@advice.results), row: @row })
  @set_grade(grade)
  if @row + 1 < @advice.university.names().size { @row += 1 }
}

// Takes back the run's latest grade. If there's none, it clears the cell with the cursor.
pub fn App.take_back_grade(edit self) {
  before = @run.pop() else return @clear_grade()
  @set_advice(Advice.new(@advice.university, before.results))
  @row = before.row
}

pub fn App.clear_grade(edit self) {
  @run.clear()
  @set_grade(none)
}

// The table calls this each time that it's drawn, so staying in place mustn't end the run.
pub fn App.move_to(edit self, sitting: Size, row: Size) {
  if (sitting, row) != (@sitting, @row) { @run.clear() }
  (@sitting, @row) = (sitting, row)
}

pub fn App.move_to_sitting(edit self, sitting: Int) {
  if 0 <= sitting < @sitting_names.size { @move_to(sitting, @row) }
}

pub fn App.add_sitting(edit self) {
  @move_to(@sitting_names.size, 0)
  @sitting_names.push("")
}

// Removes the sitting that has the cursor. If it's the only one, an empty one takes its place.
pub fn App.remove_sitting(edit self) {
  // The same sitting goes from the grades and from the names, so the rest stay in line.
  claim @advice.results == (old self).advice.without_sitting(old @sitting).results
  claim if (old @sitting_names).size > 1 {
    @sitting_names == (old @sitting_names).without(old @sitting)
  }

  @run.clear()
  @set_advice(@advice.without_sitting(@sitting))
  _ = @sitting_names.remove(@sitting)
  if @sitting_names.is_empty() { @sitting_names.push("") }
  if @sitting == @sitting_names.size { @sitting -= 1 }
}

pub fn App.start_naming(edit self) {
  @typed_name = @sitting_names[@sitting]
  @dialog = :name_sitting
}

pub fn App.finish_naming(edit self) {
  is_blank = spelling.tidy(@typed_name).is_empty()
  @sitting_names[@sitting] = if is_blank { "" } else { unicode.trim(@typed_name) }
  @dialog = none
}

pub fn App.start_again(edit self) { self = App.new(@advice.university) }

pub fn App.switch_screen(edit self, step: Int) {
  claim identical(@advice, old @advice)

  @run.clear()
  @opened_course = none
  @screen = Screen.all[(Int(@screen) + step).floor_mod(Screen.all.size)]
  @plan_row = 0
  @followed = none
}

// There's one only on Plan and its pages, once it has been worked out.
pub fn App.answer(self) -> Frozen<Answer>? {
  answer = try @latest_answer
  asked = answer.request

  // The rest of the advice follows from the results, and is too large to compare at every frame.
  is_current = asked.advice.results == @advice.results
    and asked.picked == @picked
    and asked.ruled_out == @ruled_out
  if @screen is :plan and is_current { answer } else { none }
}

pub fn App.plan(self) -> Frozen<Plan>? {
  // Whenever a plan arrives, it's shown only for the present results, picks and ruled-out subjects.
  claim if result is some(plan) {
    @screen is :plan
      and plan.advice.results == @advice.results
      and is_made_for(plan, @picked, @ruled_out)
  }

  (try @answer()).plan
}

// What the planner has to work out, if anything.
pub fn App.awaited(self) -> Request? {
  if @screen is not :plan or @answer() is not none { return none }
  Request { advice: @advice, picked: @picked, ruled_out: @ruled_out }
}

pub fn App.receive(edit self, answer: Frozen<Answer>) {
  claim identical(@advice, old @advice)

  if @awaited() != answer.request { return }
  @latest_answer = answer
  if @followed.take() is some(course) {
    @plan_row = @plan_rows().find(:course(course)) else @plan_row
  }
}

// Picks a course or unpicks it. A pick too many is refused.
pub fn App.toggle_pick(edit self, course: Size) {
  claim identical(@advice, old @advice)

  if @picked.find(course) is some(at) {
    _ = @picked.remove(at)
  } else if @picked.size < max_picks {
    @picked.push(course)
    @picked.sort()
  } else {
    @is_pick_refused = true
    return
  }

  @followed = if @awaited() is none { none } else { course }
}

// Rules a subject out of the plan, or allows it again.
pub fn App.toggle_ruled_out(edit self, subject: Subject) {
  claim identical(@advice, old @advice)

  if @ruled_out.find(subject) is some(at) {
    _ = @ruled_out.remove(at)
  } else {
    @ruled_out.push(subject)
    @ruled_out.sort()
  }
}

pub fn App.standing(self, course: Size) -> Standing { @advice.assessments[course].standing }

// The course is in this faculty, and its standing is good enough for the filter.
spec fn is_listed(app: App, faculty: Size, course: Size) -> Bool {
  faculty < app.advice.university.faculties.size
    and app.advice.university.faculties[faculty].courses.has(course)
    and course < app.advice.assessments.size
    and Int(app.advice.assessments[course].standing) <= Int(app.worst_shown)
}

// A faculty has a row if any of its courses is listed, and they have rows if it's open.
spec fn belongs(app: App, row: CourseRow) -> Bool {
  match row {
    :faculty(faculty) => any course: Size { is_listed(app, faculty, course) }
    :course(faculty, course) => is_listed(app, faculty, course) and app.open_faculties.has(faculty)
  }
}

spec fn faculty_of(row: CourseRow) -> Size {
  match row {
    :faculty(faculty) | :course(faculty, _) => faculty
  }
}

// Each faculty, and below an open one its courses, with the best standing first.
pub fn App.course_rows(self) -> List<CourseRow> {
  claim every row: CourseRow { result.has(row) == belongs(self, row) }

  var rows = List<CourseRow>()
  for faculty in 0..@advice.university.faculties.size {
    invariant every row: CourseRow {
      rows.has(row) == (faculty_of(row) < faculty and belongs(self, row))
    }

    rows.append(@faculty_rows(faculty))
  }

  rows
}

fn App.faculty_rows(self, faculty: Size) -> List<CourseRow> {
  claim every row: CourseRow {
    result.has(row) == (faculty_of(row) == faculty and belongs(self, row))
  }

  courses = @listed_courses(faculty)
  if courses.is_empty() { return [] }

  var rows: List<CourseRow> = [:faculty(faculty)]
  if @open_faculties.has(faculty) {
    rows.append(courses.map(course => CourseRow.course(faculty, course)))
  }

  rows
}

fn App.listed_courses(self, faculty: Size) -> List<Size> {
  claim every course: Size { result.has(course) == is_listed(self, faculty, course) }

  @advice.university.faculties[faculty].courses
    .filter(course => Int(@standing(course)) <= Int(@worst_shown))
    .sorted_by(course => Int(@standing(course)))
}

// Opens or closes a faculty, and leaves the cursor on it.
pub fn App.set_faculty_open(edit self, faculty: Size, is_open: Bool) {
  if is_open { _ = @open_faculties.add(faculty) } else { _ = @open_faculties.swap_remove(faculty) }
  @course_row = @course_rows().find(:faculty(faculty)) else panic("it was on the screen")
}

// Opens every faculty that's shown, or closes them if they're all open.
pub fn App.toggle_all_faculties(edit self) {
  has_closed = @course_rows().any(row => row is :faculty(at) and not @open_faculties.has(at))
  count = if has_closed { @advice.university.faculties.size } else { 0 }
  @open_faculties = Set.of(List.filled_by(count, at => Size(at)))
  @course_row = 0
}

// Hides the courses that are out of reach, then those that are one short, and then none again.
pub fn App.narrow(edit self) {
  @worst_shown = match @worst_shown {
    :out_of_reach => :one_short
    :one_short => :eligible
    :eligible => :out_of_reach
  }

  @course_row = 0
}

pub fn App.is_retake_open(self, rank: Size) -> Bool {
  @open_retakes.has(@advice.retakes[rank].subject)
}

pub fn App.retake_rows(self) -> List<RetakeRow> {
  claim every row: RetakeRow {
    result.has(row)
      == (row.rank < @advice.retakes.size
        and if row.opening is some(opening) {
          @is_retake_open(row.rank) and @advice.retakes[row.rank].openings.has(opening)
        } else {
          true
        })
  }

  var rows = List<RetakeRow>()
  for rank, retake in @advice.retakes {
    rows.push(RetakeRow { rank })
    if not @is_retake_open(rank) { continue }
    for opening in retake.openings { rows.push(RetakeRow { rank, opening }) }
  }

  rows
}

// Opens or closes a subject's list of courses, and leaves the cursor on the subject.
pub fn App.set_retake_open(edit self, rank: Size, is_open: Bool) {
  subject = @advice.retakes[rank].subject
  if is_open { _ = @open_retakes.add(subject) } else { _ = @open_retakes.swap_remove(subject) }
  @retake_row = @retake_rows().find(RetakeRow { rank }) else panic("every retake has a row")
}

// The plan's subjects, the picks, the other courses that it would open, and what's ruled out.
pub fn App.plan_rows(self) -> List<PlanRow> {
  plan = @plan() else return []
  var rows = (plan.grades else []).map(line => PlanRow.planned(line.subject, line.grade))
  if not @picked.is_empty() { rows.push(:heading("Picked courses")) }
  rows.append(@picked.map(course => PlanRow.course(course)))
  if not plan.opened.is_empty() {
    others = plan.opened.filter(course => not @picked.has(course))
    rows.push(:heading("{others.size.with_noun("other course", "other courses")} would open"))
    rows.append(others.map(course => PlanRow.course(course)))
  }

  if not @ruled_out.is_empty() { rows.push(:heading("Ruled out")) }
  rows.append(@ruled_out.map(subject => PlanRow.ruled_out(subject)))
  rows
}
