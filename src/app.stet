// The state of the interface, and what the adviser can do to it.
import ./advice { Advice }
import ./grade { Grade }
import ./standing { Standing }
import ./university { Subject, University }

pub table Screen | title: Str {
  results        | "Results"
  courses        | "Courses"
}

// A row of the list of courses. Both numbers are positions in the university's lists.
pub type CourseRow = faculty(Size) | course(faculty: Size, course: Size)

pub data App {
  // The state is copied at every key, and this part can be large.
  advice: Frozen<Advice>,
  // There's always at least one sitting.
  sitting_names: List<Text> = [""],
  // The cursor on the table of results.
  sitting: Size = 0,
  subject: Subject = 0,
  screen: Screen = :results,
  open_faculties: Set<Size> = Set(),
  // Courses whose standing is worse than this are hidden.
  worst_shown: Standing = :out_of_reach,
  course_row: Size = 0,
  // This covers the screen that it was opened from.
  opened_course: Size? = none,
}

pub fn App.new(university: Frozen<University>) -> App {
  App { advice: Frozen.of(Advice.new(university, [])) }
}

pub fn App.sitting_name(self, sitting: Size) -> Text {
  name = @sitting_names[sitting]
  if name.is_empty() { "Sitting {sitting + 1}" } else { name }
}

// Moves on to the next subject, so that a certificate can be typed straight down.
pub fn App.enter_grade(edit self, grade: Grade) {
  @advice = Frozen.of(@advice.with_grade(@sitting, @subject, grade))
  if @subject + 1 < @advice.university.subjects.size { @subject += 1 }
}

pub fn App.clear_grade(edit self) {
  @advice = Frozen.of(@advice.with_grade(@sitting, @subject, none))
}

pub fn App.move_to_sitting(edit self, sitting: Int) {
  if 0 <= sitting < @sitting_names.size { @sitting = sitting }
}

pub fn App.add_sitting(edit self) {
  @sitting = @sitting_names.size
  @subject = 0
  @sitting_names.push("")
}

pub fn App.switch_screen(edit self, step: Int) {
  @opened_course = none
  @screen = Screen.all[(Int(@screen) + step).floor_mod(Screen.all.size)]
}

pub fn App.standing(self, course: Size) -> Standing { @advice.assessments[course].standing }

// Each faculty, and below an open one its courses, with the best standing first.
pub fn App.course_rows(self) -> List<CourseRow> {
  var rows = List<CourseRow>()
  for at, faculty in @advice.university.faculties {
    courses = faculty.courses.filter(course => Int(@standing(course)) <= Int(@worst_shown))
    if courses.is_empty() { continue }

    rows.push(:faculty(at))
    if not @open_faculties.has(at) { continue }
    for course in courses.sorted_by(course => Int(@standing(course))) {
      rows.push(:course(at, course))
    }
  }

  rows
}

// Opens or closes a faculty, and leaves the cursor on it.
pub fn App.set_faculty_open(edit self, faculty: Size, is_open: Bool) {
  if is_open { _ = @open_faculties.add(faculty) } else { _ = @open_faculties.swap_remove(faculty) }
  @course_row = @course_rows().find(:faculty(faculty)) else panic("it was on the screen")
}

// Opens every faculty that's shown, or closes them if they're all open.
pub fn App.toggle_all_faculties(edit self) {
  has_closed = @course_rows().any(row => row is :faculty(at) and not @open_faculties.has(at))
  count = if has_closed { @advice.university.faculties.size } else { 0 }
  @open_faculties = Set.of(List.filled_by(count, at => Size(at)))
  @course_row = 0
}

// Hides the courses that are out of reach, then those that are one short, and then none again.
pub fn App.narrow(edit self) {
  @worst_shown = match @worst_shown {
    :out_of_reach => :one_short
    :one_short => :eligible
    :eligible => :out_of_reach
  }

  @course_row = 0
}
