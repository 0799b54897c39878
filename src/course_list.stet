// What the Courses screen remembers, and the rows that follow from it.
import ./advice { Advice }
import ./standing { Standing }

// A faculty, or one of its courses. Both numbers are positions in the university's lists.
pub data CourseRow { faculty: Size, course: Size? = none }

// All of this outlasts a change of grades or of screen.
pub type CourseList {
  pub readonly open_faculties: Set<Size> = Set(),
  // Courses whose standing is worse than this are hidden.
  pub readonly worst_shown: Standing = :out_of_reach,
  pub cursor: Size = 0,
}

pub fn CourseList.new() -> CourseList { CourseList {} }

// The course is in this faculty, and its standing is good enough for the filter.
spec fn is_listed(list: CourseList, advice: Advice, faculty: Size, course: Size) -> Bool {
  faculty < advice.university.faculties.size
    and advice.university.faculties[faculty].courses.has(course)
    and course < advice.assessments.size
    and Int(advice.assessments[course].standing) <= Int(list.worst_shown)
}

// A faculty has a row if any of its courses is listed, and they have rows if it's open.
spec fn belongs(list: CourseList, advice: Advice, row: CourseRow) -> Bool {
  if row.course is some(course) {
    is_listed(list, advice, row.faculty, course) and list.open_faculties.has(row.faculty)
  } else {
    any course: Size { is_listed(list, advice, row.faculty, course) }
  }
}

// Each faculty, and below an open one its courses, with the best standing first.
pub fn CourseList.rows(self, advice: Advice) -> List<CourseRow> {
  claim every row: CourseRow { result.has(row) == belongs(self, advice, row) }

  var rows = List<CourseRow>()
  for faculty in 0..advice.university.faculties.size {
    invariant every row: CourseRow {
      rows.has(row) == (row.faculty < faculty and belongs(self, advice, row))
    }

    rows.append(@faculty_rows(advice, faculty))
  }

  rows
}

fn CourseList.faculty_rows(self, advice: Advice, faculty: Size) -> List<CourseRow> {
  claim every row: CourseRow {
    result.has(row) == (row.faculty == faculty and belongs(self, advice, row))
  }

  courses = @listed_courses(advice, faculty)
  if courses.is_empty() { return [] }

  var rows: List<CourseRow> = [CourseRow { faculty }]
  if @open_faculties.has(faculty) {
    rows.append(courses.map(course => CourseRow { faculty, course }))
  }

  rows
}

fn CourseList.listed_courses(self, advice: Advice, faculty: Size) -> List<Size> {
  claim every course: Size {
    result.has(course) == is_listed(self, advice, faculty, course)
  }

  advice.university.faculties[faculty].courses
    .filter(course => Int(advice.standing(course)) <= Int(@worst_shown))
    .sorted_by(course => Int(advice.standing(course)))
}

// Opens or closes a faculty, and leaves the cursor on it.
pub fn CourseList.set_open(edit self, advice: Advice, faculty: Size, is_open: Bool) {
  if is_open { _ = @open_faculties.add(faculty) } else { _ = @open_faculties.swap_remove(faculty) }
  @cursor = @rows(advice).find(CourseRow { faculty }) else panic("it was on the screen")
}

// Opens every faculty, even a hidden one, or closes them all if those that are shown are open.
pub fn CourseList.toggle_all(edit self, advice: Advice) {
  has_closed = @rows(advice).any(row => not @open_faculties.has(row.faculty))
  count = if has_closed { advice.university.faculties.size } else { 0 }
  @open_faculties = Set.of(List.filled_by(count, at => Size(at)))
  @cursor = 0
}

// Hides the courses that are out of reach, then those that are one short, and then none again.
pub fn CourseList.narrow(edit self) {
  @worst_shown = match @worst_shown {
    :out_of_reach => :one_short
    :one_short => :eligible
    :eligible => :out_of_reach
  }

  @cursor = 0
}
