// Finds the best resit for several courses. A resit is one new sitting, so it's given as the
// results that the applicant would have to get there.
//
// Whether some subjects can do the job doesn't depend on how hard their grades are to get. So this
// looks for the smallest sets of subjects that would do with A1s, and then lowers their grades.
import ./fitting { ExamResult, best_fit }
import ./grade { Grade }
import ./standing { is_eligible }
import ./university { Course, Requirement, Subject }

pub const max_subjects = 9

// `courses` has only those that are closed now. `sitting` is the new one.
type Search { courses: List<Course>, results: List<ExamResult>, sitting: Size }

// Returns the best resit, in the allowed subjects, that would open all of the courses. Its subjects
// are in the university's order. It's empty if they're all open now.
pub fn best_resit(
  courses: [Course],
  results: [ExamResult],
  sitting: Size,
  allowed: [Subject],
) -> List<ExamResult>? {
  closed = courses.filter(course => not is_eligible(course, results))
  search = Search { courses: closed, results, sitting }

  // A subject that has few alternatives is decided first, since that rules out the most.
  undecided = allowed
    .filter(subject => not search.accepting(subject).is_empty())
    .sorted_by(subject => {
      search.accepting(subject).map(requirement => requirement.subjects.size).min() else 0
    })

  var best: List<ExamResult>? = none
  for size in 0..=max_subjects {
    search.choose_subjects([], undecided, size, edit best)
    if best is not none { break }
  }

  best
}

// Tries each way to add at most `room` of the undecided subjects, and keeps the best resit.
fn Search.choose_subjects(
  self,
  chosen: [Subject],
  undecided: [Subject],
  room: Size,
  edit best: List<ExamResult>?,
) {
  // Each subject that's added fills at most one gap in a course.
  gap_counts = @gap_counts(@top_grades(chosen))
  if gap_counts.any(count => count > room) { return }
  if gap_counts.all(count => count == 0) {
    return @lower_grades(@top_grades(chosen.sorted()), 0, edit best)
  }

  for at, next in undecided {
    if not @opens_all(@top_grades(chosen + undecided[at..])) { return }
    @choose_subjects(chosen + [next], undecided[at + 1..], room - 1, edit best)
  }
}

// Tries each way to lower the grades from position `at` on, and keeps the best resit.
fn Search.lower_grades(self, resit: [ExamResult], at: Size, edit best: List<ExamResult>?) {
  // No grade can go lower than it could if the others stayed as they are.
  lowest = List.filled_by(resit.size, line => {
    if line < at { resit[line] } else { @lowered(resit, line) }
  })

  if best is some(found) and @cost(lowest) >= @cost(found) { return }
  if @opens_all(lowest) {
    best = lowest
    return
  }

  // They can't all go that low at once, so some subject has to make up for another.
  for grade in @grades_asked(resit[at].subject) {
    if grade.meets(lowest[at].grade) {
      @lower_grades(regraded(resit, at, grade), at + 1, edit best)
    }
  }
}

// This line of the resit, at the lowest grade with which it would still open every course.
fn Search.lowered(self, resit: [ExamResult], line: Size) -> ExamResult {
  grade = @grades_asked(resit[line].subject)
      .first_where(grade => @opens_all(regraded(resit, line, grade)))
    else panic("no subject needs more than the best grade that's asked of it")
  ExamResult { ..resit[line], grade }
}

fn regraded(resit: [ExamResult], line: Size, grade: Grade) -> List<ExamResult> {
  var changed = copy resit
  changed[line].grade = grade
  changed
}

// Of two resits of one size, the one with the lower cost is better. NOTES.md gives the order.
fn Search.cost(self, resit: [ExamResult]) -> (Int, Int, List<Subject>, List<Int>) {
  (
    resit.count(line => @best_grade(line.subject) is none),
    resit.sum(line => @steps_to(line.subject, line.grade)),
    resit.map(line => line.subject),
    resit.map(line => -line.grade.number),
  )
}

fn Search.best_grade(self, subject: Subject) -> Grade? {
  @results.filter(held => held.subject == subject).min_by(held => held.grade.number)?.grade
}

fn Search.steps_to(self, subject: Subject, grade: Grade) -> Int {
  max((@best_grade(subject) else :f9).number - grade.number, 0)
}

fn Search.accepting(self, subject: Subject) -> List<Requirement> {
  @courses.flat_map(course => course.requirements.filter(one => one.subjects.has(subject)))
}

// The only grades worth planning in this subject, with the lowest first.
fn Search.grades_asked(self, subject: Subject) -> List<Grade> {
  requirements = @accepting(subject)
  Grade.all.reversed().filter(grade => requirements.any(one => one.minimum == grade))
}

fn Search.top_grades(self, subjects: [Subject]) -> List<ExamResult> {
  subjects.map(subject => ExamResult { sitting: @sitting, subject, grade: :a1 })
}

fn Search.gap_counts(self, resit: [ExamResult]) -> List<Size> {
  results = @results + resit
  @courses.map(course => best_fit(course, results).gap_count())
}

fn Search.opens_all(self, resit: [ExamResult]) -> Bool {
  results = @results + resit
  @courses.all(course => is_eligible(course, results))
}
