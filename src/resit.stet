// Finds the best resit for several courses. A resit is one new sitting, so it's given as the
// results that the applicant would have to get there.
//
// Whether some subjects can do the job doesn't depend on how hard their grades are to get. So this
// looks for the smallest sets of subjects that would do with A1s, and then lowers their grades.
import ./fitting { ExamResult, best_fit_with, fills }
import ./grade { Grade }
import ./standing { is_eligible }
import ./university { Course, Requirement, Subject }

pub const max_subjects = 9

type Search {
  courses: List<Course>,  // only those that are closed now
  results: List<ExamResult>,
  sitting: Size,  // the new one
  // Each subject at the lowest grade that it could have in any resit.
  easiest: Map<Subject, ExamResult> = Map(),
}

// Returns the best resit, in the allowed subjects, that would open all of the courses. Its subjects
// are in the university's order. It's empty if they're all open now.
pub fn best_resit(
  courses: [Course],
  results: [ExamResult],
  sitting: Size,
  allowed: [Subject],
) -> List<ExamResult>? {
  closed = courses.filter(course => not is_eligible(course, results))
  var search = Search { courses: closed, results, sitting }
  useful = allowed.filter(subject => not search.accepting(subject).is_empty())
  everything = search.top_grades(useful)
  if not search.opens_all(everything) { return none }
  for at, subject in useful { search.easiest[subject] = search.lowered(everything, at) }

  // A subject that has few alternatives is decided first, since that rules out the most. Then the
  // easiest go first, so that a good resit is found early.
  undecided = useful.sorted_by(subject => {
    (search.narrowest_choice(subject), search.effort(subject, search.easiest[subject].grade))
  })

  var best: List<ExamResult>? = none
  for size in 0..=max_subjects {
    search.choose_subjects([], undecided, size, edit best)
    if best is not none { break }
  }

  best
}

// Tries each way to add at most `room` of the undecided subjects, and keeps the best resit.
fn Search.choose_subjects(
  self,
  chosen: [Subject],
  undecided: [Subject],
  room: Size,
  edit best: List<ExamResult>?,
) {
  // Each subject that's added fills at most one gap in a course.
  gap_counts = @gap_counts(@top_grades(chosen))
  if gap_counts.any(count => count > room) { return }
  if gap_counts.all(count => count == 0) {
    return @lower_grades(@top_grades(chosen.sorted()), 0, edit best)
  }

  var left = copy undecided
  while left.first() is some(next) {
    if best is some(found) and not @may_beat(found, chosen, left) { return }
    if not @opens_all(@top_grades(chosen + left[..])) { return }
    @choose_subjects(chosen + [next], left[1..], room - 1, edit best)

    // The resits that remain do without `next`, so they can't be best if it could replace a
    // subject.
    left = left[1..].filter(other => not @can_replace(next, other))
  }
}

// Returns true if any resit with `other`, and without `subject`, would be better the other way
// round.
fn Search.can_replace(self, subject: Subject, other: Subject) -> Bool {
  @courses.all(course => can_stand_in(course, @results, subject, other))
    and @grades_asked(other).all(grade => @effort(subject, grade) < @effort(other, grade))
}

// The course accepts `subject` wherever it accepts `other`, and can't be using it already, from an
// old sitting.
fn can_stand_in(course: Course, results: [ExamResult], subject: Subject, other: Subject) -> Bool {
  places = course.requirements.filter(one => one.subjects.has(other))
  may_be_used = course.max_sittings > 1 and results.any(held => {
    held.subject == subject and course.requirements.any(one => fills(held, one))
  })

  places.is_empty() or (not may_be_used and places.all(one => one.subjects.has(subject)))
}

// Returns false if even the easiest of the undecided subjects, at their lowest grades,
// wouldn't make a better resit. No smaller resit would do, so it would need as many subjects.
fn Search.may_beat(self, found: [ExamResult], chosen: [Subject], undecided: [Subject]) -> Bool {
  added =
    undecided.map(subject => @easiest[subject]).sorted_by(line => @effort(line.subject, line.grade))
  hoped = chosen.map(subject => @easiest[subject]) + added.first_items(found.size - chosen.size)
  hoped.size == found.size and @cost(hoped.sorted_by(line => line.subject)) < @cost(found)
}

// Tries each way to lower the grades from position `at` on, and keeps the best resit.
fn Search.lower_grades(self, resit: [ExamResult], at: Size, edit best: List<ExamResult>?) {
  // No grade can go lower than it could if the others stayed as they are.
  lowest = List.filled_by(resit.size, line => {
    if line < at { resit[line] } else { @lowered(resit, line) }
  })

  if best is some(found) and @cost(lowest) >= @cost(found) { return }
  if @opens_all(lowest) {
    best = lowest
    return
  }

  // They can't all go that low at once, so some subject has to make up for another.
  for grade in @grades_asked(resit[at].subject) {
    if grade.meets(lowest[at].grade) {
      @lower_grades(regraded(resit, at, grade), at + 1, edit best)
    }
  }
}

// This line of the resit, at the lowest grade with which it would still open every course.
fn Search.lowered(self, resit: [ExamResult], line: Size) -> ExamResult {
  grade = @grades_asked(resit[line].subject)
      .first_where(grade => @opens_all(regraded(resit, line, grade)))
    else panic("no subject needs more than the best grade that's asked of it")
  ExamResult { ..resit[line], grade }
}

fn regraded(resit: [ExamResult], line: Size, grade: Grade) -> List<ExamResult> {
  var changed = copy resit
  changed[line].grade = grade
  changed
}

// Of two resits of one size, the one with the lower cost is better. NOTES.md gives the order.
fn Search.cost(self, resit: [ExamResult]) -> (Int, Int, List<Subject>, List<Int>) {
  (
    resit.count(line => @best_grade(line.subject) is none),
    resit.sum(line => @steps_to(line.subject, line.grade)),
    resit.map(line => line.subject),
    resit.map(line => -line.grade.number),
  )
}

// Putting a subject and grade with less effort in another's place always lowers a resit's cost.
fn Search.effort(self, subject: Subject, grade: Grade) -> (Bool, Int, Subject) {
  (@best_grade(subject) is none, @steps_to(subject, grade), subject)
}

fn Search.best_grade(self, subject: Subject) -> Grade? {
  @results.filter(held => held.subject == subject).min_by(held => held.grade.number)?.grade
}

fn Search.steps_to(self, subject: Subject, grade: Grade) -> Int {
  max((@best_grade(subject) else :f9).number - grade.number, 0)
}

fn Search.accepting(self, subject: Subject) -> List<Requirement> {
  @courses.flat_map(course => course.requirements.filter(one => one.subjects.has(subject)))
}

// The fewest subjects that a requirement which accepts this one can choose from.
fn Search.narrowest_choice(self, subject: Subject) -> Size {
  @accepting(subject).map(one => one.subjects.size).min() else panic("some course accepts it")
}

// The only grades worth planning in this subject, with the lowest first.
fn Search.grades_asked(self, subject: Subject) -> List<Grade> {
  requirements = @accepting(subject)
  Grade.all.reversed().filter(grade => requirements.any(one => one.minimum == grade))
}

fn Search.top_grades(self, subjects: [Subject]) -> List<ExamResult> {
  subjects.map(subject => ExamResult { sitting: @sitting, subject, grade: :a1 })
}

// The courses are closed, so only a fit that uses the resit can open one.
fn Search.gap_counts(self, resit: [ExamResult]) -> List<Size> {
  results = @results + resit
  @courses.map(course => best_fit_with(course, results, @sitting).gap_count())
}

fn Search.opens_all(self, resit: [ExamResult]) -> Bool {
  results = @results + resit
  @courses.all(course => best_fit_with(course, results, @sitting).gap_count() == 0)
}
