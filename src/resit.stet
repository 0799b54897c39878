// Finds the best resit for several courses. A resit is one new sitting, so it's given as the
// results that the applicant would have to get there.
//
// Whether some subjects can do the job doesn't depend on how hard their grades are to get. So this
// looks for the smallest sets of subjects that would do with A1s, and then lowers their grades.
part proofs/resit

import ./fitting {
  ExamResult, Fit, best_fit_with, best_result, fills, gaps, has_no_gap, is_valid, qualifies,
}
import ./grade { Grade }
import ./standing { is_eligible }
import ./university { Course, Requirement, Subject, accepts }

pub const max_subjects = 9

// It's at most nine subjects, all of them allowed, at this sitting.
pub spec fn is_allowed(resit: [ExamResult], sitting: Size, allowed: [Subject]) -> Bool {
  resit.size <= 9 and every line in resit { line.sitting == sitting and allowed.has(line.subject) }
}

pub spec fn are_all_open(courses: [Course], results: [ExamResult]) -> Bool {
  every course in courses { qualifies(course, results) }
}

// Its courses are only those that are closed now, and its sitting is the new one.
type Search {
  courses: List<Course>,
  results: List<ExamResult>,
  sitting: Size,
  // Each subject at the lowest grade that it could have in any resit.
  easiest: Map<Subject, ExamResult> = Map(),
}
  claim every course in @courses { not qualifies(course, @results) }
  claim every held in @results { held.sitting != @sitting }

// Of two resits of one size, the one with the lower cost is better. The fields are compared from
// the top, which is the order that NOTES.md gives.
type Cost {
  never_sat: Int,  // how many of its subjects
  steps: Int,      // to climb, in all
  subjects: List<Subject>,
  grade_heights: List<Int>,  // higher for a better grade, unlike a grade's number
}

Cost is Ordered

// One subject's part of the cost, at some grade. Putting a subject and grade with less effort in
// another's place always lowers a resit's cost.
type Effort { is_never_sat: Bool, steps: Int, subject: Subject }

Effort is Ordered

// Returns the best resit, in the allowed subjects, that would open all of the courses. Its subjects
// are in the university's order. It's empty if they're all open now.
pub fn best_resit(
  courses: [Course],
  results: [ExamResult],
  sitting: Size,
  allowed: [Subject],
) -> List<ExamResult>? {
  proved require every held in results { held.sitting != sitting }
  proved require allowed.all_distinct(subject => subject)
  claim if result is some(resit) {
    is_allowed(resit, sitting, allowed) and are_all_open(courses, results + resit)
  }

  // If any resit would do, there's an answer, and it has no more subjects.
  claim every other: List<ExamResult> {
    if is_allowed(other, sitting, allowed) and are_all_open(courses, results + other) {
      result is some(resit) and resit.size <= other.size
    }
  }

  closed = courses.filter(course => not is_eligible(course, results))
  var search = Search { courses: closed, results, sitting }
  useful = search.useful_subjects(allowed)
  everything = search.top_grades(useful)
  prove every other: List<ExamResult> {
    if is_allowed(other, sitting, allowed) and are_all_open(courses, results + other) {
      would_do(search, useful)
    }
  } by {
    top_grades_would_do(search, other, useful)
  }

  if not search.opens_all(everything) { return none }
  search.easiest =
    Map.of_pairs(List.filled_by(useful.size, at => (useful[at], search.lowered(everything, at))))

  undecided = search.in_search_order(useful)
  for size in 0..max_subjects + 1 {
    // The smaller sizes have all been tried, so the first resit that's found is a smallest one.
    invariant every other: List<ExamResult> {
      if is_allowed(other, sitting, allowed) and are_all_open(courses, results + other) {
        size <= other.size
      }
    }

    prove every other: List<ExamResult> {
      if is_allowed(other, sitting, allowed)
          and are_all_open(courses, results + other)
          and other.size <= size {
        can_finish(search, [], undecided, size)
      }
    } by {
      any_resit_is_in_reach(search, other, undecided, size)
    }

    var best: List<ExamResult>? = none
    search.choose_subjects([], undecided, size, edit best)
    if best is some(resit) {
      proof more_results_close_nothing(courses, results, resit)
      return resit
    }
  }

  none
}

fn Search.useful_subjects(self, allowed: [Subject]) -> List<Subject> {
  proved require allowed.all_distinct(subject => subject)
  claim result.all_distinct(subject => subject), every subject in result { allowed.has(subject) }
  claim every subject in allowed {
    every course in @courses {
      if accepts(course, subject) { result.has(subject) }
    }
  }

  allowed.filter(subject => @courses.any(course => course.subjects().has(subject)))
}

// A subject that has few alternatives is decided first, since that rules out the most. Then the
// easiest go first, so that a good resit is found early.
fn Search.in_search_order(self, subjects: [Subject]) -> List<Subject> {
  claim is_permutation(result, subjects)

  subjects.sorted_by(
    subject => (@narrowest_choice(subject), @effort(subject, @easiest[subject].grade))
  )
}

// Tries each way to add at most `room` of the undecided subjects, and keeps the best resit.
fn Search.choose_subjects(
  self,
  chosen: [Subject],
  undecided: [Subject],
  room: Size,
  edit best: List<ExamResult>?,
) {
  proved require are_apart(chosen, undecided)
  claim best == old best or is_found(self, best, chosen + undecided, chosen.size + room)
  claim if can_finish(self, chosen, undecided, room) { best is not none }

  // Each subject that's added fills at most one gap in a course.
  gap_counts = @gap_counts(@top_grades(chosen))
  proof each_subject_fills_one_gap(self, chosen, undecided, room)
  if gap_counts.any(count => count > room) { return }
  if gap_counts.all(count => count == 0) {
    subjects = chosen.sorted()
    proof more_subjects_would_do(self, chosen, subjects)
    return @lower_grades(@top_grades(subjects), 0, edit best)
  }

  var left = copy undecided
  while left.first() is some(next) {
    invariant are_apart(chosen, left) and every subject in left { undecided.has(subject) }
    invariant best == old best or is_found(self, best, chosen + undecided, chosen.size + room)
    invariant if can_finish(self, chosen, undecided, room) {
      best is not none or can_finish(self, chosen, left, room)
    }

    proof all_of_them_would_do(self, chosen, left, room)
    if best is some(found) and not @may_beat(found, chosen, left) { return }
    if not @opens_all(@top_grades(chosen + left[..])) { return }
    @choose_subjects(chosen + [next], left[1..], room - 1, edit best)

    // The resits that remain do without `next`, so the best has no subject that it could replace.
    rest = left[1..].filter(other => not @can_replace(next, other))
    proof finishes_with_or_without(self, chosen, left, rest, room)
    left = rest
  }

  proof all_of_them_would_do(self, chosen, left, room)
}

// Returns true if every resit with `other`, and without `subject`, is beaten by swapping them.
fn Search.can_replace(self, subject: Subject, other: Subject) -> Bool {
  claim if result {
    every course in @courses { stands_in(course, @results, subject, other) }
  }

  @courses.all(course => can_stand_in(course, @results, subject, other))
    and @grades_asked(other).all(grade => @effort(subject, grade) < @effort(other, grade))
}

// The course accepts `subject` wherever it accepts `other`, and can't be using it already, from an
// old sitting.
fn can_stand_in(course: Course, results: [ExamResult], subject: Subject, other: Subject) -> Bool {
  claim if result { stands_in(course, results, subject, other) }

  places = course.requirements.filter(one => one.subjects.has(other))
  may_be_used = course.max_sittings > 1 and results.any(held => {
    held.subject == subject and course.requirements.any(one => fills(held, one))
  })

  places.is_empty() or (not may_be_used and places.all(one => one.subjects.has(subject)))
}

// Returns false if even the easiest of the undecided subjects, at their lowest grades, wouldn't
// make a better resit. No smaller resit would do, so it would need as many subjects.
fn Search.may_beat(self, found: [ExamResult], chosen: [Subject], undecided: [Subject]) -> Bool {
  added =
    undecided.map(subject => @easiest[subject]).sorted_by(line => @effort(line.subject, line.grade))
  hoped = chosen.map(subject => @easiest[subject]) + added.first_items(found.size - chosen.size)
  hoped.size == found.size and @cost(hoped.sorted_by(line => line.subject)) < @cost(found)
}

// Tries each way to lower the grades from position `at` on, and keeps the best resit.
fn Search.lower_grades(self, resit: [ExamResult], at: Size, edit best: List<ExamResult>?) {
  proved require is_at(resit, @sitting)
  claim best == old best or is_found(self, best, resit.map(line => line.subject), resit.size)
  claim if are_all_open(@courses, @results + resit) { best is not none }

  // No grade can go lower than it could if the others stayed as they are.
  lowest = List.filled_by(resit.size, position => {
    if position < at { resit[position] } else { @lowered(resit, position) }
  })

  if best is some(found) and @cost(lowest) >= @cost(found) { return }
  if @opens_all(lowest) {
    best = lowest
    return
  }

  // They can't all go that low at once, so some subject has to make up for another.
  grades = @grades_asked(resit[at].subject)
  for tried, grade in grades {
    invariant best == old best or is_found(self, best, resit.map(line => line.subject), resit.size)
    invariant if grades[..tried].has(lowest[at].grade) { best is not none }

    if grade.meets(lowest[at].grade) {
      @lower_grades(regraded(resit, at, grade), at + 1, edit best)
    }
  }
}

// The resit's line at this position, with the lowest grade that would still open every course.
fn Search.lowered(self, resit: [ExamResult], position: Size) -> ExamResult {
  proved require is_at(resit, @sitting)
  claim position < resit.size and result == ExamResult { ..resit[position], grade: result.grade }
  claim @grades_asked(result.subject).has(result.grade)
  claim are_all_open(@courses, @results + resit.with_item_at(position, result))

  grade = @grades_asked(resit[position].subject)
      .first_where(grade => @opens_all(regraded(resit, position, grade)))
    else panic("no subject needs more than the best grade that's asked of it")
  ExamResult { ..resit[position], grade }
}

fn regraded(resit: [ExamResult], position: Size, grade: Grade) -> List<ExamResult> {
  claim position < resit.size
    and result == resit.with_item_at(position, ExamResult { ..resit[position], grade })

  var changed = copy resit
  changed[position].grade = grade
  changed
}

fn Search.cost(self, resit: [ExamResult]) -> Cost {
  Cost {
    never_sat: resit.count(line => best_result(@results, line.subject) is none),
    steps: resit.sum(line => @steps_to(line.subject, line.grade)),
    subjects: resit.map(line => line.subject),
    grade_heights: resit.map(line => -line.grade.number),
  }
}

fn Search.effort(self, subject: Subject, grade: Grade) -> Effort {
  is_never_sat = best_result(@results, subject) is none
  Effort { is_never_sat, steps: @steps_to(subject, grade), subject }
}

fn Search.steps_to(self, subject: Subject, grade: Grade) -> Int {
  max((best_result(@results, subject)?.grade else :f9).number - grade.number, 0)
}

fn Search.accepting(self, subject: Subject) -> List<Requirement> {
  @courses.flat_map(course => course.requirements.filter(one => one.subjects.has(subject)))
}

// The fewest subjects that a requirement which accepts this one can choose from.
fn Search.narrowest_choice(self, subject: Subject) -> Size {
  @accepting(subject).map(one => one.subjects.size).min() else panic("some course accepts it")
}

// The only grades worth planning in this subject, with the lowest first.
fn Search.grades_asked(self, subject: Subject) -> List<Grade> {
  requirements = @accepting(subject)
  Grade.all.reversed().filter(grade => requirements.any(one => one.minimum == grade))
}

fn Search.top_grades(self, subjects: [Subject]) -> List<ExamResult> {
  claim result == at_top(subjects, @sitting)

  subjects.map(subject => ExamResult { sitting: @sitting, subject, grade: :a1 })
}

// The courses are closed, so only a fit that uses the resit can open one.
fn Search.gap_counts(self, resit: [ExamResult]) -> List<Size> {
  proved require is_at(resit, @sitting)
  claim result.size == @courses.size
  claim every at, course in @courses {
    (result[at] == 0) == qualifies(course, @results + resit) and every fit: Fit {
      if is_valid(course, @results + resit, fit) and fit.sittings.has(@sitting) {
        result[at] <= gaps(fit)
      }
    }
  }

  results = @results + resit
  proof only_the_resit_opens(self, resit)
  @courses.map(course => best_fit_with(course, results, @sitting).gap_count())
}

fn Search.opens_all(self, resit: [ExamResult]) -> Bool {
  proved require is_at(resit, @sitting)
  claim result == are_all_open(@courses, @results + resit)

  results = @results + resit
  proof only_the_resit_opens(self, resit)
  @courses.all(course => best_fit_with(course, results, @sitting).gap_count() == 0)
}
