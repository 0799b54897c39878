// Which subjects are worth retaking. A retake is a new sitting with one result in it, so it counts
// toward each course's limit on sittings.
part proofs/retakes

import ./fitting { ExamResult, Fit, has_no_gap, is_valid, qualifies }
import ./grade { Grade }
import ./standing { Assessment, has_right_standing, is_eligible }
import ./university { Course, Subject }

// `course` is a position in the university's list, and `needed` is the lowest grade that opens it.
pub data Opening { course: Size, needed: Grade }
pub data Retake { subject: Subject, openings: List<Opening> }

pub fn new_sitting(results: [ExamResult]) -> Size {
  claim every held in results { held.sitting != result }

  if results.max_by(held => held.sitting) is some(latest) { latest.sitting + 1 } else { 0 }
}

pub spec fn qualifies_with(course: Course, results: [ExamResult], retaken: ExamResult) -> Bool {
  qualifies(course, results + [retaken])
}

// The course is closed now, and a retake opens it with the needed grade or better, and no other.
pub spec fn is_opening(
  courses: [Course],
  results: [ExamResult],
  sitting: Size,
  subject: Subject,
  opening: Opening,
) -> Bool {
  opening.course < courses.size
    and not qualifies(courses[opening.course], results)
    and every grade: Grade {
      qualifies_with(courses[opening.course], results, ExamResult { sitting, subject, grade })
        == grade.meets(opening.needed)
    }
}

// The course is closed now, and a retake would open it at some grade.
pub spec fn can_open(
  course: Course,
  results: [ExamResult],
  sitting: Size,
  subject: Subject,
) -> Bool {
  opaque
  not qualifies(course, results) and any grade: Grade {
    qualifies_with(course, results, ExamResult { sitting, subject, grade })
  }
}

// It has every course that the subject can open, once each, with the lowest grades first.
pub spec fn is_right_retake(
  courses: [Course],
  results: [ExamResult],
  sitting: Size,
  retake: Retake,
) -> Bool {
  every opening in retake.openings {
    is_opening(courses, results, sitting, retake.subject, opening)
  }
    and every at, course in courses {
      if can_open(course, results, sitting, retake.subject) {
        any opening in retake.openings { opening.course == at }
      }
    }
    and retake.openings.all_distinct(opening => opening.course)
    and every i in 1..retake.openings.size {
      retake.openings[i - 1].needed.number >= retake.openings[i].needed.number
    }
}

// It has each subject that can open a course, once, and no other.
pub spec fn has_each_useful_subject(
  courses: [Course],
  results: [ExamResult],
  sitting: Size,
  subject_count: Size,
  retakes: [Retake],
) -> Bool {
  every retake in retakes { retake.subject < subject_count and retake.openings.size > 0 }
    and retakes.all_distinct(retake => retake.subject)
    and every subject in 0..subject_count {
      every course in courses {
        if can_open(course, results, sitting, subject) {
          any retake in retakes { retake.subject == subject }
        }
      }
    }
}

pub spec fn is_ranked(results: [ExamResult], retakes: [Retake]) -> Bool {
  every later in 0..retakes.size {
    every earlier in 0..later { outranks(results, retakes[earlier], retakes[later]) }
  }
}

// The subject that opens more courses comes first. Ties go to one that has been sat before, then to
// the one that needs lower grades in all, and then to the one that the university lists first.
spec fn outranks(results: [ExamResult], a: Retake, b: Retake) -> Bool {
  if a.openings.size != b.openings.size { return a.openings.size > b.openings.size }
  if was_sat(results, a.subject) != was_sat(results, b.subject) {
    return was_sat(results, a.subject)
  }

  if ease(a) != ease(b) { return ease(a) > ease(b) }
  a.subject < b.subject
}

spec fn was_sat(results: [ExamResult], subject: Subject) -> Bool {
  any held in results { held.subject == subject }
}

spec fn ease(retake: Retake) -> Int { retake.openings.sum(opening => opening.needed.number) }

pub spec fn are_standings_right(
  courses: [Course],
  results: [ExamResult],
  assessments: [Assessment],
) -> Bool {
  assessments.size == courses.size
    and every at, assessment in assessments { has_right_standing(courses[at], results, assessment) }
}

// Returns the subjects that would open a course, with the most useful first.
pub fn rank(
  courses: [Course],
  results: [ExamResult],
  assessments: [Assessment],
  subject_count: Size,
) -> List<Retake> {
  proved require are_standings_right(courses, results, assessments)
  claim every retake in result {
    is_right_retake(courses, results, new_sitting(results), retake)
  }

  claim has_each_useful_subject(courses, results, new_sitting(results), subject_count, result)
  claim is_ranked(results, result)

  sitting = new_sitting(results)
  var retakes = List<Retake>()
  for subject in 0..subject_count {
    invariant has_each_useful_subject(courses, results, sitting, subject, retakes)

    retake = retake_of(courses, results, assessments, sitting, subject)
    if not retake.openings.is_empty() { retakes.push(retake) }
  }

  sort_best_first(edit retakes, results)
  retakes
}

fn sort_best_first(edit retakes: List<Retake>, results: [ExamResult]) {
  proved require is_in_subject_order(retakes)
  claim is_permutation(retakes, old retakes), is_ranked(results, retakes)

  retakes.sort_by(
    retake => (
      -retake.openings.size,
      not results.any(held => held.subject == retake.subject),
      -retake.openings.sum(opening => opening.needed.number),
    )
  )
}

fn retake_of(
  courses: [Course],
  results: [ExamResult],
  assessments: [Assessment],
  sitting: Size,
  subject: Subject,
) -> Retake {
  proved require are_standings_right(courses, results, assessments)
  claim result.subject == subject and is_right_retake(courses, results, sitting, result)

  var openings = List<Opening>()
  for course, assessment in assessments {
    invariant every opening in openings {
      opening.course < course and is_opening(courses, results, sitting, subject, opening)
    }

    invariant openings.all_distinct(opening => opening.course)
    invariant every at in 0..course {
      if can_open(courses[at], results, sitting, subject) {
        any opening in openings { opening.course == at }
      }
    }

    // What wouldn't be enough in an old sitting isn't enough in a new one.
    proof only_a_missing_subject_opens(courses[course], results, assessment, sitting, subject)
    if assessment.standing is not :one_short or not assessment.short_of.has(subject) { continue }
    if lowest_grade(courses[course], results, sitting, subject) is some(needed) {
      openings.push(Opening { course, needed })
    }
  }

  openings.sort_by(opening => -opening.needed.number)
  Retake { subject, openings }
}

// Returns the lowest grade in this subject and sitting with which the applicant would be eligible.
fn lowest_grade(course: Course, results: [ExamResult], sitting: Size, subject: Subject) -> Grade? {
  claim every grade: Grade {
    qualifies_with(course, results, ExamResult { sitting, subject, grade })
      == (result is some(needed) and grade.meets(needed))
  }

  prove every better: Grade {
    every worse: Grade {
      if better.meets(worse)
          and qualifies_with(course, results, ExamResult { sitting, subject, grade: worse }) {
        qualifies_with(course, results, ExamResult { sitting, subject, grade: better })
      }
    }
  } by {
    a_better_grade_does_no_harm(
      course,
      results,
      ExamResult { sitting, subject, grade: worse },
      better,
    )
  }

  var lowest: Grade? = none
  for grade in Grade.all {
    if not is_eligible(course, results + [ExamResult { sitting, subject, grade }]) { break }
    lowest = grade
  }

  lowest
}
