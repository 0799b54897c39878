// Which subjects are worth retaking. A retake is a new sitting with one result in it, so it counts
// toward each course's limit on sittings.
part proofs/retakes

import ./fitting { ExamResult, Fit, has_no_gap, is_valid, qualifies }
import ./grade { Grade }
import ./standing { Assessment, is_eligible }
import ./university { Course, Subject }

// `course` is a position in the university's list, and `needed` is the lowest grade that opens it.
pub data Opening { course: Size, needed: Grade }
pub data Retake { subject: Subject, openings: List<Opening> }

pub fn new_sitting(results: [ExamResult]) -> Size {
  claim every held in results { held.sitting != result }

  if results.max_by(held => held.sitting) is some(latest) { latest.sitting + 1 } else { 0 }
}

pub spec fn qualifies_with(course: Course, results: [ExamResult], retaken: ExamResult) -> Bool {
  qualifies(course, results + [retaken])
}

// The course is closed now, and a retake opens it with the needed grade or better, and no other.
pub spec fn is_opening(
  courses: [Course],
  results: [ExamResult],
  sitting: Size,
  subject: Subject,
  opening: Opening,
) -> Bool {
  opening.course < courses.size
    and not qualifies(courses[opening.course], results)
    and every grade: Grade {
      qualifies_with(courses[opening.course], results, ExamResult { sitting, subject, grade })
        == grade.meets(opening.needed)
    }
}

// Returns the subjects that would open a course, those that would open the most first. Ties go to
// a subject that has been sat before, then to the one that needs lower grades.
pub fn rank(
  courses: [Course],
  results: [ExamResult],
  assessments: [Assessment],
  subject_count: Size,
) -> List<Retake> {
  proved require assessments.size == courses.size
  proved require every at, assessment in assessments {
    (assessment.standing is :eligible) == qualifies(courses[at], results)
  }

  claim every retake in result {
    every opening in retake.openings {
      is_opening(courses, results, new_sitting(results), retake.subject, opening)
    }
  }

  sitting = new_sitting(results)
  var retakes = List<Retake>()
  for subject in 0..subject_count {
    var openings = List<Opening>()
    for course, assessment in assessments {
      // What wouldn't be enough in an old sitting isn't enough in a new one.
      if assessment.standing is not :one_short or not assessment.short_of.has(subject) { continue }
      if lowest_grade(courses[course], results, sitting, subject) is some(needed) {
        openings.push(Opening { course, needed })
      }
    }

    openings.sort_by(opening => -opening.needed.number)
    if not openings.is_empty() { retakes.push(Retake { subject, openings }) }
  }

  retakes.sort_by(
    retake => (
      -retake.openings.size,
      not results.any(held => held.subject == retake.subject),
      -retake.openings.sum(opening => opening.needed.number),
    )
  )
  retakes
}

// Returns the lowest grade in this subject and sitting with which the applicant would be eligible.
fn lowest_grade(course: Course, results: [ExamResult], sitting: Size, subject: Subject) -> Grade? {
  claim every grade: Grade {
    qualifies_with(course, results, ExamResult { sitting, subject, grade })
      == (result is some(needed) and grade.meets(needed))
  }

  prove every better: Grade {
    every worse: Grade {
      if better.meets(worse)
          and qualifies_with(course, results, ExamResult { sitting, subject, grade: worse }) {
        qualifies_with(course, results, ExamResult { sitting, subject, grade: better })
      }
    }
  } by {
    a_better_grade_does_no_harm(
      course,
      results,
      ExamResult { sitting, subject, grade: worse },
      better,
    )
  }

  var lowest: Grade? = none
  for grade in Grade.all {
    if not is_eligible(course, results + [ExamResult { sitting, subject, grade }]) { break }
    lowest = grade
  }

  lowest
}
