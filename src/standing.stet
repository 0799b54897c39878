// How close an applicant is to a course.
part proofs/standing

import ./fitting {
  ExamResult, Fit, best_fit, gaps, has_fewest_gaps, has_no_gap, is_valid, qualifies,
}
import ./university { Course, Subject, accepts }

// From best to worst.
pub table Standing | label: Str {
  eligible         | "eligible"
  one_short        | "one subject short"
  out_of_reach     | "out of reach"
}

// `fit` may use more sittings than it needs, so a page shows `Advice.shown_fit` instead.
// `short_of` lists the subjects in which a better grade would have been enough by itself.
pub data Assessment { standing: Standing, fit: Fit, short_of: List<Subject> = [] }

// The course is closed, and one more result in this subject, at some grade and in some sitting,
// would open it.
pub spec fn is_short_of(course: Course, results: [ExamResult], subject: Subject) -> Bool {
  opaque
  not qualifies(course, results) and any added: ExamResult {
    added.subject == subject and qualifies(course, results + [added])
  }
}

pub spec fn has_right_standing(
  course: Course,
  results: [ExamResult],
  assessment: Assessment,
) -> Bool {
  (assessment.standing is :eligible) == qualifies(course, results)
    and (assessment.standing is :one_short) == (assessment.short_of.size > 0)
    and every subject: Subject {
      assessment.short_of.has(subject) == is_short_of(course, results, subject)
    }
}

pub spec fn has_best_fit(course: Course, results: [ExamResult], assessment: Assessment) -> Bool {
  has_fewest_gaps(course, results, assessment.fit)
    and (assessment.standing is :eligible) == has_no_gap(assessment.fit)
}

pub fn assess(course: Course, results: [ExamResult]) -> Assessment {
  claim has_right_standing(course, results, result), has_best_fit(course, results, result)

  // The page of a course that's one subject short shows just one gap.
  claim if result.standing is :one_short { gaps(result.fit) == 1 }

  fit = best_fit(course, results)
  prove every subject: Subject {
    if is_short_of(course, results, subject) { gaps(fit) <= 1 and accepts(course, subject) }
  } by {
    one_result_fills_one_gap(course, results, subject)
  }

  if fit.gap_count() == 0 { return Assessment { standing: :eligible, fit } }
  if fit.gap_count() > 1 { return Assessment { standing: :out_of_reach, fit } }

  // One gap isn't always one subject. If the only subject that fits the gap is filling another
  // requirement with a poor grade, improving it just moves the gap.
  short_of = subjects_that_would_open(course, results)
  Assessment {
    standing: if short_of.is_empty() { :out_of_reach } else { :one_short },
    fit,
    short_of,
  }
}

pub fn is_eligible(course: Course, results: [ExamResult]) -> Bool {
  claim result == qualifies(course, results)

  best_fit(course, results).gap_count() == 0
}

fn subjects_that_would_open(course: Course, results: [ExamResult]) -> List<Subject> {
  proved require not qualifies(course, results)
  claim every subject: Subject {
    result.has(subject) == (accepts(course, subject) and is_short_of(course, results, subject))
  }

  var found = List<Subject>()
  subjects = course.subjects()
  for at, subject in subjects {
    invariant every tried: Subject {
      found.has(tried) == (subjects[..at].has(tried) and is_short_of(course, results, tried))
    }

    improved = with_top_grade(results, subject)
    proof top_grade_stands_for_any(course, results, subject, improved)
    proof only_one_top_grade_is_used(course, results, subject, improved)
    if is_eligible(course, improved) { found.push(subject) }
  }

  found
}

// Adds an A1 in this subject to every sitting, so that using it never costs a sitting.
fn with_top_grade(results: [ExamResult], subject: Subject) -> List<ExamResult> {
  claim adds_top_grades(results, subject, result)

  var sittings = Set.of(results.map(held => held.sitting))
  if sittings.is_empty() { _ = sittings.add(0) }
  results + sittings.map(sitting => ExamResult { sitting, subject, grade: :a1 })
}
