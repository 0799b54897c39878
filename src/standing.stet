// How close an applicant is to a course.
import ./fitting { ExamResult, Fit, best_fit, has_no_gap, is_valid, qualifies }
import ./university { Course, Subject }

// From best to worst.
pub table Standing | label: Str {
  eligible         | "eligible"
  one_short        | "one subject short"
  out_of_reach     | "out of reach"
}

// `short_of` lists the subjects in which a better grade would have been enough by itself.
pub data Assessment { standing: Standing, fit: Fit, short_of: List<Subject> = [] }

pub fn assess(course: Course, results: [ExamResult]) -> Assessment {
  claim (result.standing is :eligible) == qualifies(course, results)
  claim (result.standing is :eligible) == has_no_gap(result.fit)
  claim is_valid(course, results, result.fit)

  fit = best_fit(course, results)
  if fit.gap_count() == 0 { return Assessment { standing: :eligible, fit } }
  if fit.gap_count() > 1 { return Assessment { standing: :out_of_reach, fit } }

  // One gap isn't always one subject. If the only subject that fits the gap is filling another
  // requirement with a poor grade, improving it just moves the gap.
  short_of =
    course.subjects().filter(subject => is_eligible(course, with_top_grade(results, subject)))
  Assessment {
    standing: if short_of.is_empty() { :out_of_reach } else { :one_short },
    fit,
    short_of,
  }
}

pub fn is_eligible(course: Course, results: [ExamResult]) -> Bool {
  claim result == qualifies(course, results)

  best_fit(course, results).gap_count() == 0
}

// Adds an A1 in this subject to every sitting, so that using it never costs a sitting.
fn with_top_grade(results: [ExamResult], subject: Subject) -> List<ExamResult> {
  var sittings = Set.of(results.map(held => held.sitting))
  if sittings.is_empty() { _ = sittings.add(0) }
  results + sittings.map(sitting => ExamResult { sitting, subject, grade: :a1 })
}
