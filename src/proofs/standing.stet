part of standing

// `improved` is `results` with an A1 in this subject in each sitting, or in one if there are none.
spec fn adds_top_grades(results: [ExamResult], subject: Subject, improved: [ExamResult]) -> Bool {
  every held in results {
    improved.has(held) and improved.has(ExamResult { sitting: held.sitting, subject, grade: :a1 })
  }
    and every held in improved { results.has(held) or held.subject == subject }
    and any held in improved { held.subject == subject and held.grade is :a1 }
}

// Take the added result out of the fit that it completes, and what's left has one gap.
proof fn one_result_fills_one_gap(course: Course, results: [ExamResult], subject: Subject) {
  claim if is_short_of(course, results, subject) {
    accepts(course, subject) and any fit: Fit { is_valid(course, results, fit) and gaps(fit) <= 1 }
  }

  prove every added: ExamResult {
    every full: Fit {
      if not qualifies(course, results)
          and is_valid(course, results + [added], full)
          and has_no_gap(full) {
        accepts(course, added.subject)
          and any fit: Fit { is_valid(course, results, fit) and gaps(fit) <= 1 }
      }
    }
  } by {
    if full.picks.find(added) is some(r) {
      spec rest = Fit { ..full, picks: full.picks.with_item_at(r, none) }
      prove gaps(full) == 0
      prove is_valid(course, results, rest) and gaps(rest) <= 1
    } else {
      prove is_valid(course, results, full)
    }
  }
}

// If any result in this subject completes a fit, an A1 in an existing sitting can take its place.
proof fn top_grade_stands_for_any(
  course: Course,
  results: [ExamResult],
  subject: Subject,
  improved: [ExamResult],
) {
  require adds_top_grades(results, subject, improved)
  claim if is_short_of(course, results, subject) { qualifies(course, improved) }

  prove every added: ExamResult {
    every full: Fit {
      if added.subject == subject
          and is_valid(course, results + [added], full)
          and has_no_gap(full) {
        qualifies(course, improved)
      }
    }
  } by {
    if results.any(held => held.sitting == added.sitting) {
      spec top = ExamResult { sitting: added.sitting, subject, grade: :a1 }
      top_grade_completes_the_fit(course, results, added, full, top, improved)
    } else if improved.first_where(held => held.subject == subject and held.grade is :a1)
        is some(top) {
      top_grade_completes_the_fit(course, results, added, full, top, improved)
    }
  }
}

proof fn top_grade_completes_the_fit(
  course: Course,
  results: [ExamResult],
  added: ExamResult,
  full: Fit,
  top: ExamResult,
  improved: [ExamResult],
) {
  require is_valid(course, results + [added], full), has_no_gap(full)
  require top.subject == added.subject, top.grade is :a1, improved.has(top)
  require every held in results {
    improved.has(held) and (held.sitting != added.sitting or held.sitting == top.sitting)
  }

  claim qualifies(course, improved)

  spec replaced = Fit {
    picks: full.picks.map(pick => if pick == added { top } else { pick }),
    sittings: full.sittings.map(sitting => if sitting == added.sitting {
      top.sitting
    } else {
      sitting
    }),
  }

  prove is_valid(course, improved, replaced) and has_no_gap(replaced)
}

// A subject fills only one requirement, so a fit uses at most one of the A1s that were added.
proof fn only_one_top_grade_is_used(
  course: Course,
  results: [ExamResult],
  subject: Subject,
  improved: [ExamResult],
) {
  require adds_top_grades(results, subject, improved), not qualifies(course, results)
  claim if qualifies(course, improved) { is_short_of(course, results, subject) }

  prove every full: Fit {
    if is_valid(course, improved, full) and has_no_gap(full) {
      is_short_of(course, results, subject)
    }
  }
}
