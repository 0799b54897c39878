part of retakes

// Doing better than was needed never loses a course.
proof fn a_better_grade_does_no_harm(
  course: Course,
  results: [ExamResult],
  worse: ExamResult,
  grade: Grade,
) {
  claim if grade.meets(worse.grade) and qualifies_with(course, results, worse) {
    qualifies_with(course, results, ExamResult { ..worse, grade })
  }

  better = ExamResult { ..worse, grade }
  prove every fit: Fit {
    if grade.meets(worse.grade) and is_valid(course, results + [worse], fit) and has_no_gap(fit) {
      qualifies(course, results + [better])
    }
  } by {
    spec improved = Fit {
      ..fit,
      picks: fit.picks.map(pick => if pick == worse { better } else { pick }),
    }

    prove is_valid(course, results + [better], improved) and has_no_gap(improved)
  }
}

proof fn only_a_missing_subject_opens(
  course: Course,
  results: [ExamResult],
  assessment: Assessment,
  sitting: Size,
  subject: Subject,
) {
  require has_right_standing(course, results, assessment)
  claim if can_open(course, results, sitting, subject) {
    assessment.standing is :one_short and assessment.short_of.has(subject)
  }
}

spec fn is_in_subject_order(retakes: [Retake]) -> Bool {
  every later in 0..retakes.size {
    every earlier in 0..later { retakes[earlier].subject < retakes[later].subject }
  }
}
