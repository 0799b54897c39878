part of retakes

// Doing better than was needed never loses a course.
proof fn a_better_grade_does_no_harm(
  course: Course,
  results: [ExamResult],
  worse: ExamResult,
  grade: Grade,
) {
  claim if grade.meets(worse.grade) and qualifies_with(course, results, worse) {
    qualifies_with(course, results, ExamResult { ..worse, grade })
  }

  better = ExamResult { ..worse, grade }
  prove every fit: Fit {
    if grade.meets(worse.grade) and is_valid(course, results + [worse], fit) and has_no_gap(fit) {
      qualifies(course, results + [better])
    }
  } by {
    spec improved = Fit {
      ..fit,
      picks: fit.picks.map(pick => if pick == worse { better } else { pick }),
    }

    prove is_valid(course, results + [better], improved) and has_no_gap(improved)
  }
}
