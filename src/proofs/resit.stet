part of resit

spec fn is_at(resit: [ExamResult], sitting: Size) -> Bool {
  every line in resit { line.sitting == sitting }
}

spec fn at_top(subjects: [Subject], sitting: Size) -> [ExamResult] {
  subjects.map(subject => ExamResult { sitting, subject, grade: :a1 })
}

// An A1 in each of these subjects would open every course.
spec fn would_do(search: Search, subjects: [Subject]) -> Bool {
  are_all_open(search.courses, search.results + at_top(subjects, search.sitting))
}

spec fn finishes(
  search: Search,
  chosen: [Subject],
  undecided: [Subject],
  room: Int,
  added: [Subject],
) -> Bool {
  added.size <= room
    and every subject in added { undecided.has(subject) }
    and would_do(search, chosen + added)
}

// The chosen subjects would do, with at most `room` of the undecided ones.
spec fn can_finish(search: Search, chosen: [Subject], undecided: [Subject], room: Int) -> Bool {
  opaque
  any added: List<Subject> { finishes(search, chosen, undecided, room, added) }
}

spec fn are_apart(chosen: [Subject], undecided: [Subject]) -> Bool {
  undecided.all_distinct(subject => subject)
    and every subject in undecided { not chosen.has(subject) }
}

// It's a resit in at most `size` of these subjects, and it opens every course.
spec fn is_found(search: Search, best: List<ExamResult>?, subjects: [Subject], size: Int) -> Bool {
  best is some(resit)
    and resit.size <= size
    and every line in resit {
      line.sitting == search.sitting and subjects.has(line.subject)
    }
    and are_all_open(search.courses, search.results + resit)
}

spec fn stands_in(course: Course, results: [ExamResult], subject: Subject, other: Subject) -> Bool {
  every place in course.requirements {
    if place.subjects.has(other) {
      place.subjects.has(subject)
        and (course.max_sittings == 1 or every held in results {
          every one in course.requirements {
            not (held.subject == subject
              and one.subjects.has(subject)
              and held.grade.meets(one.minimum))
          }
        })
    }
  }
}

// The results have this line's grade or a better one, in its subject and at this sitting.
pub spec fn has_got(results: [ExamResult], sitting: Size, line: ExamResult) -> Bool {
  any got in results { is_as_good(got, sitting, line) }
}

spec fn is_as_good(got: ExamResult, sitting: Size, line: ExamResult) -> Bool {
  got.sitting == sitting and got.subject == line.subject and got.grade.meets(line.grade)
}

// A fit for the planned grades is one for the later results, once those take their places.
pub proof fn better_grades_do_no_harm(
  course: Course,
  results: [ExamResult],
  resit: [ExamResult],
  planned_at: Size,
  later: [ExamResult],
  sat_at: Size,
) {
  require every held in results { held.sitting != planned_at and later.has(held) }
  require every line in resit {
    line.sitting == planned_at
      and (has_got(later, sat_at, line) or not accepts(course, line.subject))
  }

  claim if qualifies(course, results + resit) { qualifies(course, later) }

  prove every fit: Fit {
    if is_valid(course, results + resit, fit) and has_no_gap(fit) { qualifies(course, later) }
  } by {
    spec real = Fit {
      picks: fit.picks.map(pick => real_pick(pick, planned_at, later, sat_at)),
      sittings: fit.sittings.map(sitting => if sitting == planned_at { sat_at } else { sitting }),
    }

    prove is_valid(course, later, real) and has_no_gap(real)
  }
}

spec fn real_pick(
  pick: ExamResult?,
  planned_at: Size,
  later: [ExamResult],
  sat_at: Size,
) -> ExamResult? {
  line = try pick
  if line.sitting != planned_at { return line }
  later.first_where(got => is_as_good(got, sat_at, line))
}

proof fn more_results_close_nothing(courses: [Course], results: [ExamResult], resit: [ExamResult]) {
  claim every course in courses {
    if qualifies(course, results) { qualifies(course, results + resit) }
  }
}

proof fn only_the_resit_opens(search: Search, resit: [ExamResult]) {
  require is_at(resit, search.sitting)
  claim every course in search.courses {
    every fit: Fit {
      if is_valid(course, search.results + resit, fit) and has_no_gap(fit) {
        fit.sittings.has(search.sitting)
      }
    }
  }
}

// If a resit opens every course, so do A1s in any subjects that include its useful ones.
proof fn top_grades_would_do(search: Search, resit: [ExamResult], subjects: [Subject]) {
  require is_at(resit, search.sitting), are_all_open(search.courses, search.results + resit)
  require every line in resit {
    every course in search.courses {
      if accepts(course, line.subject) { subjects.has(line.subject) }
    }
  }

  claim would_do(search, subjects)

  spec later = search.results + at_top(subjects, search.sitting)
  prove every course in search.courses { qualifies(course, later) } by {
    better_grades_do_no_harm(course, search.results, resit, search.sitting, later, search.sitting)
  }
}

proof fn more_subjects_would_do(search: Search, fewer: [Subject], more: [Subject]) {
  require every subject in fewer { more.has(subject) }
  claim if would_do(search, fewer) { would_do(search, more) }

  if would_do(search, fewer) {
    top_grades_would_do(search, at_top(fewer, search.sitting), more)
  }
}

proof fn any_resit_is_in_reach(
  search: Search,
  resit: List<ExamResult>,
  undecided: [Subject],
  room: Int,
) {
  require is_at(resit, search.sitting), are_all_open(search.courses, search.results + resit)
  require resit.size <= room
  require every line in resit {
    every course in search.courses {
      if accepts(course, line.subject) { undecided.has(line.subject) }
    }
  }

  claim can_finish(search, [], undecided, room)

  spec added = resit.map(line => line.subject).filter(subject => undecided.has(subject))
  top_grades_would_do(search, resit, [] + added)

  // So its own undecided subjects are a way to finish.
  prove finishes(search, [], undecided, room, added)
}

proof fn all_of_them_would_do(search: Search, chosen: [Subject], undecided: [Subject], room: Int) {
  claim if can_finish(search, chosen, undecided, room) { would_do(search, chosen + undecided) }

  prove every added: List<Subject> {
    if finishes(search, chosen, undecided, room, added) { would_do(search, chosen + undecided) }
  }
}

spec fn is_near(search: Search, course: Course, chosen: [Subject], room: Int) -> Bool {
  any fit: Fit {
    is_valid(course, search.results + at_top(chosen, search.sitting), fit)
      and fit.sittings.has(search.sitting)
      and gaps(fit) <= room
  }
}

proof fn each_subject_fills_one_gap(
  search: Search,
  chosen: [Subject],
  undecided: [Subject],
  room: Int,
) {
  claim if can_finish(search, chosen, undecided, room) {
    every course in search.courses { is_near(search, course, chosen, room) }
  }

  prove every added: List<Subject> {
    every course in search.courses {
      every full: Fit {
        if added.size <= room
            and is_valid(course, search.results + at_top(chosen + added, search.sitting), full)
            and has_no_gap(full) {
          is_near(search, course, chosen, room)
        }
      }
    }
  } by {
    without_the_added(search, course, chosen, added, full)
  }
}

// Take the added subjects out of the fit that they complete, and each leaves at most one gap.
proof fn without_the_added(
  search: Search,
  course: Course,
  chosen: [Subject],
  added: [Subject],
  full: Fit,
) {
  require is_valid(course, search.results + at_top(chosen + added, search.sitting), full)
  require has_no_gap(full), full.sittings.has(search.sitting)
  claim is_near(search, course, chosen, added.size)

  spec held = search.results + at_top(chosen, search.sitting)
  spec rest = Fit {
    ..full,
    picks: full.picks.map(pick => if is_among(pick, held) { pick } else { none }),
  }

  spec lost = full.picks.filter(pick => not is_among(pick, held))
  prove is_valid(course, held, rest)
  prove gaps(rest) == lost.size
  prove full.picks.all_distinct(pick => subject_of(pick))
  pigeonhole(lost, pick => subject_of(pick), added)
}

spec fn is_among(pick: ExamResult?, results: [ExamResult]) -> Bool {
  pick is some(held) and results.has(held)
}

spec fn subject_of(pick: ExamResult?) -> Subject { pick?.subject else 0 }

// A way to finish has the first undecided subject, or one that it can replace, or only the rest.
proof fn finishes_with_or_without(
  search: Search,
  chosen: [Subject],
  undecided: [Subject],
  rest: [Subject],
  room: Int,
) {
  require undecided.size > 0, are_apart(chosen, undecided)
  require every other in undecided[1..] {
    rest.has(other)
      or every course in search.courses { stands_in(course, search.results, undecided[0], other) }
  }

  claim if can_finish(search, chosen, undecided, room) {
    can_finish(search, chosen + [undecided[0]], undecided[1..], room - 1)
      or can_finish(search, chosen, rest, room)
  }

  spec next = undecided[0]
  prove every added: List<Subject> {
    if finishes(search, chosen, undecided, room, added) {
      can_finish(search, chosen + [next], undecided[1..], room - 1)
        or can_finish(search, chosen, rest, room)
    }
  } by {
    if added.has(next) {
      spec others = added.filter(subject => subject != next)
      more_subjects_would_do(search, chosen + added, chosen + [next] + others)
      prove finishes(search, chosen + [next], undecided[1..], room - 1, others)
    } else if added.first_where(subject => not rest.has(subject)) is some(other) {
      spec others = added.filter(subject => subject != other)
      prove every course in search.courses {
        qualifies(course, search.results + at_top(chosen + [next] + others, search.sitting))
      } by {
        a_stand_in_would_do(search, course, chosen + added, chosen + [next] + others, next, other)
      }

      prove finishes(search, chosen + [next], undecided[1..], room - 1, others)
    } else {
      // It has neither, so it needs only the rest.
      prove finishes(search, chosen, rest, room, added)
    }
  }
}

// The stand-in fills the requirement that the other subject did, and isn't filling another.
proof fn a_stand_in_would_do(
  search: Search,
  course: Course,
  before: [Subject],
  after: [Subject],
  subject: Subject,
  other: Subject,
) {
  require stands_in(course, search.results, subject, other),
    not before.has(subject),
    after.has(subject)
  require every kept in before { kept == other or after.has(kept) }
  require qualifies(course, search.results + at_top(before, search.sitting))
  claim qualifies(course, search.results + at_top(after, search.sitting))

  spec was = ExamResult { sitting: search.sitting, subject: other, grade: :a1 }
  spec now = ExamResult { ..was, subject }
  spec later = search.results + at_top(after, search.sitting)
  prove every full: Fit {
    if is_valid(course, search.results + at_top(before, search.sitting), full)
        and has_no_gap(full) {
      qualifies(course, later)
    }
  } by {
    if full.picks.find(was) is some(r) {
      prove every pick in full.picks { pick?.subject != subject }
      spec swapped = Fit { ..full, picks: full.picks.with_item_at(r, now) }
      prove is_valid(course, later, swapped) and has_no_gap(swapped)
    } else {
      prove is_valid(course, later, full)
    }
  }
}
