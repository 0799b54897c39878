// Fits an applicant's results to one course's requirements.
import ./grade { Grade }
import ./matching
import ./university { Course, NameNumber, Requirement, Subject, own_name }

// One line of a certificate. `sitting` tells the certificates apart. `name_number` says which of
// its names this one gives the subject, which makes no difference to what the grade can fill.
pub data ExamResult {
  sitting: Size,
  subject: Subject,
  grade: Grade,
  name_number: NameNumber = own_name,
}

// The best in any sitting, under any of the subject's names. Of equal ones, it's the first.
pub fn best_result(results: [ExamResult], subject: Subject) -> ExamResult? {
  results.filter(held => held.subject == subject).min_by(held => held.grade.number)
}

// `picks` has the result that fills each of a course's requirements, or none where there's a gap.
// `sittings` has the sittings that they come from.
pub data Fit { picks: List<ExamResult?>, sittings: List<Size> }

pub spec fn is_valid(course: Course, results: [ExamResult], fit: Fit) -> Bool {
  is_assignment(course.requirements, results, fit) and fit.sittings.size <= course.max_sittings
}

// Every rule but the limit on sittings.
pub spec fn is_assignment(requirements: [Requirement], results: [ExamResult], fit: Fit) -> Bool {
  fit.picks.size == requirements.size
    and every r in 0..requirements.size {
      if fit.picks[r] is some(pick) {
        results.has(pick)
          and requirements[r].subjects.has(pick.subject)
          and pick.grade.meets(requirements[r].minimum)
          and fit.sittings.has(pick.sitting)
      }
    }
    and every a in 0..requirements.size {
      every b in 0..requirements.size {
        if a != b and fit.picks[a] is some(one) and fit.picks[b] is some(another) {
          one.subject != another.subject
        }
      }
    }
}

pub spec fn has_no_gap(fit: Fit) -> Bool {
  every pick in fit.picks { pick is not none }
}

pub spec fn gaps(fit: Fit) -> Int { fit.picks.count(pick => pick is none) }

// `sittings` names each sitting that a pick comes from once, and no other.
pub spec fn has_no_spare_sitting(fit: Fit) -> Bool {
  fit.sittings.all_distinct(sitting => sitting) and every sitting in fit.sittings {
    any pick in fit.picks { pick?.sitting == sitting }
  }
}

// Some valid assignment of subjects fills every requirement.
pub spec fn qualifies(course: Course, results: [ExamResult]) -> Bool {
  any fit: Fit { is_valid(course, results, fit) and has_no_gap(fit) }
}

// It's valid, and no valid fit has fewer gaps.
pub spec fn has_fewest_gaps(course: Course, results: [ExamResult], fit: Fit) -> Bool {
  is_valid(course, results, fit) and has_no_spare_sitting(fit) and every other: Fit {
    if is_valid(course, results, other) { gaps(fit) <= gaps(other) }
  }
}

// No valid fit fills as many requirements from fewer sittings.
pub spec fn has_fewest_sittings(course: Course, results: [ExamResult], fit: Fit) -> Bool {
  every other: Fit {
    if is_valid(course, results, other) and gaps(other) <= gaps(fit) {
      fit.sittings.size <= other.sittings.size
    }
  }
}

pub fn Fit.gap_count(self) -> Size {
  claim result == gaps(self), (result == 0) == has_no_gap(self)

  @picks.count(pick => pick is none)
}

// Lower is better.
fn Fit.grade_numbers(self) -> List<Int> { @picks.filter_map(pick => pick?.grade.number) }

// Returns a fit with as few gaps as there can be. Where there's a choice, it prefers better grades.
pub fn best_fit(course: Course, results: [ExamResult]) -> Fit {
  claim has_fewest_gaps(course, results, result)
  claim has_no_gap(result) == qualifies(course, results)

  choose_sittings(course, best_first(results), [])
}

// Returns a fit with no more gaps than any that counts this sitting toward the course's limit. That
// leaves fewer sittings to choose, so it's quicker than `best_fit`.
pub fn best_fit_with(course: Course, results: [ExamResult], sitting: Size) -> Fit {
  claim is_valid(course, results, result)
  claim every other: Fit {
    if is_valid(course, results, other) and other.sittings.has(sitting) {
      gaps(result) <= gaps(other)
    }
  }

  choose_sittings(course, best_first(results), [sitting])
}

// Returns the fit for a page, which has the fewest gaps, then the fewest sittings, and then the
// best total of grades.
pub fn fit_to_show(course: Course, results: [ExamResult], best: Fit) -> Fit {
  proved require has_fewest_gaps(course, results, best)
  claim has_fewest_gaps(course, results, result), has_fewest_sittings(course, results, result)

  var fit = with_fewest_sittings(course, results, best)
  improve_total(course.requirements, best_first(results), [], edit fit)
  fit
}

// Returns a fit that fills as much as `best` does, from as few sittings as there can be.
fn with_fewest_sittings(course: Course, results: [ExamResult], best: Fit) -> Fit {
  proved require has_fewest_gaps(course, results, best)
  claim has_fewest_gaps(course, results, result), has_fewest_sittings(course, results, result)

  var stricter = copy course
  for limit in 1..best.sittings.size {
    invariant every other: Fit {
      if is_valid(course, results, other) and gaps(other) <= gaps(best) {
        min(limit, best.sittings.size) <= other.sittings.size
      }
    }

    stricter.max_sittings = limit
    fit = choose_sittings(stricter, best_first(results), [])
    if fit.gap_count() == best.gap_count() { return fit }
  }

  best
}

// Replaces `best` if a fit that counts the sittings in `kept` fills as much, from no more sittings,
// with a better total. It divides the sittings as `choose_sittings` does.
fn improve_total(requirements: [Requirement], results: [ExamResult], kept: [Size], edit best: Fit) {
  claim gaps(best) <= gaps(old best), best.sittings.size <= (old best).sittings.size
  claim best == old best
    or (is_assignment(requirements, results, best) and has_no_spare_sitting(best))

  usable = results.filter(held => kept.size < best.sittings.size or kept.has(held.sitting))
  fullest = assign(requirements, usable)
  if fullest.gap_count() > best.gap_count() { return }

  // More sittings may fill more, but no fit of the size of `best` can beat this one's best grades.
  unlimited = without_worst_grades(requirements, usable, fullest)
  to_beat = best.grade_numbers()
  if unlimited.grade_numbers().sorted().first_items(to_beat.size).sum() >= to_beat.sum() { return }
  if unlimited.sittings.size <= best.sittings.size {
    best = unlimited
    return
  }

  next = unlimited.sittings.first_where(sitting => not kept.has(sitting))
    else panic("it uses more sittings than are kept")
  improve_total(requirements, results, kept + [next], edit best)
  improve_total(requirements, results.filter(held => held.sitting != next), kept, edit best)
}

// The results come best first. This goes up from the worst, and drops each that the rest can do
// without. A result counts the same whichever requirement it fills, so that leaves the best total.
fn without_worst_grades(requirements: [Requirement], results: [ExamResult], start: Fit) -> Fit {
  proved require is_assignment(requirements, results, start), has_no_spare_sitting(start)
  claim is_assignment(requirements, results, result), has_no_spare_sitting(result)
  claim gaps(result) <= gaps(start)

  var fit = start, left = copy results
  for held in reverse results {
    fewer = left.filter(other => other != held)
    if fit.picks.has(held) {
      without = assign(requirements, fewer)
      if without.gap_count() > fit.gap_count() { continue }
      fit = without
    }

    left = fewer
  }

  fit
}

fn best_first(results: [ExamResult]) -> List<ExamResult> {
  results.sorted_by(held => held.grade.number)
}

// Returns the best fit among those that count the sittings in `kept` toward the course's limit.
// If the best results are spread over too many sittings, it tries with and without one of them.
fn choose_sittings(course: Course, results: [ExamResult], kept: [Size]) -> Fit {
  proved require kept.size <= course.max_sittings, kept.all_distinct(sitting => sitting)
  claim is_valid(course, results, result), has_no_spare_sitting(result)
  claim every other: Fit {
    if is_valid(course, results, other) and counts_all(other, kept) { gaps(result) <= gaps(other) }
  }

  if kept.size == course.max_sittings {
    fit = assign(course.requirements, results.filter(held => kept.has(held.sitting)))
    proof pigeonhole(fit.sittings, sitting => sitting, kept)
    prove every other: Fit {
      if is_valid(course, results, other) and counts_all(other, kept) {
        is_assignment(course.requirements, results.filter(held => kept.has(held.sitting)), other)
      }
    } by {
      pigeonhole(kept, sitting => sitting, other.sittings)
    }

    return fit
  }

  unlimited = assign(course.requirements, results)
  if unlimited.sittings.size <= course.max_sittings { return unlimited }

  next = unlimited.sittings.first_where(sitting => not kept.has(sitting))
    else panic("it uses more sittings than are kept")
  keeping = choose_sittings(course, results, kept + [next])
  if keeping.gap_count() <= unlimited.gap_count() { return keeping }

  others = results.filter(held => held.sitting != next)
  dropping = choose_sittings(course, others, kept)

  // Any valid fit either counts `next` or does without it, so one of the two searches covers it.
  prove every other: Fit {
    if is_valid(course, results, other) and counts_all(other, kept) {
      if other.sittings.has(next) {
        counts_all(other, kept + [next])
      } else {
        is_valid(course, others, other)
      }
    }
  }

  if dropping.gap_count() < keeping.gap_count() { dropping } else { keeping }
}

// Fills as many requirements as it can, from any number of sittings. It prefers earlier results.
fn assign(requirements: [Requirement], results: [ExamResult]) -> Fit {
  claim is_assignment(requirements, results, result), has_no_spare_sitting(result)
  claim every sitting in result.sittings {
    any held in results { held.sitting == sitting }
  }

  claim every other: Fit {
    if is_assignment(requirements, results, other) { gaps(result) <= gaps(other) }
  }

  options = requirements.map(requirement => subjects_for(requirement, results))
  subjects = matching.largest_matching(options)
  prove every other: Fit {
    if is_assignment(requirements, results, other) {
      matching.unfilled_count(subjects) <= gaps(other)
    }
  } by {
    spec theirs = other.picks.map(pick => pick?.subject)
    prove matching.is_matching(options, theirs)

    // Their subjects leave just the gaps that their picks do.
    unfilled_count_is_gap_count(theirs, other.picks)
  }

  picks = List.filled_by(requirements.size, r => {
    results.first_where(held => subjects[r] == held.subject and fills(held, requirements[r]))
  })

  proof unfilled_count_is_gap_count(subjects, picks)
  Fit { picks, sittings: sittings_of(picks) }
}

pub fn fills(held: ExamResult, requirement: Requirement) -> Bool {
  held.grade.meets(requirement.minimum) and requirement.subjects.has(held.subject)
}

fn subjects_for(requirement: Requirement, results: [ExamResult]) -> List<Subject> {
  claim every held in results {
    if fills(held, requirement) { result.has(held.subject) }
  }

  claim every subject in result {
    any held in results { held.subject == subject and fills(held, requirement) }
  }

  results.filter(held => fills(held, requirement)).map(held => held.subject)
}

fn sittings_of(picks: [ExamResult?]) -> List<Size> {
  claim result.all_distinct(sitting => sitting)
  claim every pick in picks {
    if pick is some(held) { result.has(held.sitting) }
  }

  claim every sitting in result {
    any pick in picks { pick?.sitting == sitting }
  }

  var sittings = List<Size>()
  for pick in picks {
    if pick is some(held) { _ = sittings.push_unique(held.sitting) }
  }

  sittings
}

spec fn counts_all(fit: Fit, sittings: [Size]) -> Bool {
  every sitting in sittings { fit.sittings.has(sitting) }
}

proof fn unfilled_count_is_gap_count(subjects: [Size?], picks: [ExamResult?]) {
  require subjects.size == picks.size
  require every r in 0..picks.size { (subjects[r] is none) == (picks[r] is none) }
  claim matching.unfilled_count(subjects) == picks.count(pick => pick is none)
}
