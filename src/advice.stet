// Everything that follows from one applicant's results at one university.
part proofs/advice

import ./fitting {
  ExamResult, Fit, fit_to_show, has_fewest_gaps, has_fewest_sittings, has_no_gap, is_valid,
  qualifies,
}
import ./grade { Grade }
import ./retakes {
  Opening, Retake, can_open, has_each_useful_subject, is_opening, is_ranked, is_right_retake,
  new_sitting, rank,
}
import ./standing { Assessment, Standing, assess, has_best_fit, has_right_standing, is_short_of }
import ./university { Course, NameNumber, Subject, University, own_name }

// It's built whole and never edited, so the answers can't fall behind the results.
pub type Advice {
  pub readonly university: Frozen<University>,
  pub readonly results: List<ExamResult>,
  pub readonly assessments: List<Assessment>,  // one for each of the university's courses
  pub readonly retakes: List<Retake>,          // best first
  retake_sitting: Size,
}
  claim @assessments.size == @university.courses.size
  claim every at, assessment in @assessments {
    is_right(@university.courses[at], @results, assessment)
  }

  claim every held in @results { held.sitting != @retake_sitting }
  claim every retake in @retakes {
    is_right_retake(@university.courses, @results, @retake_sitting, retake)
  }

  claim has_each_useful_subject(
    @university.courses, @results, @retake_sitting, @university.subjects.size, @retakes,
  )
  claim is_ranked(@results, @retakes)

// A grade opens the same courses whichever of its subject's names it's typed under.
pub proof fn names_make_no_difference(one: Advice, another: Advice, course: Size) {
  require one.university == another.university, course < one.university.courses.size
  require has_under_any_name(one.results, another.results)
  require has_under_any_name(another.results, one.results)
  claim one.assessments[course].standing == another.assessments[course].standing

  spec wanted = one.university.courses[course]
  renaming_loses_nothing(wanted, one.results, another.results)
  renaming_loses_nothing(wanted, another.results, one.results)
  prove every subject: Subject {
    is_short_of(wanted, one.results, subject) == is_short_of(wanted, another.results, subject)
  } by {
    renaming_leaves_it_short(wanted, one.results, another.results, subject)

    // The same argument goes the other way.
    renaming_leaves_it_short(wanted, another.results, one.results, subject)
  }
}

// `results` has each of the `lines`, though perhaps under another of its subject's names.
spec fn has_under_any_name(results: [ExamResult], lines: [ExamResult]) -> Bool {
  every line in lines {
    any held in results { is_renamed(line, held) }
  }
}

spec fn is_renamed(was: ExamResult, now: ExamResult) -> Bool {
  now.sitting == was.sitting and now.subject == was.subject and now.grade == was.grade
}

spec fn is_right(course: Course, results: [ExamResult], assessment: Assessment) -> Bool {
  has_right_standing(course, results, assessment) and has_best_fit(course, results, assessment)
}

pub fn Advice.new(university: Frozen<University>, results: [ExamResult]) -> Advice {
  claim result.university == university and result.results == results

  assessments = university.courses.map(course => assess(course, results))
  retakes = rank(university.courses, results, assessments, university.subjects.size)
  Advice { university, results, assessments, retakes, retake_sitting: new_sitting(results) }
}

// Replaces one line of a certificate, or removes it if `grade` is none. Each of a subject's
// names has a line of its own.
pub fn Advice.with_grade(
  self,
  sitting: Size,
  subject: Subject,
  grade: Grade?,
  name_number: NameNumber = own_name,
) -> Advice {
  claim result.university == @university

  // The grade that it replaces no longer counts, and no other changes.
  claim every held: ExamResult {
    result.results.has(held)
      == if held.sitting == sitting
          and held.subject == subject
          and held.name_number == name_number {
            grade == held.grade
          } else {
            @results.has(held)
          }
  }

  var results = @results.filter(held => cell_of(held) != (sitting, subject, name_number))
  if grade is some(given) {
    results.push(ExamResult { sitting, subject, grade: given, name_number })
  }

  // Ties between equal grades go by this order, and shouldn't depend on which was typed first.
  results.sort_by(held => cell_of(held))
  Advice.new(@university, results)
}

fn cell_of(held: ExamResult) -> (Size, Subject, NameNumber) {
  (held.sitting, held.subject, held.name_number)
}

// The later sittings move down to take its place.
pub fn Advice.without_sitting(self, removed: Size) -> Advice {
  claim result.university == @university

  // Each sitting that's left has just the grades of one that was there before.
  claim every held in result.results {
    any was in @results { is_renumbered(was, removed, held) }
  }

  claim every was in @results {
    if was.sitting != removed {
      any held in result.results { is_renumbered(was, removed, held) }
    }
  }

  // Taking a certificate away never opens a course, as it could if two others became one.
  claim every course: Course {
    if qualifies(course, result.results) { qualifies(course, @results) }
  }

  results = @results.filter(held => held.sitting != removed).map(held => {
    if held.sitting > removed { ExamResult { ..held, sitting: held.sitting - 1 } } else { held }
  })

  prove every course: Course {
    if qualifies(course, results) { qualifies(course, @results) }
  } by {
    renumbering_opens_nothing(course, @results, removed, results)
  }

  Advice.new(@university, results)
}

spec fn is_renumbered(was: ExamResult, removed: Size, now: ExamResult) -> Bool {
  now.subject == was.subject
    and now.name_number == was.name_number
    and now.grade == was.grade
    and was.sitting == if now.sitting < removed { now.sitting } else { now.sitting + 1 }
}

pub fn Advice.grade(
  self,
  sitting: Size,
  subject: Subject,
  name_number: NameNumber = own_name,
) -> Grade? {
  @results.first_where(held => cell_of(held) == (sitting, subject, name_number))?.grade
}

pub fn Advice.standing(self, course: Size) -> Standing { @assessments[course].standing }

pub fn Advice.count(self, standing: Standing) -> Size {
  @assessments.count(assessment => assessment.standing == standing)
}

// The assignment on a course's page. It takes a longer search than a standing does, so it's worked
// out for the page that's open, and not for every course at every grade.
pub fn Advice.shown_fit(self, course: Size) -> Fit {
  require course < @university.courses.size
  claim has_fewest_gaps(@university.courses[course], @results, result)
  claim has_fewest_sittings(@university.courses[course], @results, result)
  claim has_no_gap(result) == (@assessments[course].standing is :eligible)

  fit_to_show(@university.courses[course], @results, @assessments[course].fit)
}

// Each subject whose retake would open this course, with the lowest grade that would.
pub fn Advice.retakes_for(self, course: Size) -> List<(Subject, Grade)> {
  claim every (subject, needed) in result {
    is_opening(@university.courses, @results, @retake_sitting, subject, Opening { course, needed })
  }

  claim every subject in 0..@university.subjects.size {
    if course < @university.courses.size
        and can_open(@university.courses[course], @results, @retake_sitting, subject) {
      any choice in result { choice.0 == subject }
    }
  }

  @retakes.filter_map(retake => {
    opening = try retake.openings.first_where(opening => opening.course == course)
    (retake.subject, opening.needed)
  })
}

// How many courses are one subject short, but have no room for a retake's sitting.
pub fn Advice.blocked_count(self) -> Int {
  opened = Set.of(@retakes.flat_map(retake => retake.openings.map(opening => opening.course)))
  @count(:one_short) - opened.size
}
