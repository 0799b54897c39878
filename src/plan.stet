// One resit for the picked courses, and what would follow from it. The planned grades are kept
// here, apart from the applicant's results, so that they never count as ones that were got.
import ./advice { Advice }
import ./fitting { ExamResult, Fit, best_fit, fit_to_show }
import ./resit { best_resit }
import ./retakes { new_sitting }
import ./standing { is_eligible }
import ./university { Subject }

// It's built whole and never edited, as the advice is.
pub type Plan {
  pub readonly advice: Frozen<Advice>,     // today's
  pub readonly sitting: Size,              // the resit's, which has none of today's results
  pub readonly grades: List<ExamResult>?,  // none if no resit would do, and empty if none is needed
  pub readonly opened: List<Size>,         // the closed courses that it would open, picked or not
}

pub fn Plan.new(advice: Frozen<Advice>, picked: [Size], ruled_out: [Subject]) -> Plan {
  university = advice.university
  sitting = new_sitting(advice.results)
  allowed = List
    .filled_by(university.subjects.size, subject => Subject(subject))
    .filter(subject => not ruled_out.has(subject))
  grades = best_resit(picked.map(at => university.courses[at]), advice.results, sitting, allowed)

  var opened = List<Size>()
  if grades is some(planned) and not planned.is_empty() {
    after = advice.results + planned
    for at, course in university.courses {
      is_closed = advice.assessments[at].standing is not :eligible
      if is_closed and is_eligible(course, after) { opened.push(at) }
    }
  }

  Plan { advice, sitting, grades, opened }
}

// A course's assignment as it would be after the resit if that opens it, and otherwise today's.
pub fn Plan.shown_fit(self, at: Size) -> Fit {
  if not @opened.has(at) { return @advice.shown_fit(at) }

  course = @advice.university.courses[at]
  after = @advice.results + (@grades else panic("only a resit opens a course"))
  fit_to_show(course, after, best_fit(course, after))
}
