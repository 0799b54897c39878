// Everything that follows from one applicant's results at one university.
import ./fitting { ExamResult, has_no_gap, is_valid, qualifies }
import ./grade { Grade }
import ./standing { Assessment, Standing, assess }
import ./university { Course, Subject, University }

// It's built whole and never edited, so the answers can't fall behind the results.
pub type Advice {
  pub readonly university: Frozen<University>,
  pub readonly results: List<ExamResult>,
  pub readonly assessments: List<Assessment>,  // one for each of the university's courses
}
  claim @assessments.size == @university.courses.size
  claim every at, assessment in @assessments {
    is_right(@university.courses[at], @results, assessment)
  }

spec fn is_right(course: Course, results: [ExamResult], assessment: Assessment) -> Bool {
  is_valid(course, results, assessment.fit)
    and (assessment.standing is :eligible) == qualifies(course, results)
    and (assessment.standing is :eligible) == has_no_gap(assessment.fit)
}

pub fn Advice.new(university: Frozen<University>, results: [ExamResult]) -> Advice {
  claim result.university == university and result.results == results

  assessments = university.courses.map(course => assess(course, results))
  Advice { university, results, assessments }
}

// Replaces one line of a certificate, or removes it if `grade` is none.
pub fn Advice.with_grade(self, sitting: Size, subject: Subject, grade: Grade?) -> Advice {
  // The grade that it replaces no longer counts, and no other changes.
  claim every held: ExamResult {
    result.results.has(held)
      == if held.sitting == sitting and held.subject == subject {
        grade == held.grade
      } else {
        @results.has(held)
      }
  }

  var results = @results.filter(held => held.sitting != sitting or held.subject != subject)
  if grade is some(given) { results.push(ExamResult { sitting, subject, grade: given }) }

  // Ties between equal grades go by this order, and shouldn't depend on which was typed first.
  results.sort_by(held => (held.sitting, held.subject))
  Advice.new(@university, results)
}

// The later sittings move down to take its place.
pub fn Advice.without_sitting(self, removed: Size) -> Advice {
  results = @results.filter(held => held.sitting != removed).map(held => {
    if held.sitting > removed { ExamResult { ..held, sitting: held.sitting - 1 } } else { held }
  })

  Advice.new(@university, results)
}

pub fn Advice.grade(self, sitting: Size, subject: Subject) -> Grade? {
  @results.first_where(held => held.sitting == sitting and held.subject == subject)?.grade
}

pub fn Advice.best_result(self, subject: Subject) -> ExamResult? {
  @results.filter(held => held.subject == subject).min_by(held => held.grade.number)
}

pub fn Advice.count(self, standing: Standing) -> Size {
  @assessments.count(assessment => assessment.standing == standing)
}
