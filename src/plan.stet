// One resit for the picked courses, and what would follow from it. The planned grades are kept
// here, apart from the applicant's results, so that they never count as ones that were got.
import ./advice { Advice }
import ./choices { Choices }
import ./fitting {
  ExamResult, Fit, best_fit, fit_to_show, has_fewest_gaps, has_fewest_sittings, has_no_gap,
  qualifies,
}
import ./resit { are_all_open, best_resit, better_grades_do_no_harm, has_got, is_allowed }
import ./retakes { new_sitting }
import ./standing { is_eligible }
import ./university { Course, Subject }

// It's built whole and never edited, as the advice is.
pub type Plan {
  pub readonly advice: Frozen<Advice>,     // today's
  pub readonly sitting: Size,              // the resit's, which has none of today's results
  pub readonly grades: List<ExamResult>?,  // none if no resit would do, and empty if none is needed
  pub readonly opened: List<Size>,         // the closed courses that it would open, picked or not
}
  claim every held in @advice.results { held.sitting != @sitting }
  claim if @grades is some(planned) {
    every line in planned { line.sitting == @sitting }
  }
  claim @opened.all_distinct(at => at)
    and every at in @opened { at < @advice.university.courses.size }
  claim every at, course in @advice.university.courses {
    @opened.has(at)
      == (not qualifies(course, @advice.results)
        and @grades is some(planned)
        and qualifies(course, @advice.results + planned))
  }

// It's at most nine of the university's subjects, with none that's ruled out, at this sitting.
spec fn may_sit(advice: Advice, ruled_out: [Subject], sitting: Size, resit: [ExamResult]) -> Bool {
  resit.size <= 9 and every line in resit {
    line.sitting == sitting
      and line.subject < advice.university.subjects.size
      and not ruled_out.has(line.subject)
  }
}

spec fn opens_picks(advice: Advice, picked: [Size], resit: [ExamResult]) -> Bool {
  every at in picked {
    at < advice.university.courses.size
      and qualifies(advice.university.courses[at], advice.results + resit)
  }
}

pub fn Plan.new(advice: Frozen<Advice>, picked: [Size], ruled_out: [Subject]) -> Plan {
  claim result.advice == advice
  claim if result.grades is some(planned) {
    may_sit(advice, ruled_out, result.sitting, planned) and opens_picks(advice, picked, planned)
  }

  // If any resit would open the picks, there's a plan, and it has no more subjects.
  claim every other: List<ExamResult> {
    if may_sit(advice, ruled_out, result.sitting, other) and opens_picks(advice, picked, other) {
      result.grades is some(planned) and planned.size <= other.size
    }
  }

  university = advice.university
  sitting = new_sitting(advice.results)
  courses = picked.map(at => university.courses[at])
  allowed = allowed_subjects(university.subjects.size, ruled_out)
  grades = best_resit(courses, advice.results, sitting, allowed)

  var opened = List<Size>()
  if grades is some(planned) and not planned.is_empty() {
    after = advice.results + planned
    for at, course in university.courses {
      is_closed = advice.assessments[at].standing is not :eligible
      if is_closed and is_eligible(course, after) { opened.push(at) }
    }
  }

  Plan { advice, sitting, grades, opened }
}

fn allowed_subjects(subject_count: Size, ruled_out: [Subject]) -> List<Subject> {
  claim result.all_distinct(subject => subject)
  claim every subject: Subject {
    result.has(subject) == (subject < subject_count and not ruled_out.has(subject))
  }

  subjects = List.filled_by(subject_count, subject => Subject(subject))
  subjects.filter(subject => not ruled_out.has(subject))
}

// A course's assignment as it would be after the resit if that opens it, and otherwise today's.
pub fn Plan.shown_fit(self, at: Size) -> Fit {
  require at < @advice.university.courses.size
  claim if @opened.has(at) {
    @grades is some(planned)
      and has_no_gap(result)
      and is_for_page(@advice.university.courses[at], @advice.results + planned, result)
  } else {
    is_for_page(@advice.university.courses[at], @advice.results, result)
  }

  if not @opened.has(at) { return @advice.shown_fit(at) }

  course = @advice.university.courses[at]
  after = @advice.results + (@grades else panic("only a resit opens a course"))
  fit_to_show(course, after, best_fit(course, after))
}

spec fn is_for_page(course: Course, results: [ExamResult], fit: Fit) -> Bool {
  has_fewest_gaps(course, results, fit) and has_fewest_sittings(course, results, fit)
}

// All that a plan depends on.
pub data Request { advice: Frozen<Advice>, choices: Choices }

// A plan, with the sittings to present for each pick that's open, or would be. Choosing those can
// take seconds too, so it isn't left to the screen.
pub data ReadyPlan { plan: Plan, sittings_to_present: Map<Size, List<Size>> }

// A plan can take minutes, so it stays with its request, which may be out of date by then.
pub type Answer {
  pub readonly request: Request,
  pub readonly ready: Frozen<ReadyPlan>?,  // none if the search was stopped, as by a panic
}
  claim if @ready is some(ready) {
    ready.plan.advice == @request.advice and is_made_for(ready.plan, @request.choices)
  }

pub spec fn is_made_for(plan: Plan, choices: Choices) -> Bool {
  if Plan.new(plan.advice, choices.picked, choices.ruled_out) returns made { plan == made }
}

pub fn Answer.new(request: Request) -> Answer {
  plan = Plan.new(request.advice, request.choices.picked, request.choices.ruled_out)
  open = request.choices.picked.filter(at => {
    plan.opened.has(at) or request.advice.assessments[at].standing is :eligible
  })

  sittings_to_present = Map.of(open, at => (at, plan.shown_fit(at).sittings.sorted()))
  Answer { request, ready: Frozen.of(ReadyPlan { plan, sittings_to_present }) }
}

pub fn Answer.stopped(request: Request) -> Answer { Answer { request, ready: none } }

// Getting the planned grades or better, at any one sitting, opens each course that's promised.
pub proof fn a_plan_keeps_its_promise(plan: Plan, at: Size, later: [ExamResult], sitting: Size) {
  require plan.opened.has(at)
  require every held in plan.advice.results { later.has(held) }
  require plan.grades is some(planned) and every line in planned { has_got(later, sitting, line) }
  claim qualifies(plan.advice.university.courses[at], later)

  if plan.grades is some(planned) {
    better_grades_do_no_harm(
      plan.advice.university.courses[at],
      plan.advice.results,
      planned,
      plan.sitting,
      later,
      sitting,
    )
  }
}
