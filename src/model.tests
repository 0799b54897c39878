// A slow, plain version of the spec's rules, and small worlds to try it on. It calls none of the
// program's functions.
import random
import ./fitting { ExamResult }
import ./grade { Grade }
import ./retakes { Opening, Retake }
import ./standing { Standing }
import ./university { Course, Requirement, SittingLimit, Subject }

pub const english: Subject = 0
pub const physics: Subject = 1
pub const chemistry: Subject = 2
pub const biology: Subject = 3
pub const music: Subject = 4
pub const all_subjects: List<Subject> = [english, physics, chemistry, biology, music]

// An invented applicant has at most this many sittings, which are numbered from 0.
pub const sitting_count = 5

// A retake or a planned resit is the sitting after all of those.
pub const resit_sitting = sitting_count

pub fn credit(subjects: [Subject]) -> Requirement { Requirement { subjects, minimum: :c6 } }

pub fn course(max_sittings: SittingLimit, requirements: [Requirement]) -> Course {
  Course { name: "Course", max_sittings, requirements }
}

pub fn got(sitting: Size, subject: Subject, grade: Grade) -> ExamResult {
  ExamResult { sitting, subject, grade }
}

// Tries every result, and none, for every requirement.
pub fn fewest_gaps(wanted: Course, results: [ExamResult]) -> Int {
  fewest_gaps_from(wanted, results, 0, [])
}

fn fewest_gaps_from(wanted: Course, results: [ExamResult], at: Size, used: [ExamResult]) -> Int {
  requirement = wanted.requirements.get(at) else return 0
  var fewest = 1 + fewest_gaps_from(wanted, results, at + 1, used)
  for held in results {
    if can_fill(wanted, requirement, held, used) {
      fewest = min(fewest, fewest_gaps_from(wanted, results, at + 1, used + [held]))
    }
  }

  fewest
}

fn can_fill(
  wanted: Course,
  requirement: Requirement,
  held: ExamResult,
  used: [ExamResult],
) -> Bool {
  requirement.subjects.has(held.subject)
    and Int(held.grade) <= Int(requirement.minimum)
    and used.all(other => other.subject != held.subject)
    and Set.of((used + [held]).map(other => other.sitting)).size <= wanted.max_sittings
}

// Tries every set of certificates, for the smallest that leaves no more gaps than they all do.
pub fn fewest_sittings(wanted: Course, results: [ExamResult]) -> Int {
  gaps = fewest_gaps(wanted, results)
  var fewest = sitting_count
  has_resit = results.any(held => held.sitting == resit_sitting)
  for bits in 0..1 << (sitting_count + Int(has_resit)) {
    presented = results.filter(held => ((bits >> held.sitting) & 1) == 1)
    size = Set.of(presented.map(held => held.sitting)).size
    if size < fewest and fewest_gaps(wanted, presented) == gaps { fewest = size }
  }

  fewest
}

// Tries every assignment, for the total of the one with the fewest gaps, sittings and then points.
pub fn best_total(wanted: Course, results: [ExamResult]) -> Int {
  best_score_from(wanted, results, 0, []).2
}

fn best_score_from(
  wanted: Course,
  results: [ExamResult],
  at: Size,
  used: [ExamResult],
) -> (Int, Int, Int) {
  requirement = wanted.requirements.get(at) else {
    sittings = Set.of(used.map(held => held.sitting)).size
    return (at - used.size, sittings, used.sum(held => Int(held.grade) + 1))
  }

  var best = best_score_from(wanted, results, at + 1, used)
  for held in results {
    if can_fill(wanted, requirement, held, used) {
      score = best_score_from(wanted, results, at + 1, used + [held])
      if score < best { best = score }
    }
  }

  best
}

pub fn standing_for(wanted: Course, results: [ExamResult]) -> Standing {
  if fewest_gaps(wanted, results) == 0 { return :eligible }
  if short_of(wanted, results).is_empty() { :out_of_reach } else { :one_short }
}

pub fn short_of(wanted: Course, results: [ExamResult]) -> List<Subject> {
  if fewest_gaps(wanted, results) == 0 { return [] }
  all_subjects.filter(subject => {
    for sitting in 0..sitting_count {
      if fewest_gaps(wanted, results + [got(sitting, subject, :a1)]) == 0 { return true }
    }

    false
  })
}

pub fn lowest_retake(wanted: Course, results: [ExamResult], subject: Subject) -> Grade? {
  if fewest_gaps(wanted, results) == 0 { return none }
  Grade.all.last_where(
    grade => fewest_gaps(wanted, results + [got(resit_sitting, subject, grade)]) == 0
  )
}

// Goes through the subjects in order, and puts each just ahead of the first that it beats.
pub fn ranking(courses: [Course], results: [ExamResult]) -> List<Retake> {
  var retakes = List<Retake>()
  for subject in all_subjects {
    lowest = courses.map(wanted => lowest_retake(wanted, results, subject))
    var retake = Retake { subject, openings: [] }
    for needed in Grade.all.reversed() {
      for at, grade in lowest {
        if grade == needed { retake.openings.push(Opening { course: at, needed }) }
      }
    }

    if retake.openings.is_empty() { continue }
    place = retakes.find_where(other => worth(retake, results) > worth(other, results))
    retakes.insert(place else retakes.size, retake)
  }

  retakes
}

fn worth(retake: Retake, results: [ExamResult]) -> (Int, Bool, Int) {
  was_sat = results.map(held => held.subject).has(retake.subject)
  (retake.openings.size, was_sat, retake.openings.sum(opening => Int(opening.needed)))
}

// Every resit that has just what one assignment for each course needs from it. Any other that opens
// them all has a subject or a grade to spare. This takes the first in NOTES.md's order.
pub fn best_plan(
  courses: [Course],
  results: [ExamResult],
  allowed: [Subject],
) -> List<ExamResult>? {
  var plans: List<List<ExamResult>> = [[]]
  for wanted in courses {
    needs = Set.of(resit_needs(wanted, results, allowed, [])).keys()
    plans = Set.of(plans.flat_map(plan => needs.map(need => merged(plan + need)))).keys()
  }

  plans.filter(plan => plan.size <= 9).min_by(plan => plan_order(plan, results))
}

// What each way to fill the rest of a course's requirements would need from the resit.
fn resit_needs(
  wanted: Course,
  results: [ExamResult],
  allowed: [Subject],
  used: [ExamResult],
) -> List<List<ExamResult>> {
  requirement = wanted.requirements.get(used.size)
    else return [merged(used.filter(held => held.sitting == resit_sitting))]
  (results + allowed.map(subject => got(resit_sitting, subject, requirement.minimum)))
    .filter(held => can_fill(wanted, requirement, held, used))
    .flat_map(held => resit_needs(wanted, results, allowed, used + [held]))
}

// The best grade in each subject, in the university's order.
fn merged(lines: [ExamResult]) -> List<ExamResult> {
  var sorted = lines.sorted_by(line => (line.subject, Int(line.grade)))
  sorted.dedup_by(line => line.subject)
  sorted
}

fn plan_order(
  plan: [ExamResult],
  results: [ExamResult],
) -> (Int, Int, Int, List<Subject>, List<Int>) {
  var never_sat = 0, steps = 0
  for line in plan {
    held = results.filter(held => held.subject == line.subject).map(held => Int(held.grade))
    if held.is_empty() { never_sat += 1 }
    from = held.min() else Int(Grade.f9)
    if from > Int(line.grade) { steps += from - Int(line.grade) }
  }

  (plan.size, never_sat, steps, plan.map(line => line.subject), plan.map(line => -Int(line.grade)))
}

pub data World { course: Course, results: List<ExamResult> }

// There are so few subjects that requirements and sittings often overlap.
pub fn worlds(count: Size) -> List<World> {
  var rng = random.new(1)
  List.filled_by(count, _ => World { course: any_course(edit rng), results: any_results(edit rng) })
}

pub fn any_course(edit rng: random.Rng) -> Course {
  requirements = List.filled_by(1 + rng.below(5), _ => Requirement {
    subjects: all_subjects.filter(_ => rng.below(2) == 0),
    minimum: Grade.all[2 + rng.below(6)],
  })

  course(1 + rng.below(3), requirements)
}

pub fn any_results(edit rng: random.Rng) -> List<ExamResult> {
  var results = List<ExamResult>()
  for sitting in 0..rng.below(sitting_count + 1) {
    for subject in all_subjects {
      if rng.below(2) == 0 { results.push(got(sitting, subject, Grade.all[rng.below(9)])) }
    }
  }

  rng.shuffle(edit results)
  results
}
