import random
import ./model { all_subjects, biology, chemistry, course, credit, english, got, physics }
import ./university { SittingLimit }

const resit = model.resit_sitting

fn planned(courses: [Course], results: [ExamResult]) -> List<ExamResult>? {
  best_resit(courses, results, resit, all_subjects)
}

test "courses that are open need nothing, even if there are none" {
  expect planned([], []) == []
    and planned([course(1, [credit([english])])], [got(0, english, :c6)]) == []
}

test "a closed course that allows one sitting needs even the subjects that were passed" {
  needs = [credit([english]), credit([physics])]
  expect planned([course(2, needs)], [got(0, english, :a1)]) == [got(resit, physics, :c6)]
  expect planned([course(1, needs)], [got(0, english, :a1)])
    == [got(resit, english, :c6), got(resit, physics, :c6)]
}

test "one new subject that serves two courses beats two that were sat" {
  courses = [course(2, [credit([physics, biology])]), course(2, [credit([chemistry, biology])])]
  expect planned(courses, [got(0, physics, :d7), got(0, chemistry, :d7)])
    == [got(resit, biology, :c6)]
}

test "a subject that was sat comes first, then fewer steps, and then the university's order" {
  courses = [course(2, [credit([biology, chemistry, physics])])]
  expect planned(courses, []) == [got(resit, physics, :c6)]
  expect planned(courses, [got(0, biology, :f9)]) == [got(resit, biology, :c6)]
  expect planned(courses, [got(0, physics, :e8), got(0, biology, :f9), got(1, biology, :d7)])
    == [got(resit, biology, :c6)]
}

test "where either of two subjects could take the higher grade, the later one does" {
  high = Requirement { subjects: [physics, chemistry], minimum: :b3 }
  expect planned([course(1, [high, credit([physics, chemistry])])], [])
    == [got(resit, physics, :c6), got(resit, chemistry, :b3)]
}

test "a plan has up to nine subjects" {
  subjects = List.filled_by(10, subject => Size(subject))
  needs = subjects.map(subject => credit([subject]))
  expect best_resit([course(1, needs[..5]), course(1, needs[4..9])], [], 0, subjects)?.size == 9
  expect best_resit([course(1, needs[..5]), course(1, needs[5..])], [], 0, subjects) is none
}

data Wish { courses: List<Course>, results: List<ExamResult>, allowed: List<Subject> }

// Half of them have requirements that share two groups and two grades, so that many plans tie.
fn any_wish(edit rng: random.Rng) -> Wish {
  var courses = List.filled_by(rng.between(1, 3), _ => model.any_course(edit rng))
  var results = model.any_results(edit rng)
  if rng.below(2) == 0 {
    groups = [all_subjects, all_subjects.filter(_ => rng.below(3) > 0)]
    for edit wanted in courses {
      for edit requirement in wanted.requirements {
        minimum: Grade = if rng.below(4) == 0 { :b3 } else { :c6 }
        requirement = Requirement { subjects: groups[rng.below(2)], minimum }
      }
    }

    results.retain(_ => rng.below(2) == 0)
  }

  Wish { courses, results, allowed: all_subjects.filter(_ => rng.below(6) > 0) }
}

fn Wish.is_met_by(self, lines: [ExamResult]) -> Bool {
  @courses.all(wanted => model.fewest_gaps(wanted, @results + lines) == 0)
}

test "it's the plan that the slow model chooses, in whatever order the courses come" {
  set_time_limit(120s)
  var rng = random.new(1), sizes = Map<Int, Int>()
  for _ in 0..1500 {
    Wish { courses, results, allowed } = any_wish(edit rng)
    plan = best_resit(courses, results, resit, allowed)
    expect plan == model.best_plan(courses, results, allowed)
    expect plan == best_resit(courses.reversed(), results.reversed(), resit, allowed)
    sizes.increment(plan?.size else -1)
  }

  for size in -1..=5 { expect (sizes.get(size) else 0) > 20 }
}

// This asks only whether courses open, so it shares nothing with either way of finding a plan.
test "a plan works, no grade in it could be lower, and no fewer subjects would do" {
  set_time_limit(120s)
  var rng = random.new(2)
  for _ in 0..400 {
    wish = any_wish(edit rng)
    plan = best_resit(wish.courses, wish.results, resit, wish.allowed)
    for bits in 0..1 << all_subjects.size {
      subjects = wish.allowed.filter(subject => ((bits >> subject) & 1) == 1)
      if plan is some(lines) and lines.size <= subjects.size { continue }
      expect not wish.is_met_by(subjects.map(subject => got(resit, subject, :a1)))
    }

    lines = plan else continue
    expect wish.is_met_by(lines)
    for at, line in lines {
      expect wish.allowed.has(line.subject)
      lower = got(resit, line.subject, Grade.all[Int(line.grade) + 1])
      expect not wish.is_met_by(lines[..at] + [lower] + lines[at + 1..])
    }
  }
}

fn any_of(subjects: [Subject], count: Size, max_sittings: SittingLimit) -> Course {
  course(max_sittings, List.filled(count, credit(subjects)))
}

const sixty: List<Subject> = List.filled_by(60, subject => Subject(subject))

// There are billions of ways to choose them.
test "it doesn't try every set of subjects that would do" {
  results = sixty[30..].map(subject => got(subject % 6, subject, :b3))
  expect best_resit([any_of(sixty, 9, 1)], [], 0, sixty)
    == sixty[..9].map(subject => got(0, subject, :c6))
  expect best_resit([any_of(sixty, 14, 2)], results, 6, sixty)
    == [30, 31, 32, 33, 34, 36, 37, 38, 39].map(subject => got(6, subject, :c6))
}

test "it doesn't try every set of subjects that wouldn't do, where the courses share none" {
  apart = sixty.chunks(20).map(group => any_of(group, 3, 2))
  expect best_resit(apart, [], 0, sixty)?.size == 9
  expect best_resit([any_of(sixty[..20], 4, 2)] + apart[1..], [], 0, sixty) is none
}

test "a subject that's already filling a requirement can't take a later one's place" {
  expect planned([any_of(all_subjects, 2, 2)], [got(0, english, :a1)]) == [got(resit, physics, :c6)]
}
