import random
import ./model { biology, chemistry, course, credit, english, got, physics }
import ./standing { assess }
import ./university { Requirement }

fn ranked(courses: [Course], results: [ExamResult]) -> List<Retake> {
  rank(courses, results, courses.map(wanted => assess(wanted, results)), model.all_subjects.size)
}

fn needs(subject: Subject, minimum: Grade) -> Course {
  course(2, [credit([english]), Requirement { subjects: [subject], minimum }])
}

test "the subject that opens most is first, and each course has its own lowest grade" {
  courses = [needs(physics, :c6), needs(biology, :b3), needs(biology, :c6), needs(chemistry, :e8)]
  expect ranked(courses, [got(0, english, :c4), got(0, chemistry, :e8)]) == [
    Retake {
      subject: biology,
      openings: [Opening { course: 2, needed: :c6 }, Opening { course: 1, needed: :b3 }],
    },
    Retake { subject: physics, openings: [Opening { course: 0, needed: :c6 }] },
  ]
}

test "ties go to a subject that has been sat, and then to the lower grade" {
  courses = [needs(physics, :b3), needs(chemistry, :c6), needs(biology, :a1)]
  retakes = ranked(courses, [got(0, english, :c4), got(0, biology, :b2)])
  expect retakes.map(retake => retake.subject) == [biology, chemistry, physics]
}

test "a retake can't open a course if it would be a sitting too many" {
  requirements = [credit([english]), credit([physics]), credit([biology])]
  courses = [course(1, requirements), course(2, requirements), course(3, requirements)]
  together = ranked(courses, [got(0, english, :c4), got(0, physics, :c4)])
  expect together[0].openings.map(opening => opening.course) == [1, 2]
  apart = ranked(courses, [got(0, english, :c4), got(1, physics, :c4)])
  expect apart[0].openings.map(opening => opening.course) == [2]
}

test "it finds just what trying every grade in every subject does" {
  var found = 0
  for world in model.worlds(2000) {
    retakes = ranked([world.course], world.results)
    for subject in model.all_subjects {
      needed = retakes
        .first_where(retake => retake.subject == subject)
        .map(retake => retake.openings[0].needed)
      expect needed == model.lowest_retake(world.course, world.results, subject)

      // Nobody is sent to sit an exam for a grade that they already have.
      grade = needed else continue
      expect not world.results.any(
        held => held.subject == subject and Int(held.grade) <= Int(grade)
      )
      found += 1
    }
  }

  expect found > 300
}

test "it ranks many courses at once as the slow model does" {
  var rng = random.new(2), ties = 0, shared_subjects = 0
  for _ in 0..200 {
    courses = List.filled_by(rng.below(12), _ => model.any_course(edit rng))
    results = model.any_results(edit rng)
    retakes = ranked(courses, results)
    expect retakes == model.ranking(courses, results)

    ties += retakes.size - retakes.chunks_by(retake => retake.openings.size).size
    shared_subjects += retakes.count(retake => retake.openings.size > 1)
  }

  expect ties > 50 and shared_subjects > 50
}
