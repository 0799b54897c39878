import ./model { biology, chemistry, course, credit, english, got, physics }
import ./university { Requirement }

const science = course(1, [credit([english]), credit([physics]), credit([physics, chemistry])])

test "a course is eligible, one subject short or out of reach" {
  results = [got(0, english, :c6), got(0, physics, :b2), got(0, chemistry, :c4)]
  expect assess(science, results).standing == :eligible
  expect assess(science, results[1..]).standing == :one_short
  expect assess(science, results[2..]).standing == :out_of_reach
  expect assess(science, []).standing == :out_of_reach
}

test "it names each subject that would have been enough" {
  wanted = course(1, [credit([physics, biology]), credit([physics, chemistry])])
  expect assess(wanted, [got(0, physics, :b2)]).short_of == [chemistry, biology]
}

test "a credit in a sitting that can't be counted leaves the applicant one short" {
  results = [got(0, physics, :b2), got(0, chemistry, :c4), got(1, english, :a1)]
  expect assess(science, results).short_of == [english]
}

test "one gap is out of reach if it takes two subjects to close it" {
  wanted =
    course(1, [credit([english]), Requirement { subjects: [english, physics], minimum: :e8 }])
  assessment = assess(wanted, [got(0, english, :d7)])
  expect assessment.fit.gap_count() == 1 and assessment.standing == :out_of_reach
}

test "it agrees with changing each line of each certificate in turn" {
  var seen = Map<Standing, Int>()
  for world in model.worlds(2000) {
    Assessment { standing, short_of, .. } = assess(world.course, world.results)
    expect short_of == model.short_of(world.course, world.results)
    expect standing == model.standing_for(world.course, world.results)
    seen.increment(standing)
  }

  expect Standing.all.all(standing => (seen.get(standing) else 0) > 300)
}
