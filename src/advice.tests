import ./model { course, credit, english, got, physics }

fn advice_for(results: [ExamResult]) -> Advice {
  needs = [credit([english]), credit([physics])]
  Advice.new(Frozen.of(University { courses: [course(1, needs), course(2, needs)] }), results)
}

fn Advice.standings(self) -> List<Standing> { @assessments.map(assessment => assessment.standing) }

test "the standings follow each change of grade" {
  advice = advice_for([got(0, english, :b2)]).with_grade(1, physics, :c5)
  expect advice.standings() == [:one_short, :eligible] and advice.count(:eligible) == 1
  expect advice.with_grade(0, physics, :c6).standings() == [:eligible, :eligible]
  expect advice.with_grade(1, physics, :d7).standings() == [:one_short, :one_short]
  expect advice.with_grade(1, physics, none).grade(1, physics) is none
}

test "the order in which grades are typed makes no difference" {
  expect advice_for([]).with_grade(1, english, :b2).with_grade(0, english, :b2).assessments
    == advice_for([]).with_grade(0, english, :b2).with_grade(1, english, :b2).assessments
}

test "removing a sitting keeps the others apart" {
  advice = advice_for([got(0, english, :b2), got(1, english, :a1), got(2, physics, :c4)])
  expect advice.without_sitting(1).results == [got(0, english, :b2), got(1, physics, :c4)]
}

test "removing a sitting between two others doesn't open a course that takes only one" {
  advice = advice_for([got(0, english, :b2), got(1, english, :f9), got(2, physics, :c4)])
  expect advice.without_sitting(1).standings() == [:one_short, :eligible]
  expect advice.without_sitting(each(0, 2)).count(:eligible) == 0
}
