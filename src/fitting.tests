import ./model { World, biology, chemistry, course, credit, english, got, physics }

test "a subject is saved for the requirement that has no other" {
  fit = best_fit(course(1, [credit([physics, biology]), credit([physics])]), [
    got(0, physics, :a1),
    got(0, biology, :c6),
  ])
  expect fit.picks == [got(0, biology, :c6), got(0, physics, :a1)]
}

test "a subject that was sat twice still fills only one requirement" {
  fit = best_fit(course(2, [credit([physics, biology]), credit([physics, chemistry])]), [
    got(0, physics, :b3),
    got(1, physics, :a1),
  ])
  expect fit.picks == [got(1, physics, :a1), none]
}

test "C6 is a credit, and D7 isn't" {
  expect best_fit(course(1, [credit([english])]), [got(0, english, :c6)]).gap_count() == 0
  expect best_fit(course(1, [credit([english])]), [got(0, english, :d7)]).gap_count() == 1
}

test "each sitting that's allowed can fill another gap" {
  needs = [credit([english]), credit([physics]), credit([biology])]
  results = [got(0, english, :a1), got(1, physics, :a1), got(2, biology, :a1)]
  expect [1, 2, 3, 4].map(limit => best_fit(course(limit, needs), results).gap_count())
    == [2, 1, 0, 0]
}

test "the sitting with the best grade is left out if the others do better without it" {
  fit = best_fit(course(2, [credit([english]), credit([physics]), credit([biology])]), [
    got(0, english, :a1),
    got(1, english, :c6),
    got(1, physics, :c6),
    got(2, biology, :c6),
  ])
  expect fit.gap_count() == 0 and fit.sittings == [1, 2]
}

test "it leaves as few gaps as trying every assignment does" {
  for world in model.worlds(5000) {
    expect best_fit(world.course, world.results).gap_count()
      == model.fewest_gaps(world.course, world.results)
  }
}

test "it uses as few sittings as trying every set of certificates does" {
  var saved = 0
  for World { course: wanted, results } in model.worlds(3000) {
    best = best_fit(wanted, results)
    fit = with_fewest_sittings(wanted, results, best)
    expect fit.gap_count() == best.gap_count()
    expect fit.sittings.size == model.fewest_sittings(wanted, results)
    if fit.sittings.size < best.sittings.size { saved += 1 } else { expect fit == best }
  }

  expect saved > 300
}

test "a page's total is as good as trying every assignment gives" {
  var improved = 0
  for World { course: wanted, results } in model.worlds(3000) {
    best = best_fit(wanted, results)
    fewest = with_fewest_sittings(wanted, results, best)
    fit = fit_to_show(wanted, results, best)
    total = fit.grade_numbers().sum()
    expect total == model.best_total(wanted, results)
    if total < fewest.grade_numbers().sum() { improved += 1 } else { expect fit == fewest }
  }

  expect improved > 100
}

test "a good grade moves aside if that lets in a better one than would be left" {
  wanted = course(1, [credit([physics, chemistry]), credit([physics, biology])])
  results = [got(0, physics, :a1), got(0, chemistry, :b2), got(0, biology, :c6)]
  expect fit_to_show(wanted, results, best_fit(wanted, results)).picks
    == [got(0, chemistry, :b2), got(0, physics, :a1)]
}
