import ./desk { Desk, down, left, right, science_grades, shift_tab, up }
import ./interview { Interview, marked }
import ./university { University }

test "faculties start closed, with a count for each standing" {
  var desk = Desk.new("{science_grades}\t")
  expect desk.text().contains("[Courses]") and desk.text().contains("▸ Health Sciences ✓ 0 ! 3 ✗ 1")
  expect not desk.text().contains("Nursing")
}

test "a faculty opens into its courses, best first, and closes again" {
  var desk = Desk.new("{science_grades}{up}6\t{down.repeat(3)}{each("\r", right)}")
  expect desk.text().contains("""
    ▾ Engineering ✓ 1 ! 3 ✗ 0
    Civil Engineering ✓ eligible
    Chemical Engineering ! one subject short
    """)

  desk.press(each("\r", left, "{down}{down}{left}"))
  expect desk.selected().starts_with("▸ Engineering") and not desk.text().contains("Civil")
}

test "o opens every faculty, and then closes them" {
  var desk = Desk.new("\to")
  expect desk.app.course_list.rows(desk.app.advice).size == 10 + 30
  desk.press("o")
  expect desk.app.course_list.rows(desk.app.advice).size == 10
}

test "f narrows the list in steps" {
  var desk = Desk.new("{science_grades}\tof", size: (80, 60))
  expect desk.text().contains("Nursing") and not desk.text().contains("Law")
  desk.press("f")
  expect desk.text().contains("There are none.")
  desk.press("f")
  expect desk.text().contains("Law ✗ out of reach")
}

// The faculties in the list, each with the mark that says whether it's open.
fn Desk.faculties(edit self) -> List<Text> {
  text = @text()
  text.lines()
    .filter(line => line.starts_with("▸") or line.starts_with("▾"))
    .map(line => "{line.cut_text(" ✓").0}")
}

test "the filter stays when a grade changes" {
  var desk = Desk.new("{science_grades}\tff")
  expect desk.text().contains("There are none.")
  desk.go_to(:results)
  desk.press("{up}6\t")
  expect desk.text().contains("Showing only the eligible courses.")
  expect desk.faculties()
    == ["▸ Agriculture", "▸ Education", "▸ Engineering", "▸ Health Sciences", "▸ Science"]
}

test "o opens the rest if only some faculties are open, even those that the filter hides" {
  var desk = Desk.new("{science_grades}\tf\ro", size: (80, 60))
  expect desk.faculties().size == 8 and not desk.text().contains("▸")
  expect not desk.faculties().has("▾ Law") and not desk.faculties().has("▾ Social Sciences")
  desk.press("ff")
  expect desk.faculties().has("▾ Law") and desk.faculties().has("▾ Social Sciences")
}

test "Tab and Shift-Tab go between the screens" {
  expect Desk.new("\t{shift_tab}").app.screen == :results
}

// The list with every faculty open, and only the courses that have one of the `shown` standings.
fn expected_rows(university: University, standings: [Standing], shown: [Standing]) -> List<Text> {
  var rows = List<Text>()
  for faculty in university.faculties {
    if not faculty.courses.any(at => shown.has(standings[at])) { continue }

    counts = Standing.all.map(standing => faculty.courses.count(at => standings[at] == standing))
    rows.push("▾ {faculty.name} ✓ {counts[0]} ! {counts[1]} ✗ {counts[2]}")
    for standing in shown {
      for at in faculty.courses.filter(at => standings[at] == standing) {
        rows.push("{university.courses[at].name} {marked(standing)}")
      }
    }
  }

  if rows.is_empty() { ["There are none."] } else { rows }
}

test "every row and total is what the slow model says, under each filter" {
  var seen = Map<Standing, Int>()
  for seed in 0..60 {
    var visit = Interview.new(u64(seed), "\to")
    standings = visit.standings()
    counts = Standing.all.map(standing => standings.count(each => each == standing))
    totals = "\n✓ {counts[0]} eligible ! {counts[1]} one subject short ✗ {counts[2]} out of reach\n"
    for shown in [3, 2, 1] {
      expect visit.body()[1..] == expected_rows(visit.university, standings, Standing.all[..shown])
      expect visit.desk.text().contains(totals)
      visit.desk.press("f")
    }

    for standing in standings { seen.increment(standing) }
  }

  expect Standing.all.all(standing => (seen.get(standing) else 0) > 30)
}
