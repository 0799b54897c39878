import ./desk { Desk, down, escape, left, law, management, right, science_grades, up }
import ./grade { Grade }
import ./interview { Interview, marked }
import ./model

test "subjects are ranked by the courses that they would open" {
  var desk = Desk.new("{science_grades}\t\t")
  expect desk.selected() == "▸ Biology now D7 opens 10 with C6"
  expect desk.text().contains("▸ Agricultural Science new opens 6 with C6")
}

test "a better grade may open more" {
  // Mathematics is D7. Statistics needs C4, and the other courses C6 or a pass.
  var desk = Desk.new("374666\t\t")
  expect desk.selected() == "▸ Mathematics now D7 opens 14 with C4, 13 with C6"
}

test "every step of a long summary is shown" {
  var desk = Desk.new("394666\t\t")
  expect desk.text().replace("\n", " ").contains("opens 15 with C4, 14 with C6, 1 with E8")
}

test "a subject opens into its courses, and a course into its page" {
  var desk = Desk.new("{science_grades}\t\t{each("\r", right)}{down}")
  expect desk.selected() == "Agricultural Economics (Agriculture) needs C6"
  desk.press("\r")
  expect desk.text().contains("One retake would open it: C6 in Biology")
  desk.press(escape)
  desk.press(left)
  expect desk.selected().starts_with("▸ Biology")
}

test "a subject stays open when a grade changes its rank, and the cursor goes back to the top" {
  var desk = Desk.new("{science_grades}\t\t{down}\r", size: (80, 40))  // This needs no scroll bar.
  expect desk.selected() == "▾ Agricultural Science new opens 6 with C6"
  desk.go_to(:results)
  desk.press("{up}6")
  desk.go_to(:retakes)
  text = desk.text()
  subjects = text.lines().filter(line => line.starts_with("▸") or line.starts_with("▾"))
  expect subjects[4].starts_with("▾ Agricultural Science ") and text.count("▾") == 1
  expect text.contains("""
    {subjects[4]}
    Animal Science (Agriculture) needs C6
    Guidance and Counselling (Education) needs C6
    Microbiology (Science) needs C6
    ▸
    """)
  expect desk.selected().starts_with("▸ Economics ") and desk.selected() == subjects[0]
}

test "two faculties' courses that have one name can be told apart" {
  file = """
    university: U
    subjects: English, Mathematics
    faculty: Education
    course: Economics
    sittings: 2
    C6: English
    E8: Mathematics
    faculty: Social Sciences
    course: Economics
    sittings: 2
    C6: 2 of any subject
    """
  var desk = Desk.with_file(file, "39\t\t\r{down}")
  expect desk.selected() == "Economics (Education) needs E8"
  desk.press(down)
  expect desk.selected() == "Economics (Social Sciences) needs C6"
  desk.press("\r")
  expect desk.text().contains("Economics (Social Sciences) ! one subject short")
}

test "entering the promised grade in a new sitting opens the promised number of courses" {
  var desk = Desk.new("{science_grades}+{down.repeat(4)}6")
  expect desk.text().contains("✓ 10 eligible")
}

test "it says how many courses have no room for a retake" {
  // Electrical Engineering and Pharmacy take one sitting.
  var desk = Desk.new("{science_grades}\t\t")
  expect desk.text().contains("For 2 courses that are one subject short, a retake is a sitting too")
}

test "a retake opens a one-sitting course if it's all that the course needs" {
  var desk = Desk.with_file(law.replace("\nC6: Mathematics", ""), "7\t\t")
  expect desk.text().contains("English now D7 opens 1 with C6")
}

test "it says so if no retake would help" {
  var desk = Desk.new("\t\t")
  expect desk.text().contains("No single retake would open a course.")
}

test "the subject can still be read on a narrow screen" {
  var desk = Desk.new("{science_grades}\t\t", size: (50, 16))
  expect desk.selected() == "▸ Biology now D7 opens 10 with C6"
}

test "a retake has the university's name, and the best grade under any name" {
  var desk = Desk.with_file(management, "36{down}{each("{down}7", "978")}\t\t")
  expect desk.selected() == "▸ Financial Accounting now D7 opens 1 with C6"
  expect desk.text().count("▸") == 1
  expect desk.text().contains("✓ 0 eligible ! 2 one subject short")
}

// For each grade that some course needs, it counts the courses that would open with that grade.
fn expected_summary(visit: Interview, retake: Retake) -> Text {
  held = Grade.all.first_where(grade => {
    visit.results.any(line => line.subject == retake.subject and line.grade == grade)
  })

  steps = Grade.all
    .filter(grade => retake.openings.any(opening => opening.needed == grade))
    .map(grade => {
      "{retake.openings.count(opening => Int(grade) <= Int(opening.needed))} with {grade.label}"
    })

  now = if held is some(best) { "now {best.label}" } else { "new" }
  "{visit.university.subjects[retake.subject]} {now} opens {steps.join(", ")}"
}

test "every row is what the slow model says, and opens its own course" {
  var opened = 0, blocked_in_all = 0
  for seed in 0..60 {
    var visit = Interview.new(u64(seed), "\t\t"), rows = List<Text>()
    ranking = model.ranking(visit.university.courses, visit.results)
    for retake in ranking {
      rows.push("▾ {expected_summary(visit, retake)}")
      visit.desk.press("\r{down}")
      for opening in retake.openings {
        name = visit.title(opening.course)
        rows.push("{name} needs {opening.needed.label}")
        visit.desk.press("\r")
        expect visit.body()[0] == "{name} {marked(:one_short)}"
        visit.desk.press("{left}{down}")
        opened += 1
      }
    }

    var blocked = 0
    for at, standing in visit.standings() {
      can_open = ranking.any(retake => retake.openings.any(opening => opening.course == at))
      if standing is :one_short and not can_open { blocked += 1 }
    }

    if ranking.is_empty() { rows.push("No single retake would open a course.") }
    if blocked > 0 {
      courses = if blocked == 1 { "1 course that's" } else { "{blocked} courses that are" }
      rows.push("For {courses} one subject short, a retake is a sitting too many.")
    }

    expect visit.body()[1..] == rows
    blocked_in_all += blocked
  }

  expect opened > 50 and blocked_in_all > 10
}
