import ./desk { Desk, down, left, right, science_grades, up }

test "faculties start closed, with a count for each standing" {
  var desk = Desk.new("{science_grades}\t")
  expect desk.text().contains("[Courses]") and desk.text().contains("▸ Health Sciences ✓ 0 ! 3 ✗ 1")
  expect not desk.text().contains("Nursing")
}

test "a faculty opens into its courses, best first, and closes again" {
  var desk = Desk.new("{science_grades}{up}6\t{down.repeat(3)}{each("\r", right)}")
  expect desk.text().contains("""
    ▾ Engineering ✓ 1 ! 3 ✗ 0
    Civil Engineering ✓ eligible
    Chemical Engineering ! one subject short
    """)

  desk.press(each("\r", left, "{down}{down}{left}"))
  expect desk.selected().starts_with("▸ Engineering") and not desk.text().contains("Civil")
}

test "o opens every faculty, and then closes them" {
  var desk = Desk.new("\to")
  expect desk.app.course_rows().size == 10 + 30
  desk.press("o")
  expect desk.app.course_rows().size == 10
}

test "f narrows the list in steps" {
  var desk = Desk.new("{science_grades}\tof", size: (80, 60))
  expect desk.text().contains("Nursing") and not desk.text().contains("Law")
  desk.press("f")
  expect desk.text().contains("There are none.")
  desk.press("f")
  expect desk.text().contains("Law ✗ out of reach")
}

test "Tab and Shift-Tab go between the screens" {
  expect Desk.new("\t\x1b[Z").app.screen == :results
}
