import ./desk { Desk, down, end, escape, left, science_grades }

fn opened(grades: Str, course: Str) -> Desk {
  var desk = Desk.new("{grades}\to")
  desk.select(course)
  desk.press("\r")
  desk
}

test "it shows the grade and the sitting that fill each requirement" {
  var desk = opened("{science_grades}+{down.repeat(4)}2", "Nursing")
  expect desk.text().contains("""
    Nursing ✓ eligible
    Sittings: 2 allowed, 2 used

    Requirement Filled by Sitting
    ✓ C6 English Language B3 English Language Sitting 1
    ✓ C6 Mathematics A1 Mathematics Sitting 1
    ✓ C6 Physics C4 Physics Sitting 1
    ✓ C6 Chemistry C6 Chemistry Sitting 1
    ✓ C6 Biology B2 Biology Sitting 2
    """)
}

test "a gap says which grades are too low, and which are already used" {
  var desk = opened(science_grades, "Civil Engineering")
  expect desk.text().contains("D7 in Biology is too low.\nAlready used: Physics, Chemistry.")
  expect desk.text().contains("One retake would open it: C6 in Biology, or C6 in ")
}

test "a gap says when a grade is in a sitting too many" {
  var desk = opened("{science_grades}+{down.repeat(4)}2", "Pharmacy")
  expect desk.text()
    .contains("✗ C6 Biology nothing\nB2 in Biology is from Sitting 2, which is a sitting too many.")
  expect desk.text().contains("It's short of Biology. Retaking one subject won't open it")
}

test "a course that's out of reach shows what's filled so far" {
  var desk = opened("3", "Nursing")
  expect desk.text().contains("✓ C6 English Language B3 English Language Sitting 1")
  expect desk.text().contains("✗ C6 Physics nothing\nThere's no result for it.")
  expect desk.text().contains("No one subject would be enough.")
}

test "going back returns to the same course in the list" {
  var desk = opened(science_grades, "Statistics")
  desk.press(each(escape, left, "\r"))
  expect desk.selected().starts_with("Statistics")
}

test "it scrolls on a short screen" {
  var desk = opened("", "Nursing")
  desk.session.resize((80, 12))
  expect not desk.text().contains("would be enough")
  desk.press(end)
  expect desk.text().contains("would be enough")
}
