import ./desk { Desk, down, escape, left, right, science_grades }

test "subjects are ranked by the courses that they would open" {
  var desk = Desk.new("{science_grades}\t\t")
  expect desk.selected() == "▸ Biology now D7 opens 10 with C6"
  expect desk.text().contains("▸ Agricultural Science new opens 6 with C6")
}

test "a better grade may open more" {
  // Mathematics is D7. Statistics needs C4, and the other courses C6 or a pass.
  var desk = Desk.new("374666\t\t")
  expect desk.selected() == "▸ Mathematics now D7 opens 14 with C4, 13 with C6"
}

test "a subject opens into its courses, and a course into its page" {
  var desk = Desk.new("{science_grades}\t\t{each("\r", right)}{down}")
  expect desk.selected() == "Agricultural Economics needs C6"
  desk.press("\r")
  expect desk.text().contains("One retake would open it: C6 in Biology")
  desk.press(escape)
  desk.press(left)
  expect desk.selected().starts_with("▸ Biology")
}

test "entering the promised grade in a new sitting opens the promised number of courses" {
  var desk = Desk.new("{science_grades}+{down.repeat(4)}6")
  expect desk.text().contains("✓ 10 eligible")
}

test "it says how many courses have no room for a retake" {
  // Electrical Engineering and Pharmacy take one sitting.
  var desk = Desk.new("{science_grades}\t\t")
  expect desk.text().contains("For 2 courses that are one subject short, a retake is a sitting too")
}

test "it says so if no retake would help" {
  var desk = Desk.new("\t\t")
  expect desk.text().contains("No single retake would open a course.")
}

test "the subject can still be read on a narrow screen" {
  var desk = Desk.new("{science_grades}\t\t", size: (50, 16))
  expect desk.selected() == "▸ Biology now D7 opens 10 with C6"
}
