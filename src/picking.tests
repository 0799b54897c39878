import ./desk { Desk, backspace, down, escape, science_grades, up }

fn Desk.picked_names(self) -> List<Text> {
  @app.choices.picked.map(course => @app.advice.university.courses[course].name)
}

test "p picks and unpicks a course on its row, in Courses and in Retakes" {
  var desk = Desk.new(science_grades + each("\to{down}", "\t\t\r{down}"))
  plain = desk.selected()
  expect plain.starts_with("Agricultural Economics") and desk.text().contains("p pick")
  desk.press("p")
  expect desk.selected() == "★ {plain}" and desk.text().contains("p unpick")
  expect desk.text().count("★") == 1
  desk.press("p")
  expect desk.selected() == plain and desk.app.choices.picked.is_empty()
}

test "p picks and unpicks a course on its page" {
  var desk = Desk.new("\to{down}\rp")
  expect desk.text().contains("Agricultural Economics (Agriculture) ★ picked ✗ out of reach")
  desk.press(escape)
  expect desk.selected().starts_with("★ Agricultural Economics")
  desk.press("\rp")
  expect not desk.text().contains("★") and desk.app.choices.picked.is_empty()
}

test "p does nothing where there's no course" {
  keys = science_grades + each("", "\t", "\t\t")
  expect Desk.new("{keys}p").app == Desk.new(keys).app
}

test "a fourth pick is refused, with a message that stays until the next key" {
  var desk = Desk.new("")
  for course in ["Pharmacy", "Electrical Engineering", "Law", "Theatre Arts"] { desk.pick(course) }
  desk.press(each("", "p", "\rp{escape}p"))
  expect desk.text().contains("Only 3 courses can be picked. Unpick one first.")
  expect desk.picked_names() == ["Electrical Engineering", "Pharmacy", "Law"]
  desk.press(up)
  expect not desk.text().contains("Only 3") and desk.selected().starts_with("Linguistics")
  desk.pick("Law")
  desk.pick("Theatre Arts")
  expect desk.picked_names() == ["Theatre Arts", "Electrical Engineering", "Pharmacy"]
}

test "picks survive changes to the results" {
  var desk = Desk.new(science_grades)
  desk.pick("Nursing")
  desk.go_to(:results)
  desk.press(each("{up}6", "{up}0", "1{backspace}", "+11", "-y"))
  expect desk.picked_names() == ["Nursing"]
}
